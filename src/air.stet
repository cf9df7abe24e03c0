// The properties of Earth's air.

pub const gravity = 9.80665       // m/s²
pub const specific_heat = 1004.0  // J/kg/K, of dry air at constant pressure
pub const gas_constant = 287.04   // J/kg/K, of dry air
