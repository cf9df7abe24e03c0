// The properties of Earth's air.

pub const gravity = 9.80665  // m/s²
