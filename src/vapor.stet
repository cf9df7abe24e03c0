// Water vapor: how much air can hold, and how much a layer has.
import ./air

pub const latent_heat = 2.501e6  // J/kg, of condensation

const gas_constant = 461.5                              // J/kg/K
pub const mass_ratio = air.gas_constant / gas_constant  // of a molecule of water to one of air

const freezing_k = 273.15
const saturation_at_freezing_hpa = 6.112

// What sets each layer's vapor.
pub type Vapor =
  | fixed(List<F64>)    // specific humidities, in kg/kg
  | relative(Relative)  // It follows the temperature, which is the moisture feedback.

pub data Relative { humidities: List<F64>, minimum_kg_kg: F64 }

// Clausius-Clapeyron over liquid water, with a constant latent heat.
pub fn saturation_hpa(kelvin: F64) -> F64 {
  saturation_at_freezing_hpa
    * (latent_heat / gas_constant * (1.0 / freezing_k - 1.0 / kelvin)).exp()
}

// The share of the air's pressure that's vapor. Air can't be more than all vapor.
pub fn pressure_share(relative_humidity: F64, kelvin: F64, pressure_hpa: F64) -> F64 {
  share_short_of_steam(relative_humidity, kelvin, pressure_hpa) else 1.0
}

// It's none if the vapor's pressure reaches the air's, which makes the air pure steam.
fn share_short_of_steam(relative_humidity: F64, kelvin: F64, pressure_hpa: F64) -> F64? {
  vapor_hpa = relative_humidity * saturation_hpa(kelvin)
  if vapor_hpa >= pressure_hpa { none } else { vapor_hpa / pressure_hpa }
}

// In kg of vapor for each kg of moist air.
pub fn Vapor.specific_humidity(self, layer: Int, kelvin: F64, pressure_hpa: F64) -> F64 {
  match self {
    :fixed(amounts) => amounts[layer]
    :relative(relative) => {
      share = pressure_share(relative.humidities[layer], kelvin, pressure_hpa)
      max(mass_ratio * share / (mass_ratio * share + (1.0 - share)), relative.minimum_kg_kg)
    }
  }
}

// Whether the layer's relative humidity leaves no room for dry air. A fixed amount doesn't count,
// and nor does the minimum, since the user gave those outright.
pub fn Vapor.is_steam(self, layer: Int, kelvin: F64, pressure_hpa: F64) -> Bool {
  self is :relative(relative)
    and share_short_of_steam(relative.humidities[layer], kelvin, pressure_hpa) is none
}

pub fn Vapor.is_present(self, layer: Int) -> Bool {
  match self {
    :fixed(amounts) => amounts[layer] > 0.0
    :relative(relative) => relative.humidities[layer] > 0.0 or relative.minimum_kg_kg > 0.0
  }
}

test "saturation is within 1.5% of the measured values" {
  expect saturation_hpa(253.15).is_near(1.256, 0.019)
  expect saturation_hpa(293.15).is_near(23.39, 0.35)
}

test "vapor follows the temperature, from its minimum up to pure steam" {
  vapor = Vapor.relative(Relative { humidities: [0.5], minimum_kg_kg: 3e-6 })
  expect vapor.specific_humidity(0, 150.0, 1000.0) == 3e-6
  expect vapor.specific_humidity(0, 273.15, 1000.0).is_near(1.903e-3, 1e-6)
  expect vapor.specific_humidity(0, 500.0, 1000.0) == 1.0
}

test "a layer is steam from just where the vapor's pressure reaches its own" {
  vapor = Vapor.relative(Relative { humidities: [0.5], minimum_kg_kg: 0.0 })
  expect vapor.is_steam(0, 273.15, 3.056)
  expect not vapor.is_steam(0, 273.15, 3.056.nextafter(4.0))
}
