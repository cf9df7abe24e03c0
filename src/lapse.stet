// The temperature slope that rising air sets.
import ./air
import ./column { Column }
import ./vapor

// The longest step along a moist adiabat, in the logarithm of pressure.
const moist_step = 0.05

// The temperature that air has on reaching `layer`, if it left the level below at `below_k`. A
// layer that's colder than this is unstable, and one that's mixed with that level is exactly this
// warm.
pub fn lifted_k(column: Column, layer: Int, below_k: F64) -> F64 {
  pressure_ratio = column.grid.pressure_hpa(layer) / column.grid.pressure_hpa(layer + 1)
  match column.convection {
    :off => 0.0  // No layer is colder than this.
    :dry => below_k * pressure_ratio.pow(air.gas_constant / air.specific_heat)
    :moist => moist_adiabat(below_k, column.grid.pressure_hpa(layer + 1), pressure_ratio)
    :lapse_rate_k_km(rate) => {
      below_k * pressure_ratio.pow(air.gas_constant * rate / 1000.0 / air.gravity)
    }
  }
}

// Follows saturated air upward, by the classic Runge-Kutta method.
fn moist_adiabat(start_k: F64, start_hpa: F64, pressure_ratio: F64) -> F64 {
  if pressure_ratio == 0.0 { return 0.0 }
  span = pressure_ratio.ln()
  steps = (-span / moist_step).ceil().to_int() else panic("pressures are positive and finite")
  var kelvin = start_k
  for index in 0..steps {
    step = span / F64(steps)
    hpa = start_hpa * (F64(index) * step).exp()
    middle_hpa = hpa * (step / 2.0).exp()
    k1 = moist_slope(kelvin, hpa)
    k2 = moist_slope(kelvin + k1 * step / 2.0, middle_hpa)
    k3 = moist_slope(kelvin + k2 * step / 2.0, middle_hpa)
    k4 = moist_slope(kelvin + k3 * step, hpa * step.exp())
    kelvin += (k1 + 2.0 * k2 + 2.0 * k3 + k4) * step / 6.0
  }

  kelvin
}

// The pseudoadiabat's dT/d(ln p). The usual formula has the mixing ratio, wet / dry. Here it's
// multiplied through by `dry`, which is 0 in pure steam.
fn moist_slope(kelvin: F64, pressure_hpa: F64) -> F64 {
  share = vapor.pressure_share(1.0, kelvin, pressure_hpa)
  wet = vapor.mass_ratio * share
  dry = 1.0 - share
  latent = vapor.latent_heat * wet
  condensing = latent * vapor.latent_heat * vapor.mass_ratio / (air.gas_constant * kelvin * kelvin)
  (air.gas_constant * kelvin * dry + latent) / (air.specific_heat * dry + condensing)
}
