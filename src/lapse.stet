// The temperature slope that rising air sets.
import ./air
import ./column { Column }

// The temperature that air has on reaching `layer`, if it left the level below at `below_k`. A
// layer that's colder than this is unstable, and one that's mixed with that level is exactly this
// warm.
pub fn lifted_k(column: Column, layer: Int, below_k: F64) -> F64 {
  pressure_ratio = column.grid.pressure_hpa(layer) / column.grid.pressure_hpa(layer + 1)
  match column.convection {
    :off => 0.0  // No layer is colder than this.
    :dry => below_k * pressure_ratio.pow(air.gas_constant / air.specific_heat)
    :lapse_rate_k_km(rate) => {
      below_k * pressure_ratio.pow(air.gas_constant * rate / 1000.0 / air.gravity)
    }
  }
}
