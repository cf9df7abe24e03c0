// Finds the layers that `humidity` has turned into pure steam, which the user is warned of.
import ./equilibrium { Equilibrium }
import ./experiment { Results }
import ./vapor

// The highest layer that's pure steam in either equilibrium, counting from 0.
pub fn highest_layer(results: Results) -> Int? {
  claim if result is some(highest) { has_steam(results, highest) }
  claim every layer: Int {
    if has_steam(results, layer) { result is some(highest) and highest <= layer }
  }

  before = highest_in(results.base)
  changed = results.changed else return before
  after = highest_in(changed.found) else return before
  min(before else after, after)
}

fn highest_in(found: Equilibrium) -> Int? {
  for layer in 0..found.column.grid.layer_count() {
    kelvin = found.state.temperatures_k[layer]
    if found.column.vapor.is_steam(layer, kelvin, found.column.grid.pressure_hpa(layer)) {
      return layer
    }
  }

  none
}

spec fn has_steam(results: Results, layer: Int) -> Bool {
  reaches_pressure(results.base, layer)
    or results.changed is some(changed) and reaches_pressure(changed.found, layer)
}

// The vapor pressure that `humidity` gives the layer reaches the layer's own.
spec fn reaches_pressure(found: Equilibrium, layer: Int) -> Bool {
  0 <= layer < found.column.grid.layer_count()
    and found.column.vapor is :relative(relative)
    and relative.humidities.get(layer) is some(humidity)
    and humidity * vapor.saturation_hpa(found.state.temperatures_k[layer])
      >= found.column.grid.pressure_hpa(layer)
}
