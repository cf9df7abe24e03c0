// Works out a column's edges from the pressures at its levels.
import ./grid { midway }
import ./input { Input, invalid, no_pressures }

const levels_field = "pressure_levels_hpa"
const surface_field = "surface_pressure_hpa"

// The same input as if its pressures had been given as edges. The rest of a run sees only this.
pub fn by_edges(given: Input) -> Input {
  levels_hpa = given.pressure_levels_hpa else {
    if given.pressure_edges_hpa is none { fail no_pressures() }
    if given.surface_pressure_hpa is not none {
      fail invalid(surface_field, "can't be given with pressure_edges_hpa")
    }

    return given
  }

  if given.pressure_edges_hpa is not none {
    fail invalid(levels_field, "can't be given with pressure_edges_hpa")
  }

  surface_hpa =
    given.surface_pressure_hpa else fail invalid(surface_field, "is needed with {levels_field}")
  Input {
    ..given,
    pressure_edges_hpa: edges_between(levels_hpa, surface_hpa),
    pressure_levels_hpa: none,
    surface_pressure_hpa: none,
  }
}

fn edges_between(levels_hpa: [F64], surface_hpa: F64) -> List<F64> {
  check_order(levels_hpa, surface_hpa)

  var edges_hpa: List<F64> = [0.0]
  for layer, level_hpa in levels_hpa {
    is_last = layer == levels_hpa.size - 1
    bottom_hpa = if is_last { surface_hpa } else { midway(level_hpa, levels_hpa[layer + 1]) }

    // The means on either side of a level may round to the same float.
    if not (edges_hpa[layer] < bottom_hpa) {
      fail invalid(levels_field, "item [{layer}] is too close to its neighbors to have a layer")
    }

    edges_hpa.push(bottom_hpa)
  }

  edges_hpa
}

// It isn't enough to check the edges, since levels that are out of order can have means that rise.
fn check_order(levels_hpa: [F64], surface_hpa: F64) {
  last_hpa = levels_hpa.last() else fail invalid(levels_field, "needs at least one pressure")
  for i, level_hpa in levels_hpa {
    if not (level_hpa > 0.0) { fail invalid("{levels_field}[{i}]", "must be above 0") }
    if i > 0 and not (levels_hpa[i - 1] < level_hpa) {
      fail invalid(levels_field, "must rise strictly from the top down, but item [{i}] doesn't")
    }
  }

  if not (last_hpa < surface_hpa) {
    fail invalid(surface_field, "must be more than the last of {levels_field}")
  }
}
