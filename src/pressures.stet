// Finds a column's edges, which the input either lists or leaves to be worked out from levels.
import ./grid { midway }
import ./input { Input, invalid, listed_pressures }

const levels_field = "pressure_levels_hpa"
const surface_field = "surface_pressure_hpa"

pub fn edges_of(given: Input) -> List<F64> {
  claim succeeds
    == match (given.pressure_edges_hpa, given.pressure_levels_hpa, given.surface_pressure_hpa) {
      (some(_), none, none) => true
      (none, some(levels), some(surface)) =>
        are_in_order(levels, surface) and has_room(levels, surface)
      else => false
    }

  claim if succeeds { are_edges_for(result, given) }

  listed_hpa = listed_pressures(given.pressure_edges_hpa, given.pressure_levels_hpa)
  if given.pressure_levels_hpa is none {
    if given.surface_pressure_hpa is not none {
      fail invalid(surface_field, "can't be given with pressure_edges_hpa")
    }

    return listed_hpa
  }

  if given.pressure_edges_hpa is not none {
    fail invalid(levels_field, "can't be given with pressure_edges_hpa")
  }

  surface_hpa =
    given.surface_pressure_hpa else fail invalid(surface_field, "is needed with {levels_field}")
  edges_between(listed_hpa, surface_hpa)
}

// These are the input's own edges, or the ones that follow from its levels.
pub spec fn are_edges_for(edges: [F64], given: Input) -> Bool {
  match (given.pressure_edges_hpa, given.pressure_levels_hpa, given.surface_pressure_hpa) {
    (some(listed), none, none) => identical(edges, listed[..])
    (none, some(levels), some(surface)) => are_edges_of(edges, levels, surface)
    else => false
  }
}

// The input that has these edges in place of its own pressures.
pub spec fn with_edges(given: Input, edges: List<F64>) -> Input {
  Input {
    ..given,
    pressure_edges_hpa: edges,
    pressure_levels_hpa: none,
    surface_pressure_hpa: none,
  }
}

// The pressure rises strictly from 0, through each level, to the surface.
pub spec fn are_in_order(levels: [F64], surface: F64) -> Bool {
  levels.size > 0
    and every level in levels { level > 0.0 }
    and every i in 1..levels.size { levels[i - 1] < levels[i] }
    and levels[levels.size - 1] < surface
}

// Every layer has some thickness, after rounding.
spec fn has_room(levels: [F64], surface: F64) -> Bool {
  every i in 0..levels.size {
    edge_at(levels, surface, i) < edge_at(levels, surface, i + 1)
  }
}

pub spec fn are_edges_of(edges: [F64], levels: [F64], surface: F64) -> Bool {
  edges.size == levels.size + 1
    and every i, edge in edges { identical(edge, edge_at(levels, surface, i)) }
}

// README.md's rule for an edge.
spec fn edge_at(levels: [F64], surface: F64, edge: Int) -> F64 {
  above = levels.get(edge - 1) else return 0.0
  below = levels.get(edge) else return surface
  if (above + below).is_finite() { (above + below) / 2.0 } else { above / 2.0 + below / 2.0 }
}

fn edges_between(levels_hpa: [F64], surface_hpa: F64) -> List<F64> {
  claim succeeds == (are_in_order(levels_hpa, surface_hpa) and has_room(levels_hpa, surface_hpa))
  claim if succeeds { are_edges_of(result, levels_hpa, surface_hpa) }

  // No level ends up in another's layer. The prover can't bound the mean of floats of any size.
  tested claim if succeeds {
    every i, level in levels_hpa { result[i] <= level <= result[i + 1] }
  }

  check_order(levels_hpa, surface_hpa)

  var edges_hpa: List<F64> = [0.0]
  for layer, level_hpa in levels_hpa {
    is_last = layer == levels_hpa.size - 1
    bottom_hpa = if is_last { surface_hpa } else { midway(level_hpa, levels_hpa[layer + 1]) }

    // The means on either side of a level may round to the same float.
    if not (edges_hpa[layer] < bottom_hpa) {
      fail invalid(levels_field, "item [{layer}] is too close to its neighbors to have a layer")
    }

    edges_hpa.push(bottom_hpa)
  }

  edges_hpa
}

// It isn't enough to check the edges, since levels that are out of order can have means that rise.
fn check_order(levels_hpa: [F64], surface_hpa: F64) {
  claim succeeds == are_in_order(levels_hpa, surface_hpa)

  last_hpa = levels_hpa.last() else fail invalid(levels_field, "needs at least one pressure")
  for i, level_hpa in levels_hpa {
    if not (level_hpa > 0.0) { fail invalid("{levels_field}[{i}]", "must be above 0") }
    if i > 0 and not (levels_hpa[i - 1] < level_hpa) {
      fail invalid(levels_field, "must rise strictly from the top down, but item [{i}] doesn't")
    }
  }

  if not (last_hpa < surface_hpa) {
    fail invalid(surface_field, "must be more than the last of {levels_field}")
  }
}
