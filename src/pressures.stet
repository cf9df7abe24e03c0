// Finds a column's edges, which the input either lists or leaves to be worked out.
//
// In place of edges, `pressure_levels_hpa` can give a pressure for each layer. The code calls those
// *nominal* pressures, since a layer's own is still the mean of its edges, and since a level is
// something else in grid.stet.
import ./grid { midway }
import ./input { Input, invalid, listed_pressures }

const nominals_field = "pressure_levels_hpa"
const surface_field = "surface_pressure_hpa"

pub fn edges_of(given: Input) -> List<F64> {
  claim succeeds
    == match (given.pressure_edges_hpa, given.pressure_levels_hpa, given.surface_pressure_hpa) {
      (some(_), none, none) => true
      (none, some(nominals), some(surface)) =>
        are_in_order(nominals, surface) and has_room(nominals, surface)
      else => false
    }

  claim if succeeds { are_edges_for(result, given) }

  listed_hpa = listed_pressures(given.pressure_edges_hpa, given.pressure_levels_hpa)
  if given.pressure_levels_hpa is none {
    if given.surface_pressure_hpa is not none {
      fail invalid(surface_field, "can't be given with pressure_edges_hpa")
    }

    return listed_hpa
  }

  if given.pressure_edges_hpa is not none {
    fail invalid(nominals_field, "can't be given with pressure_edges_hpa")
  }

  surface_hpa =
    given.surface_pressure_hpa else fail invalid(surface_field, "is needed with {nominals_field}")
  edges_between(listed_hpa, surface_hpa)
}

// These are the input's own edges, or the ones that follow from its nominal pressures.
pub spec fn are_edges_for(edges: [F64], given: Input) -> Bool {
  match (given.pressure_edges_hpa, given.pressure_levels_hpa, given.surface_pressure_hpa) {
    (some(listed), none, none) => identical(edges, listed[..])
    (none, some(nominals), some(surface)) => are_edges_of(edges, nominals, surface)
    else => false
  }
}

// The input that has these edges in place of its own pressures.
pub spec fn with_edges(given: Input, edges: List<F64>) -> Input {
  Input {
    ..given,
    pressure_edges_hpa: edges,
    pressure_levels_hpa: none,
    surface_pressure_hpa: none,
  }
}

// The pressure rises strictly from 0, through each nominal one, to the surface.
pub spec fn are_in_order(nominals: [F64], surface: F64) -> Bool {
  nominals.size > 0
    and every nominal in nominals { nominal > 0.0 }
    and every i in 1..nominals.size { nominals[i - 1] < nominals[i] }
    and nominals[nominals.size - 1] < surface
}

// Every layer has some thickness, after rounding.
spec fn has_room(nominals: [F64], surface: F64) -> Bool {
  every i in 0..nominals.size {
    edge_at(nominals, surface, i) < edge_at(nominals, surface, i + 1)
  }
}

pub spec fn are_edges_of(edges: [F64], nominals: [F64], surface: F64) -> Bool {
  edges.size == nominals.size + 1
    and every i, edge in edges { identical(edge, edge_at(nominals, surface, i)) }
}

// README.md's rule for an edge.
spec fn edge_at(nominals: [F64], surface: F64, edge: Int) -> F64 {
  above = nominals.get(edge - 1) else return 0.0
  below = nominals.get(edge) else return surface
  if (above + below).is_finite() { (above + below) / 2.0 } else { above / 2.0 + below / 2.0 }
}

fn edges_between(nominals_hpa: [F64], surface_hpa: F64) -> List<F64> {
  claim succeeds
    == (are_in_order(nominals_hpa, surface_hpa) and has_room(nominals_hpa, surface_hpa))
  claim if succeeds { are_edges_of(result, nominals_hpa, surface_hpa) }

  // Each nominal pressure is in its own layer. The prover can't bound the mean of any two floats.
  tested claim if succeeds {
    every i, nominal in nominals_hpa { result[i] <= nominal <= result[i + 1] }
  }

  check_order(nominals_hpa, surface_hpa)

  var edges_hpa: List<F64> = [0.0]
  for layer, nominal_hpa in nominals_hpa {
    is_last = layer == nominals_hpa.size - 1
    bottom_hpa = if is_last { surface_hpa } else { midway(nominal_hpa, nominals_hpa[layer + 1]) }

    // The means on either side of a nominal pressure may round to the same float.
    if not (edges_hpa[layer] < bottom_hpa) {
      fail invalid(nominals_field, "item [{layer}] is too close to its neighbors to have a layer")
    }

    edges_hpa.push(bottom_hpa)
  }

  edges_hpa
}

// It isn't enough to check the edges, since nominal pressures that are out of order can have means
// that rise.
fn check_order(nominals_hpa: [F64], surface_hpa: F64) {
  claim succeeds == are_in_order(nominals_hpa, surface_hpa)

  last_hpa = nominals_hpa.last() else fail invalid(nominals_field, "needs at least one pressure")
  for i, nominal_hpa in nominals_hpa {
    if not (nominal_hpa > 0.0) { fail invalid("{nominals_field}[{i}]", "must be above 0") }
    if i > 0 and not (nominals_hpa[i - 1] < nominal_hpa) {
      fail invalid(nominals_field, "must rise strictly from the top down, but item [{i}] doesn't")
    }
  }

  if not (last_hpa < surface_hpa) {
    fail invalid(surface_field, "must be more than the last of {nominals_field}")
  }
}
