// The column of the user's own model, once its lists are known to fit the grid.
import json { Json }
import ./grid { Grid }
import ./input { Model, NonNegative, check_count, default_limit, is_listed }
import ./radiation { Stream }

pub data ModelColumn {
  temperatures_k: List<F64>,  // for each level
  vapor_kg_kg: List<F64>?,    // for each layer
  fluxes: Fluxes,
  limits: Limits,
}

// A number for each edge, in each stream that the model gave. JSON leaves out the others.
pub data Fluxes is Json {
  solar_down_w_m2: List<F64>? = none,
  solar_up_w_m2: List<F64>? = none,
  infrared_down_w_m2: List<F64>? = none,
  infrared_up_w_m2: List<F64>? = none,
}

pub fn Fluxes.get(self, stream: Stream) -> [F64]? {
  match stream {
    :solar_down => try @solar_down_w_m2
    :solar_up => try @solar_up_w_m2
    :infrared_down => try @infrared_down_w_m2
    :infrared_up => try @infrared_up_w_m2
  }
}

// The largest differences with which the model still agrees.
pub data Limits { within_k: F64 = default_limit, within_w_m2: F64 = default_limit }

pub fn ModelColumn.new(given: Model, grid: Grid) -> ModelColumn {
  claim succeeds == fits(given, grid.layer_count())
  claim if succeeds { has_numbers_of(result, given) }

  layer_count = grid.layer_count()
  check_count("model.temperatures_k", given.temperatures_k.size, layer_count, "layer")
  var temperatures_k = given.temperatures_k.map(kelvin => F64(kelvin))
  temperatures_k.push(given.surface_temperature_k)
  ModelColumn {
    temperatures_k,
    vapor_kg_kg: given.vapor_kg_kg.map(vapor => vapor.values(layer_count, "model.vapor_kg_kg")),
    fluxes: Fluxes {
      solar_down_w_m2: by_edge(given.solar_down_w_m2, grid, "model.solar_down_w_m2"),
      solar_up_w_m2: by_edge(given.solar_up_w_m2, grid, "model.solar_up_w_m2"),
      infrared_down_w_m2: by_edge(given.infrared_down_w_m2, grid, "model.infrared_down_w_m2"),
      infrared_up_w_m2: by_edge(given.infrared_up_w_m2, grid, "model.infrared_up_w_m2"),
    },
    limits: Limits { within_k: given.within_k, within_w_m2: given.within_w_m2 },
  }
}

// Each list that's given has a number for every layer, or for every edge.
pub spec fn fits(given: Model, layer_count: Int) -> Bool {
  given.temperatures_k.size == layer_count
    and if given.vapor_kg_kg is some(:by_layer(amounts)) { amounts.size == layer_count }
    and if given.solar_down_w_m2 is some(fluxes) { fluxes.size == layer_count + 1 }
    and if given.solar_up_w_m2 is some(fluxes) { fluxes.size == layer_count + 1 }
    and if given.infrared_down_w_m2 is some(fluxes) { fluxes.size == layer_count + 1 }
    and if given.infrared_up_w_m2 is some(fluxes) { fluxes.size == layer_count + 1 }
}

pub spec fn has_numbers_of(model: ModelColumn, given: Model) -> Bool {
  layer_count = given.temperatures_k.size
  model.temperatures_k.size == layer_count + 1
    and every layer, kelvin in given.temperatures_k { model.temperatures_k[layer] == kelvin }
    and model.temperatures_k[layer_count] == given.surface_temperature_k
    and match given.vapor_kg_kg {
      none => model.vapor_kg_kg is none
      some(profile) =>
        model.vapor_kg_kg is some(amounts) and is_listed(profile, amounts, layer_count)
    }
    and are_same(model.fluxes.solar_down_w_m2, given.solar_down_w_m2)
    and are_same(model.fluxes.solar_up_w_m2, given.solar_up_w_m2)
    and are_same(model.fluxes.infrared_down_w_m2, given.infrared_down_w_m2)
    and are_same(model.fluxes.infrared_up_w_m2, given.infrared_up_w_m2)
    and model.limits.within_k == given.within_k
    and model.limits.within_w_m2 == given.within_w_m2
}

spec fn are_same(kept: List<F64>?, given: List<NonNegative>?) -> Bool {
  wanted = given else return kept is none
  kept is some(fluxes)
    and fluxes.size == wanted.size
    and every edge, flux in fluxes { flux == wanted[edge] }
}

fn by_edge(given: List<NonNegative>?, grid: Grid, field: Str) -> List<F64>? {
  fluxes = try given
  check_count(field, fluxes.size, grid.edges_hpa.size, "edge")
  fluxes.map(flux => F64(flux))
}
