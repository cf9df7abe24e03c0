// The column of the user's own model, once its lists are known to fit the grid.
import json { Json }
import ./grid { Grid }
import ./input { Model, NonNegative, check_count, default_limit }
import ./radiation { Stream }

pub data ModelColumn {
  temperatures_k: List<F64>,  // for each level
  vapor_kg_kg: List<F64>?,    // for each layer
  fluxes: Fluxes,
  limits: Limits,
}

// A number for each edge, in each stream that the model gave. JSON leaves out the others.
pub data Fluxes is Json {
  solar_down_w_m2: List<F64>? = none,
  solar_up_w_m2: List<F64>? = none,
  infrared_down_w_m2: List<F64>? = none,
  infrared_up_w_m2: List<F64>? = none,
}

pub fn Fluxes.get(self, stream: Stream) -> [F64]? {
  match stream {
    :solar_down => try @solar_down_w_m2
    :solar_up => try @solar_up_w_m2
    :infrared_down => try @infrared_down_w_m2
    :infrared_up => try @infrared_up_w_m2
  }
}

// The largest differences with which the model still agrees.
pub data Limits { within_k: F64 = default_limit, within_w_m2: F64 = default_limit }

pub fn ModelColumn.new(given: Model, grid: Grid) -> ModelColumn {
  layer_count = grid.layer_count()
  check_count("model.temperatures_k", given.temperatures_k.size, layer_count, "layer")
  var temperatures_k = given.temperatures_k.map(kelvin => F64(kelvin))
  temperatures_k.push(given.surface_temperature_k)
  ModelColumn {
    temperatures_k,
    vapor_kg_kg: given.vapor_kg_kg.map(vapor => vapor.values(layer_count, "model.vapor_kg_kg")),
    fluxes: Fluxes {
      solar_down_w_m2: by_edge(given.solar_down_w_m2, grid, "model.solar_down_w_m2"),
      solar_up_w_m2: by_edge(given.solar_up_w_m2, grid, "model.solar_up_w_m2"),
      infrared_down_w_m2: by_edge(given.infrared_down_w_m2, grid, "model.infrared_down_w_m2"),
      infrared_up_w_m2: by_edge(given.infrared_up_w_m2, grid, "model.infrared_up_w_m2"),
    },
    limits: Limits { within_k: given.within_k, within_w_m2: given.within_w_m2 },
  }
}

fn by_edge(given: List<NonNegative>?, grid: Grid, field: Str) -> List<F64>? {
  fluxes = try given
  check_count(field, fluxes.size, grid.edges_hpa.size, "edge")
  fluxes.map(flux => F64(flux))
}
