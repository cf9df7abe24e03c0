// How the user's model differs from the reference. Its temperatures are compared with the
// equilibrium's, but its fluxes with the radiation of its own temperatures, so that a fault in its
// convection doesn't look like one in its radiation.
import json { Json }
import ./column { Column }
import ./equilibrium { Equilibrium }
import ./lapse
import ./model_column { Fluxes, Limits, ModelColumn }
import ./radiation { Flux, Stream, radiation_at }
import ./rows { Edge, Layer }

pub data Comparison {
  agrees: Bool,
  surface_temperature_k: F64,
  surface_difference_k: F64,
  layers: List<Layer<Departure>>,
  edges: List<Edge<NetRadiation>>,  // with the radiation at the model's temperatures
  flux_differences: Fluxes,
  limits: Limits = Limits {},  // Only the tables show these.
}

pub Comparison is Json { skip limits }

// How much warmer a layer is than the equilibrium's, and how much colder than air lifted to it.
pub data Departure { difference_k: F64, unstable_k: F64 }

pub data NetRadiation { net_down_w_m2: F64 }

pub fn Comparison.new(base: Equilibrium, model: ModelColumn) -> Comparison {
  // It agrees just when every difference that it reports is within the user's limits.
  claim result.agrees == is_within(result, model.limits)

  // Every level is reported, with the model's temperature less the equilibrium's.
  claim result.layers.size == base.column.grid.edges_hpa.size - 1
  claim every index, layer in result.layers {
    identical(
      layer.detail.value.difference_k,
      model.temperatures_k[index] - base.state.temperatures_k[index],
    )
  }

  claim identical(
    result.surface_difference_k,
    model.temperatures_k[result.layers.size] - base.surface_k(),
  )

  // So is every flux that was given, less the one at the model's own temperatures and vapor.
  spec own_column = with_models_vapor(base.column, model)
  claim are_differences(
    result.flux_differences,
    model.fluxes,
    radiation_at(own_column, model.temperatures_k).edges,
  )

  column = with_models_vapor(base.column, model)
  radiation = radiation_at(column, model.temperatures_k)
  differences_k = List.filled_by(column.grid.level_count(), level => {
    model.temperatures_k[level] - base.state.temperatures_k[level]
  })

  flux_differences = Fluxes {
    solar_down_w_m2: differences_in(:solar_down, model.fluxes, radiation.edges),
    solar_up_w_m2: differences_in(:solar_up, model.fluxes, radiation.edges),
    infrared_down_w_m2: differences_in(:infrared_down, model.fluxes, radiation.edges),
    infrared_up_w_m2: differences_in(:infrared_up, model.fluxes, radiation.edges),
  }

  surface = column.grid.layer_count()
  Comparison {
    agrees: are_within(model.limits, differences_k, flux_differences),
    surface_temperature_k: model.temperatures_k[surface],
    surface_difference_k: differences_k[surface],
    layers: List.filled_by(surface, index => {
      unstable_k = instability_k(column, index, model.temperatures_k)
      detail = Departure { difference_k: differences_k[index], unstable_k }
      Layer(column, index, model.temperatures_k[index], radiation.levels[index], detail)
    }),
    edges: List.filled_by(column.grid.level_count(), index => {
      flux = radiation.edges[index]
      Edge(column.grid.edges_hpa[index], flux, NetRadiation { net_down_w_m2: flux.net_down() })
    }),
    flux_differences,
    limits: model.limits,
  }
}

spec fn is_within(compared: Comparison, limits: Limits) -> Bool {
  fluxes = compared.flux_differences
  compared.surface_difference_k.abs() <= limits.within_k
    and every layer in compared.layers { layer.detail.value.difference_k.abs() <= limits.within_k }
    and are_small(fluxes.solar_down_w_m2, limits.within_w_m2)
    and are_small(fluxes.solar_up_w_m2, limits.within_w_m2)
    and are_small(fluxes.infrared_down_w_m2, limits.within_w_m2)
    and are_small(fluxes.infrared_up_w_m2, limits.within_w_m2)
}

spec fn are_small(differences: List<F64>?, limit: F64) -> Bool {
  if differences is some(listed) {
    every difference in listed { difference.abs() <= limit }
  }
}

spec fn are_differences(reported: Fluxes, given: Fluxes, worked_out: [Flux]) -> Bool {
  is_subtracted(
    reported.solar_down_w_m2,
    given.solar_down_w_m2,
    worked_out.map(flux => flux.solar_down),
  )
    and is_subtracted(
      reported.solar_up_w_m2,
      given.solar_up_w_m2,
      worked_out.map(flux => flux.solar_up),
    )
    and is_subtracted(
      reported.infrared_down_w_m2,
      given.infrared_down_w_m2,
      worked_out.map(flux => flux.infrared_down),
    )
    and is_subtracted(
      reported.infrared_up_w_m2,
      given.infrared_up_w_m2,
      worked_out.map(flux => flux.infrared_up),
    )
}

spec fn is_subtracted(reported: List<F64>?, given: List<F64>?, worked_out: [F64]) -> Bool {
  fluxes = given else return reported is none
  reported is some(differences)
    and differences.size == worked_out.size
    and every edge, difference in differences {
      edge < fluxes.size and identical(difference, fluxes[edge] - worked_out[edge])
    }
}

// Given the equilibrium's own temperatures and fluxes, every difference is exactly 0.
pub proof fn matches_itself(base: Equilibrium, model: ModelColumn, compared: Comparison) {
  require Comparison(base, model) returns _, identical(compared, Comparison(base, model))
  require identical(model.temperatures_k, base.state.temperatures_k), model.vapor_kg_kg is none
  require are_own(model.fluxes.solar_down_w_m2, base, :solar_down)
  require are_own(model.fluxes.solar_up_w_m2, base, :solar_up)
  require are_own(model.fluxes.infrared_down_w_m2, base, :infrared_down)
  require are_own(model.fluxes.infrared_up_w_m2, base, :infrared_up)

  claim is_within(compared, Limits { within_k: 0.0, within_w_m2: 0.0 })

  prove every kelvin in base.state.temperatures_k { kelvin - kelvin == 0.0 }

  edges = radiation_at(base.column, base.state.temperatures_k).edges
  prove are_differences(compared.flux_differences, model.fluxes, edges)
  cancels(
    compared.flux_differences.solar_down_w_m2,
    model.fluxes.solar_down_w_m2,
    edges.map(flux => flux.solar_down),
  )
  cancels(
    compared.flux_differences.solar_up_w_m2,
    model.fluxes.solar_up_w_m2,
    edges.map(flux => flux.solar_up),
  )
  cancels(
    compared.flux_differences.infrared_down_w_m2,
    model.fluxes.infrared_down_w_m2,
    edges.map(flux => flux.infrared_down),
  )
  cancels(
    compared.flux_differences.infrared_up_w_m2,
    model.fluxes.infrared_up_w_m2,
    edges.map(flux => flux.infrared_up),
  )
}

proof fn cancels(reported: List<F64>?, given: List<F64>?, worked_out: [F64]) {
  require is_subtracted(reported, given, worked_out)
  require if given is some(fluxes) {
    fluxes.size == worked_out.size
      and every edge, flux in fluxes { flux.is_finite() and flux == worked_out[edge] }
  }

  claim are_small(reported, 0.0)
}

// The input only allows finite numbers.
spec fn are_own(given: List<F64>?, base: Equilibrium, stream: Stream) -> Bool {
  if given is some(fluxes) {
    fluxes.size == base.flows.size and every edge, flux in fluxes {
      flux.is_finite() and flux == base.flows[edge].radiation.get(stream)
    }
  }
}

fn with_models_vapor(column: Column, model: ModelColumn) -> Column {
  claim match model.vapor_kg_kg {
    none => identical(result, column)
    some(amounts) => identical(result, column.with_fixed_vapor(amounts))
  }

  if model.vapor_kg_kg is some(amounts) { column.with_fixed_vapor(amounts) } else { column }
}

fn differences_in(stream: Stream, given: Fluxes, worked_out: [Flux]) -> List<F64>? {
  fluxes = try given.get(stream)
  List.filled_by(worked_out.size, edge => fluxes[edge] - worked_out[edge].get(stream))
}

fn are_within(limits: Limits, differences_k: [F64], flux_differences: Fluxes) -> Bool {
  differences_k.all(difference => difference.abs() <= limits.within_k)
    and Stream.all.all(stream => {
      differences = flux_differences.get(stream) else return true
      differences.all(difference => difference.abs() <= limits.within_w_m2)
    })
}

fn instability_k(column: Column, layer: Int, temperatures_k: [F64]) -> F64 {
  lifted_k = lapse.lifted_k(column, layer, temperatures_k[layer + 1])
  if temperatures_k[layer] < lifted_k { lifted_k - temperatures_k[layer] } else { 0.0 }
}

pub data WorstTemperature { level: Int, difference_k: F64 }
pub data WorstFlux { edge: Int, stream: Stream, difference_w_m2: F64 }

// A tie goes to the highest level.
pub fn Comparison.worst_temperature(self) -> WorstTemperature {
  var differences_k = @layers.map(layer => layer.detail.value.difference_k)
  differences_k.push(@surface_difference_k)
  level =
    differences_k.find_max_by(difference => difference.abs()) else panic("a column has a surface")
  WorstTemperature { level, difference_k: differences_k[level] }
}

// A tie goes to the highest edge, and then to the first stream. It's none if no flux was given.
pub fn Comparison.worst_flux(self) -> WorstFlux? {
  var worst: WorstFlux? = none
  for edge in 0..@edges.size {
    for stream in Stream.all {
      differences = @flux_differences.get(stream) else continue
      if worst is some(earlier) and differences[edge].abs() <= earlier.difference_w_m2.abs() {
        continue
      }

      worst = WorstFlux { edge, stream, difference_w_m2: differences[edge] }
    }
  }

  worst
}
