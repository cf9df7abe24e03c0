// The numbers that a run reports, whatever the format.
import json { Json }
import ./air
import ./equilibrium { Equilibrium, Flow }
import ./grid { Grid }
import ./mixing { Label, Region }

pub data Summary {
  surface_temperature_k: F64,
  incoming_w_m2: F64,
  outgoing_w_m2: F64,
  tolerance_w_m2: F64,
  // The top of the region that rises from the surface, if there is one.
  convection_top_hpa: F64?,
  convecting_regions: List<Span>,
  layers: List<Layer>,
  edges: List<Edge>,
}

pub Summary is Json { writes_null = true }

pub data Span { top_hpa: F64, bottom_hpa: F64 }

pub data Layer {
  pressure_hpa: F64,
  temperature_k: F64,
  label: Label,
  vapor_kg_kg: F64,
  solar_heating_k_day: F64,
  infrared_heating_k_day: F64,
}

pub data Edge {
  pressure_hpa: F64,
  solar_down_w_m2: F64,
  solar_up_w_m2: F64,
  infrared_down_w_m2: F64,
  infrared_up_w_m2: F64,
  convective_up_w_m2: F64,
  net_down_w_m2: F64,
}

const seconds_per_day = 86400.0

pub fn Summary.new(found: Equilibrium) -> Summary {
  // The totals that are reported agree within the tolerance, and not just the ones that were
  // checked.
  claim (result.incoming_w_m2 - result.outgoing_w_m2).abs() <= found.column.tolerance_w_m2
  claim identical(
    result.incoming_w_m2,
    found.flows[0].radiation.solar_down + found.flows[0].radiation.infrared_down,
  )

  claim identical(
    result.outgoing_w_m2,
    found.flows[0].radiation.solar_up + found.flows[0].radiation.infrared_up,
  )

  // Every layer is reported once, with its own temperature and label.
  claim result.layers.size == found.column.grid.edges_hpa.size - 1
  claim every index, layer in result.layers {
    layer.temperature_k == found.state.temperatures_k[index]
      and layer.label == mixing.label(found.state.mixed, index)
  }

  claim result.surface_temperature_k
    == found.state.temperatures_k[found.state.temperatures_k.size - 1]
  claim result.tolerance_w_m2 == found.column.tolerance_w_m2

  // So is every edge, with the flows that were checked.
  claim result.edges.size == found.flows.size
  claim every index, edge in result.edges {
    edge.pressure_hpa == found.column.grid.edges_hpa[index] and shows(edge, found.flows[index])
  }

  // A reader who adds up an edge's flows finds them in balance, with no heat convected downward.
  claim every edge in result.edges { adds_up(edge, result.tolerance_w_m2) }

  // The top of convection is the upper edge of the region that rises from the surface.
  claim match mixing.convection_top(found.state.mixed) {
    none => result.convection_top_hpa is none
    some(edge) => result.convection_top_hpa == some(found.column.grid.edges_hpa[edge])
  }

  grid = found.column.grid
  top = found.flows[0].radiation
  regions = mixing.regions(found.state.mixed)
  Summary {
    surface_temperature_k: found.surface_k(),
    incoming_w_m2: top.solar_down + top.infrared_down,
    outgoing_w_m2: top.solar_up + top.infrared_up,
    tolerance_w_m2: found.column.tolerance_w_m2,
    convection_top_hpa: mixing.convection_top(found.state.mixed).map(edge => grid.edges_hpa[edge]),
    convecting_regions: regions
      .filter(region => region.is_convecting())
      .map(region => Span(grid, region)),
    layers: List.filled_by(grid.layer_count(), index => Layer(found, index)),
    edges: List.filled_by(grid.level_count(), index => Edge(found, index)),
  }
}

spec fn shows(edge: Edge, flow: Flow) -> Bool {
  identical(edge.solar_down_w_m2, flow.radiation.solar_down)
    and identical(edge.solar_up_w_m2, flow.radiation.solar_up)
    and identical(edge.infrared_down_w_m2, flow.radiation.infrared_down)
    and identical(edge.infrared_up_w_m2, flow.radiation.infrared_up)
    and identical(edge.convective_up_w_m2, flow.convective_up)
}

spec fn adds_up(edge: Edge, tolerance: F64) -> Bool {
  down = edge.solar_down_w_m2 + edge.infrared_down_w_m2
  up = edge.solar_up_w_m2 + edge.infrared_up_w_m2
  identical(edge.net_down_w_m2, down - up - edge.convective_up_w_m2)
    and edge.net_down_w_m2.abs() <= tolerance
    and edge.convective_up_w_m2 >= 0.0
}

fn Span.new(grid: Grid, region: Region) -> Span {
  // The surface has no thickness, so a region that holds it ends at the last edge.
  bottom_edge = min(region.bottom + 1, grid.layer_count())
  Span { top_hpa: grid.edges_hpa[region.top], bottom_hpa: grid.edges_hpa[bottom_edge] }
}

fn Layer.new(found: Equilibrium, index: Int) -> Layer {
  budget = found.budgets[index]
  mass = found.column.grid.mass_kg_m2(index)
  Layer {
    pressure_hpa: found.column.grid.pressure_hpa(index),
    temperature_k: found.state.temperatures_k[index],
    label: mixing.label(found.state.mixed, index),
    vapor_kg_kg: found.column.vapor_kg_kg(index, found.state.temperatures_k[index]),
    solar_heating_k_day: kelvin_per_day(budget.solar_absorbed, mass),
    infrared_heating_k_day: kelvin_per_day(budget.infrared_absorbed - budget.emitted, mass),
  }
}

// The division comes first, since one over a tiny mass could overflow.
pub fn kelvin_per_day(heating_w_m2: F64, mass_kg_m2: F64) -> F64 {
  heating_w_m2 / mass_kg_m2 * seconds_per_day / air.specific_heat
}

fn Edge.new(found: Equilibrium, index: Int) -> Edge {
  flow = found.flows[index]
  Edge {
    pressure_hpa: found.column.grid.edges_hpa[index],
    solar_down_w_m2: flow.radiation.solar_down,
    solar_up_w_m2: flow.radiation.solar_up,
    infrared_down_w_m2: flow.radiation.infrared_down,
    infrared_up_w_m2: flow.radiation.infrared_up,
    convective_up_w_m2: flow.convective_up,
    net_down_w_m2: flow.net_down(),
  }
}
