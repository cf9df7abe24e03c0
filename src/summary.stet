// The numbers that a run reports, whatever the format.
import json { Json }
import ./equilibrium { Equilibrium, Flow }
import ./grid { Grid }
import ./mixing { Label, Region }
import ./rows { Edge, Layer }

pub data Summary {
  surface_temperature_k: F64,
  incoming_w_m2: F64,
  outgoing_w_m2: F64,
  tolerance_w_m2: F64,
  // The top of the region that rises from the surface, if there is one.
  convection_top_hpa: F64?,
  convecting_regions: List<Span>,
  layers: List<Layer<Mixing>>,
  edges: List<Edge<Balance>>,
}

pub Summary is Json { writes_null = true }

pub data Span { top_hpa: F64, bottom_hpa: F64 }

pub data Mixing { label: Label }

// What convection carries through an edge, and what's left over of all the flows.
pub data Balance { convective_up_w_m2: F64, net_down_w_m2: F64 }

pub fn Summary.new(found: Equilibrium) -> Summary {
  // The totals that are reported agree within the tolerance, and not just the ones that were
  // checked.
  claim (result.incoming_w_m2 - result.outgoing_w_m2).abs() <= found.column.tolerance_w_m2
  claim identical(
    result.incoming_w_m2,
    found.flows[0].radiation.solar_down + found.flows[0].radiation.infrared_down,
  )

  claim identical(
    result.outgoing_w_m2,
    found.flows[0].radiation.solar_up + found.flows[0].radiation.infrared_up,
  )

  // Every layer is reported once, with its own temperature and label.
  claim result.layers.size == found.column.grid.edges_hpa.size - 1
  claim every index, layer in result.layers {
    layer.temperature_k == found.state.temperatures_k[index]
      and layer.detail.value.label == mixing.label(found.state.mixed, index)
  }

  claim result.surface_temperature_k
    == found.state.temperatures_k[found.state.temperatures_k.size - 1]
  claim result.tolerance_w_m2 == found.column.tolerance_w_m2

  // So is every edge, with the flows that were checked.
  claim result.edges.size == found.flows.size
  claim every index, edge in result.edges {
    edge.pressure_hpa == found.column.grid.edges_hpa[index] and shows(edge, found.flows[index])
  }

  // A reader who adds up an edge's flows finds them in balance, with no heat convected downward.
  claim every edge in result.edges { adds_up(edge, result.tolerance_w_m2) }

  // The top of convection is the upper edge of the region that rises from the surface.
  claim match mixing.convection_top(found.state.mixed) {
    none => result.convection_top_hpa is none
    some(edge) => result.convection_top_hpa == some(found.column.grid.edges_hpa[edge])
  }

  grid = found.column.grid
  top = found.flows[0].radiation
  regions = mixing.regions(found.state.mixed)
  Summary {
    surface_temperature_k: found.surface_k(),
    incoming_w_m2: top.solar_down + top.infrared_down,
    outgoing_w_m2: top.solar_up + top.infrared_up,
    tolerance_w_m2: found.column.tolerance_w_m2,
    convection_top_hpa: mixing.convection_top(found.state.mixed).map(edge => grid.edges_hpa[edge]),
    convecting_regions: regions
      .filter(region => region.is_convecting())
      .map(region => Span(grid, region)),
    layers: List.filled_by(grid.layer_count(), index => layer_of(found, index)),
    edges: List.filled_by(grid.level_count(), index => edge_of(found, index)),
  }
}

spec fn shows(edge: Edge<Balance>, flow: Flow) -> Bool {
  identical(edge.solar_down_w_m2, flow.radiation.solar_down)
    and identical(edge.solar_up_w_m2, flow.radiation.solar_up)
    and identical(edge.infrared_down_w_m2, flow.radiation.infrared_down)
    and identical(edge.infrared_up_w_m2, flow.radiation.infrared_up)
    and identical(edge.detail.value.convective_up_w_m2, flow.convective_up)
}

spec fn adds_up(edge: Edge<Balance>, tolerance: F64) -> Bool {
  down = edge.solar_down_w_m2 + edge.infrared_down_w_m2
  up = edge.solar_up_w_m2 + edge.infrared_up_w_m2
  balance = edge.detail.value
  identical(balance.net_down_w_m2, down - up - balance.convective_up_w_m2)
    and balance.net_down_w_m2.abs() <= tolerance
    and balance.convective_up_w_m2 >= 0.0
}

fn Span.new(grid: Grid, region: Region) -> Span {
  // The surface has no thickness, so a region that holds it ends at the last edge.
  bottom_edge = min(region.bottom + 1, grid.layer_count())
  Span { top_hpa: grid.edges_hpa[region.top], bottom_hpa: grid.edges_hpa[bottom_edge] }
}

fn layer_of(found: Equilibrium, index: Int) -> Layer<Mixing> {
  detail = Mixing { label: mixing.label(found.state.mixed, index) }
  Layer(found.column, index, found.state.temperatures_k[index], found.budgets[index], detail)
}

fn edge_of(found: Equilibrium, index: Int) -> Edge<Balance> {
  flow = found.flows[index]
  detail = Balance { convective_up_w_m2: flow.convective_up, net_down_w_m2: flow.net_down() }
  Edge(found.column.grid.edges_hpa[index], flow.radiation, detail)
}
