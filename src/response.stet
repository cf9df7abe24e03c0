// How the equilibrium responds to a changed absorber.
import json { Json }
import ./column { Column }
import ./equilibrium { Equilibrium }
import ./experiment { Changed }
import ./mixing
import ./radiation { radiation_at }
import ./summary { Summary }

pub data Response {
  absorber: Text,
  factor: F64,
  // Forcing is the net downward radiation that the change adds before any temperature has moved.
  forcing_at_top_w_m2: F64,
  forcing_at_convection_top_w_m2: F64?,
  surface_warming_k: F64,
  layer_warming_k: List<F64>,
  equilibrium: Summary,
}

pub Response is Json { writes_null = true }

pub fn Response.new(base: Equilibrium, changed: Changed) -> Response {
  claim identical(result.surface_warming_k, changed.found.surface_k() - base.surface_k())
  claim result.layer_warming_k.size == base.column.grid.layer_count()
  claim every layer, warming_k in result.layer_warming_k {
    identical(
      warming_k,
      changed.found.state.temperatures_k[layer] - base.state.temperatures_k[layer],
    )
  }

  // The top of convection here is the first equilibrium's, since nothing has moved yet.
  claim identical(result.forcing_at_top_w_m2, forcing_at(base, changed.found.column, 0))
  claim match mixing.convection_top(base.state.mixed) {
    none => result.forcing_at_convection_top_w_m2 is none
    some(edge) => result.forcing_at_convection_top_w_m2 is some(forcing)
      and identical(forcing, forcing_at(base, changed.found.column, edge))
  }

  claim result.absorber == changed.change.absorber and result.factor == changed.change.factor
  claim identical(result.equilibrium, Summary(changed.found))

  forced = radiation_at(changed.found.column, base.state.temperatures_k)
  forcing = List.filled_by(forced.edges.size, edge => {
    forced.edges[edge].net_down() - base.flows[edge].radiation.net_down()
  })

  Response {
    absorber: changed.change.absorber,
    factor: changed.change.factor,
    forcing_at_top_w_m2: forcing[0],
    forcing_at_convection_top_w_m2: mixing.convection_top(base.state.mixed)
      .map(edge => forcing[edge]),
    surface_warming_k: changed.found.surface_k() - base.surface_k(),
    layer_warming_k: List.filled_by(base.column.grid.layer_count(), layer => {
      changed.found.state.temperatures_k[layer] - base.state.temperatures_k[layer]
    }),
    equilibrium: Summary(changed.found),
  }
}

// The net downward radiation that the changed column adds, at the first equilibrium's temperatures.
spec fn forcing_at(base: Equilibrium, changed: Column, edge: Int) -> F64 {
  radiation_at(changed, base.state.temperatures_k).edges[edge].net_down()
    - radiation_at(base.column, base.state.temperatures_k).edges[edge].net_down()
}
