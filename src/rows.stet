// What's reported of each layer and each edge, for an equilibrium and for the user's model alike.
// Each of those adds a `detail` of its own, whose fields JSON writes among the others.
import format { Flat }
import json { Json }
import ./air
import ./column { Column }
import ./radiation { Budget, Flux }

pub data Layer<Detail> {
  pressure_hpa: F64,
  temperature_k: F64,
  detail: Flat<Detail>,
  vapor_kg_kg: F64,
  solar_heating_k_day: F64,
  infrared_heating_k_day: F64,
}

pub Layer<Detail: Json> is Json

pub data Edge<Detail> {
  pressure_hpa: F64,
  solar_down_w_m2: F64,
  solar_up_w_m2: F64,
  infrared_down_w_m2: F64,
  infrared_up_w_m2: F64,
  detail: Flat<Detail>,
}

pub Edge<Detail: Json> is Json

const seconds_per_day = 86400.0

pub fn Layer.new(
  column: Column,
  index: Int,
  kelvin: F64,
  budget: Budget,
  take detail: Detail,
) -> Layer<Detail> {
  mass = column.grid.mass_kg_m2(index)
  Layer {
    pressure_hpa: column.grid.pressure_hpa(index),
    temperature_k: kelvin,
    detail: Flat(detail),
    vapor_kg_kg: column.vapor_kg_kg(index, kelvin),
    solar_heating_k_day: kelvin_per_day(budget.solar_absorbed, mass),
    infrared_heating_k_day: kelvin_per_day(budget.infrared_absorbed - budget.emitted, mass),
  }
}

// The division comes first, since one over a tiny mass could overflow.
fn kelvin_per_day(heating_w_m2: F64, mass_kg_m2: F64) -> F64 {
  heating_w_m2 / mass_kg_m2 * seconds_per_day / air.specific_heat
}

pub fn Edge.new(pressure_hpa: F64, flux: Flux, take detail: Detail) -> Edge<Detail> {
  Edge {
    pressure_hpa,
    solar_down_w_m2: flux.solar_down,
    solar_up_w_m2: flux.solar_up,
    infrared_down_w_m2: flux.infrared_down,
    infrared_up_w_m2: flux.infrared_up,
    detail: Flat(detail),
  }
}
