import ./input { Convection, Input }
import ./samples { gray }

// Lifts air from the surface at `from_hpa` to the middle of a single layer, at `to_hpa`.
fn lift(convection: Convection, from_hpa: F64, to_hpa: F64, kelvin: F64) -> F64 {
  edges: List<F64> = [2.0 * to_hpa - from_hpa, from_hpa]
  lifted_k(Column(Input { ..gray(1, 1.0), pressure_edges_hpa: edges, convection }), 0, kelvin)
}

test "6.5 K/km gives the standard atmosphere at 5 km" {
  expect lift(:lapse_rate_k_km(6.5), 1013.25, 540.20, 288.15).is_near(255.65, 0.01)
}

test "dry air keeps its potential temperature" {
  expect lift(:dry, 1000.0, 500.0, 300.0).is_near(246.07, 0.01)
}

test "the 20 °C pseudoadiabat is at about -8.5 °C at 500 hPa, as on a skew-T chart" {
  expect lift(:moist, 1000.0, 500.0, 293.15).is_near(264.65, 0.5)
}

// These come from the AMS Glossary's pseudoadiabatic lapse rate, in 40,000 midpoint steps of
// 28-digit decimal arithmetic.
test "the moist adiabat is within a microkelvin of a much finer integration" {
  expect lift(:moist, 1000.0, 990.0, 300.0).is_near(299.6781618, 1e-6)
  expect lift(:moist, 1000.0, 500.0, 293.15).is_near(264.7280944, 1e-6)
  expect lift(:moist, 1000.0, 600.0, 340.0).is_near(328.2931986, 1e-6)
  expect lift(:moist, 300.0, 160.0, 250.0).is_near(213.1367383, 1e-6)
  expect lift(:moist, 50.0, 25.0, 220.0).is_near(181.7868401, 1e-6)
}

test "cold air has too little vapor to leave the dry adiabat" {
  expect lift(:moist, 1000.0, 500.0, 150.0).is_near(lift(:dry, 1000.0, 500.0, 150.0), 1e-4)
}

test "one long lift matches two short ones" {
  halfway_k = lift(:moist, 1000.0, 730.0, 300.0)
  expect lift(:moist, 730.0, 500.0, halfway_k).is_near(lift(:moist, 1000.0, 500.0, 300.0), 1e-5)
}

test "air that's past boiling still cools as it rises" {
  expect 400.0 < lift(:moist, 1000.0, 500.0, 500.0) < 500.0
}

test "air that's lifted to no pressure is at 0 K" {
  // The middle of this layer rounds to 0.
  given = Input {
    ..gray(1, 1e300),
    pressure_edges_hpa: [0.0, 5e-324],
    convection: each(:dry, :moist),
  }

  expect lifted_k(Column(given), 0, 300.0) == 0.0
}
