import ./input { Input, SolarBand }
import ./samples { absorbing, gray, solve_cold }

// Five thick layers, of which the second absorbs about this optical depth of sunlight.
fn hazy(depth: F64) -> Summary {
  var given = Input { ..gray(5, 30.0), convection: :lapse_rate_k_km(3.0) }
  given.absorbers_kg_kg["haze"] = :by_layer([0.0, 0.001, 0.0, 0.0, 0.0])
  given.solar_bands = [SolarBand { share: 1.0, absorption: absorbing("haze", depth / 2.0) }]
  Summary(solve_cold(given))
}

test "with no convection there's no top, and every layer is radiative" {
  summary = Summary(solve_cold(gray(3, 1.0)))
  expect summary.convection_top_hpa is none and summary.convecting_regions.is_empty()
  expect summary.layers.all(layer => layer.detail.value.label is :radiative)
}

test "a region aloft is listed, but isn't the top of convection" {
  summary = hazy(50.0)
  expect summary.convection_top_hpa is none
  expect summary.convecting_regions == [Span { top_hpa: 0.0, bottom_hpa: 400.0 }]
  expect summary.layers.map(layer => layer.detail.value.label)
    == [:convective, :convective, :radiative, :radiative, :radiative]
}

test "with two regions, the top is that of the lower one" {
  // Below the haze, radiation alone would raise emission by 11% from layer 3 to 4, where the slope
  // allows 12.5%, and by 10% from layer 4 to 5, where it allows 9%.
  summary = hazy(0.7)
  expect summary.convection_top_hpa == some(600.0)
  expect summary.convecting_regions
    == [Span { top_hpa: 0.0, bottom_hpa: 400.0 }, Span { top_hpa: 600.0, bottom_hpa: 1000.0 }]
}

test "a layer with almost no mass has a finite heating rate" {
  given = Input { ..gray(1, 1e20), pressure_edges_hpa: [0.0, 1e-318] }
  layer = Summary(solve_cold(given)).layers[0]
  expect layer.solar_heating_k_day == 0.0 and layer.infrared_heating_k_day.is_finite()
}

test "pressures whose sum overflows are solved like any others" {
  pressure_edges_hpa: List<F64> = [1e308, 1.00001e308, 1.00002e308]
  given = Input { ..gray(2, 1e-300), pressure_edges_hpa, convection: :moist }
  summary = Summary(solve_cold(given))
  expect summary.layers[0].pressure_hpa.is_near(1.000005e308, 1e293)
}

test "a heating rate that's too large for a float is infinite, and the temperatures still hold" {
  var given = Input {
    ..gray(1, 1.0),
    pressure_edges_hpa: [0.0, 1e-307],
    convection: :lapse_rate_k_km(6.5),
  }

  given.absorbers_kg_kg["gas"] = :uniform(1.0)
  given.infrared_bands[0].absorption = absorbing("gas", 1e308)
  layer = Summary(solve_cold(given)).layers[0]
  expect layer.infrared_heating_k_day == -F64.infinity()
  expect layer.temperature_k.is_near(255.0644, 1e-3)
}
