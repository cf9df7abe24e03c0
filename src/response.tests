import ./input { Input }
import ./samples { absorbing, gray, humid, with_change }

fn respond(given: Input, absorber: Str, factor: input.NonNegative) -> Response {
  results = experiment.run(with_change(given, absorber, factor))
  Response(results.base, results.changed else panic("a change was asked for"))
}

test "doubling a slab's absorber gives the forcing and warming that are worked out by hand" {
  // The slab's absorptivity a goes from 1/2 to 3/4. The surface emits 240 / (1 - a/2), which goes
  // from 320 to 384, and at first 1 - a/2 of the 320 gets out, which is 200.
  response = respond(gray(1, 2.0.ln()), "gas", 2.0)
  expect response.forcing_at_top_w_m2.is_near(40.0, 1e-6)
  expect response.forcing_at_convection_top_w_m2 is none
  expect response.surface_warming_k.is_near(286.8665 - 274.0846, 1e-3)
  expect response.layer_warming_k[0].is_near(241.2250 - 230.4767, 1e-3)
}

test "a factor of 1 changes nothing" {
  response = respond(humid(6, 0.8, 0.05), "h2o", 1.0)
  expect response.forcing_at_top_w_m2 == 0.0
  expect response.forcing_at_convection_top_w_m2 == some(0.0)
  expect response.surface_warming_k.abs() < 1e-6
}

test "moisture feedback amplifies the response" {
  var given = humid(6, 0.8, 0.05)
  given.absorbers_kg_kg["gas"] = :uniform(0.001)
  given.infrared_bands[0].absorption["gas"] = input.Absorption { m2_kg: 0.02 }
  with_feedback = respond(given, "gas", 1.1)

  layers = Summary(experiment.run(given).base).layers
  given.humidity = none
  given.absorbers_kg_kg["h2o"] = :by_layer(layers.map(layer => layer.vapor_kg_kg))
  without = respond(given, "gas", 1.1)
  expect with_feedback.forcing_at_top_w_m2.is_near(without.forcing_at_top_w_m2, 1e-6)
  expect with_feedback.surface_warming_k > 1.1 * without.surface_warming_k > 0.0
}

test "the forcing is taken at the first equilibrium's top of convection, though the top moves" {
  given = Input {
    pressure_edges_hpa: [0.0, 979.0, 1000.0],
    sunlight_w_m2: 446.0,
    surface_albedo: 0.38,
    absorbers_kg_kg: Map.of_pairs([("co2", :uniform(0.00152))]),
    infrared_bands: [input.InfraredBand { to_cm: none, absorption: absorbing("co2", 0.0113) }],
    convection: :moist,
  }

  response = respond(given, "co2", 0.5)
  expect Summary(experiment.run(given).base).convection_top_hpa == some(0.0)
  expect response.equilibrium.convection_top_hpa == some(979.0)
  expect response.forcing_at_top_w_m2.is_near(-17.873, 1e-3)
  expect response.forcing_at_convection_top_w_m2 == some(response.forcing_at_top_w_m2)
}
