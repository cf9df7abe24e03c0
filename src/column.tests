import ./samples { absorbing, band, gray, humid, solar_band }

fn refusal(given: Input) -> Text {
  _ = Column(given) catch e { return e.message }
  "accepted"
}

test "optical depth is cross-section times mass, scaled by pressure" {
  var given = gray(2, 1.0)
  given.absorbers_kg_kg["gas"] = :by_layer([0.001, 0.002])
  given.infrared_bands[0].absorption["gas"] = Absorption { m2_kg: 0.1, pressure_exponent: 2.0 }
  depths = Column(given).infrared_bands[0].depths
  expect depths[0].dry.is_near(0.1 * 0.0625 * 5.098581, 1e-6)
  expect depths[1].dry.is_near(0.1 * 0.5625 * 10.197162, 1e-6)
}

test "clear bands fill what the input leaves out" {
  column = Column(Input {
    ..gray(1, 1.0),
    infrared_bands: [band(500.0, 800.0, 1.0), band(800.0, 900.0, 1.0), band(1200.0, 1500.0, 1.0)],
    solar_bands: [solar_band(0.25, 1.0)],
  })

  expect column.infrared_bands.map(b => b.from_cm) == [0.0, 500.0, 800.0, 900.0, 1200.0, 1500.0]
  expect column.infrared_bands.map(b => b.to_cm else -1.0)
    == [500.0, 800.0, 900.0, 1200.0, 1500.0, -1.0]
  expect column.infrared_bands.map(b => b.depths[0].dry > 0.0)
    == [false, true, true, false, true, false]
  expect column.solar_bands.map(b => (b.share, b.depths[0].dry > 0.0))
    == [(0.25, true), (0.75, false)]
}

test "bands can't overlap, be empty or share out more than all sunlight" {
  base = gray(2, 1.0)
  expect refusal(Input { ..base, infrared_bands: [band(0.0, 9.0, 1.0), band(8.0, none, 1.0)] })
    == "infrared_bands[1]: starts before the last band ends"
  expect refusal(Input { ..base, infrared_bands: [band(0.0, none, 1.0), band(8.0, none, 1.0)] })
    == "infrared_bands[1]: starts before the last band ends"
  expect refusal(Input { ..base, infrared_bands: [band(9.0, 9.0, 1.0)] })
    == "infrared_bands[0]: to_cm must be above from_cm"
  expect refusal(Input { ..base, infrared_bands: [band(9.0, F64.nan(), 1.0)] })
    == "infrared_bands[0]: to_cm must be above from_cm"
  expect refusal(Input { ..base, solar_bands: List.filled(2, solar_band(0.6, 1.0)) })
    == "solar_bands: the shares add up to over 1"
  expect refusal(Input { ..base, solar_bands: [solar_band(1.0, 1.0), solar_band(1e-9, 1.0)] })
    == "solar_bands: the shares add up to over 1"
  expect refusal(Input { ..base, solar_bands: List.filled(20, solar_band(0.05, 1.0)) })
    == "accepted"
}

test "an absorber has to be known, fit the layers, and reach each one" {
  var given = gray(2, 1.0)
  given.absorbers_kg_kg["gas"] = :by_layer([0.001])
  expect refusal(given) == "absorbers_kg_kg.gas: has 1 value for 2 layers"
  given.absorbers_kg_kg["gas"] = :by_layer([0.001, 0.0])
  expect refusal(given)
    == "infrared_bands: layer 2 absorbs no infrared, so it has no radiative temperature"
  given.infrared_bands[0].absorption = absorbing("gas", 1e308)
  expect refusal(given) == "infrared_bands[0]: its optical depth overflows"
  given.infrared_bands[0].absorption = absorbing("gsa", 1.0)
  expect refusal(given) == "infrared_bands[0]: no amount is given for gsa"
}

test "an absorber that no band uses still has to fit the layers" {
  var given = gray(2, 1.0)
  given.absorbers_kg_kg["spare"] = :by_layer([0.1, 0.2, 0.3])
  expect refusal(given) == "absorbers_kg_kg.spare: has 3 values for 2 layers"
}

test "vapor comes from the humidity or from a fixed amount, but not from both" {
  var given = humid(2, 0.5, 0.1)
  expect Column(given).vapor_kg_kg(0, 280.0) > Column(given).vapor_kg_kg(0, 270.0)
  given.absorbers_kg_kg["h2o"] = :uniform(0.002)
  expect refusal(given) == "absorbers_kg_kg.h2o: can't be given with humidity"
  given.humidity = none
  expect Column(given).vapor_kg_kg(0, 280.0) == 0.002
  given.absorbers_kg_kg = Map()
  expect refusal(given) == "infrared_bands[0]: no amount is given for h2o"
}

test "a layer that only vapor could reach needs some vapor" {
  var given = humid(2, 0.0, 0.1)
  expect refusal(given).contains("layer 1 absorbs no infrared")
  given.humidity = input.Humidity { relative: :uniform(0.0), minimum_kg_kg: 1e-6 }
  expect refusal(given) == "accepted"
  given.humidity = none
  given.absorbers_kg_kg["h2o"] = :by_layer([0.001, 0.0])
  expect refusal(given).contains("layer 2 absorbs no infrared")
}
