import ./input { Input }
import ./samples { band, gray, solar_band }

type Kelvin = Int where 100 <= it <= 400

fn radiation_of(given: Input, temperatures: [F64]) -> Radiation {
  radiation_at(Column(given), temperatures)
}

test "one gray slab passes on part of the surface's infrared, and adds its own" {
  radiation = radiation_of(gray(1, 2.0.ln()), [200.0, 300.0])
  expect radiation.edges[0].infrared_down == 0.0
  expect radiation.edges[0].infrared_up.is_near((459.3003 + 90.7260) / 2.0, 1e-3)
  expect radiation.edges[1].infrared_down.is_near(90.7260 / 2.0, 1e-3)
  expect radiation.edges[1].infrared_up.is_near(459.3003, 1e-3)
}

test "the sun's beam fades along its slant, and its reflection along the diffuse path" {
  given = Input { ..gray(1, 1.0), cos_zenith: 0.25, solar_bands: [solar_band(0.5, 0.1)] }
  edges = radiation_of(given, [200.0, 300.0]).edges
  expect edges[0].solar_down == 320.0
  expect edges[1].solar_down.is_near(160.0 + 160.0 * (-0.4).exp(), 1e-9)
  expect edges[1].solar_up.is_near(edges[1].solar_down / 4.0, 1e-9)
  expect edges[0].solar_up.is_near(40.0 + 40.0 * (-0.4 - 0.166).exp(), 1e-9)
}

test "each level gains what the fluxes leave in it" (temperatures: [Kelvin; 4]) {
  given = Input {
    ..gray(3, 1.0),
    infrared_bands: [band(0.0, 600.0, 5.0), band(900.0, 1500.0, 0.2)],
    solar_bands: [solar_band(0.1, 3.0), solar_band(0.3, 0.2)],
  }

  radiation = radiation_of(given, temperatures.map(t => F64(t)))
  for level, budget in radiation.levels {
    passed_on = if level == 3 { 0.0 } else { radiation.edges[level + 1].net_down() }
    expect budget.heating().is_near(radiation.edges[level].net_down() - passed_on, 1e-10)
  }
}
