// Compares the search with what it stands for: a column that warms or cools in short, even steps of
// time until it stops changing. The two share the radiation, which model.tests checks, so that the
// columns here can be ones that are hard to search. Convection is off.
import ./change
import ./column { Column }
import ./experiment
import ./input { Absorption, Change, Humidity, InfraredBand, Input, SolarBand }
import ./radiation { radiation_at }
import ./samples { Tenths, absorbing }

// The share of its temperature by which a level warms in one step, if it absorbs and doesn't emit.
const pace = 0.025

fn march(given: Input, start: [F64]) -> List<F64> {
  column = Column(given)
  var temperatures = copy start
  for _ in 0..100_000 {
    imbalances = radiation_at(column, temperatures).levels.map(budget => {
      absorbed = budget.solar_absorbed + budget.infrared_absorbed
      (absorbed - budget.emitted) / (absorbed + budget.emitted)
    })

    if imbalances.all(imbalance => imbalance.abs() < 1e-8) { return temperatures }
    for level, imbalance in imbalances { temperatures[level] *= 1.0 + pace * imbalance }
  }

  panic("the column didn't settle")
}

// A run gives the temperatures at which its columns settle, unless one of those is out of range.
fn compare_with_march(given: Input) {
  var marched: List<List<F64>> = [
    march(given, List.filled(Column(given).grid.level_count(), 100.0)),
  ]
  if given.change is some(wanted) { marched.push(march(change.apply(given, wanted), marched[0])) }

  results = experiment.run(given) catch experiment.Unsolved(unsolved) {
    range = given.temperature_range_k
    expect unsolved.message.contains("out of range")
    expect marched.any(levels => levels.any(kelvin => not (range.low <= kelvin <= range.high)))
    return
  }

  expect_near(results.base.state.temperatures_k, marched[0])
  if results.changed is some(changed) {
    expect_near(changed.found.state.temperatures_k, marched[1])
  }
}

fn expect_near(found: [F64], marched: [F64]) {
  for level, kelvin in found { expect kelvin.is_near(marched[level], 0.01) }
}

fn broadened(name: Str, m2_kg: input.NonNegative) -> Map<Text, Absorption> {
  Map.of_pairs([("{name}", Absorption { m2_kg, pressure_exponent: 1.0 })])
}

test "a steamy layer whose haze is thinned gets the equilibrium that it settles at" (
  sun: Tenths,
  humidity: Tenths,
  top: Tenths,
) {
  set_time_limit(120s)
  for percent in 30..80 by 4 {
    compare_with_march(Input {
      pressure_edges_hpa: [0.0, 0.8 + 0.04 * F64(top), 10.0, 100.0, 1000.0],
      sunlight_w_m2: 320.0 + 4.0 * F64(sun),
      surface_albedo: 0.3,
      humidity: Humidity { relative: :uniform(0.4 + 0.02 * F64(humidity)) },
      absorbers_kg_kg: Map.of_pairs([("co2", :uniform(6e-4)), ("haze", :uniform(1e-6))]),
      infrared_bands: [
        InfraredBand { to_cm: 200.0, absorption: broadened("h2o", 0.1) },
        InfraredBand { from_cm: 1250.0, to_cm: none, absorption: broadened("co2", 0.02) },
      ],
      solar_bands: [SolarBand { share: 0.02, absorption: absorbing("haze", 100.0) }],
      convection: :off,
      change: Change { absorber: "haze", factor: 0.01 * F64(percent) },
    })
  }
}

// Vapor that absorbs sunlight shades the air below it, which can set the column swinging.
fn swinging(sunlight_w_m2: input.NonNegative) -> Input {
  Input {
    pressure_edges_hpa: List.filled_by(
      27,
      edge => 0.0213 * (1000.0 / 0.0213).pow(F64(edge) / 26.0),
    ),
    sunlight_w_m2,
    cos_zenith: 0.83,
    surface_albedo: 0.3,
    humidity: Humidity { relative: :uniform(0.95) },
    absorbers_kg_kg: Map.of_pairs([("co2", :uniform(6e-4)), ("haze", :uniform(7.5e-6))]),
    infrared_bands: [
      InfraredBand { to_cm: 1116.0, absorption: broadened("co2", 19.0) },
      InfraredBand { from_cm: 1270.0, to_cm: none, absorption: broadened("h2o", 3700.0) },
    ],
    solar_bands: [
      SolarBand { share: 0.69, absorption: broadened("h2o", 1.24) },
      SolarBand { share: 0.093, absorption: broadened("haze", 16.0) },
    ],
    convection: :off,
    temperature_range_k: input.TemperatureRange { high: 400.0 },
  }
}

test "a column whose swings die away gets the equilibrium that it settles at" {
  set_time_limit(120s)
  compare_with_march(swinging(each(257.0, 258.0)))
}

// It can have several, and the search doesn't always land on the march's (see README.md).
test "across a span of sunlight, a swinging column that settles in range gets an equilibrium" {
  set_time_limit(120s)
  given = swinging(F64(each(245..=266)))
  expect march(given, List.filled(27, 100.0)).all(kelvin => 100.0 <= kelvin <= 400.0)
  expect experiment.run(given) succeeds
}

type LayerCount = Int where 4 <= it <= 12

test "a smoky column is judged where it settles, however cold its ground gets first" (
  layer_count: LayerCount,
  sun: Tenths,
  smoke: Tenths,
  window: Tenths,
) {
  set_time_limit(120s)
  compare_with_march(Input {
    ..samples.gray(layer_count, 1.0),
    sunlight_w_m2: 30.0 + 30.0 * F64(sun),
    infrared_bands: [samples.band(1000.0 + 200.0 * F64(window), none, 100.0)],
    solar_bands: [samples.solar_band(1.0, 10.0 + 10.0 * F64(smoke))],
    temperature_range_k: input.TemperatureRange { low: 50.0, high: 1000.0 },
  })
}

test "a haze under humid air is judged where it settles, however hot it gets first" (
  sun: Tenths,
  haze: Tenths,
  shade: Tenths,
) {
  set_time_limit(120s)
  var sunlit = absorbing("haze", 10.0 + 10.0 * F64(haze))
  sunlit["h2o"] = Absorption { m2_kg: 0.05 + 0.05 * F64(shade) }
  compare_with_march(Input {
    ..samples.gray(2, 1.0),
    sunlight_w_m2: 280.0 + 5.0 * F64(sun),
    humidity: Humidity { relative: :by_layer([1.0, 0.0]) },
    absorbers_kg_kg: Map.of_pairs([
      ("co2", :by_layer([0.026, 0.0])),
      ("haze", :by_layer([0.0, 2e-6])),
    ]),
    infrared_bands: [
      InfraredBand { to_cm: 40.0, absorption: absorbing("haze", 6.0) },
      InfraredBand { from_cm: 200.0, to_cm: none, absorption: broadened("co2", 0.5) },
    ],
    solar_bands: [SolarBand { share: 0.4, absorption: sunlit }],
  })
}
