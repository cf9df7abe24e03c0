import ./input { Invalid }
import ./samples { gray, humid, with_change }

fn changed_state(given: Input) -> State { (run(given).changed else panic("no change")).found.state }

test "a change ends where a run with the changed amount does" {
  direct = run(Input { ..gray(6, 3.0), convection: :moist }).base.state
  changed = changed_state(with_change(Input { ..gray(6, 1.5), convection: :moist }, "gas", 2.0))
  expect changed.mixed == direct.mixed
  for level, kelvin in changed.temperatures_k {
    expect kelvin.is_near(direct.temperatures_k[level], 1e-6)
  }
}

test "a change that leaves a layer clear is a mistake in the input" {
  expect run(with_change(gray(2, 1.0), "gas", 0.0)) fails Invalid {
    message: "after the change: infrared_bands: layer 1 absorbs no infrared, so it has no radiative temperature",
  }
}

// With half its co2, this column has one equilibrium near 306 K and another near 343 K.
const two_branches: [u8] = embed "golden/settling/two_branches.json"

test "a changed column keeps to the first equilibrium's branch, and a new one starts cold" {
  given = input.parse(two_branches)
  results = run(given)
  changed = results.changed else panic("a change was asked for")
  expect (changed.found.surface_k() - results.base.surface_k()).is_near(-0.193, 1e-3)

  from_cold = run(Input { ..change.apply(given, changed.change), change: none }).base
  expect (from_cold.surface_k() - results.base.surface_k()).is_near(-37.503, 1e-3)
}

test "feedback after a change is judged against the vapor of the first equilibrium" {
  // A quarter of the first equilibrium's vapor would keep the layer above 233 K. The vapor of a
  // cold start wouldn't.
  given = Input { ..humid(1, 0.8, 0.5), temperature_range_k: input.TemperatureRange { low: 233.0 } }
  expect run(with_change(given, "h2o", 0.25)) fails Unsolved {
    message: "no equilibrium with h2o x 0.25: moisture feedback drives temperatures out of range: layer 1 falls below 233 K",
  }
}

type LayerCount = Int where 1 <= it <= 12
type Decades = Int where 0 <= it <= 12

test "a run settles as closely as floats allow, however thin the air or small the change" (
  layer_count: LayerCount,
  thinness: Decades,
  smallness: Decades,
) {
  given = Input {
    ..gray(layer_count, 30.0 * 0.1.powi(thinness)),
    convection: each(:off, :dry, :moist, :lapse_rate_k_km(6.5)),
    tolerance_w_m2: 1e-10,
    temperature_range_k: input.TemperatureRange { high: 1000.0 },
  }

  wanted = Change { absorber: "gas", factor: 1.0 + 0.1.powi(smallness) }
  direct = run(change.apply(given, wanted)).base.state
  for level, kelvin in changed_state(Input { ..given, change: wanted }).temperatures_k {
    expect kelvin.is_near(direct.temperatures_k[level], 1e-10)
  }
}

type Low = Int where 200 <= it <= 259
type High = Int where 260 <= it <= 310
type Sunlight = Int where 280 <= it <= 360

fn names_feedback(given: Input, low: Int, high: Int) -> Bool {
  temperature_range_k = input.TemperatureRange { low: F64(low), high: F64(high) }
  _ = run(Input { ..given, temperature_range_k }) catch Unsolved(unsolved) {
    return unsolved.message.contains("moisture feedback")
  }

  false
}

test "feedback is named just if it would be for one end of the range alone" (
  sunlight: Sunlight,
  low: Low,
  high: High,
) {
  given = Input { ..humid(4, 0.8, 0.05), sunlight_w_m2: F64(sunlight) }
  expect names_feedback(given, low, high)
    == (names_feedback(given, low, 1000) or names_feedback(given, 50, high))
}
