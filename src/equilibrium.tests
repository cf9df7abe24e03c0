import ./input { Input }
import ./samples { gray, solve_cold }

test "the check refuses temperatures that are slightly off, at any level" {
  found = solve_cold(gray(3, 1.0))
  var state = copy found.state
  expect check(found.column, state) succeeds
  state.temperatures_k[each(0..4)] += each(-0.01, 0.01)
  expect check(found.column, state) fails NoEquilibrium.unbalanced(_)
}

test "balance at the top isn't enough" {
  // One black layer hides the surface from space.
  found = solve_cold(gray(1, 1e4))
  var state = copy found.state
  state.temperatures_k[1] += 1.0
  expect check(found.column, state) fails NoEquilibrium.unbalanced(Imbalance { edge: 1, .. })
}

test "a tolerance that floats can't meet gives no equilibrium" {
  expect solve_cold(Input {
    ..gray(9, 1.0),
    tolerance_w_m2: 1e-300,
  }) fails NoEquilibrium.unbalanced(_)
}

test "the range judges the result, and doesn't change it" {
  // The layer is at 255 K, and the surface at 303 K.
  base = gray(1, 1e4)
  narrow = Input { ..base, temperature_range_k: TemperatureRange { low: 255.0, high: 304.0 } }
  expect solve_cold(narrow).state == solve_cold(base).state
  expect solve_cold(Input {
    ..base,
    temperature_range_k: TemperatureRange { high: 303.0 },
  }) fails NoEquilibrium.out_of_range([Excess { level: 1, is_too_hot: true }])

  expect solve_cold(Input {
    ..base,
    temperature_range_k: TemperatureRange { low: 256.0 },
  }) fails NoEquilibrium.out_of_range([Excess { level: 0, is_too_hot: false }])
}

test "the check refuses mixing that would have to carry heat down" {
  // Mixing a stable column to the dry adiabat makes its surface too warm for radiation to sustain.
  found = solve_cold(Input { ..gray(1, 1e4), convection: :dry })
  surface_k = found.state.temperatures_k[0] / lapse.lifted_k(found.column, 0, 1.0)
  temperatures_k: List<F64> = [lapse.lifted_k(found.column, 0, surface_k), surface_k]
  expect check(found.column, State {
    temperatures_k,
    mixed: [true],
  }) fails NoEquilibrium.unbalanced(Imbalance { edge: 1, .. })
}

test "the check notices an unstable layer, and a mixed one that's off its slope" {
  column = Column(Input { ..gray(1, 1.0), convection: :dry })
  expect follows_rising_air(column, State { temperatures_k: [247.0, 300.0], mixed: [false] })
  expect not follows_rising_air(column, State { temperatures_k: [246.0, 300.0], mixed: [false] })
  expect not follows_rising_air(column, State { temperatures_k: [247.0, 300.0], mixed: [true] })
}

test "a temperature right at an end of the range is inside it" {
  state = solve_cold(gray(1, 1.0)).state
  low = state.temperatures_k[0]
  high = state.temperatures_k[1]
  expect solve_within(low, high) succeeds
  expect solve_within(low.nextafter(high), high) fails NoEquilibrium.out_of_range([
    Excess { level: 0, is_too_hot: false },
  ])

  expect solve_within(low, high.nextafter(low)) fails NoEquilibrium.out_of_range([
    Excess { level: 1, is_too_hot: true },
  ])
}

fn solve_within(low: input.RangeEnd, high: input.RangeEnd) -> Equilibrium {
  solve_cold(Input { ..gray(1, 1.0), temperature_range_k: TemperatureRange { low, high } })
}

type Kelvin = Int where 1 <= it <= 2100

test "the level that's named is out of range, on the side that's named" (levels: [Kelvin; 3]) {
  temperatures_k = levels.map(kelvin => F64(kelvin))
  if levels.all(kelvin => 100 <= kelvin <= 373) { return }
  named = largest_excess(TemperatureRange {}, State { temperatures_k, mixed: [false, false] })
  expect if named.is_too_hot { levels[named.level] > 373 } else { levels[named.level] < 100 }
}

test "each end of the range that's passed is listed once, with its furthest level" (
  levels: [Kelvin; 3],
) {
  if levels.all(kelvin => 100 <= kelvin <= 373) { return }
  state = State { temperatures_k: levels.map(kelvin => F64(kelvin)), mixed: [false, false] }
  listed = excesses(TemperatureRange {}, state)
  [coldest, _, hottest] = levels.sorted() else panic("there are three levels")
  expect listed.filter(e => e.is_too_hot).map(e => levels[e.level])
    == [hottest].filter(k => k > 373)
  expect listed.filter(e => not e.is_too_hot).map(e => levels[e.level])
    == [coldest].filter(k => k < 100)
}

test "the end that's passed by the larger ratio comes first, though it's by fewer kelvins" {
  state = State { temperatures_k: [460.0, 20.0], mixed: [false] }
  expect excesses(TemperatureRange {}, state)
    == [Excess { level: 1, is_too_hot: false }, Excess { level: 0, is_too_hot: true }]
}

test "of two levels a rounding apart, a ratio and a difference can name different ones" {
  state = State { temperatures_k: [19.0, 19.0.nextafter(0.0)], mixed: [false] }
  expect largest_excess(TemperatureRange {}, state).level == 1
  expect excess_at_end(TemperatureRange {}, state, is_too_hot: false)?.level == some(0)
}
