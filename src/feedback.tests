import ./equilibrium { NoEquilibrium }
import ./input { Input, SolarBand, TemperatureRange }
import ./planck
import ./samples { absorbing, gray, humid, solve_cold }

type Verdict = in_range | feedback | other_cause

fn verdict(given: Input) -> Verdict {
  _ = solve_cold(given) catch e {
    :out_of_range(excesses) = e else panic("the search failed")
    column = Column(given)
    is_blamed = excesses.any(excess => is_to_blame(column, search.cold_start(column), excess))
    return if is_blamed { :feedback } else { :other_cause }
  }

  :in_range
}

fn sunlit(sunlight_w_m2: input.NonNegative) -> Input {
  Input { ..humid(12, 1.0, 0.1), sunlight_w_m2 }
}

test "a humid column runs away once it has more sunlight than it can emit" {
  expect verdict(sunlit(300.0)) == :in_range
  expect verdict(sunlit(500.0)) == :feedback
}

test "feedback isn't blamed for a column that would be out of range without it" {
  expect verdict(sunlit(5000.0)) == :other_cause
  expect verdict(sunlit(1.0)) == :other_cause
  expect verdict(gray(12, 30.0)) == :other_cause
}

test "feedback isn't blamed if the column would freeze or burn without end anyway" {
  expect verdict(sunlit(each(0.0, 1e9))) == :other_cause
}

test "blame goes by the range that was given" {
  // Under clear air, this surface would be at 285 K.
  expect verdict(Input { ..sunlit(500.0), temperature_range_k: TemperatureRange { high: 280.0 } })
    == :other_cause
  expect verdict(Input { ..sunlit(500.0), temperature_range_k: TemperatureRange { high: 290.0 } })
    == :feedback
}

test "a runaway is blamed on feedback even if mild air's vapor would be too opaque" {
  expect verdict(Input { ..humid(12, 1.0, 1e5), sunlight_w_m2: 500.0 }) == :feedback
}

test "feedback isn't blamed for a cold column just because more vapor would warm it" {
  range = TemperatureRange { low: 233.0 }
  expect verdict(Input { ..humid(1, 0.2, 0.5), temperature_range_k: range }) == :other_cause
}

test "a runaway is blamed on feedback even if dry air would be too cold" {
  range = TemperatureRange { low: 250.0 }
  expect verdict(Input { ..sunlit(500.0), temperature_range_k: range }) == :feedback
}

test "a runaway is blamed on feedback even if dry air would overheat in the sun" {
  var given = sunlit(500.0)
  given.absorbers_kg_kg["haze"] = :uniform(0.001)
  given.solar_bands = [SolarBand { share: 0.1, absorption: absorbing("haze", 0.01) }]
  expect verdict(given) == :feedback
}

// One saturated layer under a haze. It needs enough vapor to shed the sunlight that the haze
// absorbs, but so little that the surface stays cool.
fn hazy_verdict(
  sunlight_w_m2: input.NonNegative,
  vapor_m2_kg: input.NonNegative,
  haze_m2_kg: input.NonNegative,
) -> Verdict {
  var given = Input { ..humid(1, 1.0, vapor_m2_kg), sunlight_w_m2 }
  given.absorbers_kg_kg["haze"] = :uniform(0.001)
  given.solar_bands = [SolarBand { share: 0.1, absorption: absorbing("haze", haze_m2_kg) }]
  verdict(given)
}

// Each of these stays in range only with the vapor of air within 10 K of one temperature.
test hazy_verdict {
  960.0, 80.0, 0.7  => :feedback  // 180 K
  1340.0, 2.0, 0.2  => :feedback  // 200 K
  1240.0, 0.2, 0.2  => :feedback  // 220 K
  1320.0, 0.02, 0.9 => :feedback  // 240 K
}

// Stronger vapor gives the same optical depth in colder air, so it's the same runaway.
test "blame doesn't depend on how strongly vapor absorbs" {
  expect hazy_verdict(960.0, 0.1 * 2.0.powi(each(0..=21)), 0.7) == :feedback
}

test "a runaway is blamed on feedback from a warm start, as after a change" {
  column = Column(Input { ..humid(2, 1.0, 10.0.powi(each(-1..=9))), sunlight_w_m2: 900.0 })
  warm = State { temperatures_k: [280.0, 320.0, 340.0], mixed: [false, false] }
  expect equilibrium.solve(column, warm) fails NoEquilibrium.out_of_range(_)
  expect is_to_blame(column, warm, Excess { level: 2, is_too_hot: true })
}

test "a runaway under a low sun is blamed on feedback, though vapor of 220 K doesn't stop it" {
  given = input.parse("""
    \{
      "pressure_edges_hpa": [0, 114, 213, 326, 406, 481, 535, 689, 999, 1000],
      "sunlight_w_m2": 311,
      "surface_albedo": 0.28,
      "cos_zenith": 0.12,
      "absorbers_kg_kg": \{"co2": 0.000732},
      "convection": "off",
      "humidity": \{"relative": 0.68, "minimum_kg_kg": 3e-6},
      "infrared_bands": [\{"absorption": \{"co2": \{"m2_kg": 0.793}, "h2o": \{"m2_kg": 0.0404}}}],
      "solar_bands": [\{"share": 0.25, "absorption": \{"h2o": \{"m2_kg": 0.0233}}}]
    }
    """)

  expect verdict(given) == :feedback
}

test "feedback is blamed for a column that only the vapor of 160 to 175 K keeps in range" {
  given = input.parse("""
    \{
      "pressure_edges_hpa": [38.1, 195, 1000],
      "sunlight_w_m2": 588,
      "surface_albedo": 0.0363,
      "cos_zenith": 0.811,
      "absorbers_kg_kg": \{"haze": [1.63e-5, 0.00243]},
      "convection": "off",
      "humidity": \{"relative": 0.889},
      "infrared_bands": [\{"absorption": \{"h2o": \{"m2_kg": 887}}}],
      "solar_bands": [
        \{"share": 0.149, "absorption": \{"haze": \{"m2_kg": 4.97, "pressure_exponent": 1}}}
      ]
    }
    """)

  expect verdict(given) == :feedback
}

test "a runaway starts just where outgoing infrared stops rising with temperature" {
  // One convecting layer's temperature follows from the surface's, so the peak can be scanned for.
  given = humid(1, 1.0, 0.05)
  column = Column(given)
  var peak_k = 240.0
  while outgoing(column, peak_k + 0.01) > outgoing(column, peak_k) and peak_k < 373.0 {
    peak_k += 0.01
  }

  expect peak_k < 373.0

  // Just below the limit there's also an unstable balance, a little above the peak's temperature.
  limit = outgoing(column, peak_k) / 0.75
  range = TemperatureRange { high: peak_k }
  at_limit = Input { ..given, temperature_range_k: range }
  expect verdict(Input { ..at_limit, sunlight_w_m2: limit - 0.001 }) == :in_range
  expect verdict(Input { ..at_limit, sunlight_w_m2: limit + 0.001 }) == :feedback
}

fn outgoing(column: Column, surface_k: F64) -> F64 {
  layer_k = surface_k * 0.5.pow(287.04 * 0.0065 / 9.80665)
  passed = (-1.66 * 0.05 * column.vapor_kg_kg(0, layer_k) * 1e5 / 9.80665).exp()
  passed * planck.total_emission(surface_k) + (1.0 - passed) * planck.total_emission(layer_k)
}

test "feedback can be to blame for a column that's too cold" {
  // The vapor of a warm start would keep the layer near 255 K, but it dries out as it cools.
  column =
    Column(Input { ..humid(1, 0.1, 0.5), temperature_range_k: TemperatureRange { low: 233.0 } })
  warm = State { temperatures_k: [280.0, 300.0], mixed: [false] }
  too_cold = Excess { level: 0, is_too_hot: false }
  expect equilibrium.solve(column, warm) fails NoEquilibrium.out_of_range([
    Excess { is_too_hot: false, .. },
  ])

  expect is_to_blame(column, warm, too_cold)
  expect not is_to_blame(column, search.cold_start(column), too_cold)
}
