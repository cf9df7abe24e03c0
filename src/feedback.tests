import ./equilibrium { NoEquilibrium }
import ./input { Input, SolarBand, TemperatureRange }
import ./samples { absorbing, gray, humid }

type Verdict = in_range | feedback | other_cause

fn verdict(given: Input) -> Verdict {
  column = Column(given)
  start = search.cold_start(column)
  _ = equilibrium.solve(column, start) catch e {
    :out_of_range(excess) = e else panic("the search failed")
    return if is_to_blame(column, start, excess) { :feedback } else { :other_cause }
  }

  :in_range
}

fn sunlit(sunlight_w_m2: input.NonNegative) -> Input {
  Input { ..humid(12, 1.0, 0.1), sunlight_w_m2 }
}

test "a humid column runs away once it has more sunlight than it can emit" {
  expect verdict(sunlit(300.0)) == :in_range
  expect verdict(sunlit(500.0)) == :feedback
}

test "feedback isn't blamed for a column that would be out of range without it" {
  expect verdict(sunlit(5000.0)) == :other_cause
  expect verdict(sunlit(1.0)) == :other_cause
  expect verdict(gray(12, 30.0)) == :other_cause
}

test "a runaway is blamed on feedback even if dry air would be too cold" {
  range = TemperatureRange { low: 250.0 }
  expect verdict(Input { ..sunlit(500.0), temperature_range_k: range }) == :feedback
}

test "a runaway is blamed on feedback even if dry air would overheat in the sun" {
  var given = sunlit(500.0)
  given.absorbers_kg_kg["haze"] = :uniform(0.001)
  given.solar_bands = [SolarBand { share: 0.1, absorption: absorbing("haze", 0.01) }]
  expect verdict(given) == :feedback
}
