import ./equilibrium
import ./input { Input }
import ./samples { band, gray, humid, solar_band, solve_cold }

// The temperature of a black body that emits the gray samples' 240 W/m².
const effective_k = 255.0644

fn outcome_of(given: Input) -> Outcome {
  column = Column(given)
  search(column, cold_start(column))
}

fn settled(given: Input) -> State {
  :settled(state) = outcome_of(given) else panic("the search didn't settle")
  state
}

test "under n black layers, the k-th level from the top emits k times the sunlight" {
  layer_count = each(1, 2, 7)
  for level, kelvin in settled(gray(layer_count, 1e4)).temperatures_k {
    expect kelvin.is_near(effective_k * F64(level + 1).pow(0.25), 1e-3)
  }
}

test "thin gray layers approach the exact two-stream solution" {
  temperatures = settled(gray(40, 2.0)).temperatures_k
  for layer in 0..40 {
    depth = 2.0 * (F64(layer) + 0.5) / 40.0
    expect temperatures[layer].is_near(effective_k * ((1.0 + depth) / 2.0).pow(0.25), 0.02)
  }

  expect temperatures[40].is_near(effective_k * 2.0.pow(0.25), 0.02)
}

test "air that's almost clear still reaches the skin temperature" {
  temperatures = settled(gray(3, 1e-30)).temperatures_k
  expect temperatures[..3].all(t => t.is_near(effective_k * 0.5.pow(0.25), 1e-3))
  expect temperatures[3].is_near(effective_k, 1e-3)
}

test "a column that freezes without end is held just under 20 K" {
  given = Input { ..gray(3, 1.0), sunlight_w_m2: 0.0, convection: each(:off, :dry, :moist) }
  expect settled(given).temperatures_k.all(kelvin => 19.0 <= kelvin < 20.0)
}

test "a freezing surface is held under 20 K, even if the air's emission gets too small for a float" {
  infrared_bands: List<input.InfraredBand> = [band(each(12_000.0, 40_000.0), none, 1.0)]
  expect settled(Input { ..gray(3, 1.0), sunlight_w_m2: 0.0, infrared_bands }).temperatures_k[3]
    < 20.0
}

test "the search stops within a step of 100,000 K, if the column burns without end" {
  expect outcome_of(Input { ..gray(3, 1.0), sunlight_w_m2: 1e20 }) is :escaped(burnt)
    and burnt.temperatures_k.max() is some(hottest)
    and 100_000.0 < hottest <= 105_000.0
}

test "a column that stays under 100,000 K settles, however hot it is" {
  sunlight_w_m2 = 320.0 * 10.0.powi(each(1..=9))
  surface_k = settled(Input { ..gray(3, 1e4), sunlight_w_m2 }).temperatures_k[3]
  expect (surface_k / effective_k / (4.0 * sunlight_w_m2 / 320.0).pow(0.25)).is_near(1.0, 1e-6)
}

test "the search stops under sunlight that would overflow if it were doubled" {
  expect outcome_of(Input { ..gray(3, 1.0), sunlight_w_m2: 1.7e308 }) is :escaped(_)
}

test "far too much sunlight burns a column, wherever it's absorbed" {
  given = Input {
    ..gray(3, 1.0),
    sunlight_w_m2: F64.max_value() / each(1.0, 2.0, 10.0, 1e3, 1e100, 1e200, 1e300),
    surface_albedo: each(0.0, 0.9),
    solar_bands: [solar_band(1.0, each(0.0, 1.0, 1e3))],
    convection: each(:off, :dry, :moist),
  }

  if given.sunlight_w_m2 < 1e9 {
    expect settled(given).temperatures_k.any(t => t > 2000.0)
  } else {
    expect outcome_of(given) is :escaped(state)
      and state.temperatures_k.any(t => t > bounds.hottest_k)
  }
}

test "the search starts at 100 K" {
  expect cold_start(Column(gray(1, 1.0)))
    == State { temperatures_k: [100.0, 100.0], mixed: [false] }
}

test "a black layer that convects stays at the effective temperature, over a cooler surface" {
  state = settled(Input { ..gray(1, 1e4), convection: :lapse_rate_k_km(6.5) })
  expect state.mixed == [true]
  expect state.temperatures_k[0].is_near(effective_k, 1e-3)
  expect state.temperatures_k[1].is_near(effective_k * 2.0.pow(0.190255), 1e-3)
}

test "a column that's stable anyway isn't changed by convection" {
  // Radiation makes the surface 2^0.25 times as warm as the layer, and a dry adiabat allows
  // 2^0.286.
  state = settled(Input { ..gray(1, 1e4), convection: :dry })
  expect state.mixed == [false]
  expect state.temperatures_k[1].is_near(effective_k * 2.0.pow(0.25), 1e-3)
}

test "a column on the verge of convecting reaches equilibrium, mixed or not" {
  // Among equal black layers, radiation's slope is steepest between the last and the surface.
  layer_count = each(1..=4)
  n = F64(layer_count)
  neutral_k_km = ((n + 1.0) / n).ln() / 4.0 / (n / (n - 0.5)).ln() * 9806.65 / 287.04
  rate = neutral_k_km * (1.0 + each(-1.0, 1.0) * 0.1.powi(each(6..=17)))
  still = Input { ..gray(layer_count, 1e4), sunlight_w_m2: 20.0, tolerance_w_m2: 1e-7 }
  column = Column(Input { ..still, convection: :lapse_rate_k_km(rate) })
  start = each(cold_start(column), settled(still))
  for level, kelvin in equilibrium.solve(column, start).state.temperatures_k {
    expect kelvin.is_near(effective_k / 2.0 * F64(level + 1).pow(0.25), 1e-3)
  }
}

test "a loose tolerance doesn't leave thin layers short of their balance" {
  given = gray(3, each(1e-9, 1.0))
  expect settled(Input { ..given, tolerance_w_m2: 1e3 }) == settled(given)
}

test "sunlight that's absorbed aloft drives convection there, over still air" {
  var given = Input { ..gray(6, 30.0), convection: :lapse_rate_k_km(6.5) }
  given.absorbers_kg_kg["haze"] = :by_layer([0.0, 0.0, 0.5, 0.0, 0.0, 0.0])
  given.solar_bands = [input.SolarBand { share: 1.0, absorption: samples.absorbing("haze", 1.0) }]
  expect settled(given).mixed == [false, true, false, false, false, false]
}

test "holding vapor at the amounts that the feedback reached gives the same temperatures" {
  var given = humid(5, 0.8, 0.05)
  column = Column(given)
  moist = settled(given).temperatures_k
  expect moist[5] > effective_k + 1.0

  given.humidity = none
  given.absorbers_kg_kg["h2o"] = :by_layer(List.filled_by(5, i => column.vapor_kg_kg(i, moist[i])))
  for level, kelvin in settled(given).temperatures_k { expect kelvin.is_near(moist[level], 1e-6) }
}

test "a balance is finished even if a layer's warming would feed itself, but for its neighbors" {
  given = input.parse("""
    \{
      "pressure_edges_hpa": [121, 152, 163, 345, 1013],
      "sunlight_w_m2": 127,
      "cos_zenith": 0.865,
      "surface_albedo": 0.044,
      "absorbers_kg_kg": \{"co2": [0.000398, 0.00735, 0.00154, 0.000109]},
      "convection": "off",
      "humidity": \{"relative": 0.755},
      "infrared_bands": [
        \{"from_cm": 327, "to_cm": 675, "absorption": \{"co2": \{"m2_kg": 30.9}}},
        \{"from_cm": 962, "absorption": \{"h2o": \{"m2_kg": 18.6, "pressure_exponent": 1}}}
      ],
      "solar_bands": [
        \{"share": 0.349, "absorption": \{"h2o": \{"m2_kg": 22}}},
        \{"share": 0.362, "absorption": \{"h2o": \{"m2_kg": 11}}}
      ],
      "tolerance_w_m2": 1e-11
    }
    """)

  found = solve_cold(given)
  budget = LinearBudget(found.column, found.state.temperatures_k)
  expect budget.step(quick.least_damping, found.state.mixed) is none
}

type Decade = Int where -6 <= it <= 3
type Thickness = Int where 1 <= it <= 300
type Layers = List<(Thickness, Decade)> where 1 <= it.size <= 12

test "with no feedback, uneven columns end in an equilibrium or out of range" (
  layers: Layers,
  window: Decade,
  solar: Decade,
  slope: Thickness,
) {
  var given = gray(1, 1.0), amounts = List<input.Fraction>()
  var edges_hpa: List<F64> = [0.0]
  for index, (thickness, amount) in layers {
    edges_hpa.push(edges_hpa[index] + F64(thickness))
    amounts.push(1e-4 * 10.0.powi(amount))
  }

  given.pressure_edges_hpa = edges_hpa
  given.absorbers_kg_kg["gas"] = :by_layer(amounts)
  given.infrared_bands = [band(0.0, 800.0, 5.0), band(800.0, 1200.0, 10.0.powi(window))]
  given.solar_bands = [solar_band(0.5, 10.0.powi(solar))]
  given.convection = each(:dry, :moist, :lapse_rate_k_km(F64(slope) / 20.0))
  _ = solve_cold(given) catch e { expect e is :out_of_range(_) }
}
