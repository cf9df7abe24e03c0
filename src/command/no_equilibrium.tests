// A column with no equilibrium exits with 1, says why and prints nothing.
import server/scenarios
import ../main { with_tool }
import ./helpers { example, refusal, run_column, run_with, runaway_cause, slab, with_fields }

test "a column that's too hot or too cold is told which end of the range it passed" with scenarios {
  with_tool(() => {
    expect run_with(slab, `"sunlight_w_m2": 3200`)
      == refusal(1, "no equilibrium: temperatures go out of range: the surface rises above 373 K")

    too_cold = refusal(1, "no equilibrium: temperatures go out of range: layer 1 falls below 100 K")
    expect run_with(slab, `"sunlight_w_m2": 1`) == too_cold
    expect run_with(slab, `"sunlight_w_m2": 0`) == too_cold
  })
}

test "a column that can't meet its tolerance says so, and gives no profile" with scenarios {
  with_tool(() => {
    strict = run_with(slab, `"tolerance_w_m2": 1e-300`)
    expect strict.exit_code == 1 and strict.stdout == ""
    expect strict.stderr.ends_with("W/m2, which is over the tolerance of 1e-300\n")
  })
}

test "a runaway says so, and gives no profile" with scenarios {
  with_tool(() => {
    expect run_with(example("runaway.json"), `"sunlight_w_m2": 300`).exit_code == 0
    expect run_column(example("runaway.json")) == refusal(1, "no equilibrium: {runaway_cause}")
  })
}

test "a runaway after the change leaves neither column with a profile" with scenarios {
  with_tool(() => {
    drier =
      with_fields(example("runaway.json"), `"sunlight_w_m2": 380, "humidity": {"relative": 0.1}`)
    expect run_column(drier).exit_code == 0
    expect run_with(drier, `"change": {"absorber": "h2o", "factor": 10}`)
      == refusal(1, "no equilibrium with h2o x 10: {runaway_cause}")
  })
}

test "feedback is named though the column is further out of range at its other end" with scenarios {
  with_tool(() => {
    expect run_with(example("earth.json"), `"temperature_range_k": {"low": 220, "high": 285}`)
      == refusal(
        1,
        "no equilibrium: moisture feedback drives temperatures out of range: "
          + "the surface rises above 285 K",
      )
  })
}

// Vapor high up shades the air below, which cools and then lets the air above dry out again.
const restless = """
  \{
    "pressure_edges_hpa": [0.01, 0.14, 0.5, 2, 6, 80, 300, 1000],
    "sunlight_w_m2": 180,
    "cos_zenith": 0.3,
    "surface_albedo": 0.4,
    "humidity": \{"relative": 0.55},
    "absorbers_kg_kg": \{"a": 4e-4, "b": 2e-8},
    "infrared_bands": [
      \{"to_cm": 650, "absorption": \{"h2o": \{"m2_kg": 4000}}},
      \{"from_cm": 650, "absorption": \{"b": \{"m2_kg": 700}}}
    ],
    "solar_bands": [
      \{"share": 0.244, "absorption": \{"h2o": \{"m2_kg": 90}}},
      \{"share": 0.05, "absorption": \{"a": \{"m2_kg": 400, "pressure_exponent": 1}}}
    ]
  }
  """

test "a column that keeps oscillating isn't called an equilibrium" with scenarios {
  with_tool(() => {
    expect run_column(restless)
      == refusal(1, "no equilibrium: the search ended before the temperatures settled")
  })
}
