// Input that can't be used exits with 2, and the message says where the mistake is.
import server/scenarios { CommandResult, run_command }
import ../main { with_tool }
import ./helpers { golden, refusal, run_column, run_with, slab }

test "a file that's missing is bad input" with scenarios {
  with_tool(() => {
    expect run_command("x") == refusal(2, `"x": no such file or folder`)
  })
}

test "a syntax error or an unknown field is refused with its line and column" with scenarios {
  with_tool(() => {
    no_comma = """
      \{
        "pressure_edges_hpa": [0, 200, 500, 1000],
        "sunlight_w_m2": 320
        "surface_albedo": 0.25
      }
      """
    expect run_column(no_comma)
      == refusal(2, "the input must be JSON, but has a syntax error at line 4, column 3")

    misspelled = """
      \{
        "pressure_edges_hpa": [0, 200, 500, 1000],
        "sunlight_w_m2": 320, "zenith": 1,
        "surface_albedo": 0.25
      }
      """
    expect run_column(misspelled) == refusal(
      2,
      "zenith: line 3: the name at column 25 isn't allowed here. Did you mean cos_zenith?",
    )
  })
}

test "an impossible albedo, sunlight or amount is refused by name" with scenarios {
  with_tool(() => {
    expect run_with(slab, `"surface_albedo": 1.25`)
      == refusal(2, "surface_albedo: must be from 0 to 1")
    expect run_with(slab, `"sunlight_w_m2": -1`) == refusal(2, "sunlight_w_m2: can't be negative")
    expect run_with(slab, `"sunlight_w_m2": 1e999`) == refusal(2, "sunlight_w_m2: is out of range")
    expect run_with(slab, `"absorbers_kg_kg": {"gas": [0.001, 2, 0]}`)
      == refusal(2, "absorbers_kg_kg.gas[1]: must be from 0 to 1")
  })
}

test "edges that repeat, start below 0 or make no layer are refused" with scenarios {
  with_tool(() => {
    expect run_with(slab, `"pressure_edges_hpa": [0, 200, 200, 1000]`) == refusal(
      2,
      "pressure_edges_hpa: must rise strictly from the top down, but item [2] doesn't",
    )
    expect run_with(slab, `"pressure_edges_hpa": [-1, 200, 500, 1000]`)
      == refusal(2, "pressure_edges_hpa: can't start below 0")
    expect run_with(slab, `"pressure_edges_hpa": [0]`) == refusal(
      2,
      "pressure_edges_hpa: needs at least two pressures, the top and the bottom of a layer",
    )
  })
}

test "each optional setting is refused just past its limit" with scenarios {
  with_tool(() => {
    expect run_with(slab, `"cos_zenith": 0`)
      == refusal(2, "cos_zenith: must be above 0 and at most 1")
    expect run_with(slab, `"cos_zenith": 1.001`)
      == refusal(2, "cos_zenith: must be above 0 and at most 1")
    expect run_with(slab, `"tolerance_w_m2": 0`) == refusal(2, "tolerance_w_m2: must be above 0")
    expect run_with(slab, `"temperature_range_k": {"low": 49.9}`)
      == refusal(2, "temperature_range_k.low: must be from 50 to 1000")
    expect run_with(slab, `"temperature_range_k": {"high": 1000.1}`)
      == refusal(2, "temperature_range_k.high: must be from 50 to 1000")
    expect run_with(slab, `"temperature_range_k": {"low": 300, "high": 300}`)
      == refusal(2, "temperature_range_k: low must be below high")
    expect run_with(slab, `"cos_zenith": 1, "temperature_range_k": {"low": 50, "high": 1000}`)
      == CommandResult { stdout: golden("slab.txt") }
  })
}

test "a null change or humidity counts as left out" with scenarios {
  with_tool(() => {
    expect run_with(slab, `"change": null, "humidity": null`)
      == CommandResult { stdout: golden("slab.txt") }
  })
}
