// A report that has a layer of pure steam gets a warning, and no other run does.
import json
import server/scenarios { CommandResult, run_command }
import ../main { with_tool }
import ../report { Report }
import ../samples { Tenths }
import ./helpers {
  golden, refusal, run_column, run_with, slab, steam_warning, with_fields, with_model,
}

// The slab with two more layers on top, in which moist air would be steam. No band absorbs by
// vapor.
fn high_slab(fields: Str) -> Text {
  with_fields(slab, `"pressure_edges_hpa": [0, 0.01, 0.02, 200, 500, 1000], ` + fields)
}

const steam_below_top = `"humidity": {"relative": [0, 1, 0, 0, 0]}`
const high_model = `{"temperatures_k": [250, 250, 250, 250, 250], "surface_temperature_k": 288}`

test "pure steam gets one warning, and the same report" with scenarios {
  with_tool(() => {
    expect run_column(golden("high_top.json"))
      == CommandResult { stdout: golden("high_top.txt"), stderr: steam_warning(1) }
  })
}

test "steam that only the changed column has gets the warning" with scenarios {
  with_tool(() => {
    expect run_column(golden("steam_after_change.json"))
      == CommandResult { stdout: golden("steam_after_change.txt"), stderr: steam_warning(2) }
  })
}

test "the warning names the highest layer that either equilibrium shows as all vapor" (
  humidities: [Tenths; 5],
  factor: Tenths,
) with scenarios {
  relative = json.encode(humidities.map(tenths => 0.05 * F64(tenths)))
  column = with_fields(
    high_slab(`"humidity": {"relative": ` + relative + "}"),
    `"change": {"absorber": "h2o", "factor": ` + json.encode(0.2 * F64(factor)) + "}",
  )

  with_tool(() => {
    as_json = run_command("--json", input: column)
    printed = json.decode_strict<Report>(as_json.stdout)
    response = printed.response else panic("a change was asked for")
    highest = [printed.equilibrium, response.equilibrium]
      .filter_map(summary => summary.layers.find_where(layer => layer.vapor_kg_kg == 1.0))
      .min()
    expect as_json.exit_code == 0
    expect as_json.stderr == (highest.map(index => steam_warning(index + 1)) else "")
    expect run_column(column).stderr == as_json.stderr
  })
}

test "steam is warned of whether a model agrees or differs" with scenarios {
  (within_k, exit_code) = each(("100", 0), ("1", 4))
  with_tool(() => {
    model = with_fields(high_model, `"within_k": ` + within_k)
    outcome = run_column(with_model(high_slab(steam_below_top), model))
    expect outcome.exit_code == exit_code and outcome.stderr == steam_warning(2)
  })
}

test "fixed vapor, a minimum of 1 and a model's own steam get no warning" with scenarios {
  column = each(
    high_slab(`"humidity": null, "absorbers_kg_kg": {"gas": 0.001, "h2o": 1}`),
    high_slab(`"humidity": {"relative": 0.1, "minimum_kg_kg": 1}`),
    with_model(high_slab(`"humidity": {"relative": 0.1}`), high_model),
    with_model(
      high_slab(`"humidity": {"relative": 0}`),
      with_fields(high_model, `"vapor_kg_kg": 1`),
    ),
  )
  with_tool(() => {
    outcome = run_column(column)
    expect outcome.stdout.contains(" 1.000e0 ") and outcome.stderr == ""
  })
}

test "a run whose change leaves it with no report gets no warning of steam" with scenarios {
  with_tool(() => {
    fields = `"change": {"absorber": "gas", "factor": 1000}, "temperature_range_k": {"high": 300}`
    expect run_with(high_slab(steam_below_top), fields) == refusal(
      1,
      "no equilibrium with gas x 1000: temperatures go out of range: the surface rises above 300 K",
    )
  })
}
