// These tests run the real main on a simulated machine.
import json
import server/scenarios { CommandResult, run_command }
import ./command/helpers { refusal, slab, steam_warning }

pub fn with_tool(scene: fn()) { scenarios.run(main, autostart: false, scene) }

fn run_edited(source: Str, before: Str, after: Str) -> CommandResult {
  run_command("", input: source.replace(before, after))
}

const slab_report: [u8] = embed "golden/slab.txt"

test "a column is read from standard input, and its equilibrium is printed" with scenarios {
  with_tool(() => {
    expect run_command("", input: slab) == CommandResult { stdout: slab_report.utf8_lossy() }
  })
}

test "a column with no convection says so" with scenarios {
  with_tool(() => {
    printed = run_edited(slab, "320,", `320, "convection": "off",`).stdout
    expect printed.contains("Top of convection   none rises from the surface\n")
    expect printed.contains("Convecting regions  none\n")
  })
}

const earth: [u8] = embed "../examples/earth.json"
const earth_report: [u8] = embed "golden/earth.txt"

test "the example is read from a file, and its response is printed" with scenarios {
  with_tool(() => {
    scenarios.write_file("earth.json", earth)
    expect run_command("earth.json") == CommandResult { stdout: earth_report.utf8_lossy() }
  })
}

test "the example reaches a tolerance of 1e-10" with scenarios {
  with_tool(() => {
    strict = run_edited(earth.utf8_lossy(), "340,", `340, "tolerance_w_m2": 1e-10,`)
    expect strict.stderr == ""
    expect strict.stdout == earth_report.utf8_lossy().replace("within 0.001", "within 1e-10")
  })
}

test "--json gives every number in full" with scenarios {
  with_tool(() => {
    printed = run_command("--json", input: earth).stdout
    expect json.decode_strict<Report>(printed) == Report(experiment.run(input.parse(earth)))

    plain = run_command("--json", input: slab).stdout
    expect plain.contains(`"response": null`) and plain.contains(`"label": "convective"`)
  })
}

const close_model = `"temperatures_k": [223.5, 240, 271.5], "surface_temperature_k": 286.5`

fn with_model(source: Str, fields: Str) -> Text {
  source.trim().trim_suffix("}") + `, "model": {` + fields + "}}"
}

const high_top: [u8] = embed "golden/high_top.json"
const high_top_report: [u8] = embed "golden/high_top.txt"

test "pure steam gets one warning, and the same report" with scenarios {
  with_tool(() => {
    expect run_command("", input: high_top)
      == CommandResult { stdout: high_top_report.utf8_lossy(), stderr: steam_warning(1) }
  })
}

// The slab with two more layers on top, in which moist air would be steam. No band absorbs by
// vapor.
fn high_slab(fields: Str) -> Text {
  slab.replace("[0, ", "[0, 0.01, 0.02, ").replace("320,", "320, {fields},")
}

type Tenths = Int where 0 <= it <= 10

test "the warning names the highest layer that either equilibrium shows as all vapor" (
  humidities: [Tenths; 5],
  factor: Tenths,
) with scenarios {
  relative = json.encode(humidities.map(tenths => 0.05 * F64(tenths)))
  source = high_slab(
    `"humidity": {"relative": `
      + relative
      + `}, "change": {"absorber": "h2o", "factor": `
      + "{0.2 * F64(factor)}}"
  )

  with_tool(() => {
    as_json = run_command("--json", input: source)
    printed = json.decode_strict<Report>(as_json.stdout)
    response = printed.response else panic("a change was asked for")
    highest = [printed.equilibrium, response.equilibrium]
      .filter_map(summary => summary.layers.find_where(layer => layer.vapor_kg_kg == 1.0))
      .min()
    expect as_json.exit_code == 0
    expect as_json.stderr == (highest.map(index => steam_warning(index + 1)) else "")
    expect run_command("", input: source).stderr == as_json.stderr
  })
}

const steam_below_top = `"humidity": {"relative": [0, 1, 0, 0, 0]}`
const high_model = `"temperatures_k": [250, 250, 250, 250, 250], "surface_temperature_k": 288`

test "steam is warned of whether a model agrees or differs" with scenarios {
  (within_k, exit_code) = each(("100", 0), ("1", 4))
  with_tool(() => {
    source = with_model(high_slab(steam_below_top), high_model + `, "within_k": ` + within_k)
    outcome = run_command("", input: source)
    expect outcome.exit_code == exit_code and outcome.stderr == steam_warning(2)
  })
}

test "fixed vapor, a minimum of 1 and a model's own steam get no warning" with scenarios {
  source = each(
    high_slab(`"humidity": null`).replace(`"gas": 0.001`, `"gas": 0.001, "h2o": 1`),
    high_slab(`"humidity": {"relative": 0.1, "minimum_kg_kg": 1}`),
    with_model(high_slab(`"humidity": {"relative": 0.1}`), high_model),
    with_model(high_slab(`"humidity": {"relative": 0}`), high_model + `, "vapor_kg_kg": 1`),
  )
  with_tool(() => {
    outcome = run_command("", input: source)
    expect outcome.stdout.contains(" 1.000e0 ") and outcome.stderr == ""
  })
}

test "nor does a run whose change leaves it with no report" with scenarios {
  with_tool(() => {
    source = high_slab(steam_below_top + `, "change": {"absorber": "gas", "factor": 1000}`)
    expect run_edited(source, "320,", `320, "temperature_range_k": {"high": 300},`) == refusal(
      1,
      "no equilibrium with gas x 1000: temperatures go out of range: the surface rises above 300 K",
    )
  })
}
