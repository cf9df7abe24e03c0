// These tests run the real main on a simulated machine.
import json
import server/scenarios { CommandResult, run_command }
import ./command/helpers { refusal, slab, steam_warning }

pub fn with_tool(scene: fn()) { scenarios.run(main, autostart: false, scene) }

fn run_edited(source: Str, before: Str, after: Str) -> CommandResult {
  run_command("", input: source.replace(before, after))
}

const slab_report: [u8] = embed "golden/slab.txt"

test "a column is read from standard input, and its equilibrium is printed" with scenarios {
  with_tool(() => {
    expect run_command("", input: slab) == CommandResult { stdout: slab_report.utf8_lossy() }
  })
}

test "a column with no convection says so" with scenarios {
  with_tool(() => {
    printed = run_edited(slab, "320,", `320, "convection": "off",`).stdout
    expect printed.contains("Top of convection   none rises from the surface\n")
    expect printed.contains("Convecting regions  none\n")
  })
}

const earth: [u8] = embed "../examples/earth.json"
const earth_report: [u8] = embed "golden/earth.txt"

test "the example is read from a file, and its response is printed" with scenarios {
  with_tool(() => {
    scenarios.write_file("earth.json", earth)
    expect run_command("earth.json") == CommandResult { stdout: earth_report.utf8_lossy() }
  })
}

test "the example reaches a tolerance of 1e-10" with scenarios {
  with_tool(() => {
    strict = run_edited(earth.utf8_lossy(), "340,", `340, "tolerance_w_m2": 1e-10,`)
    expect strict.stderr == ""
    expect strict.stdout == earth_report.utf8_lossy().replace("within 0.001", "within 1e-10")
  })
}

test "--json gives every number in full" with scenarios {
  with_tool(() => {
    printed = run_command("--json", input: earth).stdout
    expect json.decode_strict<Report>(printed) == Report(experiment.run(input.parse(earth)))

    plain = run_command("--json", input: slab).stdout
    expect plain.contains(`"response": null`) and plain.contains(`"label": "convective"`)
  })
}

const close_model = `"temperatures_k": [223.5, 240, 271.5], "surface_temperature_k": 286.5`

fn with_model(source: Str, fields: Str) -> Text {
  source.trim().trim_suffix("}") + `, "model": {` + fields + "}}"
}

fn file_in(folder: [(Str, [u8])], name: Str) -> Text {
  (folder.first_where(file => file.0 == name) else panic("no such file")).1.utf8_lossy()
}

const slab_edges = `"pressure_edges_hpa": [0, 200, 500, 1000]`
const slab_levels = `"pressure_levels_hpa": [100, 300, 700]`
const slab_surface = `"surface_pressure_hpa": 1000`

// Runs the slab with these fields in place of its edges.
fn run_pressures(fields: [Str]) -> CommandResult {
  run_edited(slab, "{slab_edges},", fields.map(field => "{field},").join(" "))
}

test "levels and a surface pressure take the place of the edges" with scenarios {
  with_tool(() => {
    expect run_pressures([slab_levels, slab_surface])
      == CommandResult { stdout: slab_report.utf8_lossy() }
  })
}

const level_files = embed "golden/levels/"

test "they do so for a single layer, with a change and with a model" with scenarios {
  (name, exit_code) = each(("single", 0), ("changed", 0), ("compared", 4))
  with_tool(() => {
    expect run_command("", input: file_in(level_files, "{name}.json"))
      == CommandResult { exit_code, stdout: file_in(level_files, "{name}.txt") }
  })
}

test "the first mistake in which pressures are given names its field" with scenarios {
  with_tool(() => {
    no_levels = `"pressure_levels_hpa": []`
    both = refusal(2, "pressure_levels_hpa: can't be given with pressure_edges_hpa")
    expect run_pressures([slab_edges, slab_levels, slab_surface]) == both
    expect run_pressures([slab_edges, slab_levels]) == both
    expect run_pressures([slab_edges, no_levels, `"surface_pressure_hpa": 0`]) == both

    neither = refusal(2, "pressure_edges_hpa: is needed")
    expect run_pressures([]) == neither
    expect run_pressures([slab_surface]) == neither

    no_surface = refusal(2, "surface_pressure_hpa: is needed with pressure_levels_hpa")
    expect run_pressures([slab_levels]) == no_surface
    expect run_pressures([no_levels]) == no_surface
    expect run_pressures([slab_edges, slab_surface])
      == refusal(2, "surface_pressure_hpa: can't be given with pressure_edges_hpa")

    expect run_pressures([no_levels, slab_surface])
      == refusal(2, "pressure_levels_hpa: needs at least one pressure")
  })
}

test "missing pressures are named before another missing field, but not a typo" with scenarios {
  with_tool(() => {
    for source in [`{}`, `{"pressure_levels_hpa": null}`] {
      expect run_command("", input: source) == refusal(2, "pressure_edges_hpa: is needed")
    }

    for fields in ["{slab_edges}", "{slab_levels}, {slab_surface}"] {
      expect run_command("", input: "\{{fields}}") == refusal(2, "sunlight_w_m2: is needed")
    }

    expect run_pressures([`"pressure_level_hpa": [500]`, slab_surface]).stderr
      .ends_with("Did you mean pressure_levels_hpa?\n")
  })
}

test "a null for any of the pressures counts as left out" with scenarios {
  edges = each(slab_edges, `"pressure_edges_hpa": null`)
  levels = each(slab_levels, `"pressure_levels_hpa": null`)
  surface = each(slab_surface, `"surface_pressure_hpa": null`)
  with_tool(() => {
    fields = [edges, levels, surface]
    expect run_pressures(fields)
      == run_pressures(fields.filter(field => not field.ends_with("null")))
  })
}

test "levels out of order aren't solved, though they'd give the slab's edges" with scenarios {
  with_tool(() => {
    expect run_pressures([`"pressure_levels_hpa": [300, 100, 900]`, slab_surface]) == refusal(
      2,
      "pressure_levels_hpa: must rise strictly from the top down, but item [1] doesn't",
    )
  })
}

test "profiles have a value for each level, and a model's fluxes have one more" with scenarios {
  with_tool(() => {
    source = slab.replace(slab_edges, "{slab_levels}, {slab_surface}")
    expect run_edited(source, "0.001", "[0.001, 0.001]")
      == refusal(2, "absorbers_kg_kg.gas: has 2 values for 3 layers")
    expect run_command("", input: with_model(source, close_model + `, "solar_up_w_m2": [1, 2, 3]`))
      == refusal(2, "model.solar_up_w_m2: has 3 values for 4 edges")
  })
}

type Gap = Int where 1 <= it <= 200
type Gaps = List<Gap> where 1 <= it.size <= 5

test "levels give all that their edges do, in the tables and in --json" (
  gaps_hpa: Gaps,
  last_gap_hpa: Gap,
  has_change: Bool,
  has_model: Bool,
  as_json: Bool,
) with scenarios {
  levels = List.filled_by(gaps_hpa.size, i => F64(gaps_hpa[..i + 1].sum()))
  surface = F64(gaps_hpa.sum() + last_gap_hpa)
  means = List.filled_by(levels.size - 1, i => (levels[i] + levels[i + 1]) / 2.0)
  edges = [0.0] + means + [surface]

  var source = slab.replace("0.001", json.encode(levels.map(hpa => 1e-3 + 1e-6 * hpa)))
  if has_change {
    source = source.replace("320,", `320, "change": {"absorber": "gas", "factor": 2},`)
  }

  if has_model {
    temperatures = `"temperatures_k": ` + json.encode(levels.map(hpa => 200.0 + hpa / 10.0))
    fluxes = `"infrared_up_w_m2": ` + json.encode(edges.map(hpa => 240.0 + hpa / 10.0))
    source = with_model(source, temperatures + `, "surface_temperature_k": 400, ` + fluxes)
  }

  args = if as_json { "--json" } else { "" }
  from_edges = source.replace("[0, 200, 500, 1000]", json.encode(edges))
  from_levels = source.replace(
    slab_edges,
    `"pressure_levels_hpa": ` + json.encode(levels) + `, "surface_pressure_hpa": ` + "{surface}",
  )
  with_tool(() => {
    wanted = run_command(args, input: from_edges)
    expect wanted.exit_code == if has_model { 4 } else { 0 }
    expect run_command(args, input: from_levels) == wanted
  })
}

const high_top: [u8] = embed "golden/high_top.json"
const high_top_report: [u8] = embed "golden/high_top.txt"

test "pure steam gets one warning, and the same report" with scenarios {
  with_tool(() => {
    expect run_command("", input: high_top)
      == CommandResult { stdout: high_top_report.utf8_lossy(), stderr: steam_warning(1) }
  })
}

// The slab with two more layers on top, in which moist air would be steam. No band absorbs by
// vapor.
fn high_slab(fields: Str) -> Text {
  slab.replace("[0, ", "[0, 0.01, 0.02, ").replace("320,", "320, {fields},")
}

type Tenths = Int where 0 <= it <= 10

test "the warning names the highest layer that either equilibrium shows as all vapor" (
  humidities: [Tenths; 5],
  factor: Tenths,
) with scenarios {
  relative = json.encode(humidities.map(tenths => 0.05 * F64(tenths)))
  source = high_slab(
    `"humidity": {"relative": `
      + relative
      + `}, "change": {"absorber": "h2o", "factor": `
      + "{0.2 * F64(factor)}}"
  )

  with_tool(() => {
    as_json = run_command("--json", input: source)
    printed = json.decode_strict<Report>(as_json.stdout)
    response = printed.response else panic("a change was asked for")
    highest = [printed.equilibrium, response.equilibrium]
      .filter_map(summary => summary.layers.find_where(layer => layer.vapor_kg_kg == 1.0))
      .min()
    expect as_json.exit_code == 0
    expect as_json.stderr == (highest.map(index => steam_warning(index + 1)) else "")
    expect run_command("", input: source).stderr == as_json.stderr
  })
}

const steam_below_top = `"humidity": {"relative": [0, 1, 0, 0, 0]}`
const high_model = `"temperatures_k": [250, 250, 250, 250, 250], "surface_temperature_k": 288`

test "steam is warned of whether a model agrees or differs" with scenarios {
  (within_k, exit_code) = each(("100", 0), ("1", 4))
  with_tool(() => {
    source = with_model(high_slab(steam_below_top), high_model + `, "within_k": ` + within_k)
    outcome = run_command("", input: source)
    expect outcome.exit_code == exit_code and outcome.stderr == steam_warning(2)
  })
}

test "fixed vapor, a minimum of 1 and a model's own steam get no warning" with scenarios {
  source = each(
    high_slab(`"humidity": null`).replace(`"gas": 0.001`, `"gas": 0.001, "h2o": 1`),
    high_slab(`"humidity": {"relative": 0.1, "minimum_kg_kg": 1}`),
    with_model(high_slab(`"humidity": {"relative": 0.1}`), high_model),
    with_model(high_slab(`"humidity": {"relative": 0}`), high_model + `, "vapor_kg_kg": 1`),
  )
  with_tool(() => {
    outcome = run_command("", input: source)
    expect outcome.stdout.contains(" 1.000e0 ") and outcome.stderr == ""
  })
}

test "nor does a run whose change leaves it with no report" with scenarios {
  with_tool(() => {
    source = high_slab(steam_below_top + `, "change": {"absorber": "gas", "factor": 1000}`)
    expect run_edited(source, "320,", `320, "temperature_range_k": {"high": 300},`) == refusal(
      1,
      "no equilibrium with gas x 1000: temperatures go out of range: the surface rises above 300 K",
    )
  })
}
