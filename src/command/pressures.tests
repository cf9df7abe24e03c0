// The pressures are given as edges, or else as `pressure_levels_hpa` and a surface pressure.
import json
import server/scenarios { CommandResult, run_command }
import ../main { with_tool }
import ./helpers {
  close_model, golden, refusal, run_column, run_with, slab, with_fields, with_model,
}

const slab_edges = `"pressure_edges_hpa": [0, 200, 500, 1000]`
const slab_levels = `"pressure_levels_hpa": [100, 300, 700]`
const slab_surface = `"surface_pressure_hpa": 1000`

// The column with these fields in place of its edges.
fn with_pressures(column: Str, fields: [Str]) -> Text {
  var rest = json.parse(column).tree()
  _ = rest.remove("pressure_edges_hpa")
  with_fields(rest.json(), fields.join(", "))
}

fn run_pressures(fields: [Str]) -> CommandResult { run_column(with_pressures(slab, fields)) }

test "pressure levels and a surface pressure take the place of the edges" with scenarios {
  with_tool(() => {
    expect run_pressures([slab_levels, slab_surface])
      == CommandResult { stdout: golden("slab.txt") }
  })
}

test "pressure levels work for a single layer, with a change and with a model" with scenarios {
  (name, exit_code) = each(("single", 0), ("changed", 0), ("compared", 4))
  with_tool(() => {
    expect run_column(golden("levels/{name}.json"))
      == CommandResult { exit_code, stdout: golden("levels/{name}.txt") }
  })
}

test "the first mistake in which pressures are given names its field" with scenarios {
  with_tool(() => {
    no_levels = `"pressure_levels_hpa": []`
    both = refusal(2, "pressure_levels_hpa: can't be given with pressure_edges_hpa")
    expect run_pressures([slab_edges, slab_levels, slab_surface]) == both
    expect run_pressures([slab_edges, slab_levels]) == both
    expect run_pressures([slab_edges, no_levels, `"surface_pressure_hpa": 0`]) == both

    neither = refusal(2, "pressure_edges_hpa: is needed")
    expect run_pressures([]) == neither
    expect run_pressures([slab_surface]) == neither

    no_surface = refusal(2, "surface_pressure_hpa: is needed with pressure_levels_hpa")
    expect run_pressures([slab_levels]) == no_surface
    expect run_pressures([no_levels]) == no_surface
    expect run_pressures([slab_edges, slab_surface])
      == refusal(2, "surface_pressure_hpa: can't be given with pressure_edges_hpa")

    expect run_pressures([no_levels, slab_surface])
      == refusal(2, "pressure_levels_hpa: needs at least one pressure")
  })
}

test "missing pressures are named before another missing field, but not a typo" with scenarios {
  with_tool(() => {
    for column in [`{}`, `{"surface_albedo": 0.3}`, `{"pressure_levels_hpa": null}`] {
      expect run_column(column) == refusal(2, "pressure_edges_hpa: is needed")
    }

    // A later mistake in the model doesn't change that.
    expect run_column(`{"model": {}, "model": {}}`) == refusal(2, "pressure_edges_hpa: is needed")

    for fields in ["{slab_edges}", "{slab_levels}, {slab_surface}"] {
      expect run_column("\{{fields}}") == refusal(2, "sunlight_w_m2: is needed")
    }

    expect run_pressures([`"pressure_level_hpa": [500]`, slab_surface]).stderr
      .ends_with("Did you mean pressure_levels_hpa?\n")
  })
}

test "a null for any of the pressures counts as left out" with scenarios {
  edges = each(slab_edges, `"pressure_edges_hpa": null`)
  levels = each(slab_levels, `"pressure_levels_hpa": null`)
  surface = each(slab_surface, `"surface_pressure_hpa": null`)
  with_tool(() => {
    fields = [edges, levels, surface]
    expect run_pressures(fields)
      == run_pressures(fields.filter(field => not field.ends_with("null")))
  })
}

test "pressure levels out of order aren't solved, though they'd give the slab's edges"
    with scenarios {
  with_tool(() => {
    expect run_pressures([`"pressure_levels_hpa": [300, 100, 900]`, slab_surface]) == refusal(
      2,
      "pressure_levels_hpa: must rise strictly from the top down, but item [1] doesn't",
    )
  })
}

test "profiles have a value for each pressure level, and a model's fluxes have one more"
    with scenarios {
  with_tool(() => {
    column = with_pressures(slab, [slab_levels, slab_surface])
    expect run_with(column, `"absorbers_kg_kg": {"gas": [0.001, 0.001]}`)
      == refusal(2, "absorbers_kg_kg.gas: has 2 values for 3 layers")
    expect run_column(with_model(column, with_fields(close_model, `"solar_up_w_m2": [1, 2, 3]`)))
      == refusal(2, "model.solar_up_w_m2: has 3 values for 4 edges")
  })
}

type Gap = Int where 1 <= it <= 200
type Gaps = List<Gap> where 1 <= it.size <= 5

test "pressure levels give all that their edges do, in the tables and in --json" (
  gaps_hpa: Gaps,
  last_gap_hpa: Gap,
  has_change: Bool,
  has_model: Bool,
  as_json: Bool,
) with scenarios {
  levels = List.filled_by(gaps_hpa.size, i => F64(gaps_hpa[..i + 1].sum()))
  surface = F64(gaps_hpa.sum() + last_gap_hpa)
  means = List.filled_by(levels.size - 1, i => (levels[i] + levels[i + 1]) / 2.0)
  edges = [0.0] + means + [surface]

  amounts = json.encode(levels.map(hpa => 1e-3 + 1e-6 * hpa))
  var column = with_fields(slab, `"absorbers_kg_kg": {"gas": ` + amounts + "}")
  if has_change {
    column = with_fields(column, `"change": {"absorber": "gas", "factor": 2}`)
  }

  if has_model {
    model = json.object()
      .put("temperatures_k", levels.map(hpa => 200.0 + hpa / 10.0))
      .put("surface_temperature_k", 400)
      .put("infrared_up_w_m2", edges.map(hpa => 240.0 + hpa / 10.0))
    column = with_model(column, model.finish())
  }

  args = if as_json { "--json" } else { "" }
  from_edges = with_pressures(column, [`"pressure_edges_hpa": ` + json.encode(edges)])
  from_levels = with_pressures(column, [
    `"pressure_levels_hpa": ` + json.encode(levels),
    `"surface_pressure_hpa": ` + json.encode(surface),
  ])

  with_tool(() => {
    wanted = run_command(args, input: from_edges)
    expect wanted.exit_code == if has_model { 4 } else { 0 }
    expect run_command(args, input: from_levels) == wanted
  })
}
