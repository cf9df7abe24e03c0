// A mistake in `model` is bad input, and the message names its field.
import json
import server/scenarios { CommandResult, run_command }
import ../main { with_tool }
import ./helpers {
  close_model, example, refusal, run_column, run_model_with, runaway_cause, slab, with_fields,
  with_model,
}

fn run_model(model: Str) -> CommandResult { run_column(with_model(slab, model)) }

fn run_model_field(name: Str, value: Str) -> CommandResult {
  run_model_with("{json.quote(name)}: {value}")
}

test "a mistake in the model's temperatures names its field" with scenarios {
  with_tool(() => {
    expect run_model(`{"surface_temperature_k": 288}`)
      == refusal(2, "model.temperatures_k: is needed")
    expect run_model(`{"temperatures_k": [220, 240, 270]}`)
      == refusal(2, "model.surface_temperature_k: is needed")
    expect run_model_field("temperatures_k", "250")
      == refusal(2, "model.temperatures_k: must be a list")
    expect run_model_field("temperatures_k", "[223.5, 271.5]")
      == refusal(2, "model.temperatures_k: has 2 values for 3 layers")
    expect run_model_field("temperatures_k", "[223.5, 240, 250, 271.5]")
      == refusal(2, "model.temperatures_k: has 4 values for 3 layers")
    for kelvin in ["49.9", "1000.1"] {
      expect run_model_field("temperatures_k", "[223.5, {kelvin}, 271.5]")
        == refusal(2, "model.temperatures_k[1]: must be from 50 to 1000")
      expect run_model_field("surface_temperature_k", kelvin)
        == refusal(2, "model.surface_temperature_k: must be from 50 to 1000")
    }
  })
}

test "a mistake in the model's vapor, fluxes or limits names its field" with scenarios {
  with_tool(() => {
    expect run_model_field("vapor_kg_kg", "[0]")
      == refusal(2, "model.vapor_kg_kg: has 1 value for 3 layers")
    expect run_model_field("vapor_kg_kg", "1.5")
      == refusal(2, "model.vapor_kg_kg: must be from 0 to 1")
    for flux in ["solar_down_w_m2", "solar_up_w_m2", "infrared_down_w_m2", "infrared_up_w_m2"] {
      expect run_model_field(flux, "[]") == refusal(2, "model.{flux}: has 0 values for 4 edges")
      expect run_model_field(flux, "[1, 2, 3, 4, 5]")
        == refusal(2, "model.{flux}: has 5 values for 4 edges")
      expect run_model_field(flux, "[1, 2, -3, 4]")
        == refusal(2, "model.{flux}[2]: can't be negative")
    }

    for limit in ["within_k", "within_w_m2"] {
      expect run_model_field(limit, "0") == refusal(2, "model.{limit}: must be above 0")
    }

    misspelled = run_model_field("solar_up", "[1, 2, 3, 4]")
    expect misspelled.exit_code == 2 and misspelled.stderr.contains("model.solar_up: ")
  })
}

test "a runaway fails as it does with no model, unless the model has a mistake" with scenarios {
  with_tool(() => {
    valid = `{"temperatures_k": [250, 250, 250, 250, 250, 250, 250], "surface_temperature_k": 288}`
    expect run_column(with_model(example("runaway.json"), valid))
      == refusal(1, "no equilibrium: {runaway_cause}")

    short = with_fields(valid, `"infrared_up_w_m2": [300, 300, 300, 300, 300, 300, 300]`)
    expect run_column(with_model(example("runaway.json"), short))
      == refusal(2, "model.infrared_up_w_m2: has 7 values for 8 edges")
  })
}

test "a null model is bad input, even if the column has no equilibrium" with scenarios {
  column = each("{slab}", example("runaway.json"))
  args = each("", "--json")
  with_tool(() => {
    expect run_command(args, input: with_model(column, "null"))
      == refusal(2, "model: can't be null; leave it out to run with no comparison")
  })
}

test "a null for the model's vapor or a flux counts as left out" with scenarios {
  with_tool(() => {
    expect run_model_field("vapor_kg_kg", "null") == run_model(close_model)
    expect run_model_field("solar_up_w_m2", "null") == run_model(close_model)
  })
}

test "whatever is given as the model is either compared or refused by name" (model: json.Sample)
    with scenarios {
  with_tool(() => {
    outcome = run_model(json.encode(model.tree()))
    if not outcome.stdout.contains("\nComparison with the model\n") {
      expect outcome.exit_code == 2 and outcome.stdout == ""
      expect outcome.stderr.starts_with("column-equilibrium: model")
    }
  })
}
