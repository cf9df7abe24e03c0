// A valid `model` is compared with the reference, and doesn't alter it.
import json
import server/scenarios { CommandResult, run_command }
import ../input
import ../main { with_tool }
import ../radiation { Stream }
import ../report { Report }
import ./helpers { example, golden, run_column, run_model_with, slab, with_fields, with_model }

test "the comparison follows the report, and a model that differs exits with 4" with scenarios {
  (name, exit_code) = each(
    ("close", 0),
    ("unstable", 4),
    ("tied", 0),
    ("humid", 0),
    ("own_vapor", 4),
    ("hot_surface", 4),
  )
  with_tool(() => {
    column = golden("models/{name}.json")
    expect run_column(column) == CommandResult { exit_code, stdout: golden("models/{name}.txt") }

    as_json = run_command("--json", input: column)
    expect as_json.exit_code == exit_code
    expect json.parse(as_json.stdout).at("comparison").at("agrees").bool() == (exit_code == 0)
  })
}

fn names_in(object: json.Node) -> Text { object.entries().map(member => "{member.name}").join(" ") }

test "--json has the comparison's fields, with just the fluxes that were given" with scenarios {
  with_tool(() => {
    printed = json.parse(run_command("--json", input: golden("models/unstable.json")).stdout)
    compared = printed.at("comparison")
    expect names_in(compared)
      == "agrees surface_temperature_k surface_difference_k layers edges flux_differences"
    expect names_in(compared.at("layers").item(0))
      == "pressure_hpa temperature_k difference_k unstable_k vapor_kg_kg "
        + "solar_heating_k_day infrared_heating_k_day"
    expect names_in(compared.at("edges").item(0))
      == "pressure_hpa solar_down_w_m2 solar_up_w_m2 infrared_down_w_m2 infrared_up_w_m2 "
        + "net_down_w_m2"
    expect names_in(compared.at("flux_differences")) == "infrared_down_w_m2 infrared_up_w_m2"

    no_fluxes = run_command("--json", input: golden("models/close.json"))
    expect no_fluxes.stdout.contains(`"flux_differences": {}`)
    expect run_command("--json", input: slab).stdout.contains(`"comparison": null`)
  })
}

test "the verdict and the worst difference go by unrounded numbers" with scenarios {
  with_tool(() => {
    barely = run_model_with(`"solar_up_w_m2": [81, 80, 81.0000001, 80]`)
    expect barely.exit_code == 4 and barely.stdout.contains("Verdict            differs\n")
    expect barely.stdout.contains("+1.000 W/m2 in solar up at 500.000 hPa (limit 1)\n")
  })
}

// A model of the equilibrium that --json prints for this column, with the smallest limits there
// are.
fn own_model(column: Str) -> input.Model {
  found = json.decode_strict<Report>(run_command("--json", input: column).stdout).equilibrium
  input.Model {
    temperatures_k: found.layers.map(layer => input.ModelKelvin(layer.temperature_k)),
    surface_temperature_k: found.surface_temperature_k,
    vapor_kg_kg: :by_layer(found.layers.map(layer => input.Fraction(layer.vapor_kg_kg))),
    solar_down_w_m2: found.edges.map(edge => input.NonNegative(edge.solar_down_w_m2)),
    solar_up_w_m2: found.edges.map(edge => input.NonNegative(edge.solar_up_w_m2)),
    infrared_down_w_m2: found.edges.map(edge => input.NonNegative(edge.infrared_down_w_m2)),
    infrared_up_w_m2: found.edges.map(edge => input.NonNegative(edge.infrared_up_w_m2)),
    within_k: 5e-324,
    within_w_m2: 5e-324,
  }
}

test "the equilibrium's own numbers differ from it by exactly 0" with scenarios {
  column = each(
    "{slab}",
    example("earth.json"),
    with_fields(example("runaway.json"), `"sunlight_w_m2": 300, "convection": "moist"`),
  )
  gives_vapor = each(true, false)
  with_tool(() => {
    var model = own_model(column)
    if not gives_vapor { model.vapor_kg_kg = none }
    outcome = run_command("--json", input: with_model(column, json.encode(model)))
    expect outcome.exit_code == 0

    compared = json.decode_strict<Report>(outcome.stdout).comparison else panic("a model was given")
    expect compared.agrees and compared.surface_difference_k == 0.0
    expect compared.layers.all(
      layer => layer.detail.value.difference_k == 0.0 and layer.detail.value.unstable_k == 0.0
    )
    for stream in Stream.all {
      expect compared.flux_differences.get(stream) is some(differences)
        and differences == List.filled(compared.edges.size, 0.0)
    }
  })
}

test "a model far outside the range alters neither the reference nor its failure" with scenarios {
  (setting, exit_code) = each(
    (`"change": {"absorber": "gas", "factor": 2}`, 0),
    (`"change": {"absorber": "gas", "factor": 2}, "temperature_range_k": {"high": 290}`, 1),
    (`"temperature_range_k": {"low": 230}`, 1),
    (`"tolerance_w_m2": 1e-300`, 1),
    (`"change": {"absorber": "gas", "factor": 0}`, 2),
  )

  with_tool(() => {
    column = with_fields(slab, setting)
    alone = run_column(column)
    expect alone.exit_code == exit_code

    wild = `{"temperatures_k": [1000, 50, 1000], "surface_temperature_k": 50, "vapor_kg_kg": 1}`
    compared = run_column(with_model(column, wild))
    if exit_code == 0 {
      expect compared.exit_code == 4
      expect compared.stdout.starts_with(alone.stdout + "\nComparison with the model\n")
    } else {
      expect compared == alone
    }
  })
}
