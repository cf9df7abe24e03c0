// What the tests of the whole command share. They run the real main on a simulated machine, and
// each file in this folder has one subject.
import json
import server/scenarios { CommandResult, run_command }

// Three gray layers, of which the lowest convects. golden/slab.txt is its report.
pub const slab = """
  \{
    "pressure_edges_hpa": [0, 200, 500, 1000],
    "sunlight_w_m2": 320,
    "surface_albedo": 0.25,
    "absorbers_kg_kg": \{"gas": 0.001},
    "infrared_bands": [\{"absorption": \{"gas": \{"m2_kg": 0.1}}}]
  }
  """

const example_files = embed "../../examples/"
const golden_files = embed "../golden/"

pub fn example(name: Str) -> Text { file_in(example_files, name) }

pub fn golden(name: Str) -> Text { file_in(golden_files, name) }

fn file_in(folder: [(Str, [u8])], name: Str) -> Text {
  (folder.first_where(file => file.0 == name) else panic("no such file")).1.utf8_lossy()
}

// Adds or replaces fields of a JSON object. They're written as they would be between its braces.
pub fn with_fields(object: Str, fields: Str) -> Text {
  var edited = json.parse(object).tree()
  given = json.parse("\{{fields}}")
  for field in given.root().entries() { _ = edited.put(field.name, field.value.tree()) }
  edited.json()
}

pub fn run_column(column: Str) -> CommandResult { run_command("", input: column) }

pub fn run_with(column: Str, fields: Str) -> CommandResult {
  run_column(with_fields(column, fields))
}

pub fn refusal(exit_code: Int, message: Str) -> CommandResult {
  CommandResult { exit_code, stderr: "column-equilibrium: {message}\n" }
}

// Why examples/runaway.json has no equilibrium.
pub const runaway_cause =
  "moisture feedback drives temperatures out of range: the surface rises above 373 K"

pub fn steam_warning(layer: Int) -> Text {
  "column-equilibrium: warning: humidity makes pure steam in layer {layer}\n"
}

// `model` is a JSON object.
pub fn with_model(column: Str, model: Str) -> Text { with_fields(column, `"model": ` + model) }

// A model that agrees with the slab.
pub const close_model = `{"temperatures_k": [223.5, 240, 271.5], "surface_temperature_k": 286.5}`

// Runs the slab with its close model, in which these fields are set.
pub fn run_model_with(fields: Str) -> CommandResult {
  run_column(with_model(slab, with_fields(close_model, fields)))
}
