// Lays out a run's numbers as tables for a person, or as JSON for a program.
import json { Json }
import printf
import unicode
import ./comparison { Comparison }
import ./experiment { Results }
import ./grid { level_name }
import ./radiation { Stream }
import ./response { Response }
import ./rows { Edge, Layer }
import ./summary { Summary }

pub data Report { equilibrium: Summary, response: Response?, comparison: Comparison? = none }

pub Report is Json { writes_null = true }

pub fn Report.new(results: Results) -> Report {
  claim identical(result.equilibrium, Summary(results.base))
  claim match results.changed {
    none => result.response is none
    some(changed) => identical(result.response, some(Response(results.base, changed)))
  }

  claim match results.model {
    none => result.comparison is none
    some(model) => identical(result.comparison, some(Comparison(results.base, model)))
  }

  Report {
    equilibrium: Summary(results.base),
    response: results.changed.map(changed => Response(results.base, changed)),
    comparison: results.model.map(model => Comparison(results.base, model)),
  }
}

pub fn Report.json(self) -> Text { json.pretty(json.encode(self)) + "\n" }

pub fn Report.tables(self) -> Text {
  var sections = equilibrium_sections(@equilibrium)
  if @response is some(response) {
    sections += [response_facts(response), warming_table(response)]
  }

  if @comparison is some(compared) { sections += comparison_sections(compared) }
  sections.join("\n")
}

fn equilibrium_sections(summary: Summary) -> List<Text> {
  layers = layer_table(summary.layers, [["label"], [""]], mixing => ["{mixing.label.name}"])
  edges = edge_table(summary.edges, [["convective", "net"], ["up", "down"]], balance => {
    [fixed(balance.convective_up_w_m2), fixed(balance.net_down_w_m2)]
  })

  [facts(headline(summary)), "Layers\n" + layers, "Energy flows at the edges, in W/m2\n" + edges]
}

fn comparison_sections(compared: Comparison) -> List<Text> {
  layers = layer_table(compared.layers, [["difference", "unstable"], ["K", "K"]], departure => {
    [signed(departure.difference_k), fixed(departure.unstable_k)]
  })

  edges = edge_table(compared.edges, [["net"], ["down"]], net => [fixed(net.net_down_w_m2)])
  var sections: List<Text> = [
    comparison_facts(compared),
    "The model's layers\n" + layers,
    "Radiation at the model's temperatures, in W/m2\n" + edges,
  ]

  if flux_difference_table(compared) is some(section) { sections.push(section) }
  sections
}

fn headline(summary: Summary) -> List<List<Text>> {
  [
    ["Equilibrium", "within {summary.tolerance_w_m2} W/m2 at every edge"],
    ["Incoming", "{fixed(summary.incoming_w_m2)} W/m2"],
    ["Outgoing", "{fixed(summary.outgoing_w_m2)} W/m2"],
    ["Surface", "{fixed(summary.surface_temperature_k)} K"],
    ["Top of convection", convection_top(summary)],
    ["Convecting regions", convecting_regions(summary)],
  ]
}

fn convection_top(summary: Summary) -> Text {
  top_hpa = summary.convection_top_hpa else return "none rises from the surface"
  "{pressure(top_hpa)} hPa"
}

fn convecting_regions(summary: Summary) -> Text {
  if summary.convecting_regions.is_empty() { return "none" }
  summary.convecting_regions
    .map(span => "{pressure(span.top_hpa)} to {pressure(span.bottom_hpa)} hPa")
    .join(", ")
}

// `headings` has the two lines that head the detail's columns, and `cells` fills those columns in.
fn layer_table<Detail>(
  layers: [Layer<Detail>],
  headings: [List<Text>; 2],
  cells: fn(Detail) -> List<Text>,
) -> Text {
  var rows: List<List<Text>> = [
    ["layer", "pressure", "temperature"] + headings[0] + ["vapor", "solar", "infrared"],
    ["", "hPa", "K"] + headings[1] + ["kg/kg", "K/day", "K/day"],
  ]

  for index, layer in layers {
    rows.push(
      ["{index + 1}", pressure(layer.pressure_hpa), fixed(layer.temperature_k)]
        + cells(layer.detail.value)
        + [
          scientific(layer.vapor_kg_kg),
          fixed(layer.solar_heating_k_day),
          fixed(layer.infrared_heating_k_day),
        ]
    )
  }

  numbers(rows)
}

// `headings` and `cells` are as in `layer_table`.
fn edge_table<Detail>(
  edges: [Edge<Detail>],
  headings: [List<Text>; 2],
  cells: fn(Detail) -> List<Text>,
) -> Text {
  var rows: List<List<Text>> = [
    ["pressure", "solar", "solar", "infrared", "infrared"] + headings[0],
    ["hPa", "down", "up", "down", "up"] + headings[1],
  ]

  for edge in edges {
    common: List<Text> = [
      pressure(edge.pressure_hpa),
      fixed(edge.solar_down_w_m2),
      fixed(edge.solar_up_w_m2),
      fixed(edge.infrared_down_w_m2),
      fixed(edge.infrared_up_w_m2),
    ]

    rows.push(common + cells(edge.detail.value))
  }

  numbers(rows)
}

fn response_facts(response: Response) -> Text {
  var forcing = "{signed(response.forcing_at_top_w_m2)} W/m2 at the top"
  if response.forcing_at_convection_top_w_m2 is some(lower) {
    forcing += ", {signed(lower)} at the top of convection"
  }

  changes: List<List<Text>> = [
    ["Forcing", forcing],
    ["Surface warming", "{signed(response.surface_warming_k)} K"],
  ]

  "Response to {printf.replace_control_chars(response.absorber)} x {response.factor}\n"
    + facts(changes + headline(response.equilibrium))
}

fn warming_table(response: Response) -> Text {
  var rows: List<List<Text>> = [
    ["layer", "pressure", "temperature", "label", "warming"],
    ["", "hPa", "K", "", "K"],
  ]

  for index, layer in response.equilibrium.layers {
    rows.push([
      "{index + 1}",
      pressure(layer.pressure_hpa),
      fixed(layer.temperature_k),
      "{layer.detail.value.label.name}",
      signed(response.layer_warming_k[index]),
    ])
  }

  "Layers after the change\n" + numbers(rows)
}

fn comparison_facts(compared: Comparison) -> Text {
  surface = "{fixed(compared.surface_temperature_k)} K, difference {signed(compared.surface_difference_k)} K"
  rows: List<List<Text>> = [
    ["Verdict", if compared.agrees { "agrees" } else { "differs" }],
    ["Worst temperature", worst_temperature(compared)],
    ["Worst flux", worst_flux(compared)],
    ["Model's surface", surface],
  ]

  "Comparison with the model\n" + facts(rows)
}

fn worst_temperature(compared: Comparison) -> Text {
  worst = compared.worst_temperature()
  place = level_name(worst.level, compared.layers.size)
  "{signed(worst.difference_k)} K at {place} (limit {compared.limits.within_k})"
}

fn worst_flux(compared: Comparison) -> Text {
  worst = compared.worst_flux() else return "none given"
  "{signed(worst.difference_w_m2)} W/m2 in {worst.stream.spectrum} {worst.stream.direction} "
    + "at {pressure(compared.edges[worst.edge].pressure_hpa)} hPa "
    + "(limit {compared.limits.within_w_m2})"
}

// It's none if no flux was given.
fn flux_difference_table(compared: Comparison) -> Text? {
  var headings: List<List<Text>> = [["pressure"], ["hPa"]]
  var rows: List<List<Text>> = compared.edges.map(edge => [pressure(edge.pressure_hpa)])
  for stream in Stream.all {
    differences = compared.flux_differences.get(stream) else continue
    headings[0].push(stream.spectrum)
    headings[1].push(stream.direction)
    for edge, difference in differences { rows[edge].push(signed(difference)) }
  }

  if headings[0].size == 1 { return none }
  "The model's flux differences, in W/m2\n" + numbers(headings + rows)
}

fn facts(rows: [List<Text>]) -> Text { unicode.format_table(rows, []) }

fn numbers(rows: [List<Text>]) -> Text {
  unicode.format_table(rows, List.filled(rows[0].size, unicode.Align.right))
}

// Rounding first keeps a tiny negative number from showing its sign.
fn fixed(number: F64) -> Text { number.round_to(3).to_fixed(3) }

fn signed(number: F64) -> Text {
  if number.round_to(3) > 0.0 { "+" + fixed(number) } else { fixed(number) }
}

// Three places would make the layers of a high model top look alike.
fn pressure(hpa: F64) -> Text {
  if 0.0 < hpa < 0.1 { scientific(hpa) } else { fixed(hpa) }
}

// Four significant digits of a number that isn't negative.
fn scientific(number: F64) -> Text {
  if number < F64.smallest_normal() { return "{number}" }
  exponent = number.log10().floor()
  digits = (number / 10.0.pow(exponent)).to_fixed(3)
  if digits == "10.000" { "1.000e{exponent + 1.0}" } else { "{digits}e{exponent}" }
}

test fixed {
  -1e-9   => "0.000"
  -1.2346 => "-1.235"
}

test pressure {
  0.0           => "0.000"
  0.00012345678 => "1.235e-4"
  0.00999999    => "1.000e-2"
  1013.25       => "1013.250"
}
