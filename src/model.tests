// Compares whole runs with a slow, plain model that calls none of the program's physics. It sums
// each pair of levels' exchange directly, marches forward in small steps of time, and adjusts
// unstable levels after each step, as Manabe and Strickler did.
import ./experiment
import ./input { Absorption, Change, Humidity, InfraredBand, Input, SolarBand }
import ./report { Report }
import ./summary { Summary }

type Tenths = Int where 0 <= it <= 10

data Case {
  sun: Tenths,
  albedo: Tenths,
  humidity: Tenths,
  lapse: Tenths,
  gas: [Tenths; 4],
  haze: [Tenths; 4],
}

const edges_hpa = [20.0, 200.0, 450.0, 750.0, 1000.0]
const layers = 4
const cut_cm = 700.0

fn Case.sunlight(self) -> F64 { 200.0 + 10.0 * F64(@sun) }
fn Case.surface_albedo(self) -> F64 { 0.05 * F64(@albedo) }
fn Case.relative_humidity(self) -> F64 { 0.1 * F64(@humidity) }
fn Case.lapse_k_km(self) -> F64 { 2.0 + F64(@lapse) }
fn Case.gas_kg_kg(self, layer: Int) -> F64 { 1e-4 * F64(2 + @gas[layer]) }
fn Case.haze_kg_kg(self, layer: Int) -> F64 { 1e-5 * F64(@haze[layer]) }

fn Case.input(self) -> Input {
  Input {
    pressure_edges_hpa: edges_hpa,
    sunlight_w_m2: @sunlight(),
    cos_zenith: 0.4,
    surface_albedo: @surface_albedo(),
    humidity: Humidity { relative: :uniform(@relative_humidity()), minimum_kg_kg: 1e-5 },
    absorbers_kg_kg: Map.of_pairs([
      ("gas", :by_layer(List.filled_by(layers, i => input.Fraction(@gas_kg_kg(i))))),
      ("haze", :by_layer(List.filled_by(layers, i => input.Fraction(@haze_kg_kg(i))))),
    ]),
    infrared_bands: [
      InfraredBand {
        to_cm: cut_cm,
        absorption: Map.of_pairs([("gas", Absorption { m2_kg: 0.5 })]),
      },
      InfraredBand {
        from_cm: cut_cm,
        to_cm: none,
        absorption: Map.of_pairs([("h2o", Absorption { m2_kg: 0.05, pressure_exponent: 1.0 })]),
      },
    ],
    solar_bands: [
      SolarBand {
        share: 0.6,
        absorption: Map.of_pairs([
          ("haze", Absorption { m2_kg: 1.0 }),
          ("h2o", Absorption { m2_kg: 0.002 }),
        ]),
      },
    ],
    convection: :lapse_rate_k_km(@lapse_k_km()),
    change: Change { absorber: "gas", factor: 1.5 },
  }
}

fn pressure_of(level: Int) -> F64 {
  if level == layers { 1000.0 } else { (edges_hpa[level] + edges_hpa[level + 1]) / 2.0 }
}

fn mass_of(layer: Int) -> F64 { (edges_hpa[layer + 1] - edges_hpa[layer]) * 100.0 / 9.80665 }

// What a black body emits below the cut, and above it.
fn black_body(kelvin: F64) -> [F64; 2] {
  x = 1.438776877 * cut_cm / kelvin
  var share = 0.0
  for term in 1..=8 {
    n = F64(term)
    share += 0.15398973382 * (-n * x).exp() / n
      * (x * x * x + 3.0 * x * x / n + 6.0 * x / (n * n) + 6.0 / (n * n * n))
  }

  total = 5.670374419e-8 * kelvin.powi(4)
  [total * (1.0 - share), total * share]
}

// The net downward radiation at each edge.
fn Case.net_down(self, gas_factor: F64, temperatures: [F64]) -> List<F64> {
  // The optical depth from the top to each edge, in the two infrared bands and the solar one.
  var depths = [[0.0; 5]; 3]
  for i in 0..layers {
    saturated = 6.112 * (2.501e6 / 461.5 * (1.0 / 273.15 - 1.0 / temperatures[i])).exp()
    e = @relative_humidity() * saturated
    q = max(287.04 / 461.5 * e / (pressure_of(i) - (1.0 - 287.04 / 461.5) * e), 1e-5)
    depths[0][i + 1] = depths[0][i] + 0.5 * gas_factor * @gas_kg_kg(i) * mass_of(i)
    depths[1][i + 1] = depths[1][i] + 0.05 * pressure_of(i) / 1000.0 * q * mass_of(i)
    depths[2][i + 1] = depths[2][i] + (@haze_kg_kg(i) + 0.002 * q) * mass_of(i)
  }

  emitted = temperatures.map(kelvin => black_body(kelvin))
  List.filled_by(layers + 1, edge => {
    solar = depths[2]
    reflected = @surface_albedo() * (-solar[layers] / 0.4).exp() * passes(solar, layers, edge)
    var net = @sunlight()
      * (0.6 * ((-solar[edge] / 0.4).exp() - reflected) + 0.4 * (1.0 - @surface_albedo()))
    for band in 0..2 {
      net -= emitted[layers][band] * passes(depths[band], layers, edge)
      for i in 0..layers {
        // This is positive for a layer above the edge, and negative for one below it.
        net += emitted[i][band]
          * (passes(depths[band], i + 1, edge) - passes(depths[band], i, edge))
      }
    }

    net
  })
}

// The share of diffuse light that gets from one edge to another.
fn passes(depths: [F64], from: Int, to: Int) -> F64 {
  (-1.66 * (depths[from] - depths[to]).abs()).exp()
}

// Every level has the same heat capacity, so mixing keeps the sum of the temperatures.
fn Case.adjust(self, edit temperatures: List<F64>) {
  shape = List.filled_by(layers + 1, i => pressure_of(i).pow(0.28704 * @lapse_k_km() / 9.80665))
  var blocks = List<(Int, F64)>()  // Each one's top level, and its potential temperature.
  for level in 0..=layers {
    var top = level, potential = temperatures[level] / shape[level]
    while blocks.last() is some((above_top, above)) and above < potential {
      top = above_top
      potential = temperatures[top..=level].sum() / shape[top..=level].sum()
      _ = blocks.pop()
    }

    blocks.push((top, potential))
  }

  for (top, potential) in blocks {
    for level in top..=layers { temperatures[level] = potential * shape[level] }
  }
}

fn Case.march(self, gas_factor: F64) -> List<F64> {
  var temperatures = List.filled(layers + 1, 220.0)
  loop {
    before = copy temperatures
    net = @net_down(gas_factor, temperatures) + [0.0]
    for level in 0..=layers { temperatures[level] += 0.1 * (net[level] - net[level + 1]) }
    @adjust(edit temperatures)
    if every i in 0..=layers { temperatures[i].is_near(before[i], 1e-7) } { return temperatures }
  }
}

fn Case.compare(self, gas_factor: F64, summary: Summary) {
  temperatures = @march(gas_factor)
  net = @net_down(gas_factor, temperatures)
  expect summary.surface_temperature_k.is_near(temperatures[layers], 1e-4)
  for edge in 0..=layers {
    expect summary.edges[edge].convective_up_w_m2.is_near(net[edge], 1e-3)
  }

  for i, layer in summary.layers {
    expect layer.temperature_k.is_near(temperatures[i], 1e-4)
    expect (layer.label is :convective) == (net[i] > 1e-4 or net[i + 1] > 1e-4)
  }
}

test "a run agrees with the plain model, before and after the change" (case: Case) {
  set_time_limit(120s)
  report = Report(experiment.run(case.input()))
  response = report.response else panic("a change was asked for")
  case.compare(1.0, report.equilibrium)
  case.compare(1.5, response.equilibrium)

  temperatures = case.march(1.0)
  forcing = case.net_down(1.5, temperatures)[0] - case.net_down(1.0, temperatures)[0]
  expect response.forcing_at_top_w_m2.is_near(forcing, 1e-3)
}
