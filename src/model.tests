// Compares whole runs with a slow, plain model that calls none of the program's physics. It sums
// each pair of levels' exchange directly, marches forward in small steps of time, and adjusts
// unstable levels after each step, as Manabe and Strickler did.
import ./experiment
import ./input { Absorption, Change, Humidity, InfraredBand, Input, SolarBand }
import ./report { Report }
import ./samples { Tenths }
import ./summary { Summary }

type Thickness = Int where 10 <= it <= 30  // compared with the other layers'
type Layers = List<Layer> where 1 <= it.size <= 6
type Slope = lapse(Tenths) | moist | dry | off

table Absorber | factor: F64 {
  gas          | 1.5
  haze         | 2.0
  h2o          | 0.5
}

data Layer { thickness: Thickness, humidity: Tenths, gas: Tenths, haze: Tenths }

data Case {
  sun: Tenths,
  albedo: Tenths,
  zenith: Tenths,
  top: Tenths,
  surface: Tenths,
  layers: Layers,
  slope: Slope,
  changed: Absorber,
}

// The plain model's column, which is a case in physical units. Its amounts are in kg/kg, apart from
// the relative humidities.
data PlainColumn {
  edges_hpa: List<F64>,
  sunlight: F64,
  albedo: F64,
  cos_zenith: F64,
  humidities: List<F64>,
  least_vapor: F64,
  gas: List<F64>,
  haze: List<F64>,
  convection: input.Convection,
  own_vapor: List<F64>? = none,     // It takes the place of the humidities.
  nominals_hpa: List<F64>? = none,  // The input has these in place of the edges.
}

const cut_cm = 700.0

// With `is_changed`, the case's changed absorber is scaled.
fn PlainColumn.new(case: Case, is_changed: Bool) -> PlainColumn {
  factors = Absorber.all.map(a => if is_changed and a == case.changed { a.factor } else { 1.0 })
  [gas, haze, h2o] = factors else panic("there are three absorbers")
  top_hpa = 2.0 * F64(case.top)
  depth_hpa = 1000.0 - 20.0 * F64(case.surface) - top_hpa
  whole = case.layers.sum(layer => F64(layer.thickness))
  PlainColumn {
    edges_hpa: List.filled_by(case.layers.size + 1, edge => {
      top_hpa + depth_hpa * case.layers[..edge].sum(layer => F64(layer.thickness)) / whole
    }),
    sunlight: 200.0 + 10.0 * F64(case.sun),
    albedo: 0.05 * F64(case.albedo),
    cos_zenith: 0.4 + 0.05 * F64(case.zenith),
    humidities: case.layers.map(layer => h2o * 0.1 * F64(layer.humidity)),
    least_vapor: h2o * 1e-5,
    gas: case.layers.map(layer => gas * 1e-4 * F64(2 + layer.gas)),
    haze: case.layers.map(layer => haze * 1e-5 * F64(layer.haze)),
    convection: match case.slope {
      :lapse(tenths) => :lapse_rate_k_km(2.0 + F64(tenths))
      :moist => :moist
      :dry => :dry
      :off => :off
    },
  }
}

// A column with a nominal pressure at each of this one's middles, and the edges that follow from
// those.
fn PlainColumn.by_nominals(self) -> PlainColumn {
  nominals_hpa = List.filled_by(@surface(), layer => @pressure(layer))
  means_hpa = List.filled_by(@surface() - 1, i => (nominals_hpa[i] + nominals_hpa[i + 1]) / 2.0)
  PlainColumn { ..self, edges_hpa: [0.0] + means_hpa + [@edges_hpa[@surface()]], nominals_hpa }
}

fn by_layer(values: [F64]) -> input.Profile { :by_layer(values.map(v => input.Fraction(v))) }

fn PlainColumn.input(self, changed: Absorber) -> Input {
  Input {
    pressure_edges_hpa: if @nominals_hpa is none { @edges_hpa } else { none },
    pressure_levels_hpa: @nominals_hpa,
    surface_pressure_hpa: if @nominals_hpa is none { none } else { @edges_hpa[@surface()] },
    sunlight_w_m2: @sunlight,
    cos_zenith: @cos_zenith,
    surface_albedo: @albedo,
    humidity: Humidity { relative: by_layer(@humidities), minimum_kg_kg: @least_vapor },
    absorbers_kg_kg: Map.of_pairs([("gas", by_layer(@gas)), ("haze", by_layer(@haze))]),
    infrared_bands: [
      InfraredBand {
        to_cm: cut_cm,
        absorption: Map.of_pairs([("gas", Absorption { m2_kg: 0.5 })]),
      },
      InfraredBand {
        from_cm: cut_cm,
        to_cm: none,
        absorption: Map.of_pairs([("h2o", Absorption { m2_kg: 0.05, pressure_exponent: 1.0 })]),
      },
    ],
    solar_bands: [
      SolarBand {
        share: 0.6,
        absorption: Map.of_pairs([
          ("haze", Absorption { m2_kg: 1.0 }),
          ("h2o", Absorption { m2_kg: 0.002 }),
        ]),
      },
    ],
    convection: @convection,
    change: Change { absorber: "{changed.name}", factor: changed.factor },
  }
}

// The surface's level, which is also the number of layers.
fn PlainColumn.surface(self) -> Int { @edges_hpa.size - 1 }

fn PlainColumn.pressure(self, level: Int) -> F64 {
  (@edges_hpa[level] + @edges_hpa[min(level + 1, @surface())]) / 2.0
}

fn PlainColumn.mass(self, layer: Int) -> F64 {
  (@edges_hpa[layer + 1] - @edges_hpa[layer]) * 100.0 / 9.80665
}

fn saturated_hpa(kelvin: F64) -> F64 {
  6.112 * (2.501e6 / 461.5 * (1.0 / 273.15 - 1.0 / kelvin)).exp()
}

fn PlainColumn.vapor(self, layer: Int, kelvin: F64) -> F64 {
  if @own_vapor is some(amounts) { return amounts[layer] }
  e = min(@humidities[layer] * saturated_hpa(kelvin), @pressure(layer))
  max(287.04 / 461.5 * e / (@pressure(layer) - (1.0 - 287.04 / 461.5) * e), @least_vapor)
}

// What a black body emits below the cut, and above it.
fn black_body(kelvin: F64) -> [F64; 2] {
  x = 1.438776877 * cut_cm / kelvin
  var share = 0.0
  for term in 1..=8 {
    n = F64(term)
    share += 0.15398973382 * (-n * x).exp() / n
      * (x * x * x + 3.0 * x * x / n + 6.0 * x / (n * n) + 6.0 / (n * n * n))
  }

  total = 5.670374419e-8 * kelvin.powi(4)
  [total * (1.0 - share), total * share]
}

data Streams { solar_down: F64, solar_up: F64, infrared_down: F64, infrared_up: F64 }

fn Streams.solar(self) -> F64 { @solar_down - @solar_up }
fn Streams.infrared(self) -> F64 { @infrared_down - @infrared_up }
fn Streams.net(self) -> F64 { @solar() + @infrared() }

// The radiation at each edge.
fn PlainColumn.streams(self, temperatures: [F64]) -> List<Streams> {
  // The optical depth from the top to each edge, in the two infrared bands and the solar one.
  surface = @surface()
  var depths = List.filled(3, List.filled(surface + 1, 0.0))
  for i in 0..surface {
    q = @vapor(i, temperatures[i])
    depths[0][i + 1] = depths[0][i] + 0.5 * @gas[i] * @mass(i)
    depths[1][i + 1] = depths[1][i] + 0.05 * @pressure(i) / 1000.0 * q * @mass(i)
    depths[2][i + 1] = depths[2][i] + (@haze[i] + 0.002 * q) * @mass(i)
  }

  emitted = temperatures.map(kelvin => black_body(kelvin))
  List.filled_by(surface + 1, edge => {
    var infrared_down = 0.0, infrared_up = 0.0
    for band in 0..2 {
      infrared_up += emitted[surface][band] * passes(depths[band], surface, edge)
      for i in 0..surface {
        seen = (passes(depths[band], i + 1, edge) - passes(depths[band], i, edge)).abs()
        edit stream = if i < edge { infrared_down } else { infrared_up }
        stream += emitted[i][band] * seen
      }
    }

    solar = depths[2]
    reflected = (-solar[surface] / @cos_zenith).exp() * passes(solar, surface, edge)
    Streams {
      solar_down: @sunlight * (0.6 * (-solar[edge] / @cos_zenith).exp() + 0.4),
      solar_up: @sunlight * @albedo * (0.6 * reflected + 0.4),
      infrared_down,
      infrared_up,
    }
  })
}

// The share of diffuse light that gets from one edge to another.
fn passes(depths: [F64], from: Int, to: Int) -> F64 {
  (-1.66 * (depths[from] - depths[to]).abs()).exp()
}

// Rising air's dT/dp, from the textbook's lapse rates in K/m and the hydrostatic equation.
fn PlainColumn.slope(self, kelvin: F64, hpa: F64) -> F64 {
  lapse_rate = match @convection {
    :lapse_rate_k_km(rate) => rate / 1000.0
    :dry => 9.80665 / 1004.0
    :moist => {
      e = saturated_hpa(kelvin)
      mixing_ratio = 287.04 / 461.5 * e / max(hpa - e, 1e-9)
      9.80665 * (1.0 + 2.501e6 * mixing_ratio / (287.04 * kelvin))
        / (1004.0 + 2.501e6 * 2.501e6 * mixing_ratio / (461.5 * kelvin * kelvin))
    }
    :off => panic("no air rises")
  }

  lapse_rate * 287.04 * kelvin / (9.80665 * hpa)
}

// Lifts air to a layer from the level below, by Kutta's 3/8 rule in steps of pressure.
fn PlainColumn.lift(self, layer: Int, below_k: F64) -> F64 {
  var t = below_k, p = @pressure(layer + 1)
  while p > @pressure(layer) {
    next = max(0.94 * p, @pressure(layer))
    h = next - p
    a = h * @slope(t, p)
    b = h * @slope(t + a / 3.0, p + h / 3.0)
    c = h * @slope(t - a / 3.0 + b, p + 2.0 * h / 3.0)
    d = h * @slope(t + a - b + c, next)
    t += (a + 3.0 * b + 3.0 * c + d) / 8.0
    p = next
  }

  t
}

// The warming of any level in one step, in K for each W/m² that it gains. At 0.1, a surface of 330
// K overshoots for ever.
const pace = 0.04

// `rising` is the heat that convection carries up through each edge.
data Steady { temperatures: List<F64>, rising: List<F64> }

fn PlainColumn.march(self, start: [F64]) -> Steady {
  var temperatures = copy start, rising = List.filled(start.size, 0.0)
  for _ in 0..100_000 {
    before = copy temperatures
    streams = @streams(temperatures)
    net = List.filled_by(start.size, edge => streams[edge].net() - rising[edge]) + [0.0]
    for level in 0..start.size { temperatures[level] += pace * (net[level] - net[level + 1]) }

    // Convection strengthens where a layer is unstable, and fades to nothing where it's stable.
    // Each step makes up only part of the shortfall, since moist air amplifies a change below.
    var adjusted_k = 0.0
    for layer in reverse 0..@surface() {
      if @convection is :off { break }
      shortfall_k = @lift(layer, temperatures[layer + 1]) - temperatures[layer]
      extra = max(shortfall_k / 8.0 / pace, -rising[layer + 1])
      rising[layer + 1] += extra
      temperatures[layer] += pace * extra
      temperatures[layer + 1] -= pace * extra
      adjusted_k += pace * extra.abs()
    }

    if adjusted_k < 2e-8 and every i in 0..start.size { temperatures[i].is_near(before[i], 2e-8) } {
      return Steady { temperatures, rising }
    }
  }

  panic("the model didn't settle")
}

// The upper edge of the convection that rises from the surface.
fn Steady.top(self) -> Int? {
  edge = try @rising.find_last_where(flow => flow == 0.0)
  if edge < @rising.size - 1 { edge } else { none }
}

fn PlainColumn.compare(self, steady: Steady, summary: Summary) {
  streams = @streams(steady.temperatures)
  expect summary.surface_temperature_k.is_near(steady.temperatures[@surface()], 1e-4)
  expect summary.convection_top_hpa == steady.top().map(edge => @edges_hpa[edge])
  for i, edge in summary.edges {
    expect edge.solar_down_w_m2.is_near(streams[i].solar_down, 1e-3)
    expect edge.solar_up_w_m2.is_near(streams[i].solar_up, 1e-3)
    expect edge.infrared_down_w_m2.is_near(streams[i].infrared_down, 1e-3)
    expect edge.infrared_up_w_m2.is_near(streams[i].infrared_up, 1e-3)
    expect edge.detail.value.convective_up_w_m2.is_near(streams[i].net(), 1e-3)
  }

  for i, layer in summary.layers {
    is_convective = steady.rising[i] > 0.0 or steady.rising[i + 1] > 0.0
    expect (layer.detail.value.label is :convective) == is_convective
    expect is_convective
      == summary.convecting_regions.any(span => span.top_hpa < @pressure(i) < span.bottom_hpa)
    expect layer.pressure_hpa.is_near(@pressure(i), 1e-9)
    expect layer.temperature_k.is_near(steady.temperatures[i], 1e-4)
    expect (layer.vapor_kg_kg / @vapor(i, steady.temperatures[i])).is_near(1.0, 1e-4)

    per_day = 86400.0 / 1004.0 / @mass(i)
    solar = streams[i].solar() - streams[i + 1].solar()
    infrared = streams[i].infrared() - streams[i + 1].infrared()
    expect layer.solar_heating_k_day.is_near(solar * per_day, 1e-4)
    expect layer.infrared_heating_k_day.is_near(infrared * per_day, 1e-4)
  }
}

fn Case.compare(self, by_nominals: Bool = false) {
  var base = PlainColumn(self, is_changed: false), changed = PlainColumn(self, is_changed: true)
  if by_nominals {
    base = base.by_nominals()
    changed = changed.by_nominals()
  }

  report = Report(experiment.run(base.input(@changed)))
  response = report.response else panic("a change was asked for")

  first = base.march(List.filled(base.edges_hpa.size, 100.0))
  base.compare(first, report.equilibrium)
  changed.compare(changed.march(first.temperatures), response.equilibrium)

  before = base.streams(first.temperatures)
  after = changed.streams(first.temperatures)
  expect response.forcing_at_top_w_m2.is_near(after[0].net() - before[0].net(), 1e-3)
  expect (response.forcing_at_convection_top_w_m2 is none) == (first.top() is none)
  if first.top() is some(edge) and response.forcing_at_convection_top_w_m2 is some(forcing) {
    expect forcing.is_near(after[edge].net() - before[edge].net(), 1e-3)
  }
}

test "a run agrees with the plain model, before and after the change" (case: Case) {
  set_time_limit(120s)
  case.compare()
}

test "a run that's given nominal pressures agrees with the plain model" (case: Case) {
  set_time_limit(120s)
  case.compare(by_nominals: true)
}

test "a warm, humid column agrees with the plain model, for each convection and each change" {
  set_time_limit(120s)
  case = Case {
    sun: 10,
    albedo: 2,
    zenith: 0,
    top: 10,
    surface: 0,
    layers: [
      Layer { thickness: 18, humidity: 2, gas: 4, haze: 3 },
      Layer { thickness: 25, humidity: 4, gas: 4, haze: 0 },
      Layer { thickness: 30, humidity: 6, gas: 6, haze: 0 },
      Layer { thickness: 25, humidity: 8, gas: 10, haze: 1 },
    ],
    slope: each(:lapse(4), :moist, :dry, :off),
    changed: each(Absorber.all),
  }

  case.compare()
}

test "a column whose convection is barely there agrees with the plain model" {
  case = Case {
    sun: 5,
    albedo: 0,
    zenith: 4,
    top: 7,
    surface: 6,
    layers: [
      Layer { thickness: 18, humidity: 4, gas: 1, haze: 5 },
      Layer { thickness: 15, humidity: 4, gas: 4, haze: 0 },
      Layer { thickness: 18, humidity: 1, gas: 4, haze: 4 },
      Layer { thickness: 23, humidity: 2, gas: 4, haze: 0 },
    ],
    slope: :moist,
    changed: :h2o,
  }

  case.compare()
}

// How far a user's column is from the plain model's, in halves of a kelvin or of a W/m². Each list
// is long enough for six layers.
type Halves = Int where -5 <= it <= 5

data Departure {
  temperatures: [Halves; 7],
  vapor: [Tenths; 6]?,
  fluxes: [[Halves; 7]?; 4],
  // Each limit is a quarter more than this many halves, so that no verdict hangs on rounding.
  kelvin_limit: Tenths,
  flux_limit: Tenths,
}

fn Streams.in_order(self) -> [F64; 4] { [@solar_down, @solar_up, @infrared_down, @infrared_up] }

fn Departure.input(
  self,
  temperatures: [F64],
  vapor: List<F64>?,
  streams: [Streams],
) -> input.Model {
  fluxes = List.filled_by(4, stream => @fluxes[stream].map(halves => {
    List.filled_by(streams.size, edge => {
      input.NonNegative(max(streams[edge].in_order()[stream] + 0.5 * F64(halves[edge]), 0.0))
    })
  }))

  input.Model {
    temperatures_k: temperatures[..temperatures.size - 1].map(kelvin => input.ModelKelvin(kelvin)),
    surface_temperature_k: temperatures[temperatures.size - 1],
    vapor_kg_kg: vapor.map(amounts => by_layer(amounts)),
    solar_down_w_m2: fluxes[0],
    solar_up_w_m2: fluxes[1],
    infrared_down_w_m2: fluxes[2],
    infrared_up_w_m2: fluxes[3],
    within_k: 0.5 * F64(@kelvin_limit) + 0.25,
    within_w_m2: 0.5 * F64(@flux_limit) + 0.25,
  }
}

test "a comparison finds the departures that were put in the plain model's column" (
  case: Case,
  departure: Departure,
) {
  set_time_limit(120s)
  base = PlainColumn(case, is_changed: false)
  surface = base.surface()
  steady = base.march(List.filled(surface + 1, 100.0))
  offsets_k = departure.temperatures[..surface + 1].map(halves => 0.5 * F64(halves))
  temperatures = List.filled_by(surface + 1, i => steady.temperatures[i] + offsets_k[i])
  own_vapor = departure.vapor.map(tenths => List.filled_by(surface, i => 1e-3 * F64(tenths[i])))
  plain = PlainColumn { ..base, own_vapor }
  streams = plain.streams(temperatures)

  own = departure.input(temperatures, own_vapor, streams)
  report = Report(experiment.run(Input { ..base.input(case.changed), model: own }))
  compared = report.comparison else panic("a model was given")
  expect compared.surface_temperature_k == temperatures[surface]
  expect compared.surface_difference_k.is_near(offsets_k[surface], 1e-4)
  expect compared.layers.size == surface and compared.edges.size == surface + 1

  for i, layer in compared.layers {
    lifted_k = if case.slope is :off { 0.0 } else { plain.lift(i, temperatures[i + 1]) }
    expect layer.pressure_hpa.is_near(plain.pressure(i), 1e-9)
    expect layer.temperature_k == temperatures[i]
    expect layer.detail.value.difference_k.is_near(offsets_k[i], 1e-4)
    expect layer.detail.value.unstable_k.is_near(max(lifted_k - temperatures[i], 0.0), 1e-4)
    expect layer.vapor_kg_kg.is_near(plain.vapor(i, temperatures[i]), 1e-12)

    per_day = 86400.0 / 1004.0 / plain.mass(i)
    solar = streams[i].solar() - streams[i + 1].solar()
    infrared = streams[i].infrared() - streams[i + 1].infrared()
    expect layer.solar_heating_k_day.is_near(solar * per_day, 1e-4)
    expect layer.infrared_heating_k_day.is_near(infrared * per_day, 1e-4)
  }

  for i, edge in compared.edges {
    expect edge.pressure_hpa == plain.edges_hpa[i]
    expect edge.solar_down_w_m2.is_near(streams[i].solar_down, 1e-6)
    expect edge.solar_up_w_m2.is_near(streams[i].solar_up, 1e-6)
    expect edge.infrared_down_w_m2.is_near(streams[i].infrared_down, 1e-6)
    expect edge.infrared_up_w_m2.is_near(streams[i].infrared_up, 1e-6)
    expect edge.detail.value.net_down_w_m2.is_near(streams[i].net(), 1e-6)
  }

  var agrees = offsets_k.all(offset => offset.abs() <= own.within_k)
  found = compared.flux_differences
  for stream, (given, differences) in [
    (own.solar_down_w_m2, found.solar_down_w_m2),
    (own.solar_up_w_m2, found.solar_up_w_m2),
    (own.infrared_down_w_m2, found.infrared_down_w_m2),
    (own.infrared_up_w_m2, found.infrared_up_w_m2),
  ] {
    expect differences?.size == given?.size
    (some(fluxes), some(reported)) = (given, differences) else continue
    for edge, flux in fluxes {
      difference = flux - streams[edge].in_order()[stream]
      expect reported[edge].is_near(difference, 1e-6)
      if difference.abs() > own.within_w_m2 { agrees = false }
    }
  }

  expect compared.agrees == agrees
  expect report.tables().contains("\nVerdict            agrees\n") == agrees
}
