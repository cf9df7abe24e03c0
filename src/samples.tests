// The inputs that several modules' tests share, and their ways of changing and solving them.
import ./air
import ./column { Column }
import ./equilibrium { Equilibrium }
import ./input { Absorption, Change, Humidity, InfraredBand, Input, SolarBand }
import ./search

// How far along its span a generated quantity is.
pub type Tenths = Int where 0 <= it <= 10

pub fn absorbing(name: Str, m2_kg: input.NonNegative) -> Map<Text, Absorption> {
  Map.of_pairs([("{name}", Absorption { m2_kg })])
}

// The absorption of a gray column's "gas" that gives the whole column this vertical optical depth.
pub fn gas_of_depth(depth: F64) -> Map<Text, Absorption> {
  absorbing("gas", depth * air.gravity / 1e5 / 0.001)
}

// Equal layers that absorb all infrared alike and no sunlight, over a surface that takes 240 W/m².
// `depth` is the whole column's optical depth along the slanted path of diffuse light.
// Convection is off.
pub fn gray(layer_count: Int, depth: F64) -> Input {
  Input {
    pressure_edges_hpa: List.filled_by(layer_count + 1, i => 1000.0 * F64(i) / F64(layer_count)),
    sunlight_w_m2: 320.0,
    surface_albedo: 0.25,
    absorbers_kg_kg: Map.of_pairs([("gas", :uniform(0.001))]),
    infrared_bands: [band(0.0, none, depth / 1.66)],
    convection: :off,
  }
}

// A convecting column whose only absorber is vapor, which is gray.
pub fn humid(layer_count: Int, relative: input.Fraction, m2_kg: input.NonNegative) -> Input {
  Input {
    ..gray(layer_count, 0.0),
    humidity: Humidity { relative: :uniform(relative) },
    absorbers_kg_kg: Map(),
    infrared_bands: [InfraredBand { to_cm: none, absorption: absorbing("h2o", m2_kg) }],
    convection: :lapse_rate_k_km(6.5),
  }
}

pub fn band(from_cm: input.NonNegative, to_cm: F64?, depth: F64) -> InfraredBand {
  InfraredBand { from_cm, to_cm, absorption: gas_of_depth(depth) }
}

pub fn solar_band(share: input.Fraction, depth: F64) -> SolarBand {
  SolarBand { share, absorption: gas_of_depth(depth) }
}

pub fn with_change(given: Input, absorber: Str, factor: input.NonNegative) -> Input {
  Input { ..given, change: Change { absorber, factor } }
}

pub fn solve_cold(given: Input) -> Equilibrium {
  column = Column(given)
  equilibrium.solve(column, search.cold_start(column))
}
