// The input file, with the limits that each value has by itself. README.md describes the fields.
import json { Json }

pub type Fraction = F64 where 0.0 <= it <= 1.0, "must be from 0 to 1"
pub type NonNegative = F64 where it >= 0.0, "can't be negative"
pub type Positive = F64 where it > 0.0, "must be above 0"
pub type Cosine = F64 where 0.0 < it <= 1.0, "must be above 0 and at most 1"

pub data Input is Json {
  // Either the edges, or the layers' nominal pressures and the surface's. `pressures.edges_of`
  // checks that, and is how the rest of the program gets a column's edges.
  pressure_edges_hpa: List<F64>? = none,
  pressure_levels_hpa: List<F64>? = none,
  surface_pressure_hpa: F64? = none,
  sunlight_w_m2: NonNegative,
  cos_zenith: Cosine = 0.5,
  surface_albedo: Fraction,
  humidity: Humidity? = none,
  absorbers_kg_kg: Map<Text, Profile> = Map(),
  infrared_bands: List<InfraredBand>,
  solar_bands: List<SolarBand> = [],
  convection: Convection = :lapse_rate_k_km(6.5),
  change: Change? = none,
  tolerance_w_m2: Positive = 0.001,
  temperature_range_k: TemperatureRange = TemperatureRange {},
  model: Model? = none,
}

pub fn Input.without_model(self) -> Input { Input { ..self, model: none } }

// The absorber that's water vapor. Its amount comes from `humidity`, or else from
// `absorbers_kg_kg`.
pub const vapor_name = "h2o"

pub data Humidity is Json { relative: Profile, minimum_kg_kg: Fraction = 0.0 }

pub data Change is Json { absorber: Text, factor: NonNegative }

// What sets the slope of a convecting region.
pub type Convection = off | dry | moist | lapse_rate_k_km(Positive)

pub Convection is Json

// This is well inside the bounds in bounds.stet. So a level is out of range if it's still held at
// the cold one when the column settles, or if it stops the search by passing the hot one.
pub type RangeEnd = F64 where 50.0 <= it <= 1000.0, "must be from 50 to 1000"

pub data TemperatureRange is Json { low: RangeEnd = 100.0, high: RangeEnd = 373.0 }
  where low < high, "low must be below high"

// One value for the whole column, or one for each layer.
pub type Profile = uniform(Fraction) | by_layer(List<Fraction>)

pub Profile is Json { tag = :untagged }

pub data InfraredBand is Json {
  from_cm: NonNegative = 0.0,
  to_cm: F64?,
  absorption: Map<Text, Absorption>,
}

pub data SolarBand is Json { share: Fraction, absorption: Map<Text, Absorption> }

// The cross-section of a kilogram of an absorber is m2_kg × (p / 1000 hPa) ^ pressure_exponent.
pub data Absorption is Json { m2_kg: NonNegative, pressure_exponent: NonNegative = 0.0 }

// The column of the user's own model, to compare with the equilibrium.
pub data Model is Json {
  temperatures_k: List<ModelKelvin>,
  surface_temperature_k: ModelKelvin,
  vapor_kg_kg: Profile? = none,
  solar_down_w_m2: List<NonNegative>? = none,
  solar_up_w_m2: List<NonNegative>? = none,
  infrared_down_w_m2: List<NonNegative>? = none,
  infrared_up_w_m2: List<NonNegative>? = none,
  within_k: Positive = default_limit,
  within_w_m2: Positive = default_limit,
}

pub const default_limit = 1.0

pub type ModelKelvin = F64 where 50.0 <= it <= 1000.0, "must be from 50 to 1000"

// The input can't be used, and `message` says where and why.
pub data Invalid { message: Text }

pub fn invalid(field: Str, reason: Str) -> Invalid { Invalid { message: "{field}: {reason}" } }

// An input needs one of its two lists of pressures.
pub fn listed_pressures(edges_hpa: List<F64>?, nominals_hpa: List<F64>?) -> List<F64> {
  nominals_hpa else edges_hpa else fail invalid("pressure_edges_hpa", "is needed")
}

pub fn parse(source: [u8]) -> Input {
  given = json.decode_strict<Input>(source, accepts_non_finite: false) catch e {
    // If several fields are missing, the pressures are the ones that are named.
    if e.cause is :missing and reread<PressureLists>(source) is some(lists) {
      _ = listed_pressures(lists.pressure_edges_hpa, lists.pressure_levels_hpa)
    }

    fail if e.path.is_empty() {
      Invalid { message: "the input {e}" }
    } else {
      invalid(e.path, "{e.reason}")
    }
  }

  // A null would otherwise exit with 0, as a model that agrees does.
  if given.model is none and reread<ModelField>(source) is some(ModelField { model: some(_) }) {
    fail invalid("model", "can't be null; leave it out to run with no comparison")
  }

  given
}

data PressureLists is Json { pressure_edges_hpa: List<F64>?, pressure_levels_hpa: List<F64>? }

// Unlike an Input's `model`, this is none only if it's left out.
data ModelField is Json { model: json.RawJson? }

// Reads a few of the source's fields, whatever the others hold. It's none if those are malformed.
fn reread<Fields: Json + Owned>(source: [u8]) -> Fields? {
  json.decode<Fields>(source) catch _ { return none }
}

// Returns a value for each layer. `field` names the profile in a failure.
pub fn Profile.values(self, layer_count: Int, field: Str) -> List<F64> {
  claim if succeeds { is_listed(self, result, layer_count) }

  match self {
    :uniform(value) => List.filled(layer_count, value)
    :by_layer(values) => {
      check_count(field, values.size, layer_count, "layer")
      values.map(value => F64(value))
    }
  }
}

// Fails unless a list has one value for each `place`, which is a layer or an edge.
pub fn check_count(field: Str, count: Int, wanted: Int, place: Str) {
  if count != wanted {
    fail invalid(
      field,
      "has {count.with_noun("value", "values")} for {wanted.with_noun(place, "{place}s")}",
    )
  }
}

// `values` has the profile's value for each layer.
pub spec fn is_listed(profile: Profile, values: [F64], layer_count: Int) -> Bool {
  values.size == layer_count
    and every layer, value in values { identical(value, value_at(profile, layer)) }
}

pub spec fn value_at(profile: Profile, layer: Int) -> F64 {
  match profile {
    :uniform(value) => value
    :by_layer(values) => values.get(layer) else F64.nan()
  }
}
