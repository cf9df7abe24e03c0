// Makes the input of the second run, in which one absorber is scaled.
import ./input { Change, Fraction, Humidity, Input, Profile, invalid, vapor_name }

pub fn apply(given: Input, change: Change) -> Input {
  // Nothing changes but that absorber.
  claim if succeeds {
    identical(result, Input {
      ..given,
      humidity: result.humidity,
      absorbers_kg_kg: result.absorbers_kg_kg,
    })
  }

  claim if succeeds and change.absorber != vapor_name { identical(result.humidity, given.humidity) }
  claim if succeeds {
    every name: Text {
      if name != change.absorber {
        identical(result.absorbers_kg_kg.get(name), given.absorbers_kg_kg.get(name))
      }
    }
  }

  // That absorber is multiplied by the factor, in every layer.
  spec is_humidity = change.absorber == vapor_name and given.humidity is not none
  claim if succeeds and is_humidity {
    given.humidity is some(before)
      and result.humidity is some(after)
      and is_scaled(before.relative, after.relative, change.factor)
      and after.minimum_kg_kg == before.minimum_kg_kg * change.factor
      and identical(result.absorbers_kg_kg, given.absorbers_kg_kg)
  }

  claim if succeeds and not is_humidity {
    given.absorbers_kg_kg.get(change.absorber) is some(before)
      and result.absorbers_kg_kg.get(change.absorber) is some(after)
      and is_scaled(before, after, change.factor)
      and identical(result.humidity, given.humidity)
  }

  var changed = given
  if change.absorber == vapor_name and given.humidity is some(humidity) {
    changed.humidity = Humidity {
      relative: scale_profile(humidity.relative, change.factor),
      minimum_kg_kg: scale(humidity.minimum_kg_kg, change.factor),
    }
  } else {
    profile = given.absorbers_kg_kg.get(change.absorber)
      else fail invalid("change", "no amount is given for {change.absorber}")
    changed.absorbers_kg_kg[change.absorber] = scale_profile(profile, change.factor)
  }

  changed
}

spec fn is_scaled(before: Profile, after: Profile, factor: F64) -> Bool {
  match before {
    :uniform(value) => after is :uniform(scaled) and scaled == value * factor
    :by_layer(values) => after is :by_layer(scaled)
      and scaled.size == values.size
      and every layer, value in values { scaled[layer] == value * factor }
  }
}

fn scale_profile(profile: Profile, factor: F64) -> Profile {
  match profile {
    :uniform(value) => :uniform(scale(value, factor))
    :by_layer(values) => :by_layer(values.map(value => scale(value, factor)))
  }
}

fn scale(value: Fraction, factor: F64) -> Fraction {
  Fraction.of(value * factor) else fail invalid("change", "{value} times {factor} is over 1")
}
