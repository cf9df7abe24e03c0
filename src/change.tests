import ./input { Invalid }
import ./samples { gray, humid }

test "an absorber is scaled in every layer" {
  var given = gray(2, 1.0)
  double = Change { absorber: "gas", factor: 2.0 }
  expect apply(given, double).absorbers_kg_kg.get("gas") == some(:uniform(0.002))
  given.absorbers_kg_kg["gas"] = :by_layer([0.25, 0.5])
  expect apply(given, double).absorbers_kg_kg.get("gas") == some(:by_layer([0.5, 1.0]))
}

test "changing vapor scales the relative humidity and its minimum" {
  humidity = Humidity { relative: :uniform(0.5), minimum_kg_kg: 4e-6 }
  changed = apply(Input { ..humid(2, 0.5, 0.1), humidity }, Change { absorber: "h2o", factor: 0.5 })
  expect changed.humidity == some(Humidity { relative: :uniform(0.25), minimum_kg_kg: 2e-6 })
}

test "a change has to name an absorber, and leave it a possible amount" {
  expect apply(gray(2, 1.0), Change { absorber: "h2o", factor: 2.0 }) fails Invalid {
    message: "change: no amount is given for h2o",
  }

  expect apply(humid(2, 0.75, 0.1), Change { absorber: "h2o", factor: 2.0 }) fails Invalid {
    message: "change: 0.75 times 2 is over 1",
  }
}
