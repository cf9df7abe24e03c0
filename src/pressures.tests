fn refusal(nominals_hpa: [F64], surface_hpa: F64) -> Text {
  _ = edges_between(nominals_hpa, surface_hpa) catch e { return e.message }
  "accepted"
}

test "the edges are 0, the means of neighboring nominal pressures, and the surface" {
  expect edges_between([100.0, 300.0, 700.0], 1000.0) == [0.0, 200.0, 500.0, 1000.0]
  expect edges_between([400.0], 1013.25) == [0.0, 1013.25]
}

test "there has to be a nominal pressure, and each is above 0" {
  expect refusal([], 1000.0) == "pressure_levels_hpa: needs at least one pressure"
  expect refusal([0.0, 300.0], 1000.0) == "pressure_levels_hpa[0]: must be above 0"
  expect refusal([100.0, -1.0], 1000.0) == "pressure_levels_hpa[1]: must be above 0"
  expect refusal([F64.nan()], 1000.0) == "pressure_levels_hpa[0]: must be above 0"
}

test "nominal pressures that repeat or fall are refused, though their edges would be in order" {
  unordered = "pressure_levels_hpa: must rise strictly from the top down, but item"
  expect refusal([100.0, 500.0, 400.0, 900.0], 1000.0) == "{unordered} [2] doesn't"
  expect refusal([100.0, 500.0, 500.0, 900.0], 1000.0) == "{unordered} [2] doesn't"
  expect refusal([700.0, 300.0], 1000.0) == "{unordered} [1] doesn't"
}

test "a nominal pressure at the surface or under it is refused" {
  buried = "surface_pressure_hpa: must be more than the last of pressure_levels_hpa"
  expect refusal([100.0, 700.0], each(700.0, 699.0, 0.0, -1.0, F64.nan())) == buried
  expect refusal([1100.0], 1000.0) == buried
  expect refusal([100.0, 700.0], 700.001) == "accepted"
}

test "a layer that rounding would leave with no thickness is refused" {
  expect refusal([1.0, 2.0, 3.0].map(steps => 1.0 + steps * F64.epsilon()), 1000.0)
    == "pressure_levels_hpa: item [1] is too close to its neighbors to have a layer"
}

test "each nominal pressure is in its own layer, however small or large they are" {
  extremes = [5e-324, 1e-323, 1000.0, 1e308, 1.5e308]
  top = each(0..extremes.size - 1)
  nominals_hpa = [extremes[top], extremes[each(top + 1..extremes.size)]]
  edges_hpa = edges_between(nominals_hpa, F64.max_value())
  for layer, nominal_hpa in nominals_hpa {
    expect edges_hpa[layer] <= nominal_hpa <= edges_hpa[layer + 1]
  }
}
