test "pressures that repeat, fall or aren't numbers are refused" {
  expect Grid([0.0, 500.0, 500.0, 1000.0]) fails GridError.not_ordered(2)
  expect Grid([1000.0, 500.0, 0.0]) fails GridError.not_ordered(1)
  expect Grid([0.0, F64.nan()]) fails GridError.not_ordered(1)
  expect Grid([-1.0, 1000.0]) fails GridError.negative
  expect Grid([1000.0]) fails GridError.no_layers
  expect Grid([]) fails GridError.no_layers
}

test "the levels are the middles of the layers, and then the surface" {
  grid = Grid([0.0, 200.0, 1000.0])
  expect grid.layer_count() == 2
  expect List.filled_by(grid.level_count(), i => grid.pressure_hpa(i)) == [100.0, 600.0, 1000.0]
  expect grid.mass_kg_m2(1).is_near(8157.73, 0.01)
}

test "a layer's middle is between its edges, however small or large they are" {
  extremes = [0.0, 5e-324, 1e-323, 1000.0, 1e308, F64.max_value()]
  top = each(0..extremes.size - 1)
  grid = Grid([extremes[top], extremes[each(top + 1..extremes.size)]])
  expect grid.edges_hpa[0] <= grid.pressure_hpa(0) <= grid.edges_hpa[1]
}
