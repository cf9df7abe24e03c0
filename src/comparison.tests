import ./experiment
import ./input { Humidity, Input, Model, ModelKelvin }
import ./samples { gray, humid }

fn compare(given: Input, model: Model) -> Comparison {
  results = experiment.run(Input { ..given, model })
  Comparison(results.base, results.model else panic("a model was given"))
}

// A model that has the equilibrium's temperatures, and gives no fluxes.
fn exact_model(given: Input) -> Model {
  base = experiment.run(given).base
  layers_k = base.state.temperatures_k[..base.column.grid.layer_count()]
  Model {
    temperatures_k: layers_k.map(kelvin => ModelKelvin(kelvin)),
    surface_temperature_k: base.surface_k(),
  }
}

test "a temperature at any level agrees up to its limit, and no further" {
  given = gray(2, 1.0)
  (level, off_k) = (each(0..3), each(-0.5, 0.5))
  var model = exact_model(given)
  if level == 2 {
    model.surface_temperature_k += off_k
  } else {
    model.temperatures_k[level] += off_k
  }

  expect compare(given, Model { ..model, within_k: 0.5, within_w_m2: 0.1 }).agrees
  expect not compare(given, Model { ..model, within_k: 0.499999999 }).agrees
}

test "a flux in any stream, at any edge, agrees up to its limit, and no further" {
  given = gray(2, 1.0)
  flows = experiment.run(given).base.flows
  (stream, edge) = (each(Stream.all), each(0..3))
  var fluxes = flows.map(flow => input.NonNegative(flow.radiation.get(stream)))
  fluxes[edge] = each(1.0, 1000.0)
  off_w_m2 = (fluxes[edge] - flows[edge].radiation.get(stream)).abs()

  var model = exact_model(given)
  match stream {
    :solar_down => model.solar_down_w_m2 = fluxes
    :solar_up => model.solar_up_w_m2 = fluxes
    :infrared_down => model.infrared_down_w_m2 = fluxes
    :infrared_up => model.infrared_up_w_m2 = fluxes
  }

  expect compare(given, Model { ..model, within_w_m2: off_w_m2 }).agrees
  expect not compare(given, Model { ..model, within_w_m2: off_w_m2 - 1e-9, within_k: 1e4 }).agrees
}

test "an unstable layer doesn't affect the verdict, and there's none if convection is off" {
  model = Model { temperatures_k: [50.0, 300.0], surface_temperature_k: 300.0, within_k: 500.0 }
  dry = compare(Input { ..gray(2, 1.0), convection: :dry }, model)
  expect dry.agrees

  // Air at 300 K cools to 219.136 K between 750 and 250 hPa.
  expect dry.layers[0].detail.value.unstable_k.is_near(169.136, 1e-3)
    and dry.layers[1].detail.value.unstable_k == 0.0
  expect compare(gray(2, 1.0), model).layers.all(layer => layer.detail.value.unstable_k == 0.0)
}

test "the model's vapor replaces the column's, even if that leaves every layer clear" {
  var given = humid(2, 0.5, 0.1)
  if each(true, false) {
    given.humidity = Humidity { relative: :uniform(0.5), minimum_kg_kg: 1e-4 }
  } else {
    given.humidity = none
    given.absorbers_kg_kg["h2o"] = :uniform(0.001)
  }

  clear = compare(given, Model { ..exact_model(given), vapor_kg_kg: :uniform(0.0) })
  expect clear.layers.all(layer => layer.vapor_kg_kg == 0.0 and layer.infrared_heating_k_day == 0.0)
  expect clear.edges.all(edge => edge.infrared_down_w_m2 == 0.0)
}

test "vapor that no band absorbs by is shown, and does nothing" {
  given = gray(2, 1.0)
  wet = compare(given, Model { ..exact_model(given), vapor_kg_kg: :by_layer([0.25, 1.0]) })
  expect wet.layers.map(layer => layer.vapor_kg_kg) == [0.25, 1.0]
  expect wet.edges == compare(given, exact_model(given)).edges
}

// With so few sizes, most draws have a tie.
type Small = Int where -2 <= it <= 2

fn two_layers() -> Comparison { compare(gray(2, 1.0), exact_model(gray(2, 1.0))) }

test "the worst temperature is the largest in size, and the highest of those" (drawn: [Small; 3]) {
  var comparison = two_layers()
  for layer in 0..2 {
    comparison.layers[layer].detail.value.difference_k = F64(drawn[layer])
  }

  comparison.surface_difference_k = F64(drawn[2])

  level = [0, 1, 2].sorted_by(at => (-drawn[at].abs(), at))[0]
  expect comparison.worst_temperature()
    == WorstTemperature { level, difference_k: F64(drawn[level]) }
}

test "the worst flux is the largest in size, then the highest, and then in the first stream" (
  drawn: [[Small; 3]?; 4],
) {
  lists = drawn.map(stream => stream.map(edges => edges.map(small => F64(small))))
  var comparison = two_layers()
  comparison.flux_differences = Fluxes {
    solar_down_w_m2: lists[0],
    solar_up_w_m2: lists[1],
    infrared_down_w_m2: lists[2],
    infrared_up_w_m2: lists[3],
  }

  order = [Stream.solar_down, :solar_up, :infrared_down, :infrared_up]
  var ranked = List<WorstFlux>()
  for index, stream in order {
    differences = lists[index] else continue
    for edge, difference_w_m2 in differences {
      ranked.push(WorstFlux { edge, stream, difference_w_m2 })
    }
  }

  // The sort is stable, so it keeps the streams' order.
  ranked.sort_by(flux => (-flux.difference_w_m2.abs(), flux.edge))
  expect comparison.worst_flux() == ranked.first()
}
