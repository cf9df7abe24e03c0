// A column that's ready to solve: an input whose parts agree, with its absorbers turned into
// optical depths.
import ./grid { Grid }
import ./input {
  Absorption, Convection, Input, Profile, TemperatureRange, invalid, is_listed, value_at,
  vapor_name,
}
import ./pressures { are_edges_for, edges_of }
import ./vapor { Relative, Vapor }

pub type Column {
  pub readonly grid: Grid,
  pub readonly sunlight_w_m2: F64,
  pub readonly cos_zenith: F64,
  pub readonly surface_albedo: F64,
  pub readonly vapor: Vapor,
  // Each list covers its whole spectrum, with clear bands for whatever the input leaves out.
  pub readonly infrared_bands: List<InfraredBand>,
  pub readonly solar_bands: List<SolarBand>,
  pub readonly convection: Convection,
  pub readonly tolerance_w_m2: F64,
  pub readonly range: TemperatureRange,
}

// `depths` has an item for each layer.
pub data InfraredBand { from_cm: F64, to_cm: F64?, depths: List<Depth> }
pub data SolarBand { share: F64, depths: List<Depth> }

// A layer's vertical optical depth: that of its other absorbers, and what each kg/kg of vapor adds.
pub data Depth { dry: F64 = 0.0, per_vapor: F64 = 0.0 }

pub fn Depth.total(self, vapor_kg_kg: F64) -> F64 { @dry + @per_vapor * vapor_kg_kg }

// What an input says of how much there is of each absorber. The bands are built from this and the
// grid, and not from the whole input, so they can't depend on how the pressures were given.
pub data Amounts { fixed: Map<Text, Profile>, has_humidity: Bool }

pub fn Amounts.new(given: Input) -> Amounts {
  claim identical(result.fixed, given.absorbers_kg_kg)

  Amounts { fixed: given.absorbers_kg_kg, has_humidity: given.humidity is not none }
}

const reference_pressure_hpa = 1000.0

// Shares that are meant to add up to 1 may round to slightly more.
const share_rounding = 1e-12

pub fn Column.new(given: Input) -> Column {
  claim if succeeds { edges_of(given) succeeds }
  claim if succeeds { has_settings_of(result, given) }
  claim if succeeds { has_vapor_of(result, given) }
  claim if succeeds {
    has_infrared_of(result.infrared_bands, given.infrared_bands, Amounts(given), result.grid)
  }

  claim if succeeds {
    has_solar_of(result.solar_bands, given.solar_bands, Amounts(given), result.grid)
  }

  edges_hpa = edges_of(given)
  grid = Grid(edges_hpa) catch e { fail invalid("pressure_edges_hpa", "{e}") }

  amounts = Amounts(given)
  check_amounts(amounts, grid)

  column = Column {
    vapor: vapor_of(given.humidity, fixed_amounts(amounts, vapor_name, grid), grid),
    infrared_bands: infrared_spectrum(given.infrared_bands, amounts, grid),
    solar_bands: solar_spectrum(given.solar_bands, amounts, grid),
    grid,
    sunlight_w_m2: given.sunlight_w_m2,
    cos_zenith: given.cos_zenith,
    surface_albedo: given.surface_albedo,
    convection: given.convection,
    tolerance_w_m2: given.tolerance_w_m2,
    range: given.temperature_range_k,
  }

  column.check_absorption()
  column
}

// The column has the input's pressures, sunlight, surface, convection and limits.
pub spec fn has_settings_of(column: Column, given: Input) -> Bool {
  are_edges_for(column.grid.edges_hpa, given)
    and identical(column.sunlight_w_m2, given.sunlight_w_m2)
    and identical(column.cos_zenith, given.cos_zenith)
    and identical(column.surface_albedo, given.surface_albedo)
    and identical(column.convection, given.convection)
    and identical(column.tolerance_w_m2, given.tolerance_w_m2)
    and identical(column.range, given.temperature_range_k)
}

// Vapor follows the input's humidity. With none, it's the fixed amount, and with neither it's 0.
pub spec fn has_vapor_of(column: Column, given: Input) -> Bool {
  layer_count = column.grid.edges_hpa.size - 1
  match given.humidity {
    some(humidity) => column.vapor is :relative(relative)
      and is_listed(humidity.relative, relative.humidities, layer_count)
      and identical(relative.minimum_kg_kg, humidity.minimum_kg_kg)
    none => column.vapor is :fixed(amounts)
      and is_listed(given.absorbers_kg_kg.get(vapor_name) else :uniform(0.0), amounts, layer_count)
  }
}

// The bands run from 0 to infinity with no gap or overlap. Each of the input's is among them, and
// the rest are clear.
pub spec fn has_infrared_of(
  bands: [InfraredBand],
  listed: [input.InfraredBand],
  amounts: Amounts,
  grid: Grid,
) -> Bool {
  covers_up_to(bands, F64.infinity())
    and every wanted in listed {
      any band in bands { is_band_of(band, wanted, amounts, grid) }
    }
    and every band in bands {
      is_clear(band.depths, grid)
        or any wanted in listed { is_band_of(band, wanted, amounts, grid) }
    }
}

spec fn covers_up_to(bands: [InfraredBand], end_cm: F64) -> Bool {
  start_of(bands, bands.size) == end_cm and every index, band in bands {
    band.from_cm == start_of(bands, index) and band.from_cm < (band.to_cm else F64.infinity())
  }
}

spec fn start_of(bands: [InfraredBand], index: Int) -> F64 {
  previous = bands.get(index - 1) else return 0.0
  previous.to_cm else F64.infinity()
}

spec fn is_band_of(
  band: InfraredBand,
  wanted: input.InfraredBand,
  amounts: Amounts,
  grid: Grid,
) -> Bool {
  identical(band.from_cm, wanted.from_cm)
    and identical(band.to_cm, wanted.to_cm)
    and are_depths_of(band.depths, wanted.absorption.entry_list(), amounts, grid)
}

// The input's bands come first, and then a clear one if they leave any sunlight.
pub spec fn has_solar_of(
  bands: [SolarBand],
  listed: [input.SolarBand],
  amounts: Amounts,
  grid: Grid,
) -> Bool {
  count = listed.size
  rest = share_left_by(listed)
  bands.size == (if rest > 0.0 { count + 1 } else { count })
    and every index, wanted in listed {
      identical(bands[index].share, wanted.share)
        and are_depths_of(bands[index].depths, wanted.absorption.entry_list(), amounts, grid)
    }
    and if rest > 0.0 {
      bands[count].share == rest and is_clear(bands[count].depths, grid)
    }
}

spec fn share_left_by(bands: [input.SolarBand]) -> F64 {
  last = bands.last() else return 1.0
  share_left_by(bands[..bands.size - 1]) - last.share
}

spec fn is_clear(depths: [Depth], grid: Grid) -> Bool {
  depths.size == grid.layer_count() and every depth in depths { identical(depth, Depth {}) }
}

spec fn are_depths_of(
  depths: [Depth],
  absorbers: [MapEntry<Text, Absorption>],
  amounts: Amounts,
  grid: Grid,
) -> Bool {
  depths.size == grid.layer_count()
    and every layer, depth in depths { identical(depth, depth_of(absorbers, amounts, grid, layer)) }
}

// README.md's formula for a layer's optical depth, added up over a band's absorbers.
spec fn depth_of(
  absorbers: [MapEntry<Text, Absorption>],
  amounts: Amounts,
  grid: Grid,
  layer: Int,
) -> Depth {
  if not (0 <= layer < grid.layer_count()) { return Depth {} }
  last = absorbers.last() else return Depth {}
  others = depth_of(absorbers[..absorbers.size - 1], amounts, grid, layer)
  m2_kg = last.value.m2_kg * (grid.pressure_hpa(layer) / 1000.0).pow(last.value.pressure_exponent)
  if last.key == vapor_name {
    return Depth { ..others, per_vapor: others.per_vapor + m2_kg * 1.0 * grid.mass_kg_m2(layer) }
  }

  amount = value_at(amounts.fixed.get(last.key) else :uniform(0.0), layer)
  Depth { ..others, dry: others.dry + m2_kg * amount * grid.mass_kg_m2(layer) }
}

// An absorber has to fit the layers even if no band uses it.
fn check_amounts(amounts: Amounts, grid: Grid) {
  for name, _ in amounts.fixed { _ = fixed_amounts(amounts, name, grid) }
}

fn Column.check_absorption(self) {
  for layer in 0..@grid.layer_count() {
    if not @absorbs_infrared(layer) {
      fail invalid(
        "infrared_bands",
        "layer {layer + 1} absorbs no infrared, so it has no radiative temperature",
      )
    }
  }
}

fn Column.absorbs_infrared(self, layer: Int) -> Bool {
  vapor_kg_kg = if @vapor.is_present(layer) { 1.0 } else { 0.0 }
  @infrared_bands.any(band => band.depths[layer].total(vapor_kg_kg) > 0.0)
}

pub fn Column.vapor_kg_kg(self, layer: Int, kelvin: F64) -> F64 {
  @vapor.specific_humidity(layer, kelvin, @grid.pressure_hpa(layer))
}

// The same column with no moisture feedback, and the vapor that it has at these temperatures.
pub fn Column.with_vapor_held(self, temperatures: [F64]) -> Column {
  claim identical(result, Column { ..self, vapor: result.vapor })
  claim result.vapor is :fixed(held)
    and held.size == @grid.layer_count()
    and every layer, amount in held { identical(amount, @vapor_kg_kg(layer, temperatures[layer])) }

  amounts = List.filled_by(@grid.layer_count(), layer => @vapor_kg_kg(layer, temperatures[layer]))
  @with_fixed_vapor(amounts)
}

// The same column with this vapor in each layer, which may leave a layer clear.
pub fn Column.with_fixed_vapor(self, amounts: [F64]) -> Column {
  claim identical(result, Column { ..self, vapor: result.vapor })
  claim result.vapor is :fixed(held) and identical(held[..], amounts)

  Column { ..self, vapor: :fixed(amounts) }
}

// An absorber's mass fraction in each layer, if `absorbers_kg_kg` gives it.
fn fixed_amounts(amounts: Amounts, name: Str, grid: Grid) -> List<F64>? {
  profile = try amounts.fixed.get(name)
  profile.values(grid.layer_count(), "absorbers_kg_kg.{name}")
}

// The amounts that optical depths are worked out from. Vapor's are 1, to give depths per kg/kg.
fn amounts_of(amounts: Amounts, name: Str, grid: Grid) -> List<F64>? {
  if name == vapor_name and (amounts.has_humidity or amounts.fixed.has(name)) {
    return List.filled(grid.layer_count(), 1.0)
  }

  fixed_amounts(amounts, name, grid)
}

fn vapor_of(humidity: input.Humidity?, fixed: List<F64>?, grid: Grid) -> Vapor {
  given = humidity else return :fixed(fixed else List.filled(grid.layer_count(), 0.0))
  if fixed is not none {
    fail invalid("absorbers_kg_kg.{vapor_name}", "can't be given with humidity")
  }

  :relative(Relative {
    humidities: given.relative.values(grid.layer_count(), "humidity.relative"),
    minimum_kg_kg: given.minimum_kg_kg,
  })
}

fn infrared_spectrum(
  listed: [input.InfraredBand],
  amounts: Amounts,
  grid: Grid,
) -> List<InfraredBand> {
  claim if succeeds { has_infrared_of(result, listed, amounts, grid) }

  var bands = List<InfraredBand>(), covered_cm = 0.0
  for index, band in listed {
    invariant covers_up_to(bands, covered_cm) and covered_cm >= 0.0

    field = "infrared_bands[{index}]"
    end_cm = band.to_cm else F64.infinity()
    if band.from_cm < covered_cm { fail invalid(field, "starts before the last band ends") }
    if not (band.from_cm < end_cm) { fail invalid(field, "to_cm must be above from_cm") }
    if band.from_cm > covered_cm {
      bands.push(InfraredBand { from_cm: covered_cm, to_cm: band.from_cm, depths: clear(grid) })
    }

    depths = optical_depths(band.absorption, amounts, grid, field)
    bands.push(InfraredBand { from_cm: band.from_cm, to_cm: band.to_cm, depths })
    covered_cm = end_cm
  }

  if covered_cm.is_finite() {
    bands.push(InfraredBand { from_cm: covered_cm, to_cm: none, depths: clear(grid) })
  }

  bands
}

fn solar_spectrum(listed: [input.SolarBand], amounts: Amounts, grid: Grid) -> List<SolarBand> {
  claim if succeeds { has_solar_of(result, listed, amounts, grid) }

  var bands = List<SolarBand>(), share_left = 1.0
  for index, band in listed {
    invariant bands.size == index and identical(share_left, share_left_by(listed[..index]))

    depths = optical_depths(band.absorption, amounts, grid, "solar_bands[{index}]")
    bands.push(SolarBand { share: band.share, depths })
    share_left -= band.share
  }

  if share_left < -share_rounding { fail invalid("solar_bands", "the shares add up to over 1") }
  if share_left > 0.0 {
    bands.push(SolarBand { share: share_left, depths: clear(grid) })
  }

  bands
}

fn clear(grid: Grid) -> List<Depth> { List.filled(grid.layer_count(), Depth {}) }

fn optical_depths(
  absorption: Map<Text, Absorption>,
  amounts: Amounts,
  grid: Grid,
  field: Str,
) -> List<Depth> {
  claim if succeeds {
    are_depths_of(result, absorption.entry_list(), amounts, grid)
  }

  var depths = clear(grid)
  spec absorbers = absorption.entry_list()
  spec var done = 0
  for name, strength in absorption {
    invariant 0 <= done <= absorbers.size and identical(_rest.entry_list(), absorbers[done..])
    invariant are_depths_of(depths, absorbers[..done], amounts, grid)

    amount =
      amounts_of(amounts, name, grid) else fail invalid(field, "no amount is given for {name}")
    spec done += 1
    for layer in 0..depths.size {
      invariant depths.size == grid.layer_count()
      invariant every i in 0..layer {
        identical(depths[i], depth_of(absorbers[..done], amounts, grid, i))
      }

      invariant every i in layer..depths.size {
        identical(depths[i], depth_of(absorbers[..done - 1], amounts, grid, i))
      }

      broadening =
        (grid.pressure_hpa(layer) / reference_pressure_hpa).pow(strength.pressure_exponent)
      edit depth = if name == vapor_name { depths[layer].per_vapor } else { depths[layer].dry }
      depth += strength.m2_kg * broadening * amount[layer] * grid.mass_kg_m2(layer)
      if not depth.is_finite() { fail invalid(field, "its optical depth overflows") }
    }
  }

  depths
}
