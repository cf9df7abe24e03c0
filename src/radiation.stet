// Two-stream radiative transfer through isothermal layers that absorb and emit, but don't scatter.
// All fluxes are in W/m².
import ./column { Column }
import ./planck

// How much longer than the vertical the mean path of diffuse light is.
const diffusivity = 1.66

// How one level treats each band. Working this out is the costly part of the transfer.
pub type Optics { infrared: List<InfraredOptics>, solar: List<SolarOptics> }

// `emission` leaves each face of the level.
data InfraredOptics { absorptivity: F64, emission: F64 }

// The shares that the level absorbs of the sun's beam, and of light that the surface reflected.
data SolarOptics { beam: F64, diffuse: F64 }

pub data Radiation { edges: List<Flux>, levels: List<Budget> }

// What crosses an edge.
pub data Flux {
  solar_down: F64 = 0.0,
  solar_up: F64 = 0.0,
  infrared_down: F64 = 0.0,
  infrared_up: F64 = 0.0,
}

pub table Stream | spectrum: Str | direction: Str {
  solar_down     | "solar"       | "down"
  solar_up       | "solar"       | "up"
  infrared_down  | "infrared"    | "down"
  infrared_up    | "infrared"    | "up"
}

pub fn Flux.get(self, stream: Stream) -> F64 {
  match stream {
    :solar_down => @solar_down
    :solar_up => @solar_up
    :infrared_down => @infrared_down
    :infrared_up => @infrared_up
  }
}

// What a level gains and loses. It's kept beside the fluxes, since their difference across a nearly
// clear layer would be lost to rounding.
pub data Budget { solar_absorbed: F64 = 0.0, infrared_absorbed: F64 = 0.0, emitted: F64 = 0.0 }

pub fn Flux.net_down(self) -> F64 { (@solar_down + @infrared_down) - (@solar_up + @infrared_up) }

pub fn Budget.heating(self) -> F64 { @solar_absorbed + @infrared_absorbed - @emitted }

pub fn Optics.new(column: Column, level: Int, kelvin: F64) -> Optics {
  is_surface = level == column.grid.layer_count()
  vapor_kg_kg = if is_surface { 0.0 } else { column.vapor_kg_kg(level, kelvin) }
  infrared = column.infrared_bands.map(band => {
    absorptivity = if is_surface {
      1.0
    } else {
      absorbed_share(band.depths[level].total(vapor_kg_kg) * diffusivity)
    }

    emission = absorptivity * planck.band_emission(kelvin, band.from_cm, band.to_cm)
    InfraredOptics { absorptivity, emission }
  })

  solar = column.solar_bands.map(band => {
    if is_surface {
      return SolarOptics { beam: 1.0 - column.surface_albedo, diffuse: 0.0 }
    }

    depth = band.depths[level].total(vapor_kg_kg)
    SolarOptics {
      beam: absorbed_share(depth / column.cos_zenith),
      diffuse: absorbed_share(depth * diffusivity),
    }
  })

  Optics { infrared, solar }
}

fn absorbed_share(path_depth: F64) -> F64 { -(-path_depth).expm1() }

pub fn optics_of(column: Column, temperatures: [F64]) -> List<Optics> {
  List.filled_by(temperatures.size, level => Optics(column, level, temperatures[level]))
}

// The radiation in a column whose levels have these temperatures.
pub fn radiation_at(column: Column, temperatures: [F64]) -> Radiation {
  Radiation(column, optics_of(column, temperatures))
}

pub fn Radiation.new(column: Column, optics: [Optics]) -> Radiation {
  require optics.size == column.grid.level_count()

  var radiation = Radiation {
    edges: List.filled(optics.size, Flux {}),
    levels: List.filled(optics.size, Budget {}),
  }

  for band in 0..column.infrared_bands.size { radiation.add_infrared(optics, band) }
  for index, band in column.solar_bands {
    radiation.add_solar(optics, index, column.sunlight_w_m2 * band.share)
  }

  radiation
}

fn Radiation.add_infrared(edit self, optics: [Optics], band: Int) {
  surface = optics.size - 1
  var down = 0.0, up = 0.0
  for level in 0..=surface {
    @edges[level].infrared_down += down
    down = @levels[level].pass_infrared(down, optics[level].infrared[band], emits: level < surface)
  }

  for level in reverse 0..optics.size {
    up = @levels[level].pass_infrared(up, optics[level].infrared[band], emits: true)
    @edges[level].infrared_up += up
  }
}

// Passes one stream through a level, and returns what leaves its far face.
fn Budget.pass_infrared(edit self, entering: F64, optics: InfraredOptics, emits: Bool) -> F64 {
  absorbed = entering * optics.absorptivity
  emitted = if emits { optics.emission } else { 0.0 }
  @infrared_absorbed += absorbed
  @emitted += emitted
  entering - absorbed + emitted
}

fn Radiation.add_solar(edit self, optics: [Optics], band: Int, sunlight: F64) {
  var light = sunlight
  for level in 0..optics.size {
    @edges[level].solar_down += light
    light = @levels[level].pass_solar(light, optics[level].solar[band].beam)
  }

  // What the surface didn't absorb is reflected.
  for level in reverse 0..optics.size {
    light = @levels[level].pass_solar(light, optics[level].solar[band].diffuse)
    @edges[level].solar_up += light
  }
}

fn Budget.pass_solar(edit self, entering: F64, absorptivity: F64) -> F64 {
  absorbed = entering * absorptivity
  @solar_absorbed += absorbed
  entering - absorbed
}
