// What a black body emits, in all and between two wavenumbers.
import math { pi }

const stefan_boltzmann = 5.670374419e-8        // W/m²/K⁴
const second_radiation_constant = 1.438776877  // cm K

// The integral of x³ / (eˣ - 1) over all positive x.
const whole_integral = pi * pi * pi * pi / 15.0

// Each of the two series below reaches full precision on its own side of this x.
const crossover = 1.0

// In W/m².
pub fn total_emission(kelvin: F64) -> F64 { stefan_boltzmann * kelvin.powi(4) }

// In W/m², between two wavenumbers in cm⁻¹. With no `to_cm`, the band has no upper end.
pub fn band_emission(kelvin: F64, from_cm: F64, to_cm: F64?) -> F64 {
  scale = second_radiation_constant / kelvin
  from = from_cm * scale
  integral = match to_cm {
    none => integral_above(from)
    // Subtracting the two smaller integrals keeps the precision of a faint band.
    some(end) if end * scale < crossover => integral_below(end * scale) - integral_below(from)
    some(end) => integral_above(from) - integral_above(end * scale)
  }

  total_emission(kelvin) * integral / whole_integral
}

// The Bernoulli numbers B₂ to B₁₈.
const bernoulli = [
  1.0 / 6.0,
  -1.0 / 30.0,
  1.0 / 42.0,
  -1.0 / 30.0,
  5.0 / 66.0,
  -691.0 / 2730.0,
  7.0 / 6.0,
  -3617.0 / 510.0,
  43867.0 / 798.0,
]

// Integrates x³ / (eˣ - 1) from 0 to a small x, by its power series.
fn integral_below(x: F64) -> F64 {
  var sum = 1.0 / 3.0 - x / 8.0, power_over_factorial = 1.0
  for index, number in bernoulli {
    order = 2.0 * F64(index + 1)
    power_over_factorial *= x * x / (order * (order - 1.0))
    sum += number * power_over_factorial / (order + 3.0)
  }

  sum * x * x * x
}

// Integrates x³ / (eˣ - 1) from x to infinity, by its series in powers of e⁻ˣ.
fn integral_above(x: F64) -> F64 {
  if x < crossover { return whole_integral - integral_below(x) }
  decay = (-x).exp()
  var sum = 0.0, power = decay, n = 1.0
  while power > decay * F64.epsilon() {
    y = n * x
    sum += power * (((y + 3.0) * y + 6.0) * y + 6.0) / n.powi(4)
    power *= decay
    n += 1.0
  }

  sum
}
