type Kelvin = Int where 20 <= it <= 2000
type Wavenumber = Int where 1 <= it <= 3000

// Integrates Planck's law by Simpson's rule, from the SI values of h, c and k.
fn emission_by_quadrature(kelvin: F64, from_cm: F64, to_cm: F64) -> F64 {
  h = 6.62607015e-34
  c = 299792458.0
  k = 1.380649e-23
  steps = 4000
  width = (to_cm - from_cm) * 100.0 / F64(steps)
  var sum = 0.0
  for i in 0..=steps {
    per_meter = from_cm * 100.0 + F64(i) * width
    weight = if i == 0 or i == steps { 1.0 } else if i % 2 == 1 { 4.0 } else { 2.0 }
    sum += weight * 2.0 * pi * h * c * c * per_meter.powi(3)
      / (h * c * per_meter / (k * kelvin)).expm1()
  }

  sum * width / 3.0
}

test "a band's emission is the integral of Planck's law" (
  kelvin: Kelvin,
  from: Wavenumber,
  width: Wavenumber,
) {
  expected = emission_by_quadrature(F64(kelvin), F64(from), F64(from + width))
  actual = band_emission(F64(kelvin), F64(from), F64(from + width))
  expect actual.is_near(expected, expected * 1e-6)
}

test "bands that cover the spectrum add up to the whole" (kelvin: Kelvin, cut: Wavenumber) {
  t = F64(kelvin)
  parts = band_emission(t, 0.0, F64(cut)) + band_emission(t, F64(cut), none)
  expect parts.is_near(total_emission(t), parts * 1e-14)
}

test "the two series meet without a jump" {
  expect (integral_below(crossover) + integral_above(crossover)).is_near(whole_integral, 1e-14)
}

test "a band far beyond the spectrum is dark" { expect band_emission(300.0, 1e300, none) == 0.0 }
