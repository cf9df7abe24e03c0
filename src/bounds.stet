// What the search does with a level that heats or cools without end. Both bounds are far outside
// any range that an input can give, so a level that ends at one is out of range.
//
// A cold level is held at its bound while the search goes on, since the column may warm it again. A
// hot one can't be, since the rest of the column needs the heat that it would give off, so the
// search stops there.
import ./radiation { Budget }

// Much hotter, and the moist adiabat's integration would blow up.
pub const hottest_k = 100_000.0

const frozen_k = 20.0

const faintest_w_m2 = 1e-290

// Whether some level is taken to heat without end.
pub fn has_escaped(temperatures_k: [F64]) -> Bool {
  temperatures_k.any(kelvin => kelvin > hottest_k)
}

// A level's heating, in W/m², with its losses fading to nothing over the kelvin below `frozen_k`.
// So a level that would get colder waits there, where it emits under 0.01 W/m², and comes back if
// the rest of the column warms it. Squaring the fade leaves no kink for steps to jump across.
pub fn held_heating(budget: Budget, kelvin: F64) -> F64 {
  budget.heating() + budget.emitted * max(frozen_k - kelvin, 0.0).powi(2)
}

// In a column that's freezing, a layer's gains and losses can get too faint for a float before it
// reaches `frozen_k`. Such a layer waits where it is.
pub fn is_too_faint(turnover_w_m2: F64, temperatures_k: [F64]) -> Bool {
  turnover_w_m2 < faintest_w_m2 and temperatures_k.any(kelvin => kelvin < frozen_k)
}
