// One step of the search: an implicit step in time, through the heat budget made linear.
import ./column { Column }
import ./linear
import ./radiation { Optics, Radiation, optics_of }

// The heat budget near some temperatures, for each level.
pub type LinearBudget {
  heating: List<F64>,  // W/m²
  // response[i][j] is the heating that level i gains as level j warms, in W/m²/K.
  response: linear.Matrix,
  // This stands in for heat capacity, in W/m²/K. It's about how fast the level cools as it warms,
  // so that thin and thick layers settle at the same pace.
  inertia: List<F64>,
}

// The warming by which derivatives are measured.
const probe_k = 1e-4

pub fn LinearBudget.new(column: Column, temperatures: [F64]) -> LinearBudget {
  size = temperatures.size
  var optics = optics_of(column, temperatures), response = linear.zeros(size)
  budgets = Radiation(column, optics).levels
  for warmed in 0..size {
    unwarmed = replace(edit optics[warmed], Optics(column, warmed, temperatures[warmed] + probe_k))
    for level, budget in Radiation(column, optics).levels {
      response[level][warmed] = (budget.heating() - budgets[level].heating()) / probe_k
    }

    optics[warmed] = unwarmed
  }

  inertia = List.filled_by(size, level => {
    budget = budgets[level]
    2.0 * (budget.solar_absorbed + budget.infrared_absorbed + budget.emitted) / temperatures[level]
  })

  LinearBudget { heating: budgets.map(budget => budget.heating()), response, inertia }
}

// Returns each level's warming, or none if this much damping isn't enough for a stable step.
// Damping is one over the length of the step, so with none this is a step of Newton's method.
pub fn LinearBudget.step(self, damping: F64) -> List<F64>? {
  var rows = @response.map(row => row.map(gain => -gain))
  for level, inertia in @inertia { rows[level][level] += damping * inertia }
  linear.solve(rows, @heating)
}
