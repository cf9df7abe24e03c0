// One step of the search: an implicit step in time, through the heat budget made linear.
//
// Convection is part of the step. The levels of a region keep to the slope of rising air and share
// one budget, so each region has one unknown. The step starts from the last regions, merges any
// level that would end up unstable, splits any region in which heat would have to sink, and tries
// again until nothing changes.
import math
import ./bounds { held_heating }
import ./column { Column }
import ./lapse
import ./linear
import ./mixing { Region }
import ./radiation { Budget, Optics, Radiation, optics_of }

// The heat budget near some temperatures.
pub type LinearBudget {
  heating: List<F64>,  // of each level, in W/m²
  // response[i][j] is the heating that level i gains as level j warms, in W/m²/K.
  response: linear.Matrix,
  // This stands in for heat capacity, in W/m²/K. It's about how fast the level cools as it warms,
  // so that thin and thick layers settle at the same pace.
  inertia: List<F64>,
  stability: List<Stability>,  // of each layer
}

// A layer is `margin_k` warmer than air that's lifted from the level below, and that air warms by
// `gain` for each kelvin that the level below does.
data Stability { margin_k: F64, gain: F64 }

pub data Step { warming_k: List<F64>, mixed: List<Bool> }

// The warming by which derivatives are measured.
const probe_k = 1e-4

// A layer this close to neutral keeps its mixing, so that rounding can't flip it back and forth.
const neutral_k = 1e-9

pub fn LinearBudget.new(column: Column, temperatures: [F64]) -> LinearBudget {
  size = temperatures.size
  var optics = optics_of(column, temperatures), response = linear.zeros(size)
  budgets = Radiation(column, optics).levels
  heating = List.filled_by(size, level => held_heating(budgets[level], temperatures[level]))
  for warmed in 0..size {
    warmed_k = temperatures[warmed] + probe_k
    unwarmed = replace(edit optics[warmed], Optics(column, warmed, warmed_k))
    for level, budget in Radiation(column, optics).levels {
      kelvin = if level == warmed { warmed_k } else { temperatures[level] }
      response[level][warmed] = (held_heating(budget, kelvin) - heating[level]) / probe_k
    }

    optics[warmed] = unwarmed
  }

  inertia = List.filled_by(size, level => inertia_of(budgets[level], level, temperatures))
  stability = List.filled_by(size - 1, layer => {
    lifted_k = lapse.lifted_k(column, layer, temperatures[layer + 1])
    probed_k = lapse.lifted_k(column, layer, temperatures[layer + 1] + probe_k)
    Stability { margin_k: temperatures[layer] - lifted_k, gain: (probed_k - lifted_k) / probe_k }
  })

  LinearBudget { heating, response, inertia, stability }
}

fn inertia_of(budget: Budget, level: Int, temperatures: [F64]) -> F64 {
  turnover = budget.solar_absorbed + budget.infrared_absorbed + budget.emitted

  // Next to so faint a budget, this much inertia keeps the level still.
  if bounds.is_too_faint(turnover, temperatures) { return 1.0 }
  turnover / temperatures[level] * 2.0  // Doubling first could overflow.
}

// Returns none if this much damping isn't enough for a stable step. Damping is one over the length
// of the step, so with none this is a step of Newton's method, which heads for the nearest balance
// without asking whether it's stable.
pub fn LinearBudget.step(self, damping: F64, last_mixed: [Bool]) -> Step? {
  var mixed = copy last_mixed, tried = Set<List<Bool>>()
  while not tried.has(mixed) and tried.size <= 2 * mixed.size {
    warming_k = try @warming(damping, mixing.regions(mixed))
    remixed = @remix(damping, mixed, warming_k)
    if remixed == mixed { return Step { warming_k, mixed } }
    tried.add(replace(edit mixed, remixed))
  }

  none
}

// Each level's warming, if these regions are mixed.
fn LinearBudget.warming(self, damping: F64, regions: [Region]) -> List<F64>? {
  // A level warms by its offset, plus its gain times the warming of its region's bottom.
  size = @heating.size
  var offsets = List.filled(size, 0.0), gains = List.filled(size, 1.0)
  var region_of = List.filled(size, 0)
  for index, region in regions {
    region_of[region.bottom] = index
    for layer in reverse region.top..region.bottom {
      stability = @stability[layer]
      offsets[layer] = stability.gain * offsets[layer + 1] - stability.margin_k
      gains[layer] = stability.gain * gains[layer + 1]
      region_of[layer] = index
    }
  }

  // The surpluses of a region's levels have to add up to nothing.
  var rows = linear.zeros(regions.size), right = List.filled(regions.size, 0.0)
  for level, index in region_of {
    edit row = rows[index]
    for other, response in @response[level] { row[region_of[other]] -= response * gains[other] }
    row[index] += damping * @inertia[level] * gains[level]
    right[index] += @surplus(damping, level, offsets)
  }

  bottoms = try linear.solve(rows, right, must_be_stable: damping > 0.0)
  List.filled_by(size, level => offsets[level] + gains[level] * bottoms[region_of[level]])
}

// The radiative heating that a level has left after this warming, for convection to carry off.
fn LinearBudget.surplus(self, damping: F64, level: Int, warming_k: [F64]) -> F64 {
  stored = damping * @inertia[level] * warming_k[level]
  @heating[level] + math.dot(@response[level], warming_k) - stored
}

// The mixing that this warming calls for.
fn LinearBudget.remix(self, damping: F64, mixed: [Bool], warming_k: [F64]) -> List<Bool> {
  var remixed = copy mixed
  for region in mixing.regions(mixed) {
    // Rising air has to make up for what the layers above it lose.
    var rising = 0.0, inertia = 0.0
    for layer in region.top..region.bottom {
      rising -= @surplus(damping, layer, warming_k)
      inertia += @inertia[layer]
      if rising < -neutral_k * inertia { remixed[layer] = false }
    }
  }

  for layer, stability in @stability {
    margin_k = stability.margin_k + warming_k[layer] - stability.gain * warming_k[layer + 1]
    if not mixed[layer] and margin_k < -neutral_k { remixed[layer] = true }
  }

  remixed
}
