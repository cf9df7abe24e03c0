// Looks for an equilibrium, by letting a cold column warm up until it stops changing. The steps
// grow as it settles, so the search ends as fast as Newton's method, but follows the way that a
// real column would go, and so passes by any unstable balance.
//
// The search only proposes. equilibrium.stet decides whether the result may be called one.
import math
import ./bounds
import ./column { Column }
import ./lapse
import ./step { LinearBudget, Step }

// Each level's temperature, and whether each layer is mixed with the level below it.
pub data State { temperatures_k: List<F64>, mixed: List<Bool> }

// `escaped` holds the first state with a level past the hot bound. A level that cools without end
// settles at the cold one. Both are in bounds.stet.
pub type Outcome = settled(State) | escaped(State) | unsettled

const start_k = 100.0
const settled_k = 1e-7

// Nearly every column settles within this many attempts at a step.
const usual_attempts = 2000

// But humid layers can turn to steam one after another, and each has taken up to about 25.
const attempts_per_layer = 50

const careful_attempts = 20_000

// No step may change a temperature by more than `largest_change` of itself.
data Pace { largest_change: F64, least_damping: F64 }

const quick = Pace { largest_change: 0.05, least_damping: 1e-12 }

// Quick steps can keep up a swing that would die away in a real column. These are short enough, in
// time too, to follow it.
const careful = Pace { largest_change: 0.002, least_damping: 4.0 }

// Each gains about six digits, which is how good the derivatives are.
const finishing_steps = 2

pub fn cold_start(column: Column) -> State {
  State {
    temperatures_k: List.filled(column.grid.level_count(), start_k),
    mixed: List.filled(column.grid.layer_count(), false),
  }
}

pub fn search(column: Column, start: State) -> Outcome {
  quick_attempts = usual_attempts + attempts_per_layer * column.grid.layer_count()
  outcome = follow(column, start, quick, quick_attempts)
  if outcome is :unsettled { follow(column, start, careful, careful_attempts) } else { outcome }
}

fn follow(column: Column, start: State, pace: Pace, attempts: Int) -> Outcome {
  claim if result is :escaped(state) {
    any kelvin in state.temperatures_k { kelvin > bounds.hottest_k }
  }

  var state = start, budget = LinearBudget(column, start.temperatures_k), damping = 1.0
  var last_warming_k = List.filled(column.grid.level_count(), 0.0)
  for attempt in 0..attempts {
    if budget.step(damping, state.mixed) is some(step) and is_small(step.warming_k, state, pace) {
      state.advance(column, step)
      if bounds.has_escaped(state.temperatures_k) { return :escaped(state) }

      // A heavily damped step is short even far from equilibrium.
      if step.warming_k.all(change => change.abs() * (1.0 + damping) < settled_k) {
        state.finish(column)
        return :settled(state)
      }

      budget = LinearBudget(column, state.temperatures_k)

      // Where the budget has a kink, as at pure steam, steps can jump to and fro across a balance
      // for ever. So once the search is taking long, turning back shortens them.
      is_jumping = attempt >= usual_attempts and math.dot(last_warming_k, step.warming_k) < 0.0
      damping = if is_jumping { damping * 4.0 } else { max(damping / 2.0, pace.least_damping) }
      last_warming_k = step.warming_k
    } else {
      damping *= 4.0
    }
  }

  :unsettled
}

// Damped steps stop short of the balance, which a tight tolerance would notice. Newton's method
// goes the rest of the way, as far as rounding allows.
fn State.finish(edit self, column: Column) {
  for _ in 0..finishing_steps {
    step = LinearBudget(column, @temperatures_k).step(0.0, @mixed) else return
    if not is_small(step.warming_k, self, quick) { return }
    @advance(column, step)
  }
}

// The step is only linear, so this also puts each layer back on or above the slope of rising air.
fn State.advance(edit self, column: Column, step: Step) {
  @mixed = step.mixed
  for level, change in step.warming_k { @temperatures_k[level] += change }
  for layer in reverse 0..@mixed.size {
    lifted_k = lapse.lifted_k(column, layer, @temperatures_k[layer + 1])
    if @mixed[layer] or @temperatures_k[layer] < lifted_k { @temperatures_k[layer] = lifted_k }
  }
}

fn is_small(warming: [F64], state: State, pace: Pace) -> Bool {
  every level in 0..warming.size {
    warming[level].abs() <= pace.largest_change * state.temperatures_k[level]
  }
}
