// Looks for an equilibrium, by letting a column warm or cool in steps of time until it stops
// changing. The steps grow as it settles, so the search ends as fast as Newton's method.
//
// It usually goes the way that a real column would, but its steps are longer. So it can land on
// another of several equilibria, or on a balance that a real column would oscillate around.
// README.md lists these limits.
//
// The search only proposes. equilibrium.stet decides whether the result may be called one.
import math
import ./bounds
import ./column { Column }
import ./lapse
import ./step { LinearBudget, Step }

// Each level's temperature, and whether each layer is mixed with the level below it.
pub data State { temperatures_k: List<F64>, mixed: List<Bool> }

// `escaped` holds the first state with a level past the hot bound. A level that cools without end
// settles at the cold one. Both are in bounds.stet.
pub type Outcome = settled(State) | escaped(State) | unsettled

const start_k = 100.0
const settled_k = 1e-7

// The quick search's attempts at a step. Nearly every column settles within the base number, but
// humid layers can turn to steam one after another, and each has taken up to about 25.
const quick_base_attempts = 2000
const quick_attempts_per_layer = 50

const careful_attempts = 20_000

// Each search, quick or careful, makes this many attempts before it starts to brake. Steps also
// turn back on the way to settling, and shortening those would change the path, and so which of
// several equilibria is reported. By now, nearly every column that can settle unaided has done so.
const attempts_before_braking = 2000

// No step may change a temperature by more than `largest_change` of itself.
data Pace { largest_change: F64, least_damping: F64 }

const quick = Pace { largest_change: 0.05, least_damping: 1e-12 }

// Quick steps can keep up a swing that would die away in a real column. These are short enough, in
// time too, to follow it.
const careful = Pace { largest_change: 0.002, least_damping: 4.0 }

// Each gains about six digits, which is how good the derivatives are.
const finishing_steps = 2

pub fn cold_start(column: Column) -> State {
  State {
    temperatures_k: List.filled(column.grid.level_count(), start_k),
    mixed: List.filled(column.grid.layer_count(), false),
  }
}

pub fn search(column: Column, start: State) -> Outcome {
  quick_attempts = quick_base_attempts + quick_attempts_per_layer * column.grid.layer_count()
  outcome = follow(column, start, quick, quick_attempts)
  if outcome is :unsettled { follow(column, start, careful, careful_attempts) } else { outcome }
}

fn follow(column: Column, start: State, pace: Pace, attempts: Int) -> Outcome {
  claim if result is :escaped(state) {
    any kelvin in state.temperatures_k { kelvin > bounds.hottest_k }
  }

  var state = start, budget = LinearBudget(column, start.temperatures_k), damping = 1.0
  var last_warming_k = List.filled(column.grid.level_count(), 0.0)
  for attempt in 0..attempts {
    if budget.step(damping, state.mixed) is some(step) and is_small(step.warming_k, state, pace) {
      state.advance(column, step)
      if bounds.has_escaped(state.temperatures_k) { return :escaped(state) }

      // A heavily damped step is short even far from equilibrium.
      if step.warming_k.all(change => change.abs() * (1.0 + damping) < settled_k) {
        state.finish(column)
        return :settled(state)
      }

      budget = LinearBudget(column, state.temperatures_k)

      must_brake = attempt >= attempts_before_braking and turns_back(last_warming_k, step.warming_k)
      damping = if must_brake { damping * 4.0 } else { max(damping / 2.0, pace.least_damping) }
      last_warming_k = step.warming_k
    } else {
      damping *= 4.0
    }
  }

  :unsettled
}

// Where the budget has a kink, as at pure steam, steps can jump to and fro across a balance for
// ever. So the search brakes, by shortening its next step, when one turns back on the last.
fn turns_back(last_warming_k: [F64], warming_k: [F64]) -> Bool {
  math.dot(last_warming_k, warming_k) < 0.0
}

// Damped steps stop short of the balance, which a tight tolerance would notice. Newton's method
// goes the rest of the way, as far as rounding allows.
fn State.finish(edit self, column: Column) {
  for _ in 0..finishing_steps {
    step = LinearBudget(column, @temperatures_k).step(0.0, @mixed) else return
    if not is_small(step.warming_k, self, quick) { return }
    @advance(column, step)
  }
}

// The step is only linear, so this also puts each layer back on or above the slope of rising air.
fn State.advance(edit self, column: Column, step: Step) {
  @mixed = step.mixed
  for level, change in step.warming_k { @temperatures_k[level] += change }
  for layer in reverse 0..@mixed.size {
    lifted_k = lapse.lifted_k(column, layer, @temperatures_k[layer + 1])
    if @mixed[layer] or @temperatures_k[layer] < lifted_k { @temperatures_k[layer] = lifted_k }
  }
}

fn is_small(warming: [F64], state: State, pace: Pace) -> Bool {
  every level in 0..warming.size {
    warming[level].abs() <= pace.largest_change * state.temperatures_k[level]
  }
}
