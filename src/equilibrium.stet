// Decides what may be called an equilibrium. Only this module can make one, and the reports take
// nothing else.
import ./column { Column }
import ./input { TemperatureRange }
import ./lapse
import ./radiation { Budget, Flux, radiation_at }
import ./search { State }

pub type Equilibrium {
  pub readonly column: Column,
  pub readonly state: State,
  pub readonly flows: List<Flow>,      // for each edge
  pub readonly budgets: List<Budget>,  // for each level
}
  // As much energy goes down through each edge as comes up. The first edge is the top of the
  // column.
  claim @flows.size == @column.grid.edges_hpa.size
  claim every flow in @flows { is_balanced(flow, @column.tolerance_w_m2) }

  // The radiation that balances is that of these temperatures.
  claim radiation_at(@column, @state.temperatures_k).edges.size == @flows.size
  claim every edge, flow in @flows {
    identical(flow.radiation, radiation_at(@column, @state.temperatures_k).edges[edge])
  }

  claim identical(@budgets, radiation_at(@column, @state.temperatures_k).levels)

  // Every temperature is in range.
  claim @state.temperatures_k.size == @column.grid.edges_hpa.size
  claim every kelvin in @state.temperatures_k { @column.range.low <= kelvin <= @column.range.high }

  // Heat only convects upward, and only between levels that are mixed.
  claim @state.mixed.size == @column.grid.edges_hpa.size - 1
  claim every flow in @flows { flow.convective_up >= 0.0 }
  claim every edge in 0..@flows.size {
    if edge == 0 or not @state.mixed[edge - 1] { @flows[edge].convective_up == 0.0 }
  }

  // No layer is colder than air that's lifted to it, and one that's mixed is just as warm.
  claim every layer in 0..@state.mixed.size {
    kelvin = @state.temperatures_k[layer]
    lifted_k = lapse.lifted_k(@column, layer, @state.temperatures_k[layer + 1])
    kelvin >= lifted_k and (kelvin == lifted_k or not @state.mixed[layer])
  }

// The energy that crosses an edge, in W/m².
pub data Flow { radiation: Flux, convective_up: F64 }

// `out_of_range` has an excess for each end of the range that was passed, the larger first.
pub type NoEquilibrium = out_of_range(List<Excess>) | unbalanced(Imbalance) | unsettled

// The level that's furthest past one end of the range.
pub data Excess { level: Int, is_too_hot: Bool }

// The first edge that's out of balance.
pub data Imbalance { edge: Int, net_down_w_m2: F64 }

spec fn is_balanced(flow: Flow, tolerance: F64) -> Bool {
  incoming = flow.radiation.solar_down + flow.radiation.infrared_down
  outgoing = flow.radiation.solar_up + flow.radiation.infrared_up
  (incoming - outgoing - flow.convective_up).abs() <= tolerance
}

pub fn Flow.net_down(self) -> F64 { @radiation.net_down() - @convective_up }

pub fn solve(column: Column, start: State) -> Equilibrium {
  claim if succeeds { identical(result.column, column) }

  // It says that temperatures are out of range just when they settle there or pass 100,000 K,
  // whatever else is wrong.
  claim (fails NoEquilibrium.out_of_range(_))
    == ends_out_of_range(search.search(column, start), column.range)

  match search.search(column, start) {
    :settled(state) => check(column, state)
    // The other levels are still on their way, so they aren't judged.
    :escaped(state) => fail NoEquilibrium.out_of_range([largest_excess(column.range, state)])
    :unsettled => fail NoEquilibrium.unsettled
  }
}

spec fn ends_out_of_range(outcome: search.Outcome, range: TemperatureRange) -> Bool {
  match outcome {
    :settled(state) => any kelvin in state.temperatures_k {
      not (range.low <= kelvin <= range.high)
    }
    :escaped(state) => any kelvin in state.temperatures_k { kelvin > 100_000.0 }
    :unsettled => false
  }
}

// Works out the flows afresh from the temperatures, and takes nothing else from the search.
fn check(column: Column, state: State) -> Equilibrium {
  require state.temperatures_k.size == column.grid.edges_hpa.size
  require state.mixed.size == column.grid.edges_hpa.size - 1
  claim if succeeds { identical(result.column, column) }

  if not state.temperatures_k.all(kelvin => column.range.low <= kelvin <= column.range.high) {
    fail NoEquilibrium.out_of_range(excesses(column.range, state))
  }

  if not follows_rising_air(column, state) { panic("the search left a layer off its slope") }

  radiation = radiation_at(column, state.temperatures_k)
  flows = List.filled_by(column.grid.level_count(), edge => {
    // Rising air carries up whatever radiation brings down. It can't do the reverse, which is left
    // to show as an imbalance.
    flux = radiation.edges[edge]
    is_rising = edge > 0 and state.mixed[edge - 1] and flux.net_down() > 0.0
    Flow { radiation: flux, convective_up: if is_rising { flux.net_down() } else { 0.0 } }
  })

  if flows.find_where(flow => not (flow.net_down().abs() <= column.tolerance_w_m2)) is some(edge) {
    fail NoEquilibrium.unbalanced(Imbalance { edge, net_down_w_m2: flows[edge].net_down() })
  }

  Equilibrium { column, state, flows, budgets: radiation.levels }
}

// No layer is unstable, and each one that's mixed is on the slope of rising air.
fn follows_rising_air(column: Column, state: State) -> Bool {
  every layer in 0..state.mixed.size {
    lifted_k = lapse.lifted_k(column, layer, state.temperatures_k[layer + 1])
    kelvin = state.temperatures_k[layer]
    if state.mixed[layer] { kelvin == lifted_k } else { kelvin >= lifted_k }
  }
}

// This has to weigh one end against the other, so it goes by ratio. By difference, a level at 20 K
// would count for less than one at 460 K, in the default range.
fn largest_excess(range: TemperatureRange, state: State) -> Excess {
  level = state.temperatures_k.find_max_by(kelvin => max(kelvin / range.high, range.low / kelvin))
    else panic("a column has at least two levels")
  Excess { level, is_too_hot: state.temperatures_k[level] > range.high }
}

// Within one end, a difference ranks levels as a ratio does, except that the two round differently.
// Levels can be just a rounding apart, so swapping either for the other can change which is named.
fn excess_at_end(range: TemperatureRange, state: State, is_too_hot: Bool) -> Excess? {
  beyond_k = state.temperatures_k.map(kelvin => {
    if is_too_hot { kelvin - range.high } else { range.low - kelvin }
  })

  level = beyond_k.find_max_by(kelvin => kelvin) else panic("a column has at least two levels")
  if beyond_k[level] > 0.0 { Excess { level, is_too_hot } } else { none }
}

fn excesses(range: TemperatureRange, state: State) -> List<Excess> {
  largest = largest_excess(range, state)
  other = excess_at_end(range, state, is_too_hot: not largest.is_too_hot) else return [largest]
  [largest, other]
}

pub fn Equilibrium.surface_k(self) -> F64 { @state.temperatures_k[@column.grid.layer_count()] }
