// A whole run: the equilibrium of the column as it's given, and then with the changed absorber.
part proofs/experiment

import ./change
import ./column { Amounts, Column, has_infrared_of, has_settings_of, has_solar_of, has_vapor_of }
import ./equilibrium { Equilibrium }
import ./explain { explain }
import ./input { Change, Input, invalid }
import ./model_column { ModelColumn, fits, has_numbers_of }
import ./pressures { are_edges_of, are_in_order, edges_of, with_edges }
import ./search { State }

pub data Results { base: Equilibrium, changed: Changed?, model: ModelColumn? = none }
pub data Changed { change: Change, found: Equilibrium }

// A column has no equilibrium, and `message` says which and why.
pub data Unsolved { message: Text }

pub fn run(given: Input) -> Results {
  // A mistake in which pressures are given, or in the nominal ones, is bad input.
  claim if edges_of(given) fails _ { fails input.Invalid }

  // Nothing is solved with a nominal pressure that's out of order, or that isn't above the surface.
  claim if succeeds and given.pressure_levels_hpa is some(nominals) {
    given.surface_pressure_hpa is some(surface) and are_in_order(nominals, surface)
  }

  // The reference is that of the input without its model, and so is any failure to find it.
  spec reference_columns = Columns(given.without_model())
  claim if succeeds {
    identical(Results { ..result, model: none }, solve_columns(reference_columns))
  }

  spec is_valid = if given.model is some(own) {
    edges_of(given) succeeds and fits(own, edges_of(given).size - 1)
  }

  claim if is_valid and reference_columns returns columns {
    if solve_columns(columns) succeeds { succeeds }
  }

  claim if is_valid and reference_columns returns columns {
    if solve_columns(columns) fails Unsolved(why) { fails Unsolved(why) }
  }

  // A model that doesn't fit is bad input, even if there's no equilibrium. Any other is kept whole.
  claim if not is_valid { fails input.Invalid }
  claim if succeeds {
    match given.model {
      none => result.model is none
      some(own) => result.model is some(model) and has_numbers_of(model, own)
    }
  }

  // Every mistake in the input is reported before any search, and the searches never see the model.
  reference = given.without_model()
  model = given.model.map(own => ModelColumn(own, Column(reference).grid))
  Results { ..solve_columns(Columns(reference)), model }
}

// The column as it's given, and as the change leaves it.
data Columns { base: Column, changed: ChangedColumn? }
data ChangedColumn { change: Change, column: Column }

fn Columns.new(given: Input) -> Columns {
  claim if Column(given) fails _ { fails input.Invalid }
  claim if succeeds { is_column_of(result.base, given) }

  // There's a second just when a change was asked for, and it's that of the changed input.
  claim if succeeds { (result.changed is none) == (given.change is none) }
  claim if succeeds and result.changed is some(changed) {
    identical(given.change, some(changed.change))
      and is_column_of(changed.column, change.apply(given, changed.change))
  }

  // So the two have the same sunlight, surface, convection and limits.
  claim if succeeds and result.changed is some(changed) { has_settings_of(changed.column, given) }

  base = Column(given)
  wanted = given.change else return Columns { base, changed: none }
  changed_input = change.apply(given, wanted)
  column = Column(changed_input) catch e { fail invalid("after the change", e.message) }
  Columns { base, changed: ChangedColumn { change: wanted, column } }
}

spec fn is_column_of(column: Column, given: Input) -> Bool {
  has_settings_of(column, given)
    and has_vapor_of(column, given)
    and has_infrared_of(column.infrared_bands, given.infrared_bands, Amounts(given), column.grid)
    and has_solar_of(column.solar_bands, given.solar_bands, Amounts(given), column.grid)
}

fn solve_columns(columns: Columns) -> Results {
  // The first equilibrium is found from a cold start, and the second from the first.
  claim if succeeds {
    is_found_from(result.base, columns.base, search.cold_start(columns.base))
  }

  claim if succeeds {
    match columns.changed {
      none => result.changed is none
      some(wanted) => result.changed is some(changed)
        and identical(changed.change, wanted.change)
        and is_found_from(changed.found, wanted.column, result.base.state)
    }
  }

  base = solve_or_explain(columns.base, search.cold_start(columns.base), "no equilibrium")
  wanted = columns.changed else return Results { base, changed: none }

  // Going on from the first equilibrium keeps to its branch, if the column has several.
  heading = "no equilibrium with {wanted.change.absorber} x {wanted.change.factor}"
  found = solve_or_explain(wanted.column, base.state, heading)
  Results { base, changed: Changed { change: wanted.change, found } }
}

spec fn is_found_from(found: Equilibrium, column: Column, start: State) -> Bool {
  identical(found.column, column)
    and search.search(column, start) is :settled(state)
    and identical(state, found.state)
}

// Finds one equilibrium, or fails with a message that starts with `heading` and says why not.
fn solve_or_explain(column: Column, start: State, heading: Str) -> Equilibrium {
  equilibrium.solve(column, start) catch e {
    fail Unsolved { message: "{heading}: {explain(column, start, e)}" }
  }
}

// Whoever works the edges out by hand gets the results that the nominal pressures gave, or the same
// failure.
pub proof fn nominals_match_their_edges(given: Input, edges: List<F64>) {
  require given.pressure_levels_hpa is some(nominals)
    and given.surface_pressure_hpa is some(surface)
    and are_edges_of(edges, nominals, surface)
  require edges_of(given) returns _

  spec by_hand = with_edges(given, edges)
  claim if run(given) succeeds { identical(run(by_hand), run(given)) }
  claim if run(by_hand) succeeds { run(given) succeeds }
  claim if run(by_hand) fails Unsolved(why) { run(given) fails Unsolved(why) }
  claim if run(by_hand) fails input.Invalid(why) { run(given) fails input.Invalid(why) }

  unfold run
  reference = given.without_model()
  prove identical(edges_of(reference), edges)
  prove identical(by_hand.without_model(), with_edges(reference, edges))
  same_by_edges(reference, edges)
  both_same_by_edges(reference, edges)
}
