// A whole run: the equilibrium of the column as it's given, and then with the changed absorber.
import ./change
import ./column { Column, has_infrared_of, has_settings_of, has_solar_of, has_vapor_of }
import ./equilibrium { Equilibrium }
import ./explain { explain }
import ./input { Change, Input, invalid }
import ./model_column { ModelColumn, fits, has_numbers_of }
import ./pressures { are_edges_of, are_in_order, by_edges, with_edges }
import ./search { State }

pub data Results { base: Equilibrium, changed: Changed?, model: ModelColumn? = none }
pub data Changed { change: Change, found: Equilibrium }

// A column has no equilibrium, and `message` says which and why.
pub data Unsolved { message: Text }

pub fn run(given: Input) -> Results {
  // A mistake in which pressures are given, or in the levels, is bad input.
  claim if by_edges(given) fails _ { fails input.Invalid }

  // Otherwise the run is that of the edges, and so is any failure.
  claim if succeeds { identical(result, run_by_edges(by_edges(given))) }
  claim if by_edges(given) succeeds and run_by_edges(by_edges(given)) succeeds { succeeds }
  claim if by_edges(given) succeeds and run_by_edges(by_edges(given)) fails Unsolved(why) {
    fails Unsolved(why)
  }

  claim if by_edges(given) succeeds and run_by_edges(by_edges(given)) fails input.Invalid(why) {
    fails input.Invalid(why)
  }

  // Nothing is solved with a level that's out of order, or that isn't above the surface.
  claim if succeeds and given.pressure_levels_hpa is some(levels) {
    given.surface_pressure_hpa is some(surface) and are_in_order(levels, surface)
  }

  run_by_edges(by_edges(given))
}

// Whoever works the edges out by hand gets the results that the levels gave.
pub proof fn levels_match_their_edges(given: Input, edges: List<F64>) {
  require given.pressure_levels_hpa is some(levels)
    and given.surface_pressure_hpa is some(surface)
    and are_edges_of(edges, levels, surface)
  require run(given) returns _

  claim run(with_edges(given, edges)) succeeds
  claim identical(run(with_edges(given, edges)), run(given))
}

fn run_by_edges(given: Input) -> Results {
  // The reference is that of the input without its model, and so is any failure to find it.
  claim if succeeds {
    identical(Results { ..result, model: none }, solve_reference(given.without_model()))
  }

  spec is_valid = if given.model is some(own) {
    given.pressure_edges_hpa is some(edges_hpa) and fits(own, edges_hpa.size - 1)
  }

  claim if is_valid and solve_reference(given.without_model()) succeeds { succeeds }
  claim if is_valid and solve_reference(given.without_model()) fails Unsolved(why) {
    fails Unsolved(why)
  }

  // A model that doesn't fit is bad input, even if there's no equilibrium. Any other is kept whole.
  claim if not is_valid { fails input.Invalid }
  claim if succeeds {
    match given.model {
      none => result.model is none
      some(own) => result.model is some(model) and has_numbers_of(model, own)
    }
  }

  // A mistake in the model is reported before any search, and the searches never see the model.
  reference = given.without_model()
  own = given.model else return solve_reference(reference)
  model = ModelColumn(own, Column(reference).grid)
  Results { ..solve_reference(reference), model }
}

fn solve_reference(given: Input) -> Results {
  // The first equilibrium is that of the given column.
  claim if succeeds { is_column_of(result.base.column, given) }

  // There's a second just when a change was asked for, and it's that of the changed input.
  claim if succeeds { (result.changed is none) == (given.change is none) }
  claim if succeeds and result.changed is some(changed) {
    identical(given.change, some(changed.change))
      and is_column_of(changed.found.column, change.apply(given, changed.change))
  }

  // So the two have the same sunlight, surface, convection and limits.
  claim if succeeds and result.changed is some(changed) {
    has_settings_of(changed.found.column, given)
  }

  // The first is found from a cold start, and the second from the first.
  claim if succeeds {
    is_found_from(result.base, search.cold_start(result.base.column))
  }

  claim if succeeds and result.changed is some(changed) {
    is_found_from(changed.found, result.base.state)
  }

  column = Column(given)
  wanted = given.change else return Results { base: solve_base(column), changed: none }

  // Any mistake in the input is reported before the first search.
  changed_input = change.apply(given, wanted)
  changed_column = Column(changed_input) catch e { fail invalid("after the change", e.message) }
  base = solve_base(column)

  // Going on from the first equilibrium keeps to its branch, if the column has several.
  found =
    solve(changed_column, base.state, "no equilibrium with {wanted.absorber} x {wanted.factor}")
  Results { base, changed: Changed { change: wanted, found } }
}

spec fn is_column_of(column: Column, given: Input) -> Bool {
  has_settings_of(column, given)
    and has_vapor_of(column, given)
    and has_infrared_of(column.infrared_bands, given, column.grid)
    and has_solar_of(column.solar_bands, given, column.grid)
}

spec fn is_found_from(found: Equilibrium, start: State) -> Bool {
  search.search(found.column, start) is :settled(state) and identical(state, found.state)
}

fn solve_base(column: Column) -> Equilibrium {
  solve(column, search.cold_start(column), "no equilibrium")
}

fn solve(column: Column, start: State, heading: Str) -> Equilibrium {
  equilibrium.solve(column, start) catch e {
    fail Unsolved { message: "{heading}: {explain(column, start, e)}" }
  }
}
