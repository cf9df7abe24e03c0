// Says why a column has no equilibrium.
import ./column { Column }
import ./equilibrium { Excess, NoEquilibrium }
import ./feedback
import ./grid { level_name }
import ./search { State }

pub fn explain(column: Column, start: State, failure: NoEquilibrium) -> Text {
  match failure {
    :out_of_range(excesses) => {
      if excesses.first_where(excess => feedback.is_to_blame(column, start, excess))
          is some(driven) {
        return "moisture feedback drives temperatures out of range: {describe(column, driven)}"
      }

      "temperatures go out of range: {describe(column, excesses[0])}"
    }
    :unbalanced(imbalance) => "at {column.grid.edges_hpa[imbalance.edge]} hPa, incoming and "
      + "outgoing energy differ by {imbalance.net_down_w_m2.abs()} W/m2, which is over the "
      + "tolerance of {column.tolerance_w_m2}"
    :unsettled => "the search ended before the temperatures settled"
  }
}

fn describe(column: Column, excess: Excess) -> Text {
  place = level_name(excess.level, column.grid.layer_count())
  if excess.is_too_hot { return "{place} rises above {column.range.high} K" }
  "{place} falls below {column.range.low} K"
}
