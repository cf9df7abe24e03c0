// Decides whether moisture feedback is what drove a column out of range.
import ./column { Column }
import ./equilibrium { Excess }
import ./search { State }

// From 100 to 240 K.
const trial_k: List<F64> = List.filled_by(15, index => 100.0 + 10.0 * F64(index))

// The feedback is to blame if the column doesn't leave the range on that side when its vapor is
// held at the amounts that it started with.
pub fn is_to_blame(column: Column, start: State, excess: Excess) -> Bool {
  // This is NOTES.md's rule. A column that has no moisture feedback is never told that it has.
  claim result
    == (column.vapor is :relative(_)
      and (stays_inside(column.with_vapor_held(start.temperatures_k), start, excess)
        or excess.is_too_hot and any tens in 10..=24 {
          stays_inside(
            column.with_vapor_held(List.filled(column.grid.level_count(), 10.0 * F64(tens))),
            start,
            excess,
          )
        }))

  if column.vapor is :fixed(_) { return false }
  if avoids(column.with_vapor_held(start.temperatures_k), start, excess) { return true }

  // A cold start has almost no vapor, which can leave a sunlit layer with no way to cool, and a
  // warm one may have too much already. So a column that overheats is also tried with other
  // amounts.
  excess.is_too_hot and trial_k.any(kelvin => {
    avoids(column.with_vapor_held(List.filled(column.grid.level_count(), kelvin)), start, excess)
  })
}

spec fn stays_inside(column: Column, start: State, excess: Excess) -> Bool {
  search.search(column, start) is :settled(state) and every kelvin in state.temperatures_k {
    if excess.is_too_hot { kelvin <= column.range.high } else { kelvin >= column.range.low }
  }
}

fn avoids(column: Column, start: State, excess: Excess) -> Bool {
  claim result == stays_inside(column, start, excess)

  :settled(state) = search.search(column, start) else return false
  state.temperatures_k.all(kelvin => {
    if excess.is_too_hot { kelvin <= column.range.high } else { kelvin >= column.range.low }
  })
}
