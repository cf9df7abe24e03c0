// Decides whether moisture feedback is what drove a column out of range.
import ./column { Column }
import ./equilibrium { Excess }
import ./search { State }

const mild_k = [180.0, 200.0, 220.0, 240.0]

// The feedback is to blame if the column doesn't leave the range on that side when its vapor is
// held at the amounts that it started with.
pub fn is_to_blame(column: Column, start: State, excess: Excess) -> Bool {
  // A column that has no moisture feedback is never told that it has.
  claim if result { column.vapor is :relative(_) }

  // This is NOTES.md's rule.
  claim result
    == (column.vapor is :relative(_)
      and (stays_inside(column.with_vapor_held(start.temperatures_k), start, excess)
        or excess.is_too_hot and any kelvin in [180.0, 200.0, 220.0, 240.0] {
          stays_inside(
            column.with_vapor_held(List.filled(column.grid.level_count(), kelvin)),
            start,
            excess,
          )
        }))

  if column.vapor is :fixed(_) { return false }
  if avoids(column.with_vapor_held(start.temperatures_k), start, excess) { return true }

  // A cold start has almost no vapor, which can leave a sunlit layer with no way to cool. So a
  // column that overheats is also tried with the vapor of milder air.
  excess.is_too_hot and mild_k.any(kelvin => {
    avoids(column.with_vapor_held(List.filled(column.grid.level_count(), kelvin)), start, excess)
  })
}

spec fn stays_inside(column: Column, start: State, excess: Excess) -> Bool {
  search.search(column, start) is :settled(state) and every kelvin in state.temperatures_k {
    if excess.is_too_hot { kelvin <= column.range.high } else { kelvin >= column.range.low }
  }
}

fn avoids(column: Column, start: State, excess: Excess) -> Bool {
  claim result == stays_inside(column, start, excess)

  :settled(state) = search.search(column, start) else return false
  state.temperatures_k.all(kelvin => {
    if excess.is_too_hot { kelvin <= column.range.high } else { kelvin >= column.range.low }
  })
}
