// The linear equations of one step of the search.

pub type Matrix = List<List<F64>>

pub fn zeros(size: Int) -> Matrix { List.filled(size, List.filled(size, 0.0)) }

// Solves rows × x = right by Gaussian elimination. Returns none if a pivot is 0, or if one is
// negative and `must_be_stable` is set.
//
// Rows are never swapped. In a heat budget each level's own cooling outweighs what it gives the
// others, so there's no need. A negative pivot then means that some warming feeds itself, and that
// the solution may lead to an unstable balance.
pub fn solve(take rows: Matrix, take right: List<F64>, must_be_stable: Bool = true) -> List<F64>? {
  size = right.size
  for k in 0..size {
    pivot_row = copy rows[k]
    if not (pivot_row[k].abs() > 0.0) { return none }
    if must_be_stable and pivot_row[k] < 0.0 { return none }
    for i in k + 1..size {
      edit row = rows[i]
      factor = row[k] / pivot_row[k]
      for j in k + 1..size { row[j] -= factor * pivot_row[j] }
      right[i] -= factor * right[k]
    }
  }

  for k in reverse 0..size {
    for j in k + 1..size { right[k] -= rows[k][j] * right[j] }
    right[k] /= rows[k][k]
  }

  right
}

test "solves a system, and refuses one that feeds itself" {
  expect solve([[2.0, -1.0], [-1.0, 2.5]], [0.0, 4.0]) == some([1.0, 2.0])
  expect solve([[1.0, -2.0], [-2.0, 1.0]], [1.0, 1.0]) is none
  expect solve([[F64.nan()]], [1.0]) is none
}

test "a system that needn't be stable is solved, unless it's singular" {
  expect solve([[1.0, -2.0], [-2.0, 1.0]], [1.0, 1.0], must_be_stable: false) == some([-1.0, -1.0])
  expect solve([[1.0, -1.0], [-1.0, 1.0]], [1.0, 1.0], must_be_stable: false) is none
}
