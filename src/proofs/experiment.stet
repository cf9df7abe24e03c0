// The lemmas behind `nominals_match_their_edges`.
part of experiment

// Giving the edges that an input's pressures lead to makes the same column, or the same mistake.
proof fn same_by_edges(given: Input, edges: List<F64>) {
  require edges_of(given) returns found and identical(found, edges)

  spec by_hand = with_edges(given, edges)
  claim if Column(given) succeeds { identical(Column(by_hand), Column(given)) }
  claim if Column(given) fails input.Invalid(why) { Column(by_hand) fails input.Invalid(why) }

  unfold Column.new
  prove identical(edges_of(by_hand), edges)
  prove identical(Amounts(by_hand), Amounts(given))
}

// That goes for the changed column too, since a change leaves the pressures alone.
proof fn both_same_by_edges(given: Input, edges: List<F64>) {
  require edges_of(given) returns found and identical(found, edges)

  spec by_hand = with_edges(given, edges)
  claim if Columns(given) succeeds { identical(Columns(by_hand), Columns(given)) }
  claim if Columns(given) fails input.Invalid(why) { Columns(by_hand) fails input.Invalid(why) }

  unfold Columns.new
  unfold change.apply
  same_by_edges(given, edges)
  if given.change is some(wanted) and change.apply(given, wanted) returns changed {
    prove identical(change.apply(by_hand, wanted), with_edges(changed, edges))
    same_by_edges(changed, edges)
  }
}
