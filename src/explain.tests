import ./equilibrium { Imbalance }
import ./samples { gray }

fn explained(failure: NoEquilibrium) -> Text {
  column = Column(gray(4, 1.0))
  explain(column, search.cold_start(column), failure)
}

test "a message names the edge or the layer that's at fault" {
  expect explained(:unbalanced(Imbalance { edge: 3, net_down_w_m2: -0.5 }))
    == "at 750 hPa, incoming and outgoing energy differ by 0.5 W/m2, which is over the tolerance of 0.001"
  expect explained(:out_of_range([Excess { level: 3, is_too_hot: true }]))
    == "temperatures go out of range: layer 4 rises above 373 K"
  expect explained(:out_of_range([Excess { level: 4, is_too_hot: false }]))
    == "temperatures go out of range: the surface falls below 100 K"
}
