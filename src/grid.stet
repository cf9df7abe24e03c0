// The pressures that divide a column into layers.
//
// Everything counts from the top down. Layer i lies between edges i and i + 1. A *level* is
// anything that has a temperature: each layer, and after them the surface. So edge i is the top of
// level i.
import ./air

pub type Grid { pub readonly edges_hpa: List<F64> }
  claim @edges_hpa.size >= 2
  claim @edges_hpa[0] >= 0.0
  claim every i in 1..@edges_hpa.size { @edges_hpa[i - 1] < @edges_hpa[i] }

pub type GridError = no_layers | negative | not_ordered(Int)

GridError is Shown {
  fn text(self) -> Text {
    match self {
      :no_layers => "needs at least two pressures, the top and the bottom of a layer"
      :negative => "can't start below 0"
      :not_ordered(at) => "must rise strictly from the top down, but item [{at}] doesn't"
    }
  }
}

pub fn Grid.new(edges_hpa: [F64]) -> Grid {
  claim succeeds
    == (edges_hpa.size >= 2
      and edges_hpa[0] >= 0.0
      and every i in 1..edges_hpa.size { edges_hpa[i - 1] < edges_hpa[i] })
  claim if succeeds { identical(result.edges_hpa[..], edges_hpa) }

  if edges_hpa.size < 2 { fail GridError.no_layers }
  if not (edges_hpa[0] >= 0.0) { fail GridError.negative }
  for i in 1..edges_hpa.size {
    if not (edges_hpa[i - 1] < edges_hpa[i]) { fail GridError.not_ordered(i) }
  }

  Grid { edges_hpa }
}

// This is also the index of the surface among the levels.
pub fn Grid.layer_count(self) -> Int { @edges_hpa.size - 1 }

pub fn Grid.level_count(self) -> Int { @edges_hpa.size }

// What the user is told that a level is. For them, layers count from 1.
pub fn level_name(level: Int, layer_count: Int) -> Text {
  if level == layer_count { "the surface" } else { "layer {level + 1}" }
}

// The pressure at which a level's temperature applies: a layer's middle, or the surface.
pub fn Grid.pressure_hpa(self, level: Int) -> F64 {
  if level == @layer_count() { return @edges_hpa[level] }
  midway(@edges_hpa[level], @edges_hpa[level + 1])
}

// The mean of two pressures, even if their sum overflows.
pub fn midway(top: F64, bottom: F64) -> F64 {
  if (top + bottom).is_finite() { (top + bottom) / 2.0 } else { top / 2.0 + bottom / 2.0 }
}

pub fn Grid.mass_kg_m2(self, layer: Int) -> F64 {
  (@edges_hpa[layer + 1] - @edges_hpa[layer]) * pascals_per_hpa / air.gravity
}

const pascals_per_hpa = 100.0
