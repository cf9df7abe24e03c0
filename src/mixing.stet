// Which levels convection has merged. Throughout, mixed[i] says that layer i is mixed with the
// level below it, which for the last layer is the surface.

pub type Label = radiative | convective

// Levels top to bottom, inclusive, that share one heat budget. A level that isn't mixed with any
// other is a region by itself.
pub data Region { top: Int, bottom: Int }

pub fn Region.is_convecting(self) -> Bool { @top < @bottom }

pub fn label(mixed: [Bool], layer: Int) -> Label {
  require 0 <= layer < mixed.size

  // A layer is convective just when it's mixed with a neighbor.
  claim (result is :convective)
    == any upper in 0..mixed.size { mixed[upper] and (layer == upper or layer == upper + 1) }

  is_mixed_upward = layer > 0 and mixed[layer - 1]
  if mixed[layer] or is_mixed_upward { :convective } else { :radiative }
}

pub fn regions(mixed: [Bool]) -> List<Region> {
  // The regions run from the top layer to the surface, with no gap or overlap.
  claim result.size > 0 and result[0].top == 0 and result[result.size - 1].bottom == mixed.size
  claim every i in 1..result.size { result[i].top == result[i - 1].bottom + 1 }

  // Each is mixed throughout, and not with what's below it.
  claim every region in result { is_whole(mixed, region) }

  var found = List<Region>(), top = 0
  for layer, is_mixed in mixed {
    if not is_mixed {
      found.push(Region { top, bottom: layer })
      top = layer + 1
    }
  }

  found.push(Region { top, bottom: mixed.size })
  found
}

// The edge that the region which rises from the surface reaches, if there's such a region.
pub fn convection_top(mixed: [Bool]) -> Int? {
  claim (result is none) == (mixed.is_empty() or not mixed[mixed.size - 1])
  claim if result is some(top) {
    is_whole(mixed, Region { top, bottom: mixed.size }) and (top == 0 or not mixed[top - 1])
  }

  top = (mixed.find_last_where(is_mixed => not is_mixed) else -1) + 1
  if top < mixed.size { top } else { none }
}

spec fn is_whole(mixed: [Bool], region: Region) -> Bool {
  0 <= region.top <= region.bottom <= mixed.size
    and (region.bottom == mixed.size or not mixed[region.bottom])
    and every layer in region.top..region.bottom { mixed[layer] }
}

test "a region aloft, a radiative layer, and a region that reaches the surface" {
  mixed = [true, false, false, true]
  expect regions(mixed).map(region => (region.top, region.bottom)) == [(0, 1), (2, 2), (3, 4)]
  expect convection_top(mixed) == some(3)
  expect List.filled_by(4, layer => label(mixed, layer))
    == [:convective, :convective, :radiative, :convective]
}
