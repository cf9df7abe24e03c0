import ./input { Invalid }
import ./samples { gray }

fn scaled(given: Input, absorber: Str, factor: input.NonNegative) -> Input {
  Input { ..given, change: Change { absorber, factor } }
}

fn changed_state(given: Input) -> State { (run(given).changed else panic("no change")).found.state }

test "a change ends where a run with the changed amount does" {
  direct = run(Input { ..gray(6, 3.0), convection: :moist }).base.state
  changed = changed_state(scaled(Input { ..gray(6, 1.5), convection: :moist }, "gas", 2.0))
  expect changed.mixed == direct.mixed
  for level, kelvin in changed.temperatures_k {
    expect kelvin.is_near(direct.temperatures_k[level], 1e-6)
  }
}

test "a change that leaves a layer clear is a mistake in the input" {
  expect run(scaled(gray(2, 1.0), "gas", 0.0)) fails Invalid {
    message: "after the change: infrared_bands: layer 1 absorbs no infrared, so it has no radiative temperature",
  }
}
