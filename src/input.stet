// The input file, with the limits that each value has by itself.
import json { Json }

pub data Input is Json { pressure_edges_hpa: List<F64> }

// The input can't be used, and `message` says where and why.
pub data Invalid { message: Text }

pub fn parse(source: [u8]) -> Input {
  json.decode_strict<Input>(source, accepts_non_finite: false) catch e {
    fail Invalid { message: "{e}" }
  }
}
