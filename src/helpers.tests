// The demo's plant, which most tests use.
import ./plant { Plant }

pub const demo_file: [u8] = embed "../demo/plant.json"

pub fn demo() -> Plant { plant.parse(demo_file) }

// The demo's plant file, with one piece of its text replaced.
pub fn demo_with(before: Str, after: Str) -> List<u8> {
  expect demo_file.contains(before)
  demo_file.replace(before, after)
}
