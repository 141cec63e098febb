// The example plantation, for tests that change one thing in it.

pub const example: Str = embed "../examples/plantation.json"

pub fn example_with(original: Str, replacement: Str) -> Text {
  require example.contains(original)

  example.replace(original, replacement)
}
