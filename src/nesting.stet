// A scanner that finds how deep JSON is nested.

// How deep valid JSON nests its arrays and objects, where `[]` is one deep.
pub fn depth_of(input: Str) -> Int {
  var depth = 0, deepest = 0, is_in_string = false, is_escaped = false
  for byte in input.bytes {
    match byte {
      _ if is_escaped => is_escaped = false
      '\\' => is_escaped = true
      '"' => is_in_string = not is_in_string
      '[' | '{' if not is_in_string => depth += 1
      ']' | '}' if not is_in_string => depth -= 1
      else => {}
    }

    deepest = max(deepest, depth)
  }

  deepest
}
