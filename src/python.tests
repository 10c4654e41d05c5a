fn is_same_code(a: Str, b: Str) -> Bool { Python.digest(a) == Python.digest(b) }

expect is_same_code("x = 'a'  # one\n", "x = (\n  \"a\"\n)")
expect not is_same_code("x = '# one'", "x = '# two'")
expect not is_same_code("x = 1", "x = 1.0") and not is_same_code("x = 1", "x = True")
expect not is_same_code("'One.'", "'Two.'")
expect not is_same_code("if a:\n  b\nc", "if a:\n  b\n  c")

// This comment changes how the rest of the file is decoded.
expect not is_same_code("x = 'é'", "# coding: latin-1\nx = 'é'")

test "hostile source is reported, and doesn't crash Python" {
  expect Python.digest(
    each("x = \0", "# coding: runes\n", "(".repeat(9999), "-".repeat(99_999) + "1")
  ) fails Invalid { .. }
  expect Python.digest([0xff]) fails Invalid { .. }
  expect not is_same_code("x = 0x{"f".repeat(9999)}", "x = '\\ud800'")
}
