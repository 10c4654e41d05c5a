fn is_same_code(a: Str, b: Str) -> Bool { Python.digest(a) == Python.digest(b) }

expect is_same_code("x = 'a'  # one\n", "x = (\n  \"a\"\n)")
expect not is_same_code("x = '# one'", "x = '# two'")
expect not is_same_code("x = 1", "x = 1.0") and not is_same_code("x = 1", "x = True")
expect not is_same_code("'One.'", "'Two.'")
expect not is_same_code("if a:\n  b\nc", "if a:\n  b\n  c")

// This comment changes how the rest of the file is decoded.
expect not is_same_code("x = 'é'", "# coding: latin-1\nx = 'é'")

test "hostile source is reported, and doesn't crash Python" {
  expect Python.digest(
    each("x = \0", "# coding: runes\n", "(".repeat(9999), "-".repeat(99_999) + "1")
  ) fails Invalid { .. }
  expect Python.digest([0xff]) fails Invalid { .. }
  expect not is_same_code("x = 0x{"f".repeat(9999)}", "x = '\\ud800'")
}

fn facts_of(source: Str) -> Facts {
  Python.describe([Source { path: "m.py", text: source.bytes }], "app.py")
}

test "modules are named as an import would find them" {
  paths = ["a/__init__.py", "a/b.py", "a.py", "c.d.py"]
  facts = Python.describe(paths.map(path => Source { path, text: [] }), "")
  expect facts.modules.map(module => module.name) == ["a", "a.b", "/a.py", "/c.d.py"]
}

test "each statement and function that can run is a routine" {
  facts = facts_of("""
    import a, b
    class C:
      def __init__(self): pass
      @property
      def size(self): pass
      def run(self): return lambda: 1
    if __name__ == "__main__":
      def demo(): pass
    """)
  expect facts.routines.map(routine => routine.kind)
    == [:statement, :statement, :statement, :constructor, :implicit, :method, :closure]
}

fn never_returns(body: Str) -> Bool { facts_of("def f():\n {body}").routines[1].never_returns }

test "a loop that only ends with the service never returns" {
  expect never_returns(
    each(
      "while True: g()",
      "while self.running: g()",
      "while not stop.is_set(): stop.wait(1)",
      "for line in sys.stdin: g()",
      "while 1:\n  for x in y: break",
      "while True:\n  try: g()\n  except KeyboardInterrupt: break",
      "server.serve_forever()",
    )
  )
}

test "any other loop may be part of start-up" {
  expect not never_returns(
    each(
      "while True:\n  if g(): break",
      "while True:\n  for x in y: return",
      "while True: yield 1",
      "while running: running = g()",
      "while not ready: g()",
      "for x in y: g()",
    )
  )
}

expect facts_of("x = a{".b".repeat(900)}") fails TooComplex { path: "m.py" }
