import ./samples { outcome, patching_outcome }

test "a main loop may define a function, or a lambda with a default" {
  body = each("def answer(): return api.probe()", "answer = lambda ask=api.probe: ask()")
  program = each(
    "while True:\n  {body}\n  print(answer())",
    "def main():\n while True:\n  {body}\n  print(answer())\nmain()",
  )
  expect outcome("# app.py\nimport api\n{program}\n# api.py\ndef probe(): return «1|2»")
    == "reload api"
}

test "a loop that can't be reached gets advice too" {
  app = "# app.py\nimport sys\ndef fee(): return «1|2»\nwhile 1: pass\nelse:\n"
  expect patching_outcome("{app}  for line in sys.stdin: pass") == "patch __main__:fee"
}

// The outcome under this main program, when a step of boot.prepare's loop is edited.
fn after_step_edit(program: Str) -> Text {
  outcome("""
    # app.py
    import boot, lib, sys
    {program}
    # boot.py
    import setup
    def prepare():
      plans = iter(["basic"])
      while True:
        next(plans)
        setup.step()
    # setup.py
    import lib
    def step(): lib.keep(«50|60»)
    """)
}

const prepare_in_try = "try: boot.prepare()\nexcept StopIteration: pass"

test "a loop that the program can leave for a different main loop is start-up" {
  expect after_step_edit("{prepare_in_try}\nfor line in sys.stdin: print(lib.oldest())")
    == "restart: app.py:2 start-up, boot.py:2 running code"
}

test "one that's only wrapped in a `try` is still the main loop" {
  expect after_step_edit(prepare_in_try) == "reload setup"
}
