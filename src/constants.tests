import ./samples { main_program, patched, patching_outcome, patching_verdict_for }

// A module that can't be reloaded, whose N is edited between these lines, and then other files.
fn around(above: Str = "pass", below: Str = "pass", others: Str = "") -> Text {
  """
    # api.py
    import lib; SAVED = lib.connect()
    {above}
    N = «1|2»
    {below}
    def handle(x): return N
    {others}
    """
}

// Why that module isn't patchable, or nothing if it is.
fn trouble(sample: Str) -> Text {
  :restart(reasons) = patching_verdict_for("{main_program}{sample}") else return ""
  reason = reasons.first_where(each => each.cause is :not_patchable) else panic("it says why")
  reason.text().trim_prefix("api.py:3: not patchable: N is edited, and ")
}

test "a name that the service changes is state, and not a constant" {
  change = each("N += 1", "N = lib.next()", "del N")
  expect trouble(around(below: "def f(): global N; {change}"))
    == "api.py:4 changes it as the service runs"
  other = "# admin.py\nimport api as a\ndef f(): a.N = 5"
  expect trouble(around("import admin", others: other))
    == "admin.py:2 changes it as the service runs"
  expect patching_outcome("# app.py\nN = «0|1»\ndef f(): global N; N += 1\nwhile True: f()")
    == "restart: app.py main program, app.py:1 not patchable, app.py:2 stored value"
}

test "a local, a field or a copy of the same name isn't the constant" {
  expect patched(around(below: each("def f(x): N = 5", "def f(x): x.N = 5", "class A: N = 5")))
    == "patch api:N"
  other = "# admin.py\ndef f(): global N; N = 5"
  expect patched(around("import admin", others: other)) == "patch api:N"
}

test "a patched function may start to change it" {
  expect patched(around(below: "def f(): global N; «pass|N += 1»")) == "patch api:N api:f"
}

test "a star import, a comprehension or a submodule may bind it too" {
  (star, local) = ("from local import *", "# local.py\nN = 5")
  expect trouble(around(below: star, others: local)) == "is bound more than once"
  expect trouble(around(above: star, others: local)) == "is bound more than once"
  expect trouble(around(below: "[1 for n in 'a' if (N := n)]")) == "is bound more than once"
  expect patched(around(below: star, others: "# local.py\nM = 5")) == "patch api:N"
  expect patched(around(below: star, others: "# local.py\n«M|N» = 5")).starts_with("restart")
  package = around(below: "import api.N", others: "# api/N.py").replace("api.py", "api/__init__.py")
  expect trouble(package).ends_with("is bound more than once")
}

test "a library's star import may bind any constant that's above it" {
  star = each("from lib import *", "from local import *")
  others = "# local.py\nfrom base import *\n# base.py\nfrom lib import *"
  expect trouble(around(below: "{star}; import local", others: others))
    == "a star import below it may bind it again"
  expect patched(around(above: "{star}; import local", others: others)) == "patch api:N"
}

test "a constant below the main loop isn't there to be patched" {
  serving = each(
    "while True: print(input())",
    "for line in sys.stdin: lib.send(line) if line else sys.exit()",
    "serve()",
    "lib.Server().serve_forever()",
    "for line in sys.stdin:\n  if not line: break\n  print(line)",
  )
  top = "# app.py\nimport lib, sys, threading\ndef serve():\n  while True: print(input())\n"
  expect patching_outcome("{top}{serving}\nN = «1|2»").ends_with("not patchable")
  expect patching_outcome("{top}threading.Thread(target=serve).start()\nN = «1|2»\n{serving}")
    == "patch __main__:N"
}
