import ./samples { patched, served, verdict_for }

// The outcome when api.py has these lines, and an edit below them.
fn with_top_level(api: Str) -> Text {
  served("# api.py\n{api}\ndef handle(x): return «1|2»\n# b.py")
}

test "a module whose loading has effects isn't reloaded" {
  expect with_top_level(
    each(
      "import sqlite3; db = sqlite3.connect('x')",
      "import time; STARTED = time.time()",
      "import b; b.LIMIT = 3",
      "class Row(Model): pass",
      "def load(): return open('rates').read()\nRATES = load()",
      "def f(g): g()\nf(len)",
    )
  ).starts_with("restart: api.py:1 side effect")
}

test "harmless work at load is done again" {
  expect with_top_level(
    each(
      "import logging, re, os\nlog = logging.getLogger(__name__)\nlog.info('up')\nP = re.compile(os.getenv('P'))",
      "from decimal import Decimal\nT = \{}\nfor n in range(3): T[n] = Decimal(n)",
      "import dataclasses, enum\n@dataclasses.dataclass(frozen=True)\nclass A: x: int\nclass B(enum.Enum): x = enum.auto()",
      "def save(): open('x')",
      "class Oops(Exception):\n  def __init__(self): super().__init__('oops')\nclass Worse(Oops): pass",
    )
  ) == "reload api"
}

test "an effect that's added, removed or no longer imported needs a restart" {
  expect served("# api.py\n{each("«|open('x')»", "«open('x')|»")}")
    == "restart: api.py:1 side effect"
  expect served("# api.py\n«import b|»\n# b.py\nopen('x')") == "restart: b.py:1 side effect"
  expect served("# api.py\n«|import b»\n«|# b.py»\n«|open('x')»") == "restart: b.py:1 side effect"
  expect served("# api.py\nif «True|False»: import b\n# b.py\nopen('x')")
    == "restart: b.py:1 side effect"
  expect served("# api.py\n«import b|»\n# b.py\nX = 1") == "reload api"
}

expect with_top_level("try: X\nexcept NameError: X = 1")
  == "restart: api.py:1 side effect, api.py:2 side effect"

test "a function that hides a builtin which its annotation needs is patched, and not reloaded" {
  sample = "# api.py\ndef list() -> list[str]: return [«'sita'|'Sita'»]"
  expect served(sample) == "restart: api.py:1 side effect"
  expect patched(sample) == "patch api:list"
}

test "code that can't be followed is uncertain" {
  expect with_top_level(
    each(
      "def f(x): return eval(x)",
      "def f(x): return globals()[x]",
      "import b; f = lambda x: getattr(b, x)",
      "import b; f = lambda x: b.__dict__[x]",
      "import sys; f = lambda x: sys.modules[x].fee",
      "from importlib import import_module as load; f = lambda x: load(x)",
      "def __getattr__(name): pass",
      "from ... import x",
      "class A: import b",
      "import pickle; f = lambda x: pickle.load(x)",
      "import shelve; f = lambda x: shelve.open(x)",
    )
  ) == "restart: api.py:1 uncertain"

  expect served("# api.py\nfrom «math|cmath» import *") == "restart: api.py uncertain"
}

test "the service's own reloader isn't uncertain" {
  body = each(
    "importlib.reload(b)",
    "importlib.reload(importlib.import_module(name))",
    "if name in sys.modules: importlib.reload(sys.modules[name])",
    "module = sys.modules.get(name)\n  if module is not None: importlib.reload(module)",
  )

  expect with_top_level("import b, importlib, sys\ndef reload(name):\n  {body}") == "reload api"
}

expect served("# api.py\nexec('')  «# one|# two»") == "nothing"

test "a removed name is harmless unless it's still used" {
  expect served("# api.py\ndef handle(x): pass\n«def unused(): pass|»") == "reload api"
  expect verdict_for("# app.py\nimport api\n# api.py\ndef f(x): return round(x)\n«round = int|»")
    .text()
    .contains("api.py:1: removed name: the proposed code uses api.round, which is removed")
}

test "a flag that stops hiding a builtin needs a restart" {
  expect served("# api.py\nif «True|False»: round = int\ndef handle(x): return round(x)")
    == "restart: api.py:2 removed name"
}

test "a module that wraps a builtin isn't reloaded, since it would then wrap its own wrapper" {
  expect with_top_level("plain = round\ndef round(x): return plain(x, 2)")
    == "restart: api.py:1 side effect"
}

test "a text that happens to spell a module isn't a use of it as a value" {
  expect with_top_level("import b, logging\nlog = logging.getLogger('api.b')") == "reload api"
}

// The outcome when api.py has these imports. Two of the modules register a pricing step.
fn after_imports(imports: Str) -> Text {
  served("""
    # api.py
    {imports}
    def handle(r):
      for step in registry.STEPS: r = step(r)
      return r
    # registry.py
    STEPS = []
    # discount.py
    import registry
    registry.STEPS.append(lambda r: r - 100)
    # vat.py
    import registry
    registry.STEPS.append(lambda r: r * 113 // 100)
    """)
}

test "swapping the imports of two modules with effects needs a restart" {
  expect after_imports("import registry\nimport «discount|vat»\nimport «vat|discount»")
    == "restart: api.py:2 side effect"
}

test "sorting other imports doesn't" {
  expect after_imports("import «registry, os, discount, vat|discount, os, registry, vat»")
    == "reload api"
}

test "an odd class gets advice too" {
  expect with_top_level("class A: x = super().h()") == "restart: api.py:1 side effect"
  expect with_top_level("class A:\n  if A:\n    def f(self): x: str(1)") == "reload api"
}
