#!/usr/bin/env python3
"""Has a module get an edited number as it loads, by each way in which Python finds a name or runs
code with no call in the source. After the advised reloads, a real Python must give the new number.
"""
from itertools import product

from live import MAIN, check_advice, check_all

# Each has the code of plans.py, and an expression that gets the number at $ from there.
IMPLICIT_CALLS = [
    ("class P(enum.Enum):\n  A = 1\n  def __init__(self, _): self.n = $", "P.A.n"),
    ("class P(enum.IntEnum):\n  A = 1\n  @property\n  def n(self): return $", "P.A.n"),
    ("class P(str, enum.Enum):\n  A = 'a'\n  def __add__(self, _): return $", "P.A + 1"),
    ("class Base(enum.Flag): pass\nclass P(Base):\n  A = 1\n  def __init__(self, _): self.n = $", "P.A.n"),
    ("class P(enum.Enum):\n  A, B = 1, 2\n  @classmethod\n  def _missing_(cls, _): return cls($)", "P(0).value"),
    ("class P:\n  def get(self): return $\n  n = property(get)", "P().n"),
    ("class P:\n  n = property(fget=lambda self: $)", "P().n"),
    ("class P:\n  def plus(self, _): return $\n  __add__ = plus", "P() + 1"),
    ("def plus(a, b): return $\nclass P:\n  __add__ = plus", "P() + 1"),
    ("class P:\n  def __class_getitem__(cls, _): return $", "P[1]"),
    ("class D:\n  def __get__(self, *_): return $\nclass P:\n  n = D()", "P.n"),
    ("class B:\n  @classmethod\n  def make(cls): return cls()\nclass P(B):\n  def __init__(self): self.n = $", "P.make().n"),
    ("class B:\n  @classmethod\n  def make(cls): return cls()\nclass P(B):\n  def __add__(self, _): return $", "P.make() + 1"),
]
CLASS_SCOPES = [
    (f"class P:\n  {before}\n  n = $\n  {after}", "P.n")
    for before in ("pass", "rates: int")
    for after in ("pass", "rates = 1", "rates, other = 1, 2", "def rates(self): pass", "class rates: pass")
]


def service(plans, expression):
    plans = "import enum, rates\n" + plans.replace("$", "rates.N")
    return {"rates.py": "N = «1|2»", "plans.py": plans, "api.py": copying("import plans", f"int(plans.{expression})")}


def copying(imports, expression):
    return f"{imports}\nX = {expression}\ndef probe(): return X"


def annotations():
    for reader in "typing.get_type_hints(f)", "inspect.get_annotations(f)", "inspect.signature(f)", "f.__annotations__":
        for header in "(x: rates.T)", "() -> rates.T":
            api = f"import inspect, rates, typing\ndef f{header}: pass\ndef probe(): return {reader}"
            yield {"rates.py": "T = «int|float»", "api.py": api}


def twins():
    """A reload replaces an unchanged function or class, which matters wherever the two are told apart."""
    kinds = ["def f(): pass", "f = lambda: 0", "class f: pass", "f = type('f', (), {})", "f = functools.partial(int)"]
    tests = [
        "given is f", "given == f", "given in [f]", "same(given, f)", "{f: 1}[given]", "{given: 1}.get(f)",
        "[given].index(f)", "[given].count(f)",
    ]
    for kind, test, body in product(kinds, tests, ["«1|2», $", "«0|$»"]):
        rates = f"import functools\n{kind}\ndef same(a, b): return a is b\ndef check(given): return {body.replace('$', test)}"
        yield {"rates.py": rates, "api.py": "import rates\nfrom rates import f\ndef probe(): return rates.check(f)"}


def other_spellings():
    """These may get a restart, since they aren't followed."""
    yield {"rates.py": "_P__n = «1|2»\nclass P:\n  def get(): return __n", "api.py": copying("import rates", "rates.P.get()")}
    yield {"rates.py": "_P__n = «1|2»", "api.py": copying("import rates\nclass P: n = rates.__n", "P.n")}
    for imports, module in ("import __main__", "__main__.rates"), ("from __main__ import rates", "rates"):
        yield {"app.py": f"import rates\n{MAIN}", "rates.py": "N = «1|2»", "api.py": copying(imports, f"{module}.N")}
    for package, imports in ("from .rates import M", ""), ("", "import p.rates"):
        api = copying(f"{imports}\nfrom p import *", "rates.N")
        yield {"p/__init__.py": package, "p/rates.py": "M = 0\nN = «1|2»", "api.py": api}


followed = [service(*each) for each in IMPLICIT_CALLS + CLASS_SCOPES] + [*twins()]
assert set(check_all(followed, check_advice)) == {"reload"}
check_all([*annotations(), *other_spellings()], check_advice)
