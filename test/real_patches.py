#!/usr/bin/env python3
"""Combines kinds of function with ways to reach them, and with what's then done with their results.

The edited module has state, so it can't be reloaded. A real Python says which advice is right: a restart just if
patching the function would leave something old.
"""
import re
from itertools import product

from live import check_all, check_patch

STATE = """\
import contextlib, dataclasses, functools, json, lib
SEEN = []
def count(): SEEN.append(0); return len(SEEN)
def logged(f): return lambda *given: f(*given)
"""

# Each is a function's name, its code, and expressions that run it. ONE is a long-lived A, if there's a class A.
FUNCTIONS = [
    ("f", "def f(*_): return '#'", [
        "f()", "rates.f()", "[f][0]()", "functools.partial(f, 1)()", "list(map(f, 'a'))", "lib.retry(f)",
        "(lambda g: re.sub('a', g, 'a'))(f)", "types.SimpleNamespace(g=f).g()", "logged(f)()",
    ]),
    ("f", "@logged\ndef f(): return #", ["f()"]),
    ("f", "@lib.wrap\ndef f(): return #", ["f()"]),
    ("f", "def f(): yield #", ["list(f())"]),
    ("f", "async def f(): return #", ["asyncio.run(f())"]),
    ("f", "@contextlib.contextmanager\ndef f(): yield #\ndef g():\n  with f() as n: return n", ["g()"]),
    ("f", "@functools.singledispatch\ndef g(_): pass\n@g.register(int)\ndef f(_): return #", ["g(1)"]),
    ("f", "def f(): return #\nclass A:\n  def __init__(self): self.hook = f", ["ONE.hook()"]),
    ("A.f", "class A:\n  def f(self): return #\nclass B(A):\n  def f(self): return -super().f()", [
        "ONE.f()", "A.f(ONE)", "B().f()", "getattr(ONE, 'F'.lower())()", "lib.retry(ONE.f)",
        "operator.methodcaller('f')(ONE)",
    ]),
    ("A.f", "class A:\n  def f(self): return #\n  g = f\n  TABLE = [f]", ["ONE.g()", "A.TABLE[0](ONE)"]),
    ("A.f", "class A:\n  @staticmethod\n  def f(): return #", ["A.f()"]),
    ("A.f", "class A:\n  @classmethod\n  def f(cls): return #", ["ONE.f()"]),
    ("A.default", "class A(json.JSONEncoder):\n  def default(self, _): return #", [
        "ONE.encode(1j)", "json.dumps(1j, cls=A)",
    ]),
    ("A.p", "class A:\n  @property\n  def p(self): return #\ndef g(a):\n  match a:\n    case A(p=n): return n", [
        "ONE.p", "ONE.p.real", "[ONE][0].p", "getattr(ONE, 'P'.lower())", "'{0.p}'.format(ONE)",
        "operator.attrgetter('p')(ONE)", "g(ONE)",
    ]),
    ("A.__repr__", "class A:\n  def __repr__(self): return '#'\n@dataclasses.dataclass\nclass B: a: A", [
        "str(ONE)", "f'{ONE}'", "'%s' % (ONE,)", "'{}'.format([ONE])", "repr(B(ONE))", "list(map(str, [ONE]))",
        "str(ValueError(ONE))",
    ]),
    ("A.__len__", "class A:\n  def __len__(self): return # - 1", ["len(ONE)", "not ONE", "any([ONE])", "5 if ONE else 6"]),
    ("A.__iter__", "class A:\n  def __iter__(self): yield #", ["[*ONE]", "1 in ONE", "sum(ONE)", "[n for n, in [ONE]]"]),
    ("A.__getitem__", "class A:\n  def __getitem__(self, _): return #", ["ONE[0]", "'%(a)s' % ONE"]),
    ("A.__radd__", "class A:\n  def __radd__(self, _): return #", ["1 + ONE", "sum([ONE])"]),
    ("A.__call__", "class A:\n  def __call__(self, *_): return #", ["ONE()", "lib.retry(ONE)", "list(map(ONE, 'a'))"]),
    ("A.__enter__", "class A:\n  def __enter__(self): return #\n  def __exit__(self, *_): pass\n"
                    "def g(a):\n  with a as n: return n", ["g(ONE)"]),
]

# Each has code for the top of api.py and for its `probe`, in which @ runs the function.
USES = [("", "return @"), ("", "store.ROWS.append(@); return store.ROWS[0]"), ("V = @", "return V")]

# Each is the body of a function f, whose result a library keeps, and a way to get a number from that.
LEFTOVERS = [
    ("return lambda: #", "@()"), ("def g(): return #\n  return [g]", "@[0]()"), ("class C: n = #\n  return C", "@.n"),
    ("class C: n = #\n  return C()", "@.n"), ("yield from [#] * 9", "next(@)"), ("return (# for _ in range(9))", "next(@)"),
    ("n = #\n  return functools.partial(int, n)", "@()"),
]


def service(code, top, body):
    instance = "\nONE = A()" if "class A" in code else ""
    names = ", ".join(re.findall(r"(?m)^(?:async def |def |class |(?=ONE))(\w+)", code + instance))
    imports = f"import asyncio, functools, json, lib, operator, rates, re, store, types\nfrom rates import logged, {names}"
    return {
        "store.py": "ROWS = []",
        "rates.py": STATE + code.replace("#", "«1|2»") + instance,
        "api.py": f"{imports}\n{top}\ndef answer(): {body}\ndef probe(): return rates.count(), answer()",
    }


for name, code, calls in FUNCTIONS:
    uses = [[part.replace("@", call) for part in use] for call, use in product(calls, USES)]
    check_all([service(code, *use) for use in uses], check_patch, f"rates:{name}")
check_all([
    service(f"def f():\n  {body}", "", f"lib.keep(f()); return {use.replace('@', 'lib.oldest()')}")
    for body, use in LEFTOVERS
], check_patch, "rates:f")
