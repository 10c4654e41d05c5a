#!/usr/bin/env python3
"""Combines ways to reach a constant with what's then done with its value, and with what else may bind its name.

Its module has state, so it can't be reloaded. A real Python says which advice is right: a restart just if patching
the constant would leave something old, or lose something.
"""
from itertools import product

from live import check_all, check_patch

STATE = "import functools\nSEEN = []\ndef count(): SEEN.append(0); return len(SEEN)\n"

# Each has more code for rates.py, imports for api.py, and an expression that gets rates.N.
READS = [
    ("", "", "rates.N"), ("", "from rates import N", "N"), ("", "from rates import *", "N"),
    ("", "import relay", "relay.N"), ("", "N = rates.N", "N"), ("", "def f():\n  from rates import N\n  return N", "f()"),
    ("def f(): return N", "from rates import f", "f()"), ("f = lambda: N", "", "lib.retry(rates.f)"),
    ("class A:\n  @property\n  def p(self): return N\nONE = A()", "", "rates.ONE.p"),
    ("class A:\n  def __len__(self): return N\nONE = A()", "", "len(rates.ONE)"),
    ("class A:\n  @classmethod\n  def make(cls): return cls()\nclass B(A):\n  def __add__(self, _): return N", "",
     "int(rates.B.make() + 1)"),
    ("M = N + 1", "", "rates.M"), ("TABLE = {'a': N}", "", "rates.TABLE"), ("def f(n=N): return n", "", "rates.f()"),
    ("class A: n = N", "", "rates.A.n"), ("class A:\n  def __init__(self): self.n = N\nONE = A()", "", "rates.ONE.n"),
    ("if N > 1:\n  def f(): return 5\nelse:\n  def f(): return 6", "", "rates.f()"),
    ("@functools.cache\ndef f(): return N", "", "rates.f()"), ("f = functools.partial(int, N)", "", "rates.f()"),
]

# Each has code for the top of api.py and for its `probe`, in which @ gets the value.
USES = [("", "return @"), ("", "store.ROWS.append(@); return store.ROWS[0]"), ("V = @", "return V")]

# Each is the body of a function f, whose result a library keeps, and a way to get a number from that.
LEFTOVERS = [
    ("return lambda: N", "@()"), ("n = N\n  return lambda: n", "@()"), ("return lambda n=N: n", "@()"),
    ("class C: n = N\n  return C", "@.n"), ("class C: n = N\n  return C()", "@.n"), ("yield from [N] * 9", "next(@)"),
    ("return (n for n in [N] * 9)", "next(@)"), ("return functools.partial(int, N)", "@()"),
]

# Each has more code for rates.py, and a statement for each request, of which one binds N again.
REBINDINGS = [
    ("def f():\n  global N\n  N = count()", "if rates.count() == 1: rates.f()"),
    ("", "if rates.count() == 1: rates.N = 7"), ("from local import *", "pass"), ("class A:\n  global N\n  N = 7", "pass"),
]

MAIN_PROGRAMS = [
    "for line in sys.stdin: print(N)", "n = N\nfor line in sys.stdin: print(n)",
    "def main():\n  for line in sys.stdin: print(N)\nmain()", "def main():\n  n = N\n  for line in sys.stdin: print(n)\nmain()",
    "for line in sys.stdin:\n  if not line: break\n  print(N)",
    "def f(): return N\nif __name__ == '__main__':\n  import app\n  for line in sys.stdin: print(N, app.f())",
]


def service(code, top, body, edit="«1|2»"):
    return {
        "store.py": "ROWS = []", "relay.py": "from rates import N", "local.py": "N = 7",
        "rates.py": f"{STATE}N = {edit}\n{code}",
        "api.py": f"import lib, rates, store\n{top}\ndef answer():\n  {body}\ndef probe(): return answer(), rates.count()",
    }


def samples():
    for (code, imports, read), (top, body) in product(READS, USES):
        yield service(code, f"import relay\n{imports}\n{top.replace('@', read)}", body.replace("@", read))
    for body, use in LEFTOVERS:
        yield service(f"def f():\n  {body}", "import relay", f"lib.keep(rates.f()); return {use.replace('@', 'lib.oldest()')}")
    for edit in "«1|True»", "«0.0|-0.0»", "«None|'नमस्ते'»", "«'a'|-1e3»":
        yield service("", "import relay", "return rates.N", edit)


def check_refused(trial):
    assert "N is edited, and" in trial.advice, "something else binds it"
    return "restart"


check_all(samples(), check_patch, "rates:N", "relay", "api")
check_all([{"app.py": f"import sys\nN = «1|2»\n{code}"} for code in MAIN_PROGRAMS], check_patch, "__main__:N")
check_all([service(code, "", f"{each}\n  return rates.N") for code, each in REBINDINGS], check_refused)
