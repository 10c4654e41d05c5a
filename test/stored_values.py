#!/usr/bin/env python3
"""Combines ways for an edited number to go into a value with ways to store that, or not to.

A real Python then says which advice is right: a restart just if the old value would stay.
"""
from itertools import product

from live import check_advice, check_all

RATES = "N = «1|2»\ndef fee(): return «1|2»\ndef n(): return N\ndef zero(): return 0"

# Each gives v a value that depends on the number at @, which is 1 or 2.
EXPRESSIONS = [
    "-@", "1 + @", "1 < @", "@ - 1 or 5", "5 if @ > 1 else 6", "f'{1:{@}}'", "{@: 1}", "[*range(@)]", "'abc'[@]",
    "'abc'[:@]", "'abc'[::@]", "[0 for _ in range(@)]", "[n for n in (1, 2) if n > @]", "{n: 0 for n in (1, 2) if n > @}",
    "sum(1 for n in (1, 2) if n > @)", "next(iter([]), @)", "getattr(1j, ('', 'real', 'imag')[@])", "{1: 5}.get(@)",
    "max([1, 2], key=lambda n: n == @)", "re.sub('a', lambda _: str(@), 'a')",
]
STATEMENTS = [
    "v = 0\nif @ > 1: v = 1", "if @ > 1: v = 1\nelse: v = 0", "v = 0\nwhile v < @: v += 1",
    "v = 0\nfor _ in range(@): v += 1", "for v in range(3):\n  if v == @: break", "v = []\nif @ > 1: v.append(1)",
    "v = []\nfor n in range(3):\n  if n < @: continue\n  v.append(n)", "match @:\n  case 1: v = 5\n  case _: v = 6",
    "match 1:\n  case n if n < @: v = 5\n  case _: v = 6", "v = 0\ntry: 1 / (@ - 1)\nexcept ZeroDivisionError: v = 1",
    "v = [1, 2]; v.remove(@)", "v = [1, 2]; v.sort(key=lambda n: n == @)", "def f(_): return str(@)\nv = re.sub('a', f, 'a')",
]
NUMBERS = ["rates.N", "«1|2»"]

# Each has some definitions, and code that puts the value at @ in the list at $.
STORES = [
    ("", "$.append(@)"), ("", "rows = $; rows += (@,)"), ("", "rows = $; more = [@]; rows += more"),
    ("class A:\n  def __init__(self): self.rows = $\n  def save(self, v): self.rows.append(v)", "A().save(@)"),
    ("class A:\n  def __init__(self, v): self.rows = $; self.rows.append(v)", "A(@)"),
    ("class A:\n  def __init__(self): self.rows = $", "A().rows.append(@)"),
    ("class A:\n  def __setitem__(self, key, v): $.append(v)", "A()[1] = @"),
    ("class A:\n  @property\n  def p(self): pass\n  @p.setter\n  def p(self, v): $.append(v)", "A().p = @"),
    ("def remember(v): $.append(v)", "functools.partial(remember, @)()"),
]

# Whatever list these are given is taken to be long-lived.
LENT = [
    ("def grow(rows, more): rows += more", "grow($, [@])"),
    ("class A:\n  def __init__(self, rows): self.rows = rows\n  def save(self, v): self.rows.append(v)", "A($).save(@)"),
    ("import dataclasses\n@dataclasses.dataclass\nclass A: rows: list", "A($).rows.append(@)"),
    ("from dataclasses import dataclass, field\n@dataclass\nclass A: rows: list = field(default_factory=list)",
     "A(rows=$).rows.append(@)"),
    ("class A:\n  def __init__(self): self.tables = [$]", "A().tables[0].append(@)"),
    ("class A: rows = $", "A().rows.append(@)"), ("keep = $.append", "keep(@)"), ("", "list(map($.append, [@]))"),
    ("", "list.append($, @)"), ("", "operator.iadd($, [@])"), ("", "$.__iadd__([@])"),
]

# Each makes f remember the results of the function at %, by the cache at $.
CACHES = [
    "f = $(%)", "f = $(lambda: %())", "def slow(): return %()\nf = $(slow)", "@$\ndef f(): return %()",
    "def memo(g): return $(g)\n@memo\ndef f(): return %()", "def fast(g): return $(g)\nf = fast(%)",
    "def f():\n  store.ROWS.append($(%))\n  return store.ROWS[0]()",
]
CACHE_MAKERS = ["functools.cache", "functools.lru_cache(9)", "compat.cache", "compat.lru_cache(maxsize=9)"]


def service(body, helpers="", parameters=""):
    api = f"{helpers}\ndef probe({parameters}):\n  " + body.replace("\n", "\n  ")
    return {"store.py": "ROWS = []", "rates.py": RATES, "api.py": f"import functools, lib, operator, rates, re, store\n{api}"}


def inputs():
    for code, number in product([f"v = {each}" for each in EXPRESSIONS] + STATEMENTS, NUMBERS):
        for stored in "v", "0":
            yield service(f"{code.replace('@', number)}\nstore.ROWS.append({stored})\nreturn store.ROWS[0], v")
    for number in NUMBERS:
        yield service("store.ROWS.append(v)\nreturn store.ROWS[0]", parameters=f"v={number}")
        yield service(f"if {number} > 0:\n  v = []\n  v.append(1)\n  store.ROWS.append(v)\nreturn store.ROWS[0]")
    for call in "list(Pool().map(lambda _: rates.N, 'a'))", "Pool().submit(lambda: rates.N).result()":
        pool = "from concurrent.futures import ThreadPoolExecutor as Pool"
        yield service(f"store.ROWS.append({call})\nreturn store.ROWS[0]", pool)
    yield service("from rates import N\nstore.ROWS.append(lambda: N)\nreturn store.ROWS[0]()")
    yield service("import rates\nstore.ROWS.append(lambda: rates.N)\nreturn store.ROWS[0]()")


def stores():
    def storing(way, rows, value, answer):
        helpers, code = (text.replace("$", rows) for text in way)
        return service(f"{code.replace('@', value)}\nreturn {answer}", helpers)

    for way in STORES + LENT:
        yield storing(way, "store.ROWS", "rates.N", "store.ROWS[0]")
        yield storing(way, "store.ROWS", "rates.fee", "store.ROWS[0]()")
    for way in STORES:
        yield storing(way, "[]", "rates.N", "rates.N")
    yield service("lib.put(rates.N)\nreturn lib.oldest()")


def caches():
    for code, maker, function in product(CACHES, CACHE_MAKERS, ["rates.n", "rates.zero"]):
        helpers = "import compat\n" + code.replace("$", maker).replace("%", function)
        yield service("return f()", helpers) | {"compat.py": "from functools import cache, lru_cache"}


check_all(inputs(), check_advice)
check_all(stores(), check_advice)
check_all(caches(), check_advice)
