#!/usr/bin/env python3
"""Gives an edited value to each operator of a class, and sends it to generators, which may or may not keep it.

A real Python then says which advice is right: a restart just if the old value would stay.
"""
from itertools import product

from live import check_advice, check_all

BINARY = {
    "add": "+", "sub": "-", "mul": "*", "matmul": "@", "truediv": "/", "floordiv": "//", "mod": "%", "pow": "**",
    "lshift": "<<", "rshift": ">>", "and": "&", "or": "|", "xor": "^",
}
COMPARISONS = {"eq": "==", "ne": "!=", "lt": "<", "le": "<=", "gt": ">", "ge": ">="}
MIRRORS = {"eq": "eq", "ne": "ne", "lt": "gt", "le": "ge", "gt": "lt", "ge": "le"}

# Each has a special method, and code that gives it the value v.
OPERATIONS = [
    *((name, f"book {sign} v") for name, sign in (BINARY | COMPARISONS).items()),
    *((f"r{name}", f"v {sign} book") for name, sign in BINARY.items()),
    *((f"i{name}", f"book {sign}= v") for name, sign in BINARY.items()),
    *((MIRRORS[name], f"v {sign} book") for name, sign in COMPARISONS.items()),
    ("add", "book += v"), ("eq", "book != v"), ("contains", "v in book"), ("contains", "v not in book"),
    ("getitem", "book[v]"), ("delitem", "del book[v]"), ("call", "book(v)"), ("lt", "0 < v > book"),
]

# Each has some definitions, and code that finds the book and does @ to it.
ROUTES = [
    ("", "BOOK @"), ("", "Book() @"), ("def give(book, v): book @", "give(BOOK, v)"), ("SHELF = [BOOK]", "SHELF[0] @"),
    ("class Desk:\n  def __init__(self): self.book = Book()\n  def give(self, v): self.book @", "Desk().give(v)"),
    ("class Ledger(Book):\n  def give(self, v): self @", "Ledger().give(v)"),
    ("def give(book, v): book @\nTABLE = {'a': give}", "TABLE['a'](BOOK, v)"),
]

# Each is the body of a generator, which may keep what it's sent, and then yields the first of that or the latest.
GENERATORS = [
    "while True: store.ROWS.append((yield store.ROWS[:1]))", "rows = []\n  while True: rows.append((yield rows[:1]))",
    "total = 0\n  while True: total += yield total", "first = yield\n  while True: yield first",
    "first = yield\n  yield first\n  yield first\n  yield first\n  yield first", "yield from inner()",
    "while True:\n    v = yield\n    print(v)", "while True:\n    v, _ = (yield), 0\n    print(v)",
    "while True: print((yield))",
]
SENDS = ["GEN.send(v)", "give = GEN.send; give(v)", "relay(GEN, v)"]


def service(definitions, code, value="rates.N", answer="store.ROWS[:1]"):
    api = f"import lib, rates, store\n{definitions}\ndef probe():\n  v = {value}\n  {code}\n  return {answer}"
    return {"rates.py": "N = «1|2»\ndef fee(): return «1|2»", "store.py": "ROWS = []", "api.py": api}


def book(name, body):
    return f"class Book:\n  def __{name}__(self, v): {body}; return self\nBOOK = Book()\n"


def operators():
    keeping, printing = "store.ROWS.append(v)", "print(v)"
    for name, code in OPERATIONS:
        yield service(book(name, keeping), f"book = BOOK; {code}")
    for (definitions, code), (name, use), body in product(ROUTES, [("lshift", "<< v"), ("call", "(v)")], [keeping, printing]):
        yield service(book(name, body) + definitions.replace("@", use), code.replace("@", use))
    yield service(book("lshift", keeping), "BOOK << 0 << v", answer="store.ROWS[:2]")
    yield service(book("lshift", keeping), "BOOK << v", "«1|2»")
    yield service(book("lshift", keeping), "BOOK << 0; print(v << v)")
    yield service(book("lshift", "lib.keep(v)"), "BOOK << v", "rates.fee", "lib.oldest()()")
    yield service(book("lshift", "print(callable(v))"), "BOOK << v", "rates.fee")
    yield service("class Book:\n  def give(self, v): store.ROWS.append(v)\n  __lshift__ = give", "Book() << v")


def generators():
    helpers = f"def inner():\n  {GENERATORS[1]}\ndef relay(gen, v): return gen.send(v)"
    for body in GENERATORS:
        made = f"{helpers}\ndef make():\n  {body}\nGEN = make()\nnext(GEN)\npush = GEN.send"
        for send in SENDS:
            *setup, call = send.split("; ")
            yield service(made, "; ".join([*setup, f"print({call})"]))
        if "print" not in body:  # Any global's method that has a name of its own is taken to store what it's given.
            yield service(made, "print(push(v))")
        yield service(made, "print(lib.Socket().send(v))")
    yield service(f"def make():\n  {GENERATORS[2]}", "gen = make(); next(gen); print(gen.send(v))")


check_all([*operators(), *generators()], check_advice)
