#!/usr/bin/env python3
"""Combines ways for a setting to get into what's called with what's done with the result, and edits the setting.

A real Python then says which advice is right: a restart just if the old result would stay.
"""
from itertools import product

from live import check_advice, check_all

HELPERS = """\
import argparse, collections, functools, lib, operator, rates, store, types, typing
from types import SimpleNamespace as Bag
def flat(): return 500
def metered(): return 800
def fee(rate, gigabytes=5): return rate * gigabytes
def late(): return rates.N
"""
TARIFF = "class Tariff:\n  def __init__(self, rate): self.rate = rate\n  def price(self): return self.rate\n  __call__ = price"
PLANS = "class Flat: n = 500\nclass Metered: n = 800\nPLANS = {1: Flat, 2: Metered}"
CHARGE = "Charge = collections.namedtuple('Charge', 'name work_out')\n"

# Each has some definitions, and code that gives v what a call returns. The setting at @ is 1 or 2.
CHOICES = [
    ("", "rule = flat if @ == 1 else metered\nv = rule()"), ("", "v = (@ == 1 and flat or metered)()"),
    ("", "if @ == 1: rule = flat\nelse: rule = metered\nv = rule()"),
    ("", "if @ == 1:\n  def rule(): return 500\nelse:\n  def rule(): return 800\nv = rule()"),
    ("RULES = {1: flat, 2: metered}", "v = RULES[@]()"), ("RULES = {1: flat, 2: metered}", "v = RULES.get(@)()"),
    ("def pick(n): return (flat, metered)[n - 1]", "v = pick(@)()"), (PLANS, "v = PLANS[@]().n"),
    ("class Rules:\n  def r1(self): return 500\n  def r2(self): return 800", "v = getattr(Rules(), f'r{@}')()"),
    ("", "rate = @\ndef price(): return rate\nv = price()"), ("", "v = (lambda rate=@: rate)()"),
    ("def pricer(rate): return lambda: rate", "price = pricer(@)\nv = price()"),
    ("", "price = functools.partial(fee, @)\nv = price(5)"), ("", "v = functools.partial(fee, gigabytes=@)(5)"),
    (TARIFF, "price = Tariff(@).price\nv = price()"), (TARIFF, "price = Tariff(@)\nv = price()"),
    ("", "show = ('Rs {0}' * @).format\nv = show(5)"), ("", "column = operator.itemgetter(@)\nv = column('abc')"),
]

# In each, `late` reads the setting.
FIELDS = [
    (CHARGE + "ALL = [Charge('late', late)]", "v = ALL[0].work_out()"),
    (CHARGE + "ONE = Charge(name='late', work_out=lambda: rates.N)", "v = ONE.work_out()"),
    (CHARGE, "v = Charge(*('late', late)).work_out()"),
    (CHARGE, "v = Charge('late', flat)._replace(work_out=late).work_out()"),
    (CHARGE + "ONE = Charge(Charge('late', late), flat)", "v = ONE.name.work_out()"),
    (CHARGE + "MAKERS = [lambda f: Charge('late', f)]\ndef make(): return MAKERS[0](late)", "v = make().work_out()"),
    (CHARGE + "def work(charge): return charge.work_out()", "v = work(Charge('late', late))"),
    (CHARGE + "ALL = [Charge('late', late)]", "work = ALL[0].work_out\nv = work()"),
    ("Charge = collections.namedtuple('Charge', ['name', 'format'])\nONE = Charge('late', late)", "v = ONE.format()"),
    ("NAMES = 'a', 'b'\nCharge = collections.namedtuple('Charge', NAMES)\nONE = Charge('late', late)", "v = ONE.b()"),
    ("Charge = collections.namedtuple('Charge', 'a, b', defaults=[late])\nONE = Charge('late')", "v = ONE.b()"),
    ("class Charge(collections.namedtuple('Charge', 'a b')): pass\nONE = Charge('late', late)", "v = ONE.b()"),
    ("class Charge(typing.NamedTuple): a: object\nONE = Charge(late)", "v = ONE.a()"),
    ("", "Charge = collections.namedtuple('Charge', 'a')\nv = Charge(late).a()"),
    ("ONE = types.SimpleNamespace(work_out=late)", "v = ONE.work_out()"), ("", "v = Bag(work_out=late).work_out()"),
    ("ONE = argparse.Namespace(rules=Bag(get=late))", "v = ONE.rules.get()"),
    ("ONE = Bag(**{'work_out': late})", "v = ONE.work_out()"), ("ONE = Bag()\nONE.work_out = late", "v = ONE.work_out()"),
    ("ONE = Bag()\nfor name in ['work_out']: setattr(ONE, name, late)", "v = ONE.work_out()"),
    ("class Rules:\n  def __init__(self, **rules): self.__dict__.update(rules)\nONE = Rules(a=late)", "v = ONE.a()"),
    (CHARGE + "class Desk:\n  def charge(self, f): return Charge('late', f)", "v = Desk().charge(late).work_out()"),
    ("class Rules: pass\nONE = Rules()\nONE.work_out = late", "v = ONE.work_out()"),
    ("PARSER = argparse.ArgumentParser()\nPARSER.set_defaults(func=late)", "v = PARSER.parse_args([]).func()"),
    ("", "v = late.__call__()"), ("RULES = [late]", "v = RULES[0].__call__()"), ("", "call = late.__call__\nv = call()"),
    ("RULES = [late]", "call = RULES[0].__call__\nv = call()"),
    ("class Late:\n  def __call__(self): return rates.N", "v = Late()()"),
    ("class Late:\n  def __call__(self): return rates.N", "v = Late().__call__()"),
]

# In each, `late` is near the call, but isn't what's called.
NEIGHBORS = [
    (CHARGE + "ONE = Charge(late, flat)", "v = ONE.work_out()"), ("ONE = Bag(a=late, b=flat)", "v = ONE.b()"),
    ("ONE = Bag(a=late, link=lib.Link())", "v = ONE.link.fetchall()"), ("ONE = Bag(**{'a': late})", "v = lib.Link().fetchall()"),
    ("Book = collections.namedtuple('Book', 'title a')\nONE = Book('a', late)", "v = ONE.title.title()"),
]

USES = ["store.ROWS.append(v)\nreturn store.ROWS[0]", "store.ROWS.append(0)\nreturn lib.send(v)"]


def service(definitions, body, rates="N = «1|2»"):
    api = f"{HELPERS}{definitions}\ndef probe():\n  " + body.replace("\n", "\n  ")
    return {"rates.py": rates, "store.py": "ROWS = []", "api.py": api}


def samples():
    for (definitions, code), use in product(CHOICES + FIELDS + NEIGHBORS, USES):
        yield service(definitions, f"{code.replace('@', 'rates.N')}\n{use}")
    for definitions, code in CHOICES:
        yield service(definitions, f"{code.replace('@', '«1|2»')}\n{USES[0]}", "N = 1")
    for table in "dict(a=flat)", "{'a': flat, 'more': {}}":
        yield service(f"RULES = {table}\nGREETING = «1|2»", f"v = RULES['a']()\n{USES[0]}, GREETING", "N = 1")
    yield service(CHARGE, f"v = Charge._make(['late', late]).work_out()\n{USES[0]}")
    yield service(PLANS, "lib.keep(PLANS[rates.N]())\nreturn lib.oldest().n")
    yield service("def remember(rule): store.ROWS.append(rule())", "remember(functools.partial(fee, rates.N))\nreturn store.ROWS")
    yield service(f"{TARIFF}\n  def save(self): store.ROWS.append(self.rate)", "save = Tariff(rates.N).save\nsave()\nreturn store.ROWS")


def beside_state():
    """The setting's module can only be patched."""
    for (definitions, code), use in product(CHOICES + FIELDS, USES):
        yield service(definitions, f"{code.replace('@', 'rates.N')}\n{use}", "N = «1|2»\nSEEN = []\ndef see(): SEEN.append(1)")


def check_constant(trial):
    assert trial.is_patched == trial.is_like_fresh(["rates:N"]), "a patch is enough"
    return "patch" if trial.is_patched else "restart"


check_all(samples(), check_advice)
check_all(beside_state(), check_constant)
