#!/usr/bin/env python3
"""Combines places for an annotation with what it names or calls, and with ways to put off evaluating it.

A real Python then says which advice is right: reloads that succeed, and a restart just if none would do.
"""
from itertools import permutations, product

from live import check_advice, check_all

FUTURE = "from __future__ import annotations\n"

# Python evaluates the annotation at @ as the module loads.
PLACES = [
    "def find() -> @: pass", "def find(name: @): pass", "def find(a, /, *rest: @): pass", "async def find(*, key: @ = 1): pass",
    "def find(**options: @): pass", "LAST: @ = None", "LAST: @", "if True:\n  def find() -> @: pass",
    "class Desk:\n  def find(self) -> @: pass", "class Desk:\n  last: @",
]
HELPER = "def finder():\n  def find() -> @: pass\nfinder()"
UNEVALUATED = ["def find():\n  last: @ = None\nfind()", "def finder():\n  def find() -> @: pass"]

# Each is models.py, and an annotation whose proposed form needs the proposed models.
NEEDS = [
    ("«|class Member: pass»", "«int|models.Member»"), ("class «User|Member»: pass", "list[models.«User|Member»]"),
    ("class Member:\n  «pass|class Kind: pass»", "models.Member«|.Kind»"),
    ("import typing\nclass Box«|(typing.Generic[typing.AnyStr])»: pass", "models.Box«|[str]»"),
]

# Each is store.py, whose reload is all that its edit needs, and an annotation that names some of it.
MENTIONS = [
    ("class Member: n = «1|2»", "store.Member"), ("class Member: n = «1|2»", "dict[str, store.Member]"),
    ("N = «1|2»", "typing.Annotated[int, store.N]"), ("def check(): return «1|2»", "typing.Annotated[int, store.check]"),
    ("N = «1|2»\nclass Most:\n  def __init__(self, n): self.n = n", "typing.Annotated[int, store.Most(store.N)]"),
]
STATE = "SEEN = []\ndef probe(): SEEN.append(1); return SEEN"
EDIT = "def probe(): return «1|2»"


def orders():
    for place, (models, annotation) in product([*PLACES, HELPER], NEEDS):
        yield {"api.py": f"import models\n{place.replace('@', annotation)}\n{EDIT}", "models.py": models}
    for (models, annotation), other in product(NEEDS, ["api.Desk", "list[api.Desk]"]):
        api = f"class Desk: pass\nimport models\ndef find() -> {annotation}: pass\n{EDIT}"
        yield {"api.py": api, "models.py": f"{models}\nimport api\ndef desk() -> {other}: pass"}


def cycles():
    """Each module needs the other's new class."""
    api = f"«|class Desk: pass»\nimport models\ndef find()«| -> models.Member»: pass\n{EDIT}"
    yield {"api.py": api, "models.py": "«|class Member: pass»\nimport api\ndef desk()«| -> api.Desk»: pass"}


def hidden_builtins():
    for place, annotation, future in product([*PLACES[:-1], HELPER], ["list[str]", "'list[str]'"], ["", FUTURE]):
        yield {"api.py": f"{future}{place.replace('@', annotation)}\ndef list(): pass\n{EDIT}"}
    for code in [
        "def list() -> list[str]: pass", "def list() -> list: pass", "class Desk:\n  def list(self) -> list[str]: pass",
        "def set() -> set | None: pass", "def set() -> dict[str, set]: pass", "import typing\ndef set() -> typing.Optional[set]: pass",
        "import typing\ndef find() -> typing.Optional[set]: pass\nset = 1, 2",
        "«|def list() -> list[str]: pass»", "«def list() -> list[str]: pass|»", "def «list|names»() -> list[str]: pass",
        f"«|{FUTURE}»def list() -> list[str]: pass", f"«{FUTURE}|»def list() -> list[str]: pass",
        *(f"{place.replace('@', 'list[str]')}\ndef list(): pass" for place in UNEVALUATED),
    ]:
        yield {"api.py": f"{code}\n{EDIT}"}


def calls():
    probe = "def probe(): return lib.kept, store.ROWS, «1|2»"
    store = "ROWS = []\ndef note(n): ROWS.append(n)"
    for place, call in product([*PLACES, HELPER, *UNEVALUATED], ["lib.keep(1)", "store.note(1)", "str(1)"]):
        yield {"api.py": f"import lib, store\n{place.replace('@', call)}\n{probe}", "store.py": store}
    for place in PLACES:
        api = f"import rates, store\n{place.replace('@', 'store.note(rates.N)')}\ndef probe(): return store.ROWS"
        yield {"api.py": api, "store.py": store, "rates.py": "N = «1|2»"}


def mentions():
    """The module with the annotation has state, or the one that it names has."""
    for place, (store, annotation) in product([*PLACES[:-1], HELPER], MENTIONS):
        yield {"api.py": f"import store, typing\n{place.replace('@', annotation)}\n{STATE}", "store.py": store}
    counted = "import itertools\nclass Member:\n  count, ids = 0, itertools.count()\ndef join(): Member.count += 1"
    for annotation in "store.Member", "list[store.Member]", "store", "pickle.Unpickler":
        yield {"api.py": f"import pickle, store\ndef find() -> {annotation}: pass\n{EDIT}", "store.py": counted}


def check(trial):
    return check_advice(trial, *permutations(trial.edited))


check_all([sample for kind in (orders, cycles, hidden_builtins, calls, mentions) for sample in kind()], check)
