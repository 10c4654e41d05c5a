#!/usr/bin/env python3
"""Combines ways to put a list in order with ways to keep the list, or only a copy, and edits what decides the order.

A real Python then says which advice is right: a restart just if the list would stay in its old order.
"""
from itertools import product

from live import check_advice, check_all

STORE = """\
import collections, dataclasses, lib
ROWS, TABLE, WARDS = [2, 3, 1], {'a': [2, 3, 1]}, collections.defaultdict(list)
WORDS = '2 3 1'.split()
class Desk:
    waiting = [2, 3, 1]
    def __init__(self, jobs=()): self.jobs = list(jobs)
class Page:
    def __init__(self, jobs): self.lines = list(jobs)
@dataclasses.dataclass
class Tray:
    jobs: list = dataclasses.field(default_factory=list)
DESK, TRAY, LINK, CACHE, SEEN = Desk(ROWS), Tray(), lib.Link(), {}, []
def rows(): return ROWS
def copied(): return list(ROWS)
def default(rows=[2, 3, 1]): return rows
def every(): return [ROWS]
def is_first(): SEEN.append(1); return len(SEEN) == 1
"""

# Each has rates.py, and code that orders the list at $.
RANK = "def rank(job): return «1|-1» * int(job)"
SIGN = "SIGN = «1|-1»\ndef rank(job): return SIGN * int(job)"
DOWN = "DOWN = «False|True»"
ORDERS = [
    (RANK, "$.sort(key=rates.rank)"), (SIGN, "$.sort(key=rates.rank)"), (SIGN, "$.sort(key=lambda job: rates.SIGN * int(job))"),
    (DOWN, "$.sort(reverse=rates.DOWN)"), ("", "$.sort(reverse=«False|True»)"), ("", "$.«sort|reverse»()"),
    (DOWN, "$.sort(**{'reverse': rates.DOWN})"), (DOWN, "list.sort($, reverse=rates.DOWN)"),
    (DOWN, "$.sort()\nif rates.DOWN: $.reverse()"), (DOWN, "if rates.DOWN: $.sort(reverse=True)\nelse: $.sort()"),
    (DOWN, "if rates.DOWN: $.reverse()"),
    (RANK, "$.sort(key=functools.cmp_to_key(lambda a, b: rates.rank(a) - rates.rank(b)))"),
    (RANK, "order($)"), (RANK, "bisect.insort($, 0, key=rates.rank)"), (SIGN, "bisect.insort_left($, 0, key=rates.rank)"),
    (SIGN, "bisect.insort($, 0, key=lambda job: rates.SIGN * job)"),
    (RANK, "$.insert(bisect.bisect($, 0, key=rates.rank), 0)"),
]
SORTS = ORDERS[:13]

KEPT = [
    "store.ROWS", "store.TABLE['a']", "store.TABLE.get('a')", "store.WORDS", "store.Desk.waiting", "store.DESK.jobs",
    "store.rows()", "store.default()", "store.every()[0]", "store.Desk().waiting",
]
FILLED = ["store.WARDS['a']", "store.TRAY.jobs", "store.CACHE.setdefault('a', [])"]
COPIES = [
    "list(store.ROWS)", "store.ROWS[:]", "store.ROWS + [4]", "store.ROWS.copy()", "[job for job in store.TABLE['a']]", "store.copied()",
    "store.Page(store.ROWS).lines", "'2 3 1'.split()", "store.LINK.cursor().fetchall()",
]

# In each, the list that's sorted at $ may or may not be the kept one.
REBOUND = [
    "jobs = store.ROWS\njobs = list(jobs)\n$", "jobs = store.ROWS\n$\njobs = list(jobs)",
    "jobs = store.ROWS\nif not jobs: jobs = list(jobs)\n$", "jobs = list(store.ROWS)\nfor _ in 'ab':\n  $\n  jobs = store.ROWS",
    "def show(jobs):\n  jobs = jobs[:]\n  $\nshow(store.ROWS)", "def show(jobs):\n  jobs = jobs or []\n  $\nshow(store.ROWS)",
    "wards = {}\nfor job in store.ROWS: wards.setdefault(job, []).append(job)\nfor jobs in wards.values(): $",
    "wards = {'a': store.ROWS, 'b': []}\nfor jobs in wards.values(): $",
    "wards = {n: [job for job in store.ROWS] for n in store.ROWS}\nfor jobs in wards.values(): $",
    "jobs = store.ROWS or []\nif 2 in jobs: $",
]


def service(rates, body):
    api = "import bisect, functools, lib, rates, store\ndef order(jobs): jobs.sort(key=rates.rank)\ndef probe():\n  "
    return {"rates.py": rates, "store.py": STORE, "api.py": api + body.replace("\n", "\n  ")}


def once(code):
    """A list that was sorted for each request would soon be right again."""
    return "if store.is_first():\n  " + code.replace("\n", "\n  ")


def samples():
    for (rates, code), rows in [*product(ORDERS, KEPT[:1]), *product(SORTS[::12], KEPT[1:])]:
        yield service(rates, f"{once(code)}\nreturn $".replace("$", rows))
    for (rates, code), rows in product(SORTS[::12], FILLED):
        yield service(rates, f"jobs = {rows}\n" + once("jobs += [2, 3, 1]\n" + code.replace("$", "jobs")) + "\nreturn jobs")
    for (rates, code), rows in [*product(ORDERS[:-1], COPIES[:1]), *product(SORTS[::12], COPIES[1:]), *product(SORTS, ["store.copied()"])]:
        made = f"jobs = {rows}\n" + ("jobs.extend([2, 3, 1])\n" if "LINK" in rows else "") + code.replace("$", "jobs")
        yield service(rates, f"{made}\nreturn lib.send(jobs)")
        yield service(rates, f"{made}\nreturn store.CACHE.setdefault('a', jobs)")
    closure = "def make():\n  jobs = [2, 3, 1]\n  return lambda key=None: key and jobs.sort(key=key) or jobs\nJOBS = make()"
    yield service(RANK, once("store.JOBS(rates.rank)") + "\nreturn store.JOBS()") | {"store.py": STORE + closure}

    for code in REBOUND:
        yield service(RANK, once(code.replace("$", "jobs.sort(key=rates.rank)")) + "\nreturn store.ROWS")

    # The key's twin gives the same order.
    twin = "class Rank: sign = -1\ndef rank(job): return Rank.sign * job\nNAME = «1|2»"
    yield service(twin, once("store.ROWS.sort(key=rates.rank)") + "\nreturn store.ROWS, rates.NAME")

    # A reload makes this list again.
    built = "import rates\ndef build():\n  jobs = [2, 3, 1]\n  jobs.sort(key=rates.rank)\n  return jobs\nJOBS = build()"
    yield {"rates.py": RANK, "api.py": f"{built}\ndef probe(): return str(JOBS)"}


check_all(samples(), check_advice, ["rates", "api"])
