#!/usr/bin/env python3
"""Combines ways for a test to choose between two assignments with places to assign, and edits the test.

A real Python then says which advice is right: a restart just if the old choice would stay. Where a test only
decides whether something is stored, that stays done, and the advice has to be a reload.
"""
import textwrap
from itertools import product

from live import check_advice, check_all

RATES = "N = «1|2»\ndef check(n):\n  if n > 1: raise ValueError"
STORE = """\
class Member: band = None
TABLE, OTHER, SEEN, MEMBER, BAND = {}, {}, set(), Member(), None
def rebind(): global BAND; BAND = None"""

# In each, the number at @, which is 1 or 2, chooses between the assignments <1> and <2>, or the rounds of <n>.
CHOICES = [
    "if @ > 1: <1>\nelse: <2>", "<1>\nif @ > 1: <2>", "if @ > 1:\n  <1>\n  return\n<2>", "<1>\nif @ > 1: return\n<2>",
    "if key == 'x': <1>\nelif @ > 1: <2>\nelse: <1>", "high = @ > 1\nif high: <1>\nelse: <2>",
    "match @:\n  case 1: <1>\n  case _: <2>", "try:\n  rates.check(@)\n  <1>\nexcept ValueError: <2>",
    "<1>\nwith contextlib.suppress(ValueError):\n  rates.check(@)\n  <2>", "<1>\nif @ > 1: raise KeyError\n<2>",
    "<1>\nassert @ > 1\n<2>", "<1>\nfor _ in range(@ - 1): <2>",
    "for n in [1]:\n  if n < @:\n    <1>\n    break\nelse: <2>", "for n in [1]:\n  <1>\n  if n < @: continue\n  <2>",
    "<1>\nfor n in [1, 2]:\n  <n>\n  if n == @: return",
]

# Each has an assignment of $, another to the same place if that's spelled differently, and a way to read it.
PLACES = [
    ("store.TABLE[key] = $", None, "store.TABLE['k']"), ("store.MEMBER.band = $", None, "store.MEMBER.band"),
    ("store.BAND = $", None, "store.BAND"), ("member.band = $", None, "store.MEMBER.band"),
    ("store.TABLE[key] = $", "table['k'] = $", "store.TABLE['k']"),
    ("store.TABLE['k'], _ = $, 0", "store.TABLE.update(k=$)", "store.TABLE['k']"),
    ("store.MEMBER.band = $", "setattr(store.MEMBER, 'band', $)", "store.MEMBER.band"),
    ("store.TABLE['k'] = $", "store.TABLE['k'] = store.TABLE.get('k', 0) + $", "store.TABLE['k']"),
]

# In none of these does the number at @ choose between values.
DECISIONS = [
    "if @ == 1: store.SEEN.add(key)", "if @ == 1: store.TABLE[key] = 1",
    "if @ == 1: store.TABLE['a'] = 1\nelse: store.TABLE['b'] = 2", "if @ == 1: store.TABLE[key] = 1\nstore.OTHER[key] = 2",
    "if @ == 1:\n  if key: store.TABLE[key] = 1\n  else: store.TABLE[key] = 2",
    "if @ > 1: return\nif key: store.TABLE[key] = 1\nelse: store.TABLE[key] = 2",
    "if key: store.TABLE[key] = 1\nelse: store.TABLE[key] = 2\nif @ > 1: return",
    "member.band = 1\ntry:\n  if @ > 1: return\nfinally: member.band = None",
    "table['n'] = table.get('n', 0)\nif key: table['n'] += 1\nprint(end='' * @)",
    "table['n'] = 0\ntry: rates.check(@)\nexcept KeyError: table['m'] += 1",
    "if @ > 2: table['errors'] += 1\nelif not key: table['errors'] += 1",
    "own = {}\nif @ > 1: own[key] = 1\nelse: own[key] = 2\nreturn own",
]


def service(body, answer):
    fill = "def fill(key, member):\n  table = store.TABLE\n" + textwrap.indent(body, "  ")
    probe = f"""\
def probe():
  if 'done' not in store.SEEN:
    store.SEEN.add('done')
    with contextlib.suppress(KeyError, AssertionError): fill('k', store.MEMBER)
  return {answer}"""
    return {"rates.py": RATES, "store.py": STORE, "api.py": f"import contextlib, rates, store\n{fill}\n{probe}"}


def assigning(choice, first, second):
    for mark, value, assignment in ("<1>", "5", first), ("<2>", "6", second or first), ("<n>", "n", second or first):
        choice = choice.replace(mark, assignment.replace("$", value))
    return choice


def choices():
    for choice, (first, second, answer) in product(CHOICES, PLACES):
        yield service(assigning(choice, first, second).replace("@", "rates.N"), answer)
    for choice in CHOICES:
        yield service(assigning(choice, PLACES[0][0], None).replace("@", "«1|2»"), PLACES[0][2])


def variables():
    """A global, a closure's variable and one that a main loop carries are long-lived too."""
    choice = "if v is None:\n  if rates.N > 1: v = 5\n  else: v = 6"
    inner, loop = textwrap.indent(choice, "    "), f"v = None\nfor line in sys.stdin:\n{textwrap.indent(choice, '  ')}"
    for path, source in [
        ("api.py", f"v = None\ndef probe():\n    global v\n{inner}\n    return v"),
        ("api.py", f"def make():\n  v = None\n  def probe():\n    nonlocal v\n{inner}\n    return v\n  return probe\nprobe = make()"),
        ("app.py", f"{loop}\n  print(v)"),
        ("app.py", f"def main():\n{textwrap.indent(loop, '  ')}\n    print(v)\nmain()"),
    ]:
        yield {"rates.py": RATES, path: f"import rates, sys\n{source}"}


def check_reload(trial):
    assert not trial.is_restart, "a decision stays done"
    return "reload"


check_all([service(each.replace("@", "rates.N"), "0") for each in DECISIONS], check_reload)
check_all([*choices(), *variables()], check_advice)
