#!/usr/bin/env python3
"""Combines ways for a text to get into an exception with ways to catch that and to store its message, or not to.

A real Python then says which advice is right: a restart just if the old message would stay.
"""
import textwrap
from itertools import product

from live import check_advice, check_all

TEXT = "'«old|new»'"

# Each has some definitions, and the body of a function that raises an exception with the text at @ in it.
RAISES = [
    ("", "raise ValueError(@)"), ("", "text = @; raise ValueError(f'{text}!')"), ("", "assert False, @"),
    ("", "error = ValueError(@); raise error"), ("def refuse(text): raise ValueError(text)", "refuse(@)"),
    ("def error(): return ValueError(@)", "raise error()"), ("class Refused(Exception): pass", "raise Refused(@)"),
    ("class Refused(Exception):\n  def __init__(self): super().__init__(@)", "raise Refused"),
    ("class Refused(Exception):\n  def __str__(self): return @", "raise Refused()"),
    ("class Refused(Exception):\n  def __init__(self): self.text = @\n  def __str__(self): return self.text", "raise Refused()"),
    ("class Base(Exception):\n  def __str__(self): return self.text\nclass Refused(Base): text = @", "raise Refused()"),
    ("def inner(): raise KeyError(@)", "try: inner()\n  except KeyError as error: raise ValueError(str(error))"),
]

# Each has some definitions, and code that calls `check` and gives its exception's message to $.
CATCHES = [
    ("", "try: checks.check()\nexcept Exception as e: $(str(e))"),
    ("", "try: checks.check()\nexcept Exception as e: $(e.args[0])"),
    ("", "try: checks.check()\nexcept Exception as e: $(e)"),
    ("", "try: checks.check()\nexcept Exception: $(traceback.format_exc().split()[-1])"),
    ("", "try: checks.check()\nexcept Exception: $(str(sys.exc_info()[1]))"),
    ("", "try: TABLE['a']()\nexcept Exception as e: $(str(e))"),
    ("", "try: lib.retry(checks.check)\nexcept Exception as e: $(str(e))"),
    ("def rows(): yield checks.check()", "later = rows()\ntry: list(later)\nexcept Exception as e: $(str(e))"),
    ("def start(): return Pool().submit(checks.check)", "try: start().result()\nexcept Exception as e: $(str(e))"),
    ("def note(): $(traceback.format_exc().split()[-1])", "try: checks.check()\nexcept Exception: note()"),
    ("def attempt():\n  try: checks.check()\n  except Exception as e: return str(e)", "$(attempt())"),
    ("@contextlib.contextmanager\ndef noting():\n  try: yield\n  except Exception as e: $(str(e))", "with noting(): checks.check()"),
    ("class Noting:\n  def __enter__(self): pass\n  def __exit__(self, _, e, __): $(str(e)); return True",
     "with Noting(): checks.check()"),
]
SINKS = ["store.ROWS.append", "print"]

# In each, a message is stored, but the edit doesn't go into it.
OTHER_EDITS = [
    "def check(): raise ValueError('a')\ndef other(): raise ValueError(@)",
    "def check():\n  print(@)\n  raise ValueError('a')\ndef other(): pass",
    "def check():\n  if @: raise ValueError('a')\ndef other(): pass",
    "class Refused(Exception): pass\ndef check(): raise Refused('a')\ndef other(): print(@)",
    "class Refused(Exception):\n  def __init__(self, text): super().__init__(text); self.code = 4«|; self.due = 5»\n"
    "def check(): raise Refused('a')\ndef other(): pass",
]


def service(checks, catch, sink, more=""):
    definitions, body = (each.replace("$", sink) for each in catch)
    header = "import checks, contextlib, lib, store, sys, traceback\nfrom concurrent.futures import ThreadPoolExecutor as Pool"
    probe = "def probe():\n" + textwrap.indent(f"{body}\n{more}\nreturn store.ROWS[:1]", "  ")
    return {
        "texts.py": f"TEXT = {TEXT}" if "texts." in checks else "", "store.py": "ROWS = []",
        "checks.py": f"import texts\n{checks}",
        "api.py": f"{header}\nTABLE = {{'a': lambda: checks.check()}}\n{definitions}\n{probe}",
    }


def raising(way, text):
    definitions, body = way
    return f"{definitions}\ndef check():\n  {body}".replace("@", text)


def samples():
    for way, sink in product(RAISES, SINKS):
        yield service(raising(way, TEXT), CATCHES[0], sink)
    for way in RAISES:
        yield service(raising(way, "texts.TEXT"), CATCHES[0], SINKS[0])
    for catch, sink in product(CATCHES[1:], SINKS):
        yield service(raising(RAISES[0], "texts.TEXT"), catch, sink)
    classes = "class A(Exception):\n  def __str__(self): return 'a'\nclass B(Exception): pass"
    for statement in "raise «A|B»", "raise B«|('b')»":
        yield service(raising((classes, statement), ""), CATCHES[0], SINKS[0])
    logged = "try: checks.other()\nexcept Exception as error: print(error)"
    for checks in OTHER_EDITS:
        yield service(checks.replace("@", TEXT), CATCHES[0], SINKS[0], logged)


check_all(samples(), check_advice)
