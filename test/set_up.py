#!/usr/bin/env python3
"""Combines ways to make and keep a library's object with ways to set it up, and edits its set-up or its query.

A real Python says which advice is right. An edit that would leave the old set-up needs a restart for a stored value,
with or without `--patch`. Any other has to get a patch or a reload that works.
"""
import re
from itertools import product

from live import check_all

HEADER = """\
import contextlib, functools, lib, logging, queue, rates, threading, time
C, T, POOL, READY, CALLS = None, {}, [], False, []
LOCAL, LOCK, IDLE = threading.local(), threading.Lock(), queue.Queue()
def connect(): return lib.Link()
def reconnect():
  global C
  C = lib.Link()
"""

# In the body of a function, <x> sets x up, and {x} queries it.
BODIES = [
    "if C is None:\n  C = lib.Link()\n  <C>\nreturn {C}",
    "if not C:\n  c = lib.Link()\n  <c>\n  C = c\nreturn {C}",
    "if C is not None: return {C}\nC = lib.Link()\n<C>\nreturn {C}",
    "if C is None or len(key) > 9:\n  C = c = lib.Link()\n  <c>\nreturn {C}",
    "if not key: return None\nif not READY:\n  C = lib.Link()\n  READY = True\n  <C>\nreturn {C}",
    "if C is None:\n  with LOCK:\n    if C is None: C = lib.Link()\n  <C>\nreturn {C}",
    "if C is None:\n  if key: C = lib.Link()\n  elif not key: C = connect()\n  <C>\nreturn {C}",
    "if C is None:\n  while len(key) < 9:\n    try: C = lib.Link(); break\n    except OSError: pass\n  <C>\nreturn {C}",
    "new = C is None\nif new: C = lib.Link()\nif new:\n  <C>\nreturn {C}",
    "new = False\nif not READY: C, READY, _ = lib.Link(), True, 0; new = True\nif new:\n  <C>\nreturn {C}",
    "if C is None: C = lib.Link()\nif not READY:\n  <C>\n  READY = True\nreturn {C}",
    "if key not in T:\n  T[key] = lib.Link()\n  <T[key]>\nreturn {T[key]}",
    "c = T.get(key)\nif c is None:\n  c = T[key] = lib.Link()\n  <c>\nreturn {c}",
    "if key not in T:\n  c = T.setdefault(key, lib.Link())\n  <c>\nreturn {T[key]}",
    "try: c = T[key]\nexcept KeyError:\n  c = T[key] = lib.Link()\n  <c>\nreturn {c}",
    "try: return {C}\nexcept AttributeError:\n  C = lib.Link()\n  <C>\n  return {C}",
    "if not hasattr(LOCAL, 'c'):\n  LOCAL.c = lib.Link()\n  <LOCAL.c>\nreturn {LOCAL.c}",
    "c = getattr(LOCAL, 'c', None)\nif c is None:\n  c = lib.Link()\n  setattr(LOCAL, 'c', c)\n  <c>\nreturn {c}",
    "if not POOL:\n  POOL.extend([lib.Link() for _ in 'ab'])\n  for c in POOL:\n    <c>\nreturn {POOL[0]}",
    "if POOL: c = POOL.pop()\nelse:\n  c = lib.Link()\n  <c>\ntry: return {c}\nfinally: POOL.append(c)",
    "try: c = IDLE.get_nowait()\nexcept queue.Empty:\n  c = lib.Link()\n  <c>\nIDLE.put(c)\nreturn {c}",
    "if C is None:\n  C, other = lib.pair()\n  <C>\nreturn {C}",
    "if C is None:\n  c = lib.Link()\n  <c>\n  C = lib.Link(c)\nreturn {C}",
    "if C is None:\n  C = lib.Link()\n  c = lib.Link()\n  <c>\n  C.attach(c)\nreturn {C}",
    "if C is None:\n  c = connect()\n  <c>\n  C = c.cursor()\nreturn {C}",
    "if C is None:\n  C = connect()\n  <C>\nreturn {C}",
    "if C is None:\n  reconnect()\n  <C>\nreturn {C}",
]

# Each of these has its own `answer`.
MODULES = [
    "def start():\n  global C\n  C = lib.Link()\n  <C>\ndef answer(key):\n  if C is None: start()\n  return {C}",
    "def start(key):\n  global C\n  if key: C = lib.Link()\n  else: C = connect()\n  <C>\n"
    "def answer(key):\n  if C is None: start(key)\n  return {C}",
    "def make():\n  c = lib.Link()\n  <c>\n  return c\ndef answer(key):\n  global C\n  C = C or make()\n  return {C}",
    "def prepare():\n  <C>\n"
    "def answer(key):\n  global C\n  if C is None:\n    C = lib.Link()\n    prepare()\n  return {C}",
    "def prepare(c):\n  <c>\n  return c\ndef answer(key):\n  global C\n  C = C or prepare(lib.Link())\n  return {C}",
    "def prepare(c):\n  <c>\n"
    "def answer(key):\n  global C\n  if C is None:\n    C = lib.Link()\n    lib.run(prepare, C)\n  return {C}",
    "def prepare(c):\n  <c>\nHOOKS = [prepare]\n"
    "def answer(key):\n  global C\n  if C is None:\n    C = lib.Link()\n    for hook in HOOKS: hook(C)\n  return {C}",
    "class Db:\n  c = None\n  def prepare(self):\n    <self.c>\n  def query(self):\n    if self.c is None:\n"
    "      self.c = lib.Link()\n      self.prepare()\n    return {self.c}\nDB = Db()\n"
    "def answer(key): return DB.query()",
    "class Db:\n  c = None\n  def link(self):\n    if self.c is None:\n      self.c = lib.Link()\n      <self.c>\n"
    "    return self.c\n  def tune(self): return {self.link()}\nDB = Db()\ndef answer(key): return Db.tune(DB)",
    "class Db:\n  def __init__(self): self.c = lib.Link()\n"
    "def answer(key):\n  global C\n  if C is None:\n    C = Db()\n    <C.c>\n  return {C.c}",
    "def take(): return POOL.pop() if POOL else connect()\n"
    "def answer(key):\n  global C\n  if C is None:\n    C = take()\n    <C>\n  return {C}",
    "def logged(f): return lambda: f()\n@logged\ndef make(): return lib.Link()\n"
    "def start():\n  global C\n  C = make()\n  <C>\ndef answer(key):\n  if C is None: start()\n  return {C}",
    "class Own(lib.Link): pass\ndef answer(key):\n  global C\n  if C is None:\n    C = Own()\n    <C>\n  return {C}",
    "def take(): return POOL.pop() if POOL else make()\ndef make():\n  c = lib.Link()\n  <c>\n  return c\n"
    "def answer(key):\n  if key in T: return None\n  c = take()\n  POOL.append(c)\n  return {c}",
]

# In each, a caller passes S for the set-up and Q for the query.
RUN = """\
def run(text, option=0):
  global C
  if C is None:
    C = lib.Link()
    C.tune(option)
  return C.query(text)
"""
CALLERS = [
    "def answer(key): return run(Q, S)", "def answer(key): return run(option=S, text=Q)",
    "def answer(key):\n  n = S\n  return run(Q, n + 1)",
    "class Db:\n  def run(self, n, text): return run(text, n)\ndef answer(key): return Db().run(S, Q)",
]

# In each, the number at @, which is 1 or 2, goes into the set-up of $.
WAYS = [
    "$.tune(@)", "$.tune(0).tune(option=@)", "$.mode = @", "$.options.append(@)", "lib.tune($, @)", "answer = $.get(@)",
    "n = @ * 2\n$.tune(f'{n}')", "for n in range(@): $.tune(0)", "[$.tune(0) for _ in range(@)]", "if @ > 1: $.tune(0)",
    "if @ > 1: $.mode = 0", "@ > 1 and $.tune(0)", "if @ > 1: return $.query(0)\n$.tune(0)",
    "with $.cursor() as cursor: cursor.tune(@)", "with contextlib.nullcontext($) as same: same.tune(@)",
    "tune = $.tune\ntune(@)", "lib.retry(lambda: $.tune(@))", "def prepare(): $.tune(@)\nprepare()",
    "functools.partial(lib.tune, $)(@)", "$.join(@)",
]

# Each of these edits set-up in a way that has no number.
REWRITES = [
    "«$.tune(0)|pass»", "«$.tune(0); $.tune(1)|$.tune(1); $.tune(0)»", "«|if not key: »$.tune(0)",
    "if key: «$.tune(0)|pass»\nelse: «pass|$.tune(0)»", "«pass|$.mode = 0»",
]

# In none of these does the number at @ go into the set-up of an object that's kept.
USES = [
    "c = lib.Link()\nc.tune(@)\nreturn c.query(0)",
    "with connect() as c:\n  T[key] = c.cursor().fetchall()\n  c.tune(@)\n  return c.query(0)",
    "c, other = lib.pair()\nT[key] = other\nc.tune(@)\nreturn c.query(0)",
    "if C is None: C = lib.Link()\nC.options.clear()\nC.tune(@)\nreturn C.query(0)",
    "c = T.setdefault(key, lib.Link())\nreturn c.query(@)",
    "if C is None:\n  C = lib.Link()\n  lib.send(@)\n  C.tune(0)\nreturn C.query(0)",
    "if C is None or len(key) > @:\n  C = lib.Link()\n  C.tune(0)\nreturn C.query(0)",
    "if C is None:\n  C = lib.Link()\n  text = 0\n  C.tune(text)\ntext = @\nreturn C.query(text)",
    "if C is None:\n  C = lib.Link()\n  return answer(key)\nreturn C.query(@)",
    "if C is None: C = lib.Link()\nT[key] = lib.Link()\nreturn C.query(@)",
    "if C is None: C = lib.Link()\nT[key] = now = time.time()\nreturn C.query((@, now))[2][0]",
    "for _ in range(2 - len(POOL)): POOL.append(lib.Link())\nreturn POOL[0].query(@)",
    "reconnect()\nreturn C.query(@)",
]


def as_answer(body):
    return "def answer(key):\n  global C, READY\n  " + body.replace("\n", "\n  ")


def filled(code, set_up, query):
    def indented(found):
        return found[1] + set_up.replace("$", found[2]).replace("\n", f"\n{found[1]}")

    code = re.sub(r"\{(.+?)\}", rf"\1.query({query})", code)
    return re.sub(r"(?m)^( *)<(.+)>$", indented, code)


def service(code):
    return {
        "rates.py": "N = «1|2»" if "rates.N" in code else "N = 1",
        "db.py": HEADER + code,
        "api.py": "import db\ndef probe():\n  db.CALLS.append(0)\n  return len(db.CALLS), db.answer('k')",
    }


def numbered(codes):
    """The number is either a setting that's edited, or is edited where it stands."""
    return [re.sub(r"@(?![a-z])", number, code) for code, number in product(codes, ["rates.N", "«1|2»"])]


def check_restart(trial):
    assert trial.is_restart and not trial.is_patched, "the old set-up would stay"
    assert all("stored value" in advice for advice in trial.advice.split("Restart")[1:]), "set-up is a stored value"
    assert not trial.is_like_fresh(["rates"]), "the edit changes nothing"
    return "restart"


def check_no_restart(trial):
    assert trial.is_patched or not trial.is_restart, "no set-up has changed"
    assert trial.is_patched or trial.is_like_fresh(trial.reloads), "the service then differs from a fresh start"
    return "patch" if trial.is_patched else "reload"


shapes = [*map(as_answer, BODIES), *MODULES]
set_ups = [filled(shape, way, "0") for shape, way in product(shapes, ["$.tune(rates.N)", "«pass|$.tune(0)»"])]
set_ups += [filled(shape, way, "0") for shape, way in product(shapes[:2], numbered(WAYS) + REWRITES)]
queries = [filled(shape, "$.tune(0)", "@") for shape in shapes]
set_ups += numbered(RUN + each.replace("S", "@").replace("Q", "0") for each in CALLERS)
queries += [RUN + each.replace("S", "0").replace("Q", "@") for each in CALLERS]
check_all(map(service, numbered(queries + [*map(as_answer, USES)])), check_no_restart)
check_all(map(service, set_ups), check_restart)
