#!/usr/bin/env python3
"""Varies the shape of the loops that are running when an edit is loaded.

A real Python then says which advice is right: a restart just if a loop would go on with something old.
"""
import textwrap
from itertools import product

from live import check_advice, check_all

RATES = "N = «1|2»\nTABLE = [1]\ndef fill(): «pass|TABLE[0] = 2»"

# Each is the body of a main loop, whose lines are a, b, c and d.
ROUNDS = [
    "v = @\nprint(v)", "if line == 'a': v = @\nprint(v)", "if line == 'a': v = @\nelse: v = -@\nprint(v)",
    "if line != 'a': print(v)\nv = @", "if line != 'a':\n  v = @\n  print(v)", "v = @ if line == 'a' else v\nprint(v)",
    "if line != 'a': v = @\nelse: continue\nprint(v)", "if line == 'a': v = 0\nv += @\nprint(v)",
    "for v in [@]: print(v)", "for v in [@] * (line == 'a'): pass\nprint(v)", "print([v for v in [@] if v])",
    "if (v := @): pass\nprint(v)", "line == 'a' and (v := @)\nprint(v)", "(v := @) and print(v)",
    "with nullcontext(@) as v: print(v)", "with nullcontext(): v = @\nprint(v)",
    "with suppress(KeyError): v = {'a': @}[line]\nprint(v)", "try: v = {'a': @}[line]\nexcept KeyError: pass\nprint(v)",
    "try: v = {'c': @}[line]\nexcept KeyError: continue\nprint(v)", "try: v = @\nexcept KeyError: pass\nelse: print(v)",
    "match line:\n  case 'a': v = @\nprint(v)", "match line:\n  case 'a': v = @\n  case _: v = -@\nprint(v)",
    "match @:\n  case int(v) if v: print(v)",
    "def f(): return @\nprint(f())", "def f(v=@): return v\nprint(f())", "v = @\ndef f(): return v\nprint(f())",
    "if line == 'a':\n  def f(v=@): return v\nprint(f())", "if line == 'a':\n  def f(): return @\nprint(f())",
    "def f(v=@): return v\nlib.keep(f)\nprint(lib.oldest()())", "def f() -> int: return 1\nprint(f(), @)",
    "def f(): return v\nif line != 'a': print(f())\nv = @", "if line == 'a': v = @\ndef f(): return v\nprint(f())",
    "f = lambda v=@: v\nprint(f())", "if line == 'a': f = lambda v=@: v\nprint(f())",
    "lib.keep(lambda v=@: v)\nprint(lib.oldest()())", "class A:\n  def f(self): return @\nprint(A().f())",
]
PROGRAMS = [f"for line in sys.stdin:\n{textwrap.indent(body, '  ')}" for body in ROUNDS] + [
    "while True:\n  v = @\n  for line in sys.stdin: print(v)",
    "while True:\n  for line in sys.stdin: print(@)",
    "while True:\n  lib.keep(@)\n  for line in sys.stdin: print(lib.oldest())",
    "def serve():\n  for line in sys.stdin: print(lib.oldest())\nwhile True:\n  lib.keep(@)\n  serve()",
    "def serve():\n  for line in sys.stdin: print(@)\nwhile True: serve()",
    "from rates import TABLE\nfor line in sys.stdin: print(rates.fill(), TABLE)",
]

# Each runs the loop of `prepare` until an exception ends it, and then goes on to that of `serve`.
HANDOVERS = [
    "try: prepare()\nexcept StopIteration: pass\nserve()", "try: prepare()\nexcept StopIteration: serve()",
    "try: prepare()\nfinally: serve()", "with suppress(StopIteration): prepare()\nserve()",
    "def attempt():\n  try: prepare()\n  except Exception: return\nattempt()\nserve()",
    "def attempt(f):\n  try: f()\n  except Exception: pass\nattempt(lambda: prepare())\nserve()",
    "HOOKS.append(prepare)\nfor hook in HOOKS:\n  try: hook()\n  except StopIteration: continue\nserve()",
    "try:\n  try: prepare()\n  except KeyError: raise\nexcept StopIteration: pass\nif lib: {'a': serve}['a']()",
    "while True:\n  try: prepare()\n  except StopIteration: serve()",
    "try:\n  while True: next(PLANS); lib.keep(@)\nexcept StopIteration: pass\nserve()",
    "while FLAGS.running: lib.keep(@); finish()\nserve()", "try: import boot\nexcept StopIteration: pass\nserve()",
]

# In each, the loop of `serve` is the one that goes on.
WRAPPERS = [
    "try: serve()\nexcept Exception: print('stopped')", "try: serve()\nexcept Exception: serve()",
    "with suppress(KeyboardInterrupt): serve()", "while True:\n  try: serve()\n  except Exception: pass",
    "if lib:\n  try: serve()\n  except Exception: pass\nelse: prepare()",
    "if lib:\n  try: serve()\n  finally: print('stopped')\nprepare()",
    "try: serve()\nexcept KeyError: raise\nexcept Exception: sys.exit(1)\nprepare()",
    "try: prepare()\nexcept StopIteration: pass\ntry: serve()\nexcept KeyboardInterrupt: pass",
]
STAGES = """\
import lib, rates, sys, types
from contextlib import suppress
PLANS, HOOKS, FLAGS = iter('a'), [], types.SimpleNamespace(running=True)
def finish(): FLAGS.running = False
def prepare():
  while True: next(PLANS); lib.keep(@)
def serve():
  while True: next(sys.stdin); print(lib.kept, $)
"""

# Each is the body of a thread's function, which takes questions from one queue and answers on another.
WORKERS = [
    "while asked.get(): @", "for _ in iter(asked.get, None): @", "for _ in itertools.count(): asked.get(); @",
    "for _ in range(99): asked.get(); time.sleep(0); @", "for _ in questions(asked): @", "asked.get(); @",
]
STARTS = [
    "threading.Thread(target=lambda: worker.work(ASKED, told))", "threading.Thread(target=relay)", "Runner()",
]
STARTER = """\
import queue, threading, worker
ASKED, TOLD = queue.Queue(), queue.Queue()
def told(answer): print(answer); TOLD.put(1)
def relay(): worker.work(ASKED, told)
class Runner(threading.Thread):
    def run(self): worker.work(ASKED, told)
def probe():
    thread = @
    if threading.active_count() == 1: thread.start()
    ASKED.put(1); TOLD.get()"""


def main_loops():
    for program in PROGRAMS:
        for code in program, f"def main():\n{textwrap.indent(program, '  ')}\nmain()":
            app = "import lib, rates, sys\nfrom contextlib import nullcontext, suppress\n" + code.replace("@", "rates.N")
            yield {"rates.py": RATES, "app.py": app}


def stages():
    def service(program, at_start, in_round):
        app = (STAGES + program).replace("@", at_start).replace("$", in_round)
        boot = {"boot.py": f"import lib, rates\nplans = iter('a')\nwhile True: next(plans); lib.keep({at_start})"}
        return {"rates.py": RATES, "app.py": app} | (boot if "boot" in program else {})

    for program in HANDOVERS + WRAPPERS:
        for code in program, f"def main():\n{textwrap.indent(program, '  ')}\nmain()":
            if program in HANDOVERS:
                yield service(code, "rates.N", "0")
            yield service(code, "0", "rates.N")


def threads():
    for body, start in product(WORKERS, STARTS):
        helpers = "import itertools, time\ndef questions(asked):\n  while True: yield asked.get()"
        yield {
            "worker.py": f"{helpers}\ndef work(asked, told):\n  {body.replace('@', 'told(«1|2»)')}",
            "api.py": STARTER.replace("@", start) + ("" if ":" in body else "; thread.join()"),
        }


check_all(main_loops(), check_advice)
check_all(stages(), check_advice)
check_all(threads(), check_advice)
