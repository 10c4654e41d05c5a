#!/usr/bin/env python3
"""Has an example for each of README.md's known limits, in its order, and checks that it still happens.

Each gets a reload or a patch, after which a real Python differs from a fresh start. If you mend one,
move its example to the script for its kind, and take it out of README.md.
"""
import sys
import textwrap

from live import ABSENT, MAIN, Trial, in_parallel, versions_of, written

STATE = "\nSEEN = []\ndef see(): SEEN.append(1)"  # A module with this can only be patched.
UNSORTED = "ROWS, TABLE = [2, 1, 3], {}"


def api(top, body, **others):
    """A service whose requests run this body. Unless other modules replace it, cfg.N is the edit."""
    files = {"cfg": "N = «1|2»", "store": "ROWS, TABLE = [], {}", **others}
    files["api"] = f"import cfg, lib, store\n{top}\ndef probe():\n{textwrap.indent(body, '  ')}"
    return {f"{name}.py": text for name, text in files.items()}


def once(code, top="", **others):
    """The first request runs this code, and each one shows what's stored."""
    first = f"if not store.TABLE.get('done'):\n  store.TABLE['done'] = True\n{textwrap.indent(code, '  ')}"
    return api(top, f"{first}\nreturn store.ROWS, store.TABLE", **others)


def edited(top, answer, **others):
    """api.py is edited, so it's reloaded."""
    return api(f"{top}\ndef version(): return «1|2»", f"return {answer}", cfg="", **others)


def with_main(code, sample):
    return sample | {"app.py": code + "\n" + MAIN}


SERVER = """\
import socket, socketserver, threading, api, talk
server = socketserver.ThreadingTCPServer(('127.0.0.1', 0), talk.Handler)
threading.Thread(target=server.serve_forever).start()
api.lib.keep(socket.create_connection(server.server_address).makefile('rwb', 0))"""
CONNECT = """\
import socket, threading, lib, talk
def connect():
  near, far = socket.socketpair()
  threading.Thread(target=lambda: talk.serve(far)).start()
  lib.keep(near.makefile('rwb', 0))"""
ASK = "lib.oldest().write(b'\\n')\nreturn lib.oldest().read(1)"
HANDLER = "import cfg, socketserver\nclass Handler(socketserver.StreamRequestHandler):\n  def handle(self):\n    "

LIMITS = {
    "a setting that's applied once": [
        api("import logging", "if not store.ROWS: store.ROWS.append(0); logging.basicConfig(level=cfg.N)\nreturn logging.root.level"),
        api("", "if not store.ROWS: store.ROWS.append(0); store.LINK.tune(cfg.N)\nreturn store.LINK.query('')",
            store="import lib\nROWS, LINK = [], lib.Link()"),
        once("seed()", "def seed(): «pass|store.ROWS.append('basic')»" + STATE, cfg=""),
        api("", "if not lib.kept: link = lib.Link(); link.tune(cfg.N); lib.keep(link)\nreturn lib.oldest().options"),
    ],
    "a report that a library's object built": [
        once("out = io.StringIO(); out.write(str(cfg.N)); store.ROWS.append(out.getvalue())", "import io"),
    ],
    "rows from a row factory": [
        api("import models, sqlite3",
            "db = sqlite3.connect(':memory:')\ndb.row_factory = lambda cursor, row: models.Member(*row)\n"
            "store.ROWS.append(db.execute('select 1').fetchone())\nreturn vars(store.ROWS[0])",
            cfg="", models="class Member:\n  def __init__(self, n): self.n = n«|; self.quota = 50»"),
        once("lib.keep(fee); store.ROWS.append(lib.fire())", "def fee(): return cfg.N"),
    ],
    "an open connection": [
        with_main(SERVER, api("", ASK, cfg="", talk=HANDLER + "for line in self.rfile: self.wfile.write(b'«1|2»')")),
        with_main(SERVER, api("", ASK, talk=HANDLER + "n = cfg.N\n    while self.rfile.readline(): self.wfile.write(b'%d' % n)")),
        api(CONNECT, f"if not lib.kept: connect()\n{ASK}", cfg="",
            talk="def serve(link):\n  for line in link.makefile(): link.send(b'«1|2»')"),
    ],
    "the environment": [
        with_main("import os\nos.environ['KEY'] = 'secret'\nimport api\ndel os.environ['KEY']",
                  edited("import os\nKEY = os.environ.get('KEY')", "KEY")),
        api("«import reader, setter|import setter, reader»", "return reader.ZONE", cfg="",
            setter="import os\nos.environ['ZONE'] = 'Kathmandu'", reader="import os\nZONE = os.environ.get('ZONE')"),
    ],
    "a module that a request imports": [
        api("", "«pass|import extra»\nstore.TABLE['sita'] = store.TABLE.get('sita', 0) + 1\nreturn store.TABLE",
            cfg="", extra=f"«{ABSENT}|import store\nstore.TABLE['sita'] = 0»"),
        api("ON = «True|False»" + STATE, "if ON: import plugin\nreturn lib.kept", cfg="", plugin="import lib\nlib.keep(1)"),
    ],
    "a module with two names": [
        with_main("import os, sys\nsys.path.append(os.path.dirname(__file__) + '/plans')",
                  api("import plans.rates, rates", "return plans.rates.N, rates.N", cfg="", **{"plans/rates": "N = «1|2»"})),
    ],
    "a stored value that a test chose": [
        once("if cfg.N == 1: store.ROWS.append('light')\nelse: store.ROWS.append('heavy')"),
        once("for n in 1, 2:\n  if n <= cfg.N: store.TABLE['best'] = n"),
        once("if cfg.N == 1: band('light')\nelse: band('heavy')", "def band(name): store.TABLE['band'] = name"),
        once("try:\n  store.TABLE['band'] = 'heavy'; check(); store.TABLE['band'] = 'light'\nexcept ValueError: pass",
             "def check():\n  if cfg.N > 1: raise ValueError"),
    ],
    "a registered handler": [
        api("import jobs", "if not lib.kept: route = lib.App().get('/', jobs.poll)\nreturn lib.oldest()()", cfg="",
            jobs="def poll(): return «1|2»"),
    ],
    "a new secret": [
        edited("import dataclasses, secrets\n@dataclasses.dataclass\nclass Config:\n"
               "  key: str = dataclasses.field(default_factory=secrets.token_hex)\nCONFIG = Config()",
               "lib.keep(str(CONFIG.key)), len(set(lib.kept))"),
    ],
    "hidden state": [
        edited("import enum\nclass Plan(enum.Enum):\n  A = 1\n  def __init__(self, _): self.members = []",
               "Plan.A.members.append(1), Plan.A.members"),
        edited("Book = type('Book', (), {'rows': []})", "Book.rows.append(1), Book.rows"),
        edited("", "probe.__dict__.setdefault('rows', []).append(1), probe.__dict__"),
        edited("import collections\nBook = collections.namedtuple('Book', 'rows', defaults=[[]])",
            "Book().rows.append(1), Book()"),
        edited("import re\nFREE = {'a': re.split(',', '5,4,3,2,1')}", "FREE['a'].pop()"),
        edited("import urllib.parse\nFORM = [urllib.parse.parse_qs('a=1&b=2&c=3&d=4')]", "FORM[0].popitem()"),
        edited("FIRST, *FREE = range(9)\ndef take(pool): return pool.pop()", "take(FREE)"),
        edited("FREE = [1]\ndef grow(): f = FREE; f *= 2", "grow(), len(FREE)"),
        edited("FREE = [1]\ndef grow(): put = FREE.insert; put(0, 1)", "grow(), len(FREE)"),
        edited("TABLE = {'a': []}", "lib.fill(TABLE['a']), len(TABLE['a'])"),
        with_main("import api\napi.start()", edited("driver = None\ndef start():\n  global driver\n  import json as driver", "bool(driver)")),
        edited("import data\nPLANS = dict(data.ROWS)", "PLANS", data="import csv\nROWS = csv.reader(['basic,500'])"),
    ],
    "a stored value that came a roundabout way": [
        once("rows = []; add = rows.append; add(cfg.N); store.ROWS.append(rows)"),
        once("functools.partial(store.ROWS.append, cfg.N)()", "import functools"),
        once("getattr(store.ROWS, 'append')(cfg.N)"),
        once("wards = {1, 2}; wards.difference_update([cfg.N]); store.ROWS.append(wards)"),
        once("jobs = collections.deque('abc'); jobs.rotate(cfg.N); store.ROWS.append(jobs)", "import collections"),
        once("jobs = collections.OrderedDict({1: 0, 2: 0}); jobs.move_to_end(cfg.N); store.ROWS.append(jobs)",
            "import collections"),
        once("try: {}[cfg.N]\nexcept KeyError as error: store.ROWS.append(str(error))"),
        once("sum([cfg.N], store.BOOK)", store="ROWS, TABLE = [], {}\nclass Book:\n  def __add__(self, n): ROWS.append(n)\nBOOK = Book()"),
        once("store.ROWS.append(LATER.func())", "import functools\ndef fee(): return cfg.N\nLATER = functools.partial(fee)"),
        once("lib.oldest() << cfg.N", store="import lib\nROWS, TABLE = [], {}\nclass Book:\n  def __lshift__(self, n): ROWS.append(n)\nlib.keep(Book())"),
    ],
    "a kept list's order": [
        once("if cfg.N == 1: store.ROWS.sort()", store=UNSORTED),
        once("lib.oldest().sort(reverse=cfg.N == 1)", store=f"import lib\n{UNSORTED}\nlib.keep(ROWS)"),
        once("sort = store.ROWS.sort; sort(reverse=cfg.N == 1)", store=UNSORTED),
        once("bisect.insort(a=store.ROWS, x=2, key=lambda n: n * (3 - 2 * cfg.N))", "import bisect",
            store="ROWS, TABLE = [1], {}"),
    ],
    "other stored fields": [
        once("form = urllib.parse.parse_qs('a=1'); «pass|form['quota'] = 50»; store.ROWS.append(form)",
            "import urllib.parse", cfg=""),
    ],
    "a loop of start-up": [
        api("def step(): lib.keep(cfg.N)", "return lib.kept") | {"app.py": (
            "import sys, api, lib\ndef serve():\n  for line in sys.stdin: print(api.probe())\nplans = iter('a')\n"
            "try:\n  while True: next(plans); api.step()\nexcept StopIteration: pass\nlib.retry(serve)")},
    ],
    "a loop that's called through a table": [
        api(CONNECT.replace("lambda: talk.serve(far)", "talk.run, args=[far]"), f"if not lib.kept: connect()\n{ASK}", talk=(
            "import cfg\ndef answer(link, n):\n  while link.recv(1): link.send(b'%d' % n)\n"
            "JOBS = {'a': answer}\ndef run(link): JOBS['a'](link, cfg.N)")),
    ],
    "the order of effects": [
        api("if cfg.N == 1: import b\nimport a, b", "return lib.kept", a="import lib\nlib.keep('a')",
            b="import lib\nlib.keep('b')"),
        api("«import json, csv|import csv, json»",
            "return [name for name in lib.loaded() if name in ('csv', 'json')]", cfg=""),
    ],
    "a package's own names, or a cycle": [
        api("import p", "return «p.fee()|p.fee.fee()»", cfg="",
            **{"p/__init__": "«from .fee import fee|from . import fee»", "p/fee": "def fee(): return 2"}),
        api("import p", "return p.N", cfg="", **{"p/__init__": "from .fee import RATE\ndel fee\nN = «1|2»",
            "p/fee": "RATE = 1"}),
        api("import b\nX = 1", "return b.X, b.N", cfg="", b="try: from api import X\nexcept ImportError: X = 0\nN = «1|2»"),
    ],
    "leftover names": [
        edited("def half(): return round(1.7)\nN = half()\ndef round(n): return 0", "N"),
        api("import notes", "return notes.__doc__", cfg="", notes="«'Old.'|»\nN = 1"),
        api("import notes", "return notes.__annotations__", cfg="", notes="N: int = 1\n«M: int = 1|M = 1»"),
    ],
    "the main program's copies": [
        api("", "return «1|2»", cfg="") | {
            "app.py": "import sys, api\nfor line in sys.stdin:\n  if line == 'a': from api import probe\n  print(probe())"},
        api("import app", "return app.N") | {
            "app.py": "import sys, cfg\nif __name__ == '__main__':\n  import api\n  for line in sys.stdin: print(api.probe())\nelse: N = cfg.N"},
    ],
    "a function as a key": [
        api("import jobs", "store.JOBS |= {jobs.poll}\nreturn len(store.JOBS), jobs.N", cfg="", store="JOBS = set()",
            jobs="def poll(): pass\nN = «1|2»"),
        api("import jobs", "return store.number(jobs.poll), jobs.N", cfg="", jobs="def poll(): pass\nN = «1|2»",
            store="import functools, itertools\nIDS = itertools.count()\n@functools.cache\ndef number(job): return next(IDS)"),
    ],
    "what a patch leaves": [
        api("TYPE_CHECKING = «False|True»\ndef f(): return 1\nif TYPE_CHECKING:\n  def f(): return 2" + STATE, "return f()", cfg=""),
        once("store.ROWS.append(str(plans.Gold.make()))", "import plans", cfg="", plans=(
            "class Plan:\n  @classmethod\n  def make(cls): return cls()\nclass Gold(Plan):\n  def __str__(self): return '«1|2»'" + STATE)),
        api("def fee(): return «1|2»\ndef make():\n  class Bill: n = fee()\n  return Bill" + STATE,
            "lib.keep(make())\nreturn lib.oldest().n", cfg=""),
        api("def fee(): return «1|2»\ndef make():\n  n = fee()\n  yield from [n] * 9" + STATE,
            "lib.keep(make())\nreturn next(lib.oldest())", cfg=""),
        api("import typing\nX: typing.Annotated[int, cfg.N] = 3", "return __annotations__", cfg="N = «1|2»" + STATE),
    ],
}


def still_happens(sample):
    with written(*versions_of(sample)) as root:
        trial = Trial(root, sample)
        if trial.is_restart and not trial.is_patched:
            return False
        return not trial.is_like_fresh(trial.reloads or trial.patches_and_reloads)


examples = [(limit, sample) for limit, samples in LIMITS.items() for sample in samples]
outcomes = in_parallel(still_happens, [sample for _, sample in examples])
for (limit, sample), happens in zip(examples, outcomes):
    if not happens:
        print(f"This example of {limit} now gets safe advice:", *sample.values(), sep="\n", file=sys.stderr)
print(f"{sum(outcomes)} of {len(outcomes)} examples still get unsafe advice")
sys.exit(not all(outcomes))
