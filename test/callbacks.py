#!/usr/bin/env python3
"""Combines kinds of callback with the ways that one can get to a library, and edits what it returns.

A real Python then says which advice is right: a restart just if the library would get the old answer.
"""
from itertools import product

from live import check_advice, check_all

JOBS = """\
N = «1|2»
def poll(): return «1|2»
def current(): return N
def show(n): return n
class Job:
    def __call__(self): return «1|2»
def ticks():
    while True: yield «1|2»"""

HELPERS = """\
import asyncio, dataclasses, functools, jobs, lib, types
from shared import APP, TABLE
class Box:
    def __init__(self, item): self.item = item
    def register(self): lib.keep(self.item)
    def fetch(self): return self.item
@dataclasses.dataclass
class Record:
    entry: object
def register(item): lib.keep(item)"""

CALLBACKS = [
    "jobs.poll", "jobs.current", "jobs.Job()", "(lambda: jobs.poll())", "functools.partial(jobs.show, jobs.N)",
    "functools.partial(str, jobs.N)", "functools.partial(jobs.show, 5)",
]
ROUTES = [
    "lib.keep(@)", "register(@)", "lib.keep([@][0])", "lib.keep(Box(@).item)", "Box(@).register()",
    "lib.keep(Box(@).fetch())", "lib.keep(Box([@]).item[0])", "lib.keep(Record(@).entry)",
]


def service(statement, answer="lib.oldest()()"):
    api = f"{HELPERS}\ndef probe():\n    {statement}\n    return {answer}"
    return {"jobs.py": JOBS, "shared.py": "import lib\nAPP = lib.App()\nTABLE = {}", "api.py": api}


def samples():
    for callback, route in product(CALLBACKS, ROUTES):
        yield service(route.replace("@", callback))
    for name, separator in product(["poll", "current"], ":."):
        yield service(f"lib.keep_named('jobs{separator}{name}')")
    for route in ROUTES:
        yield service(route.replace("@", "jobs.ticks()"), "next(lib.oldest())")


def gets():
    """A `get` only keeps its arguments if it isn't a lookup."""
    registrations = [
        "lib.App().get('/', @)", "APP.get('/', handler=@)", "app = APP; app.get('/', @)", "_ = APP.get('/', @)",
        "APP.get('/', @).get('/other', len)", "lib.kept or APP.get('/', @)", "None if lib.kept else APP.get('/', @)",
        "[APP.get(path, @) for path in '/']", "async def add(): await lib.AsyncApp().get('/', @)\n    asyncio.run(add())",
    ]
    for callback in CALLBACKS:
        for registration in registrations:
            yield service(registration.replace("@", callback))
        for lookup in "f = {}.get('/', @)", "f = None or TABLE.get('/', @)", "f, = [TABLE.get(path, @) for path in '/']":
            yield service(lookup.replace("@", callback), "f()")


def plugins():
    """A module that registered a callback as it loaded stays registered, however its import is turned off."""
    imports = [
        "«import sms|»", "«import sms|def later(): import sms»", "if «True|False»: import sms",
        "if flags.ON: import sms", "if flags.ON: from sms import *", "«|if False: »import sms",
        "if flags.ON: import sms as gateway\nelse: import flags as gateway", "for _ in range(flags.ON): import sms",
        "match flags.ON:\n  case True: import sms", "import sms\nif flags.ON: import sms", "import sms\nX = flags.ON",
        "if True: import sms\nX = flags.ON",
    ]
    for code, sms in product(imports, ["import lib\nlib.keep(len)", "X = 1"]):
        api = f"import flags, lib\n{code}\ndef probe(): return lib.kept, «1|2»"
        yield {"flags.py": "ON = «True|False»", "sms.py": sms, "api.py": api}


check_all(samples(), check_advice)
check_all(gets(), check_advice)
check_all(plugins(), check_advice)
