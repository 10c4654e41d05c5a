#!/usr/bin/env python3
"""Combines ways to choose a function or a class at run time with ways to give a library a handler class.

A real Python then says which advice is right: a restart just if something old would stay in use.
"""
from itertools import product

from live import check_advice, check_all

TARIFFS = "VAT = «13|15»"
WEB = """\
import functools, lib, routes
class Handler(lib.Handler):
    def __init__(self, label=None): self.label = label
    def respond(self): return lib.send(routes.dispatch('bill'))
class Server(lib.Server):
    daemon_threads = True
def serve(handler): return lib.Server(handler)
"""
SERVERS = [
    "lib.Server(Handler)", "lib.Server(handler=Handler)", "Server(Handler)", "serve(Handler)",
    "lib.Server(functools.partial(Handler, 'a'))", "lib.Server({'/': Handler}['/'])",
]

# Each has some definitions, and an expression that calls `bill` if `path` is 'bill'.
TABLES = [
    ("ROUTES = {'bill': bill}", "ROUTES[path]()"), ("ROUTES = {'bill': bill}", "ROUTES.get(path, bill)()"),
    ("ROUTES = [('bill', bill)]", "next(view() for name, view in ROUTES if name == path)"),
    ("ROUTES = {}\ndef route(path):\n  def register(f):\n    ROUTES[path] = f\n    return f\n  return register\n"
     "@route('bill')\ndef view(): return bill()", "ROUTES[path]()"),
    ("ROUTES = {'bill': lambda: RATES['a'](tariffs.VAT)}\nRATES = {'a': lambda vat: vat}", "ROUTES[path]()"),
    ("class Router:\n  def __init__(self, table): self.table = table\n  def run(self, path): return self.table[path]()\n"
     "ROUTER = Router({'bill': bill})", "ROUTER.run(path)"),
    ("class Views:\n  def on_bill(self): return bill()", "getattr(Views(), 'on_' + path)()"),
]

# Each is a function's body that calls what TABLE has under 'a', and returns the result.
DETOURS = [
    "return TABLE['a']()", "f = TABLE.get('a'); return f()", "find = TABLE.get; return find('a')()",
    "return list(TABLE.values())[0]()", "return dict(TABLE)['a']()", "return apply(TABLE['a'])", "return pick()()",
    "return functools.partial(TABLE['a'])()", "f = functools.partial(TABLE['a']).func; return f()",
    "return Box(TABLE['a']).item()", "f = getattr(Box(TABLE['a']), 'it' + 'em'); return f()",
    "return random.choice([TABLE['a']])()", "return TABLE.__getitem__('a')()", "return {'b': pick}['b']()()",
    "return {'b': apply}['b'](TABLE['a'])", "rows = []; put(rows, TABLE['a']); return rows[0]()",
    "f = TABLE['a']; return (lambda: f())()", "return next(each())()", "return next(itertools.starmap(TABLE['a'], [()]))",
    "try: raise KeyError(TABLE['a'])\nexcept KeyError as error: return error.args[0]()",
    "rows = []; grow(rows, (TABLE['a'],)); return rows[0]()",
    "return collections.ChainMap().get('', default=TABLE['a'])()",
]
HELPERS = """\
import collections, functools, itertools, lib, plans, random, store
from plans import TABLE
class Box:
    def __init__(self, item): self.item = item
def apply(f): return f()
def pick(): return TABLE['a']
def put(rows, item): rows.append(item)
def each(): yield TABLE['a']
def grow(rows, more): rows += more
def finish(): return TABLE['a']; yield
"""


def served(server, table, more="", probe="server.request()"):
    definitions, call = table
    routes = f"import tariffs\ndef bill(): return tariffs.VAT\n{definitions}\ndef dispatch(path): return {call}"
    return {
        "tariffs.py": TARIFFS, "routes.py": routes, "web.py": WEB + f"server = {server}", "store.py": "ROWS = []",
        "api.py": f"import lib, store\nfrom web import server\n{more}\ndef probe(): return {probe}",
    }


def replies():
    for server, table in product(SERVERS, TABLES):
        yield served(server, table)
    for table in TABLES:
        yield served(SERVERS[0], table, "import routes", "store.ROWS.append(routes.dispatch('bill')), store.ROWS[0]")


def neighbors():
    """The reply isn't an object that some callback makes, if the table's entries are all known."""
    others = [
        "import collections\nclass Member: pass\nMEMBERS = collections.defaultdict(Member)",
        "class Member: pass\ndef start(): lib.keep(lambda: Member())",
        "import web\ndef start(): lib.Server(lambda: web.Handler('a'))",
    ]
    for table, other in product(TABLES[:5], others):
        yield served(SERVERS[0], table, other)


def filled_tables():
    """An entry may get into a table from anywhere."""
    fillers = [
        "TABLE['a'] = fee", "TABLE.update(a=fee)", "give(TABLE, fee)", "{'b': give}['b'](TABLE, fee)",
        "lib.keep(fee); TABLE['a'] = lib.oldest()", "operator.setitem(TABLE, 'a', fee)", "Box(TABLE).item['a'] = fee",
        "table = TABLE; update = table.update; update(a=fee)", "TABLE['a'] = Box(fee).item",
        "lib.keep(TABLE); lib.oldest()['a'] = fee", "table = TABLE; more = {'a': fee}; table |= more",
        "TABLE['a'] = lib.wrap(fee)", "plans.TABLE = {'a': fee}", "lib.retry(lambda f=fee: give(TABLE, f))",
        "plans.TABLE = TABLE.copy(); lib.keep(plans.TABLE); lib.oldest()['a'] = fee",
        "lib.keep(fee); TABLE['a'] = lib.App().find('/')",
    ]
    for filler in fillers:
        definitions = "import operator, tariffs\ndef fee(): return tariffs.VAT\ndef give(table, f): table['a'] = f"
        probe = f"def probe(): {filler}; store.ROWS.append(plans.TABLE['a']()); return store.ROWS[0]"
        yield {
            "tariffs.py": TARIFFS, "plans.py": "TABLE = {'a': lambda: 0}", "store.py": "ROWS = []",
            "api.py": f"{HELPERS}{definitions}\n{probe}",
        }


def second_tables():
    """The reply isn't what another table makes, and what that makes is only stale if its own code is."""
    uses = ["plans.KINDS['a']().n", "lib.keep(plans.KINDS['a']()), lib.oldest().n"]
    uses.append("store.ROWS.append(plans.KINDS['a']()), store.ROWS[0].n")
    for use, maker, n in product(uses, ["Plan", "lambda: Plan()"], ["1", "«1|2»"]):
        plans = f"class Plan:\n  n = {n}\nKINDS = {{'a': {maker}}}"
        yield served(SERVERS[0], TABLES[0], "import plans", f"server.request(), {use}") | {"plans.py": plans}


def detours():
    """However the service gets a function or a class from a table, what it keeps of the result is stale."""
    entries = [
        ("lambda: tariffs.VAT", "store.ROWS.append(call()), store.ROWS[0]"),
        ("lambda: tariffs.Plan()", "lib.keep(call()), lib.oldest().n"),
    ]
    for detour, (entry, answer) in product(DETOURS, entries):
        body = detour.replace("\n", "\n  ")
        yield {
            "tariffs.py": f"{TARIFFS}\nclass Plan: n = VAT", "plans.py": f"import tariffs\nTABLE = {{'a': {entry}}}",
            "store.py": "ROWS = []", "api.py": f"{HELPERS}def call():\n  {body}\ndef probe(): return {answer}",
        }


def hidden_callers():
    """The same goes if it's other code that gets the function, and keeps its result."""
    for code in "list(relay())", "g = note; functools.partial(g, TABLE['a'])()":
        relay = "def note(f): store.ROWS.append(f())\ndef relay(): note((yield from finish()))"
        yield {
            "tariffs.py": TARIFFS, "plans.py": "import tariffs\nTABLE = {'a': lambda: tariffs.VAT}", "store.py": "ROWS = []",
            "api.py": f"{HELPERS}{relay}\ndef probe(): {code}; return store.ROWS[0]",
        }


def returned_classes():
    """A class that a library hands back may store what it's called with."""
    api = "import lib, store, tariffs\nclass Row:\n  def __init__(self, n): store.ROWS.append(n)\nlib.keep(Row)\n"
    probe = "def probe(): lib.oldest()(tariffs.VAT); return store.ROWS[0]"
    yield {"tariffs.py": TARIFFS, "store.py": "ROWS = []", "api.py": api + probe}


kinds = replies, neighbors, filled_tables, second_tables, detours, hidden_callers, returned_classes
check_all([sample for kind in kinds for sample in kind()], check_advice)
