#!/usr/bin/env python3
"""Combines methods that are taken from an object with places to keep one, and edits a message beside that.

A real Python then says which advice is right: a restart just if reloading the module would start the object again.
"""
from itertools import product

from live import check_all

HELPERS = """\
import collections, functools, itertools
def numbers(): yield from range(99)
def counter(): return itertools.count(1)
class Ids:
    def __init__(self): self.last, self.ids = 0, itertools.count(1)
    def take(self): self.last += 1; return self.last
    def draw(self): return next(self.ids)
    def first(self): return 1
"""
IMPORTS = "import collections, dataclasses, functools, ids, itertools\nfrom ids import Ids, counter, numbers\n"

# Each has an object, and an expression for a method of that at $. Calling it changes the object.
COUNTERS = [
    ("itertools.count(1)", "$.__next__"), ("iter(range(99))", "$.__next__"), ("(n for n in range(99))", "$.__next__"),
    ("numbers()", "$.__next__"), ("counter()", "$.__next__"), ("numbers()", "functools.partial($.send, None)"),
    ("itertools.count(1)", "getattr($, '__next__')"), ("list(range(99))", "$.pop"), ("collections.deque(range(99))", "$.popleft"),
    ("Ids()", "$.take"), ("Ids()", "$.draw"),
]
READERS = [("[1, 2]", "$.__len__"), ("'a'", "$.upper"), ("Ids()", "$.first")]

# Each keeps the method at @, and has an expression that calls it.
HOMES = [
    ("@dataclasses.dataclass\nclass Bill:\n    id: int = dataclasses.field(default_factory=@)", "Bill().id"),
    ("def bill(new_id=@): return new_id()", "bill()"), ("NEXT = {'bill': @}", "NEXT['bill']()"),
    ("class Bill:\n    def __init__(self, new_id=@): self.id = new_id()", "Bill().id"),
    ("class Desk:\n    def __init__(self): self.new_id = @\ndef bill(new_id=Desk().new_id): return new_id()", "bill()"),
    ("Kind = collections.namedtuple('Kind', 'new_id')\nBILL = Kind(@)\ndef bill(new_id=BILL.new_id): return new_id()", "bill()"),
    ("NEXT = [('bill', @)]", "NEXT[0][1]()"), ("def make(): return @\nNEXT = {'bill': make()}", "NEXT['bill']()"),
]

# Whatever is kept in one of these is taken to count, since it's called by a global's name.
CALLED_HOMES = [
    ("new_id = @", "new_id()"), ("bill = lambda new_id=@: new_id()", "bill()"),
    ("class Bill:\n    new_id = staticmethod(@)", "Bill.new_id()"),
    ("class Bill:\n    new_id = @\n    def __init__(self): self.id = self.new_id()", "Bill().id"),
]


def service(home, method, api="", ids=""):
    code, call = home
    code = code.replace("@dataclasses", "%").replace("@", method).replace("%", "@dataclasses")
    api = f"{IMPORTS}{api}\n{code}\ndef probe(): return {call}, «1|2»"
    return {"ids.py": HELPERS + ids, "api.py": api}


def samples():
    for (owner, method), home in [*product(COUNTERS, HOMES + CALLED_HOMES), *product(READERS, HOMES)]:
        yield service(home, method.replace("$", owner))
    for (owner, method), home in product(COUNTERS, HOMES[:3]):
        yield service(home, method.replace("$", "ALL"), api=f"ALL = {owner}")
        yield service(home, "ids.next_id", ids=f"next_id = {method.replace('$', owner)}")
    yield service(HOMES[2], "ids.ALL.take", ids="ALL = Ids()")
    yield service(("def bill(): return @()", "bill()"), "itertools.count(1).__next__")
    lines = "class Lines(Ids):\n    def __init__(self): self.last = 0; self.size = len(list(itertools.starmap(@, [()])))"
    yield service((f"{lines}\nSIZE = int(Lines().size)", "SIZE"), "self.take")
    site = "class Site:\n    def __init__(self): self.pop = 9\nSITE = Site()"
    yield service(("def bill(n=@): return n", "bill()"), "SITE.pop", api=site)


def check(trial):
    if trial.is_like_fresh(["api"]):
        assert trial.reloads == ["api"], "reloading api is enough"
        return "reload"
    assert trial.is_restart and "lost state" in trial.advice, "the reload starts the object again"
    return "patch" if trial.is_patched else "restart"


check_all(samples(), check)
