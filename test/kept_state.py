#!/usr/bin/env python3
"""Combines places where a module can hide a list with ways to use one, and edits a constant there.

A real Python then says which advice is right: a restart if reloading the module loses what's in the
list, and otherwise that reload.
"""
from itertools import product

from live import check_all

# The patterns are in a module of their own, which isn't edited.
PATTERNS = """\
class Single:
    one = None
    def __new__(cls):
        if cls.one is None:
            cls.one = super().__new__(cls)
            cls.one.items = []
        return cls.one
class Meta(type):
    made = {}
    def __call__(cls):
        if cls not in cls.made: cls.made[cls] = super().__call__()
        return cls.made[cls]
class Keeper(type):
    def __call__(cls):
        if 'kept' not in vars(cls): cls.kept = type.__call__(cls)
        return cls.kept
class Kept(metaclass=Keeper): pass
def remember(owner):
    if not hasattr(owner, 'saved'): owner.saved = []
    return owner.saved
def with_list(f):
    items = []
    return lambda: items
"""
INIT = "\n    def __init__(self): self.items = []"

# Each has the module's code, and an expression for the list. These make theirs on first use.
LAZY = [
    ("class S(patterns.Single): pass", "S().items"),
    (f"class S(metaclass=patterns.Meta):{INIT}", "S().items"),
    (f"class S(patterns.Kept):{INIT}", "S().items"),
    ("class S:\n    def __new__(cls):\n        if not hasattr(cls, 'one'):\n"
     "            setattr(cls, 'one', object.__new__(cls))\n            cls.one.items = []\n"
     "        return cls.one", "S().items"),
    ("class S:\n    def __new__(cls): return patterns.remember(cls)", "S()"),
    ("class S:\n    @classmethod\n    def get(cls): return patterns.remember(cls)", "S().get()"),
    ("class S:\n    @classmethod\n    def find(cls): return patterns.remember(cls)\nfind = S.find", "find()"),
    ("def find(): return patterns.remember(find)", "find()"),
]
EAGER = [
    ("class S:\n    items = []", "S().items"),
    (f"class Box:{INIT}\nclass S:\n    box = Box()", "S().box.items"),
    ("class S:\n    table = {'a': []}", "S().table['a']"),
    ("ALL = []\nclass S:\n    def __init__(self): self.items = ALL", "S().items"),
    ("class S:\n    def __init__(self, items=[]): self.items = items", "S().items"),
    ("def find(items=[]): return items", "find()"),
    (f"class S:{INIT}\ndef find(one=S()): return one", "find().items"),
    ("@patterns.with_list\ndef find(): pass", "find()"),
    ("FINDERS = (patterns.with_list(None),)", "FINDERS[0]()"),
]
CHANGES = ["@.append(1)", "items = @; items += [1]", "@[:0] = [1]", "put(1, @)", "heapq.heappush(@, 1)"]
DETOURS = [
    "operator.iadd(@, [1])", "list.append(@, 1)",
    "try: raise ValueError(@)\n    except ValueError as error: error.args[0].append(1)",
    "try: raise Full(@)\n    except Full as error: error.args[0].append(1)",
    "try: raise Late(@)\n    except Late as error: error.queue.append(1)",
]
UPDATES = ["items = @; items += (1,)", "items = @; more = [1]; items += more"]
READS = ["pass", "list(@).append(1)", "items = tuple(@); items += (1,)"]

# A function may copy its default before it changes it. Each is the body of one with `items=[]`.
COPYING = [
    "items = list(items); items.append(1)",
    "items = items[:]; items.append(1)",
    "items: list = items.copy(); items.append(1)",
    "items = items + [1]; items.append(1)",
    "items = list(items); (lambda: items.append(1))()",
    "items.append(1); items = list(items)",
    "same = items; items = list(items); same.append(1)",
    "items = items; items.append(1)",
    "items = list(items) if len(items) > 9 else items; items.append(1)",
    "items = items.append(1) or list(items)",
    "items: list; items.append(1)",
    "grow = lambda: items.append(1); grow(); items = list(items)",
    "if len(items) > 9: items = list(items)\n        items.append(1)",
    "for _ in []: items = list(items)\n        items.append(1)",
]

# Menu's list has the name of a field that each Cart changes.
NAMESAKES = """\
class Menu:
    items, table = [], {'a': []}
    def __init__(self): self.log = []
class Lunch(Menu): pass
class Cart:
    def __init__(self): self.items, self.table = [], {'a': []}
    def fill(self): self.items.append(1); self.table['a'].append(1)
class Shop:
    def __init__(self): self.menu, self.cart = Menu(), Cart()
def shown():
    menu = Menu()
    menu.log.append(1)
    Cart().fill()
    return menu.items + menu.table['a']"""
OWNERS = [
    "store.Menu()", "store.Lunch()", "store.Shop().menu", "{'a': store.Menu}['a']()", "type(store.Menu())",
    "random.choice([store.Menu()])", "copy.copy(store.Menu())", "store.Cart()", "store.Shop().cart", "[store.Cart()][0]",
]
FIELD_USES = ["@.items.append(1)", "owner = @; owner.table['a'].append(1)", "store.Cart.fill(@)"]

# Reading an iterator uses it up. Those in the second row don't keep theirs.
NUMBERS = "def numbers(): yield from range(99)\nclass Numbers:\n    def __iter__(self): return iter(range(99))"
SEQUENCES = [
    "iter(range(99))", "(n for n in range(99))", "map(str, range(99))", "itertools.count()", "numbers()",
    "list(numbers())", "tuple(n for n in range(99))", "dict(zip('ab', itertools.count()))", "Numbers()",
]
SEQUENCE_HOMES = [("IDS = @", "IDS"), ("POOLS = {'a': @}", "POOLS['a']"), ("class S:\n    ids = @", "S().ids")]


def sample(home, use):
    code, items = home
    return {
        "patterns.py": PATTERNS,
        "store.py": f"import patterns\nTIMEOUT = «30|60»\n{code}",
        "api.py": f"""\
import copy, heapq, operator, random, store
class Full(Exception): pass
class Late(Exception):
    def __init__(self, queue): self.queue = queue
def put(item, table): table.insert(0, item)
def probe():
    {use.replace('@', f'store.{items}')}
    return len(store.{items})""",
    }


def copied_defaults():
    for body in COPYING:
        body = f"\n        {body}\n        return tuple(items)"
        yield sample((f"def grown(items=[]):{body}", "grown()"), "pass")
        yield sample((f"class S:\n    def grown(self, items=[]):{body}", "S().grown()"), "pass")


def namesakes():
    for owner, use in product(OWNERS, FIELD_USES):
        yield sample((NAMESAKES, "shown()"), use.replace("@", owner))


def sequences():
    for sequence, (code, place) in product(SEQUENCES, SEQUENCE_HOMES):
        yield {
            "store.py": f"import itertools\nTIMEOUT = «30|60»\n{NUMBERS}\n{code.replace('@', sequence)}",
            "api.py": f"import store\ndef probe():\n    for n in store.{place}: return n",
        }


def lookups():
    """A lookup adds to a defaultdict, which matters unless the entry would be made the same again."""
    for factory in "int", "list", "lambda: 5", "lambda: TIMEOUT > 0", "lambda: len(IDS)", "number", "lambda: number()":
        yield {
            "store.py": "import collections\nTIMEOUT = «30|60»\ndef number(): return len(IDS)\n"
                        f"IDS = collections.defaultdict({factory})",
            "api.py": "import store\nnames = iter('abcd')\ndef probe(): return store.IDS[next(names)]",
        }


def check(trial):
    if trial.is_like_fresh(["store"]):
        assert trial.reloads == ["store"], "reloading store is enough"
        return "reload"
    assert trial.is_restart, "the reload empties the list"
    return "restart"


uses = [*product(LAZY, CHANGES + UPDATES), *product(EAGER, CHANGES + UPDATES + READS)]
check_all([sample(*each) for each in uses], check)
homes = [("ALL = []", "ALL"), ("ALL = {'a': []}", "ALL['a']"), *EAGER]
check_all([*(sample(*each) for each in product(homes, DETOURS)), *lookups()], check)
check_all(copied_defaults(), check)
check_all(namesakes(), check)
check_all(sequences(), check)
