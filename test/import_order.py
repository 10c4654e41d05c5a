#!/usr/bin/env python3
"""Tries each order of some imports, and each way to spell a swap. Some of the modules have effects.

A real Python then says which advice is right: a restart just if a fresh start would have them in another order.
"""
from itertools import permutations, product

from live import check_advice, check_all

PROBE = "def probe(): return registry.STEPS, lib.kept"
MODULES = {
    "registry.py": "STEPS = []\ndef add(step): STEPS.append(step)", "plain.py": "import re\nWORD = re.compile('a')",
    "outer.py": "import os, vat, registry\nregistry.add('outer')", "group.py": "import plain, vat",
}
EFFECTS = ["import registry\nregistry.STEPS.append(__name__)", "import registry\nregistry.add(__name__)", "import lib\nlib.keep(__name__)"]

# Each loads the modules at $ and @, in that order.
SWAPS = [
    "import $, @", "from $ import *\nfrom @ import *", "import $ as a\nimport @ as b", "if True:\n  import $\n  import @",
    "try: import $\nexcept ImportError: pass\nimport @", "def load():\n  import $\n  import @\nload()",
    "def a(): import $\ndef b(): import @\na(); b()", "if False: import vat\nimport $\nimport @",
    "import $\nimport @\nimport discount",
]


def service(imports, effect, more={}):
    steps = dict.fromkeys(["discount.py", "vat.py", "steps/discount.py", "steps/vat.py"], effect)
    return MODULES | steps | {"api.py": f"import lib, registry\n{imports}\n{PROBE}"} | more


def swapped(template):
    return template.replace("$", "«discount|vat»").replace("@", "«vat|discount»")


def samples():
    for names in ["discount", "plain", "vat", "os"], ["discount", "outer", "vat"], ["discount", "group", "vat"]:
        for order in permutations(names):
            yield service(f"import «{', '.join(names)}|{', '.join(order)}»", EFFECTS[0])
    for template, effect in product(SWAPS, EFFECTS + ["X = 1"]):
        yield service(swapped(template), effect)
    for effect in EFFECTS[0], "X = 1":
        yield service(swapped("from steps import $, @"), effect)
        yield service("import group", effect, {"group.py": swapped("import $, @")})
        yield service("from steps import *", effect, {"steps/__init__.py": swapped("__all__ = ['$', '@']")})
        yield service("import «|vat, »discount, group", effect)


check_all(samples(), check_advice)
