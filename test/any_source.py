#!/usr/bin/env python3
"""Checks that source which compiles gets advice, whatever is nested in whatever.

It puts each kind of statement in each kind of block, and each kind of expression in each place for
one. Then it draws modules that nest them at random. The command line may give other seeds for those.
"""
import random
import re
import sys
import textwrap
import warnings
from itertools import product

from live import advice_for, in_parallel

# $ stands for a block, and @ for an expression.
BLOCKS = [
    "while True:\n$", "for line in sys.stdin:\n$", "while running:\n$\nelse:\n$", "while 1:\n  pass\nelse:\n$", "while @:\n$",
    "for a, *b in @:\n$\nelse:\n$", "async for a in @:\n$", "if @:\n$\nelif @:\n$", "if a is None:\n$\nelse:\n$",
    "if TYPE_CHECKING:\n$", "if __name__ == '__main__':\n$", "with @ as a, @:\n$", "with suppress(@):\n$", "async with @ as a.b:\n$",
    "try:\n$\nexcept @ as a:\n$\nelse:\n$", "try:\n$\nfinally:\n$", "try:\n  pass\nexcept* A:\n$",
    "match @:\n case [a, *b] if @:\n$\n case {'k': A(c=1), **b} | {**b}:\n$", "def f(a, /, b=@, *c: @, d: @ = 1, **e) -> @:\n$",
    "async def g(self):\n$", "def __init__(self, a):\n$", "%@\ndef f(a: @):\n$", "%functools.cache\ndef g():\n$",
    "%classmethod\ndef h(cls):\n$", "%property\ndef a(self):\n$", "class A(@, metaclass=@):\n$", "%@\nclass B:\n$",
]
STATEMENTS = [
    "@", "a = @", "a = b = lib.connect(@)", "a, (b, *c) = @, @", "a: @ = @", "a: @", "a.b: @", "a[@] = @", "self.a = @", "a += @",
    "a.b |= @", "del a, b[@]", "return @", "raise @ from @", "raise", "assert @, @", "break", "continue", "global a", "nonlocal a",
    "import a.b", "import edited as a", "from edited import N as b", "from edited import *", "from . import a", "__all__ = @",
]
EXPRESSIONS = [
    "a", "self", "'edited.N'", "None", "edited.N", "edited.fee(@)", "lib.connect(@).b", "f(*@, key=@, **@)", "(@)(@)", "(@).a", "(@)[@:@]",
    "list[@]", "(lambda a=@, *, b=@: @)", "(a := @)", "[@ for a in @ if @]", "{a: @ for a, b in @ for c in a}", "(@ async for a in b)",
    "(@ if @ else @)", "(@ or not @)", "(@ + @ in @)", "[@, *@]", "{'k': @, **@}", "f'{a!r:{b}}'", "(yield @)", "(yield from @)",
    "(await @)", "type(self)(@)", "super().h(@)", "getattr(@, 'a')", "setattr(@, @, @)", "a.setdefault(@, @)", "a.sort(key=@)",
    "bisect.insort(*@)", "functools.partial(@, @)", "functools.cache(@)", "map(@, @)", "vars(@)", "(@).__next__", "(@).__call__()",
    "collections.namedtuple(@, @)", "types.SimpleNamespace(a=@, **@)", "server.serve_forever()",
]
IMPORTS = "import bisect, collections, edited, functools, lib, sys, types\n"
FUTURES = ["", "", "from __future__ import annotations\n"]

# These are the blocks that other code is treated differently in.
SURROUNDINGS = ["$", "while True:\n$", "async def g(self):\n$", "def f():\n while True:\n$", "class A:\n def h(self):\n$"]


def fill(template, block=lambda: "pass", expression=lambda: "a"):
    def part(found):
        return textwrap.indent(block(), "  ") if found[0] == "$" else expression()

    return block() if template == "$" else re.sub(r"[$@]", part, template)


def pairs():
    nested = [fill(outer, lambda: fill(inner)) for outer, inner in product(BLOCKS, BLOCKS + STATEMENTS)]
    places = BLOCKS + STATEMENTS
    nested += [fill(place, expression=lambda: fill(inner)) for place, inner in product(places, EXPRESSIONS)]
    return [fill(SURROUNDINGS[at % len(SURROUNDINGS)], lambda: code) for at, code in enumerate(nested)] + [
        fill(outer, lambda: fill(code)) for outer, code in product(SURROUNDINGS, places + EXPRESSIONS)
    ]


def drawn(seed):
    rng = random.Random(seed)

    def expression(depth):
        return fill(rng.choice(EXPRESSIONS[:None if depth else 5]), expression=lambda: expression(rng.randrange(depth)))

    def statement(depth):
        template = rng.choice(BLOCKS if rng.random() < depth / 3 else STATEMENTS)
        return fill(template, lambda: block(depth - 1), lambda: expression(rng.randrange(3)))

    def block(depth):
        return "\n".join(statement(depth) for _ in range(rng.randint(1, 2)))

    while not compiles(code := rng.choice(FUTURES) + block(rng.randint(1, 3))):
        pass
    return code


def source_of(code):
    return code.replace("%", "@") + "\n" + IMPORTS


def compiles(code):
    try:
        return compile(source_of(code), "", "exec")
    except SyntaxError:
        return False


def trouble(codes):
    """Why a service with these modules gets no advice, if it doesn't. Its edit is compared for a patch too."""
    files = {f"m{n}.py": source_of(code) for n, code in enumerate(codes)}
    files["app.py"] = "".join(f"import m{n}\n" for n in range(len(codes)))
    edited = "N = {0}\ndef fee(a): return {0}\nopen('log')\n"
    try:
        advice_for(files | {"edited.py": edited.format(1)}, files | {"edited.py": edited.format(2)}, "--patch")
    except AssertionError as error:
        return str(error)


def check(codes):
    """Returns whether they get advice. If not, it prints as few of them as it can."""
    if not (why := trouble(codes)):
        return True
    if len(codes) == 1 or check(codes[:len(codes) // 2]) and check(codes[len(codes) // 2:]):
        print("".join(map(source_of, codes)) + why, file=sys.stderr)
    return False


warnings.simplefilter("ignore")
seeds = range(*map(int, sys.argv[1:] or [400]))
codes = ([] if sys.argv[1:] else list(filter(compiles, pairs()))) + list(map(drawn, seeds))
results = in_parallel(check, (codes[at:at + 50] for at in range(0, len(codes), 50)))
print(f"{results.count(True)} of {len(results)} services, with {len(codes)} modules in all, got advice")
sys.exit(not all(results))
