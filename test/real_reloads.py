#!/usr/bin/env python3
"""Checks the advice against Python itself, on generated services and edits.

Whenever $PROGRAM says that no restart is needed, this runs the old service, swaps its files and
makes the reloads. It must then answer exactly as the new service does when it's started afresh.
So it must after the patches and reloads that `--patch` advises in place of a restart.

Usage: real_reloads.py [FIRST_SEED COUNT]
"""
import random
import sys

from live import PATCHER, check_all, check_reloads, check_restarts

# Each kind of global has a weight, its code, and an expression that gets a number from it. In them,
# @ is its name, # is a number that an edit may change, and $ is a number from an earlier global.
# <kind> is an earlier global of that kind.
KINDS = {
    "constant": (6, "@ = # + $", "@"),
    "function": (8, "def @():\n    return # + $", "@()"),
    "default": (2, "def @(x=$):\n    return # + x", "@()"),
    "default_function": (2, "def @(f=<function>):\n    return # + f()", "@()"),
    "alias": (2, "@ = <function>", "@()"),
    "table": (2, "@ = {'k': #, 'j': $}", "(@['k'] + @['j'])"),
    "built": (1, "@ = []\nfor _n in range(2):\n    @.append(# + $)", "sum(@)"),
    "dispatch": (2, "@ = {'k': <function>}", "@['k']()"),
    "mapped": (1, "@ = tuple(map(lambda n: n + $, [#]))", "@[0]"),
    "class": (4, "class @:\n    base = #\n    def __init__(self):\n        self.x = #\n"
                 "    def get(self):\n        return self.base + self.x + # + $", "@().get()"),
    "subclass": (2, "class @(<class>):\n    def get(self):\n        return super().get() + #", "@().get()"),
    "property": (1, "class @:\n    @@property\n    def p(self):\n        return # + $", "@().p"),
    "instance": (2, "@ = <class>()", "@.get()"),
    "method": (1, "@ = <class>().get", "@()"),
    "is_instance": (1, "def @():\n    return # + isinstance(<instance>, (<class>, <class>))", "@()"),
    "error": (1, "class @(Exception):\n    code = #", "@.code"),
    "catcher": (1, "def @():\n    try:\n        raise <error>()\n    except <error>:\n        return #\n"
                   "    except Exception:\n        return 0", "@()"),
    "decorator": (1, "def @(f):\n    def wrapper():\n        return f() + # + $\n    return wrapper", "@(int)()"),
    "decorated": (2, "@@<decorator>\ndef @():\n    return #", "@()"),
    "closure": (1, "def make_@(n):\n    return lambda: n + #\n@ = make_@($)", "@()"),
    "shadowed": (1, "@_n = # + $\nclass @:\n    @_n = @_n + 1", "@.@_n"),
    "list": (1, "@ = []", "sum(@)"),
    "recorder": (1, "def @():\n    <list>.append(# + $)\n    return 0", "@()"),
    "counter": (0.5, "@_n = #\ndef @():\n    global @_n\n    @_n += 1\n    return @_n", "@()"),
    "lazy": (0.5, "@_v = None\ndef @():\n    global @_v\n    if @_v is None:\n        @_v = <class>()\n"
                  "    return @_v.get()", "@()"),
    "cached": (0.5, "@@functools.cache\ndef @():\n    return # + $", "@()"),
    "box": (1, "class Box_@:\n    def __init__(self):\n        self.items = []\n    def keep(self, item):\n"
               "        self.items.append(item)\n@ = Box_@()", "sum(f() for f in @.items[:1])"),
    "keeper": (1, "def @():\n    <box>.keep(<leaf>)\n    return #", "@()"),
    "leaf": (2, "def @():\n    return #", "@()"),
    "subscriber": (1, "def @():\n    lib.subscribe(<leaf>)\n    return #", "@()"),
    "object_subscriber": (0.5, "def @():\n    lib.subscribe(<class>().get)\n    return #", "@()"),
    "lambda_subscriber": (0.5, "def @():\n    n = $\n    lib.subscribe(lambda: n + #)\n    return 0", "@()"),
    "at_load": (0.3, "lib.subscribe(<leaf>)\n@ = #", "@"),
}
MODULES = ["a", "p.b", "p", "c", "d"]  # Each only imports those before it.
RESTARTING_SEEDS = {
    2, 3, 4, 5, 6, 8, 9, 10, 12, 13, 14, 15, 16, 17, 19, 20, 23, 24, 25, 30, 32, 36, 37, 40, 41, 47, 50, 53, 54,
    55, 57, 59, 60, 62, 64, 65, 67, 68, 70, 72, 77, 78, 80, 82, 84, 85, 87, 89, 91, 92, 94, 95, 98, 99, 102, 104,
    107, 109, 110, 111, 112, 114, 115, 116, 119,
}

# It has its own commands for patches and reloads, as a real service would. They mustn't cause a restart.
MAIN = """\
import importlib, sys, lib, patcher
import a, p.b, c, d
{imports}
def main():
    held = {held}
    for line in sys.stdin:
        if ":" in line:
            patcher.patch(line.strip())
        elif line.startswith("reload "):
            importlib.reload(sys.modules[line.split()[1]])
        elif line in {answered!r}:
            print(held, a.probe(), p.b.probe(), p.probe(), c.probe(), d.probe(), lib.fire())
main()
"""


class Global:
    def __init__(self, rng, module, earlier):
        available = {each.kind for each in earlier}
        kinds = [kind for kind, (_, code, _) in KINDS.items() if all(need in available for need in needs(code))]
        self.kind = rng.choices(kinds, [KINDS[kind][0] for kind in kinds])[0]
        self.module, self.name, self.earlier = module, f"g{len(earlier)}", list(earlier)
        self.seed, self.numbers = rng.random(), [rng.randrange(1000) for _ in range(3)]

    def number(self, spelling):
        return KINDS[self.kind][2].replace("@_n", f"{self.name}_n").replace("@", spelling)

    def code(self, imports):
        rng = random.Random(self.seed)
        code = KINDS[self.kind][1].replace("@@", "\0").replace("@", self.name).replace("\0", "@")
        for number in self.numbers:
            code = code.replace("#", str(number), 1)
        for kind in needs(code):
            other = rng.choice([each for each in self.earlier if each.kind == kind])
            code = code.replace(f"<{kind}>", spell(rng, other, self.module, imports), 1)
        return code.replace("$", some_number(rng, self.earlier, self.module, imports))


def needs(code):
    return [part.partition(">")[0] for part in code.split("<")[1:]]


def spell(rng, other, module, imports):
    if other.module == module:
        return other.name
    style = rng.choices(["attribute", "from", "star"], [6, 3, 0.3])[0]
    if style == "attribute":
        imports.add(f"import {other.module} as module_{other.module[-1]}")
        return f"module_{other.module[-1]}.{other.name}"
    imports.add(f"from {other.module} import {other.name if style == 'from' else '*'}")
    return other.name


def some_number(rng, earlier, module, imports):
    if not earlier or rng.random() < 0.3:
        return "0"
    other = rng.choice(earlier)
    return other.number(spell(rng, other, module, imports))


def modules_of(globals_):
    files = {}
    for module in MODULES:
        own, imports = [each for each in globals_ if each.module == module], set()
        code = [each.code(imports) for each in own]
        probe = f"def probe():\n    return [{', '.join(each.number(each.name) for each in own)}]"
        path = "p/__init__" if module == "p" else module.replace(".", "/")
        files[f"{path}.py"] = "\n".join(["import functools, lib", *sorted(imports), *code, probe])
    return files


def draw(seed):
    rng, globals_ = random.Random(seed), []
    for module in MODULES:
        for _ in range(rng.randint(1, 4)):
            globals_.append(Global(rng, module, globals_))
    running, answered = modules_of(globals_), "abcd"
    for edited in rng.sample(globals_, rng.choice([1, 1, 2])):
        if rng.random() < 0.25:
            # It now uses other globals. A reload doesn't undo the calls that earlier requests made, so
            # it can only be compared with a fresh start if there were none.
            edited.seed, answered = rng.random(), "cd"
        else:
            edited.numbers[rng.randrange(max(KINDS[edited.kind][1].count("#"), 1))] += 1

    imports = set()
    held = some_number(random.Random(seed), globals_[:12] if seed % 3 == 0 else [], "app", imports)
    return {
        "app.py": MAIN.format(imports="\n".join(imports), held=held, answered=answered),
        "patcher.py": PATCHER.read_text(),
        **{path: f"«{running[path]}|{proposed}»" for path, proposed in modules_of(globals_).items()},
    }


def check(trial):
    if trial.is_restart:
        return "restart"
    check_reloads(trial)
    return ["nothing", "one reload", "several reloads"][min(len(trial.reloads), 2)]


first, count = map(int, sys.argv[1:] or [0, 120])
outcomes = check_all(map(draw, range(first, first + count)), check)
check_restarts(outcomes, "restart", RESTARTING_SEEDS)

# Enough of the edits have to try a reload. The shares vary with the seeds, so these floors are for the usual ones.
assert sys.argv[1:] or outcomes.count("one reload") >= count / 5 and outcomes.count("several reloads") >= count / 10
