#!/usr/bin/env python3
"""Draws chains of imports, and edits that change which names get along them. It also adds a
missing module under each way of importing one.

After the advised reloads, a real Python must see the same names and values as after a fresh start.

Usage: copied_names.py [FIRST_SEED COUNT]
"""
import random
import sys
from itertools import product

from live import ABSENT, check_advice, check_all, check_reloads, check_restarts

NAMES = ["A", "B", "_C"]
RESTARTING_SEEDS = {
    0, 7, 16, 27, 34, 35, 36, 42, 43, 48, 61, 68, 71, 85, 94, 96, 102, 103, 120, 132, 153, 156, 180, 188, 194,
}


def some_names(rng):
    return [name for name in NAMES if rng.random() < 0.6]


def maybe_edited(rng, chance, draw):
    return f"«{draw()}|{draw()}»" if rng.random() < chance else draw()


def export_list(rng, names):
    listed = [name for name in some_names(rng) if name in names]
    computed = f"__all__ = []\n__all__ += {listed}"
    return rng.choice(["", f"__all__ = {listed}", f"__all__ = {listed}", f"__all__ = {tuple(listed)}", computed])


def import_from(rng, supplier):
    if rng.random() < 0.7:
        return f"from {supplier} import *"
    return f"try:\n    from {supplier} import {rng.choice(NAMES)}\nexcept ImportError:\n    pass"


def values(module, names):
    return "\n".join(f"{name} = '{module}'" for name in names)


def draw(seed):
    rng = random.Random(seed)
    chain = rng.sample(["aa", "b", "p", "p.q"], rng.randint(1, 3)) + ["api"]
    sample = {}
    for supplier, module in zip([None, *chain], chain):
        names = NAMES if module == "api" else some_names(rng)
        lines = [values(module, names), maybe_edited(rng, 0.15, lambda: values(module, some_names(rng)))]
        if supplier:
            lines.append(maybe_edited(rng, 0.2, lambda: import_from(rng, supplier)))
        if module == "api":
            lines.append(f"def probe(): return {', '.join(NAMES)}")
        elif not supplier or rng.random() < 0.4:
            lines.append(maybe_edited(rng, 0.8, lambda: export_list(rng, names)))
        sample["p/__init__.py" if module == "p" else module.replace(".", "/") + ".py"] = "\n".join(lines)
    return sample


def added_modules():
    imports = [
        "from {module} import A", "from {module} import *", "import {module}; A = {module}.A",
        "import {module} as m; A = m.A", "import {module}; A = 'found'", "from p import local; A = local.A",
        "from p import local; A = 'found'", "from {module} import OTHER as A",
    ]
    places = [("local", {}), ("p.local", {}), ("p.local", {"p/__init__.py": ""})]
    contents = ["A = 'local'", "from z import B as A"]
    users = ["from b import A\ndef probe(): return A", "import b\ndef probe(): return b.A"]
    for line, (module, package), content, user in product(imports, places, contents, users):
        if module != "local" or "{module}" in line:
            yield package | {
                module.replace(".", "/") + ".py": f"«{ABSENT}|{content}»",
                "b.py": f"A = 'default'\ntry:\n    {line.format(module=module)}\nexcept ImportError:\n    pass",
                "z.py": "B = «1|2»",
                "api.py": f"import z\n{user}",
            }


def conditional_names():
    """A flag that's turned off may leave a name undefined, which a reload wouldn't remove."""
    definitions = [
        "if ON: A = 'on'", "for A in ['on'] * ON: pass", "if ON: from z import A",
        "try:\n    assert ON\n    A = 'on'\nexcept AssertionError: pass",
        "try:\n    assert ON\n    A = 'on'\nexcept AssertionError: A = 'off'",
        "if ON: A = 'on'\nelse: A = 'off'", "A = 'off'\nif ON: A = 'on'",
        "if ON: A = 'on'\nelif not ON: A = 'off'\nelse: raise ValueError",
    ]
    imports = [
        "try: from b import A\nexcept ImportError: A = 'default'", "A = 'default'\nfrom b import *",
        "import b\ntry: A = b.A\nexcept AttributeError: A = 'default'",
    ]
    for definition, line in product(definitions, imports):
        yield {"z.py": "A = 'z'", "b.py": f"ON = «True|False»\n{definition}", "api.py": f"{line}\ndef probe(): return A"}


def own_leftovers():
    """A module that looks for a name may find its own from before the reload, in place of a fallback."""
    lookups = [
        ("round", "found = round"), ("A", "try: found = A\nexcept NameError: found = 0"),
        ("A", "try: found = A\nexcept (KeyError, NameError): found = 0"), ("A", "try: found = A\nexcept: found = 0"),
    ]
    definitions = ["@ = «1|2»", "if «True|False»: @ = 1", "if «True|False»: @ = 1\nelse: @ = 2"]
    for (name, lookup), definition in product(lookups, definitions):
        definition, body = definition.replace("@", name), lookup.replace("\n", "\n  ")
        yield {"api.py": f"{lookup}\n{definition}\ndef probe(): return found"}
        yield {"api.py": f"{definition}\ndef probe():\n  {body}\n  return found"}
    yield {"api.py": "round = «1|2»\nfound = round\ndef probe(): return found"}
    yield {"api.py": "for id in «[1]|[2]»: found = id\ndef probe(): return 0"}


def check_exactly(trial):
    assert trial.is_restart != trial.is_like_fresh(["b", "api"]), "it's a restart just if the old name would stay"
    return check_reloads(trial)


first, count = map(int, sys.argv[1:] or [0, 200])
outcomes = check_all(map(draw, range(first, first + count)), check_reloads)
check_restarts(outcomes, "restart", RESTARTING_SEEDS)
assert outcomes.count("reload") >= count / 2, "too few of the edits try a reload"
assert set(check_all(added_modules(), check_reloads)) == {"reload"}
check_all(own_leftovers(), check_advice)
check_all(conditional_names(), check_exactly)
