#!/usr/bin/env python3
"""Draws ways to make an object, to keep it or not, and for an edited helper to change its fields.

A real Python then says which advice is right: a restart if reloading the helper leaves an object
unlike a fresh start's, and otherwise that reload.

Usage: stored_fields.py [FIRST_SEED COUNT]
"""
import random
import sys

from live import check_all, check_restarts

MODELS = """\
import copy, dataclasses, json, types
class Session:
    def __init__(self, member): self.member, self.tags = member, []
    def grant(self): self.quota = 50
class Gold(Session): pass
@dataclasses.dataclass
class Record:
    member: str
class Box:
    def __init__(self, item=None): self.item, self.items = item, []
    def keep(self, item): self.items.append(item)
def put(table, item): table.append(item)
"""

ATTRIBUTE_EDITS = [
    "«|@.quota = 50»", "«|setattr(@, 'quota', 50)»", "«|vars(@)['quota'] = 50»", "«|@.__dict__.update(quota=50)»",
    "«|object.__setattr__(@, 'quota', 50)»", "«|del @.member»", "«|@.member = 'gita'»", "«|grant(@)»", "«grant(@)|»",
    "«|for each in [@]: each.quota = 50»", "if «not |»EXTRAS: grant(@)",
]
METHOD_EDITS = ["«|@.grant()»", "«|models.Session.grant(@)»"]
KEY_EDITS = [
    "«|@['quota'] = 50»", "«|@.update({'quota': 50})»", "«|@.setdefault('quota', 50)»", "«|@.pop('member')»",
    "«|@['member'] = 'gita'»", "«|@.update(EXTRAS)»",
]
MAKERS = {
    "Session('sita')": ATTRIBUTE_EDITS + METHOD_EDITS,
    "Gold('sita')": ATTRIBUTE_EDITS + METHOD_EDITS,
    "Record('sita')": ATTRIBUTE_EDITS,
    "types.SimpleNamespace(member='sita')": ATTRIBUTE_EDITS,
    "copy.copy(Record('sita'))": ATTRIBUTE_EDITS,
    "{'member': 'sita'}": KEY_EDITS,
    "dict(member='sita')": KEY_EDITS,
    """json.loads('{"member": "sita"}')""": KEY_EDITS,
}

# Each has a statement that may keep `session`, and an expression for the oldest one that's left.
KEEPERS = [
    ("ACTIVE.append(session)", "ACTIVE[0]"),
    ("TABLE.setdefault('village', []).append(session)", "TABLE['village'][0]"),
    ("models.put(ACTIVE, session)", "ACTIVE[0]"),
    ("BOX.keep(session)", "BOX.items[0]"),
    ("ACTIVE.append(types.SimpleNamespace(owner=session))", "ACTIVE[0].owner"),
    ("FIRST = session if FIRST is None else FIRST", "FIRST"),
    ("finish(reply, session)", "ACTIVE[0]"),
    ("pass", "session"),
    ("models.put([], session)", "session"),
]

# Each has a call that passes `session` and the short-lived `reply`, the helper's parameters, and
# what the helper calls those two.
ROUTES = [
    ("plans.welcome(session, reply)", "a, b", "a", "b"),
    ("plans.welcome(b=session, a=reply)", "a, b", "b", "a"),
    ("plans.relay(reply, session)", "a, b", "a", "b"),
    ("plans.Greeter().greet(session, reply)", "a, b", "a", "b"),
    ("plans.welcome([session], reply)", "a, b", "a[0]", "b"),
    ("plans.welcome(reply, session)", "b, *rest", "rest[0]", "b"),
    ("plans.welcome(models.Box(session), reply)", "a, b", "a.item", "b"),
    ("for hook in plans.HOOKS: hook(session, reply)", "a, b", "a", "b"),
]


def draw(seed):
    rng = random.Random(seed)
    maker, edits = rng.choice(list(MAKERS.items()))
    keeper, oldest = rng.choice(KEEPERS)
    call, parameters, session, reply = rng.choice(ROUTES)
    first, second = rng.sample([keeper, call], 2)
    return {
        "models.py": f"{MODELS}def session(): return {maker}\ndef reply(): return {maker}",
        "plans.py": f"""\
import models
EXTRAS = {{'quota': 50}}
def grant(x): x.quota = 50
def welcome({parameters}):
    {rng.choice(edits).replace('@', rng.choice([session, session, reply]))}
    return 'Namaste'
def relay(x, y): return welcome(y, x)
class Greeter:
    def greet(self, x, y): return welcome(x, y)
HOOKS = (welcome,)""",
        "api.py": f"""\
import models, plans, types
ACTIVE, TABLE, BOX, FIRST = [], {{}}, models.Box(), None
def finish(reply, session): ACTIVE.append(session)
def probe():
    global FIRST
    session = models.session()
    reply = models.reply()
    {first}
    {second}
    return [repr(each if isinstance(each, dict) else vars(each)) for each in ({oldest}, reply)]""",
    }


def check(trial):
    if not trial.is_like_fresh(["plans"]):
        assert trial.is_restart, "an old object would keep its old fields"
        return "restart"
    assert "changed fields" not in trial.advice, "no long-lived object's fields change"
    return "reload" if trial.reloads == ["plans"] else "cautious"


first, count = map(int, sys.argv[1:] or [0, 250])
outcomes = check_all(map(draw, range(first, first + count)), check)

# The rule for stored values takes a function's parameters together, so it restarts for a few of these.
check_restarts(outcomes, "cautious", {67, 196, 203})
