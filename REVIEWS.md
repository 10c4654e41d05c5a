# Reviews
Bugs 3, 4, 10 and 13 have since been fixed, and so have the counters in 11 and the `pop` and `popleft` in 2. The rest
stand, and README.md gives those that make the advice unsafe as limits.

## 2027-01-08, at f7bc975
I wrote about 270 small services with an edit each. Where the built command didn't say to restart, I followed its
advice in a real Python 3.11 and compared the answers with a fresh start's. I also gave it 1,621 files of real
libraries, each as an edited module (no crash, and 38 seconds at worst), 5,000 edited constants, both patchers, and
files that were empty, linked, oddly named or inside the other folder. Those all did as documented. The faults that I
saw in patching a constant are mostly shared with reloads or with function patches.

Below, `«a|b»` is a in the running source and b in the proposed. Unless it's shown, app.py is `import sys, api` and
`for line in sys.stdin: print(api.probe())`. Two requests come before the edit. All the wrong advice has exit code 0.

### Bugs, worst first
**1. A reload throws away what an enum's members have built up.**

    # api.py
    import enum
    class Plan(enum.Enum):
        BASIC = 500
        def __init__(self, price): self.members = []
    def probe():
        Plan.BASIC.members.append("sita")
        return len(Plan.BASIC.members), «1|2»

It should be a restart for lost state, or a patch (NOTES.md, rule 7). It says to reload api, and the list is then
empty. So it is for `Plan["BASIC"].members.append(…)`, for a count kept by `Plan(500).sold += 1`, and for a list in a
class that's made by `type("State", (), {"n": []})`.

**2. A reload refills a pool, so the same numbers are handed out twice.** Each of these should be a restart for lost
state, or a patch (rule 7). Each says to reload api. The first two then give out 1 and 2 again, and not 3 and 4.

    # api.py
    FREE = [5, 4, 3, 2, 1]
    def probe():
        take = FREE.pop
        return take(), «1|2»

    # api.py
    import re
    FREE = {"ward1": re.split(",", "5,4,3,2,1")}
    def probe(): return FREE["ward1"].pop(), «1|2»

- Like the first: `threading.Timer(0, FREE.pop)`, a set's `discard` that's given to a library, and `popleft` or
  `insert` in a variable. `add = FREE.append` is caught.
- Like the second: a list from `re.findall` in a class's attribute or passed to a helper that pops it, a dict from
  `urllib.parse.parse_qs`, and a `for` that takes one item of a global `re.finditer(…)`. `"5,4".split(",")` is caught.
- `f = FREE` followed by `f *= 2` is lost too.

**3. It panics if a main loop has a `def` in it, or a lambda with a default.**

    # app.py
    import socket, threading, api
    server = socket.create_server(("", 8000))
    while True:
        conn, _ = server.accept()
        threading.Thread(target=lambda c=conn: api.serve(c)).start()
    # api.py
    def serve(c): c.send(b"«1|2»")

Source that compiles should get advice. It prints a traceback that ends in `RuntimeError: generator raised
StopIteration`, then `stopped: Panic`, and exits with 101. So does `def f(): return api.probe()` in a
`for line in sys.stdin` loop, at the top level or in `main()`, even though the loop itself isn't edited.

**4. A kept list stays in the order that the old code gave it.**

    # state.py
    QUEUE = []
    # api.py
    import bisect, state
    def rank(n): return «n|-n»
    def probe():
        bisect.insort(state.QUEUE, len(state.QUEUE), key=rank)
        return state.QUEUE

It should be a restart for a stored value (rules 1 and 9), as it is for a stored `sorted(…, key=rank)`. `--patch` says
to patch `api:rank`. The queue is then `[2, 0, 1]`, which is sorted by neither version, where a fresh start has
`[2, 1, 0]`. A kept list that's filled once and then sorted by `.sort(key=rank)` gets a reload, and keeps its old order.
With `.sort(reverse=REVERSE)`, an edit to `REVERSE` gets a patch, with the same result.

**5. A name that one advised reload left behind is found after the next.** There are three versions of api.py:

    def round(x): return int(x)
    def probe(): return round(1.7)      # first

    def probe(): return int(1.7)        # second

    def probe(): return round(1.7)      # third

From the first to the second it says to reload api, and likewise from the second to the third. The service then
answers 1, by the removed function, where a fresh start answers 2. One of the two should be a restart (rule 1).
README.md doesn't take it on trust that earlier reloads left nothing behind.

**6. The advised reloads break a package that re-exported a function under its submodule's name.**

    # p/__init__.py
    «from .fee import fee|from . import fee»
    # p/fee.py
    def fee(): return 2
    # api.py
    import p
    def probe(): return «p.fee()|p.fee.fee()»

A fresh start answers 2, so it should be a restart (rule 1). It says to reload api and p. The next request then raises
`AttributeError: 'function' object has no attribute 'fee'`.

**7. A setting that changes the order of two modules' effects gets a reload.** a.py and b.py each give a library a
callback as they load, and the first to be registered wins.

    # cfg.py
    PROMO = «True|False»
    # api.py
    import cfg
    if cfg.PROMO: import b
    import a, b

NOTES.md says that changing that order needs a restart. It says to reload cfg and api, or to patch `cfg:PROMO` and
reload api if cfg.py has state. b's callback stays first, where a fresh start has a's.

**8. Rarer cases in which an old value stays,** against rules 1 and 9.
- app.py has `else: T = cfg.T` after `if __name__ == "__main__"`, and api.py imports app and reads `app.T`. An edit to
  `cfg.T` only lists cfg, and `app.T` stays old.
- api.py has `X: Annotated[int, cfg.T] = 3` at its top level, and reads `__annotations__`. `cfg:T` is patched, but api
  isn't listed.
- A module's own `TYPE_CHECKING = «False|True»` is patched, though an `if` at its top level chose a function by it.

**9. It advises a patch that the patcher refuses.** app.py has a library run `main`, which has the main loop, and
`T = «1|2»` is below that call. README.md says that a constant below the main loop can't be patched. It says to patch
`__main__:T`, which raises `PatchError: … the running service has no such constant`. Nothing is harmed.

### Known gaps, for the owner to decide
README.md or NOTES.md allows each of these, or can be read to. I tried them all. Each gets a reload or a patch with no
warning, and the service then differs from a fresh start.
- **A cached report keeps an old setting,** if the setting got there by a library's object that's only used to build
  it. After `out = io.StringIO(); out.write(cfg.CURRENCY); CACHE["bill"] = out.getvalue()`, an edit to `CURRENCY` only
  reloads cfg. So it is with `Counter.subtract`, a `ConfigParser` and `decimal.localcontext`. It counts as plain data
  that isn't read back, but an operator is unlikely to see it that way. A row that's read back from a database is alike.
- **A setting that's applied just once never takes effect.** That's `logging.basicConfig(level=LEVEL)` or
  `socket.setdefaulttimeout(…)` behind a flag, `pragma foreign_keys` on a connection that was opened elsewhere, the
  set-up of an object that only a library keeps, and set-up in a start-up hook that a library runs, or in a loop that's
  followed by a library's call of the main loop. Patching constants makes this easier to meet.
- **A plug-in stays on** after its constant is patched to `False`, if a request imported it under `if ENABLED:`.
- **A reload loses changes** that a library made to a list from inside a table.
- **A reload reads the environment again.** If start-up deletes a secret from `os.environ` after a module has read it
  with `os.environ.get`, reloading that module sets its copy to `None`.
- **A module with two names is only reloaded under one,** as when `lib2` is put on `sys.path`, and both `rates` and
  `lib2.rates` are imported.
- **The old handler stays** after `route = app.get(path, handler)`.
- **An old stored value stays** where a test chose between two `append`s, or guarded one assignment in a loop, where
  it's a KeyError's message, and where `sum` applied the operator that stored it.
- **Both gaps in NOTES.md's second open question are real:** the special method on an object made by `cls()`, and the
  class or the generator that only a library keeps.

## 2027-01-08, second review, at d1b7a6f
The code is the same as in the review above, so its bugs still stand, and aren't repeated. I looked where it didn't: at
open connections and tasks, annotations, import cycles, called variables, generated ids and long functions. I tried
about 690 small services, 290 of them written by hand, and followed each reload or patch in a real Python 3.11. I also
tried odd encodings and `--ignore` patterns, and gave it 3,000 random modules to look for crashes. Those only raised
the error of bug 3 above, as a `def` in the `else` of a `while 1` does too. I didn't try threads that run during a
patch, or JITs.

The notation is as above, and state.py has just the empty dict that's used. All the wrong advice has exit code 0.

### Bugs, worst first
**10. A stored result keeps an old setting, if the setting chose the function that was called, or was bound into it.**

    # cfg.py
    FLAT = «True|False»
    # api.py
    import cfg, state
    def flat(): return 500
    def metered(): return 800
    def probe():
        rule = flat if cfg.FLAT else metered
        return state.BILLS.setdefault("sita", rule())

It should be a restart for a stored value (NOTES.md, rules 1 and 9), as it is for `flat() if cfg.FLAT else metered()`.
It says to reload cfg, and the bill stays 500 where a fresh start has 800. With all of that in one module, `--patch`
says to patch `api:FLAT`, and the bill stays 500 too. So it is for an edit to the setting in each of these:
- `RULES[cfg.PLAN]()`, where `RULES` is a table of functions, or a stored object whose class a setting chose
- `price(5)` after `price = functools.partial(fee, cfg.RATE)` in the function, or `price = pricer(cfg.RATE)`
- `price(5)`, where `price` is an inner `def` or a lambda that reads the local `rate = cfg.RATE`
- `price(5)` after `price = Tariff(cfg.RATE).price`, or after `price = Tariff(cfg.RATE)` with a `__call__`
- a local that's given `cfg.FORMAT.format` or `operator.itemgetter(cfg.COLUMN)`, and then called

**11. A reload starts a counter again, so two bills get the same id.**

    # api.py
    import dataclasses, itertools
    @dataclasses.dataclass
    class Bill:
        id: int = dataclasses.field(default_factory=itertools.count(1).__next__)
    def probe(): return Bill().id, «1|2»

It should be a restart for lost state, or a patch (rule 7). It says to reload api, and the next ids are 1 and 2, not 3
and 4. So it is if that `__next__` is in a table or a default argument, or is called as `Bill.new_id()`. A reload also
resets these:
- `FREE` in `GATEWAY, *FREE = range(9)`, if a helper that's given it pops it
- a global that a function binds by importing: `global driver` and `import sqlite3 as driver`, below `driver = None`.
  If start-up called that function, requests then fail on `None`.
- a list in `probe.__dict__` or in a namedtuple's `defaults`, and a count on a function that's reached through a tuple

**12. A reload makes a new secret key, so every signature that was given out stops matching.**

    # api.py
    import dataclasses, secrets
    @dataclasses.dataclass
    class Config:
        key: str = dataclasses.field(default_factory=secrets.token_hex)
    CONFIG = Config()
    def probe(): return CONFIG.key, «1|2»

Loading api calls a library's function that isn't listed as harmless, so NOTES.md says that it isn't reloaded. It says
to reload api, and the key changes. With `default_factory=lambda: secrets.token_bytes()`, the key is kept.

**13. An advised reload raises, because of an ordinary annotation.**

    # api.py
    import models
    def find(name)«| -> models.Member»: return name
    def probe(): return find("sita")
    # models.py
    «|class Member: pass»

Python evaluates the annotation as api loads, so models has to come first. It says to reload api and then models. The
first reload raises `AttributeError: module 'models' has no attribute 'Member'`, and leaves api half loaded. So it is for
a parameter's or a global's annotation, and for a class that's renamed.

A module with `def list() -> list[str]: return [«"sita"|"Sita"»]` can't be reloaded at all, since it then finds its own
`list`. It should be a restart or a patch. It says to reload, which raises `TypeError: 'function' object is not
subscriptable`. And if an annotation calls a function that registers something, the reload registers it again.

**14. A long-lived object keeps its old fields,** against SPEC.md and rule 3.

    # api.py
    import state, urllib.parse
    def probe():
        if not state.MEMBERS:
            form = urllib.parse.parse_qs("name=sita")
            «pass|form["quota"] = 50»
            state.MEMBERS["sita"] = form
        return state.MEMBERS["sita"]

It says to reload api. The kept entry has no quota, so new code that reads it raises KeyError. An edit to the value of
such a key is missed too. So is a new field of a nested class, if the stored object is made by `make()` after
`make = models.Plan.Quota`, or from a table of classes. So is a new key in a global `functools.partial(dict, used=0)`
that's called in that way.

**15. An open connection goes on with the old code or the old setting.**

    # api.py
    import socketserver
    class Handler(socketserver.StreamRequestHandler):
        def handle(self):
            for line in self.rfile:
                self.wfile.write(b"«1|2»")

app.py serves that in a thread, and a client stays connected. NOTES.md says that an edited `handle` with a loop may
never return, so it should be a restart, as it is with `while self.rfile.readline()`. `--patch` says to patch
`api:Handler.handle`, and the client still gets 1. Two more get a reload, with the same result:
- a coroutine with `while await reader.readline()`, if it's started by `start_server(lambda r, w: api.serve(r, w), …)`
- an edit to `cfg.T`, where a `handle` or a `start_server` callback copies it to a local above such a `while`

**16. A reload empties a table that was filled from another module's iterator.**

    # data.py
    import csv
    ROWS = csv.reader(["basic,500"])
    # api.py
    import data
    PLANS = dict(data.ROWS)
    def probe(): return PLANS, «1|2»

It should be a restart or a patch (rule 7). It says to reload api, and `PLANS` is then `{}`. So it is if `ROWS` is a
sqlite cursor.

**17. A stored value stays old after these changes to a container** (rule 1). Each only gets a reload of cfg.
- `add = rows.append` and `add(cfg.T)`, where the local list `rows` is then stored
- `wards.difference_update([cfg.T])`, `intersection_update`, a deque's `rotate` or an OrderedDict's `move_to_end`, on a
  local that's then stored
- `functools.partial(state.ROWS.append, cfg.T)()` and `getattr(state.ROWS, "append")(cfg.T)`

**18. A reload sees names that weren't there yet at start-up.** Each should be a restart or a patch, since the service
then differs from a fresh start.
- p/\_\_init\_\_.py has `from . import config` and then `config = config.Config`. Any edit to it gets a reload, which
  raises AttributeError. With `from .fee import RATE` and `del fee`, it raises NameError. With `fee = None`, it hides the
  submodule `p.fee` that was imported since.
- api.py has `import b` and then `X = 1`, and b.py has `try: from api import X` with `except ImportError: X = 0`. A
  reload of b changes its `X` from 0 to 1. A star import in such a cycle likewise replaces b's own functions with api's.
- A module calls a helper that uses the builtin `round` as it loads, and defines its own `round` further down.

**19. One long function takes minutes.** Twice the length takes up to eight times as long. README.md gives 35 to 60
seconds for 45,000 lines.
- `def report(m)` has `s = ""`, and then N lines like `if m.a7: s += f"{m.a7}" + str(m.b7)`. It takes 4 seconds for 200
  lines, 32 for 400, and 164 for 700. The edit is to another function.
- A `for line in sys.stdin` loop has N `elif` commands of four lines each, which share their variables. It takes 15
  seconds for 100 commands, and 79 for 200.

**20. Rarer cases in which something old stays** (rule 1).
- A top-level main loop has `if line == "a": from api import probe`, and calls `probe()` in every round. It says to
  reload api, and the old `probe` stays. Inside `main()`, the advice is right.
- An unchanged function is a key of a `functools.cache`, or is put in a set by `|=`. A reload then makes it a second key.
- A module's removed docstring stays in `__doc__`, and a removed annotation in `__annotations__`.

### More known gaps, for the owner to decide
README.md or NOTES.md allows each of these, or can be read to. I tried them all, and none gives a warning.
- **Kept rows lack a new field.** After `row_factory = lambda cursor, row: models.Member(*row)`, the service stores what
  `fetchone()` gives. Adding a field to `Member` gets a reload. README.md's table allows that, as "a result that a later
  call fetches", but SPEC.md says that changed fields always need a restart.
- **`--ignore logs` also hides a package such as billing/logs/,** though the service imports it. An edit there gets
  "Nothing to do", and its copy of an edited setting isn't reloaded.
- **A thread in `for line in conn.makefile()` keeps its old code** after its function is patched. NOTES.md counts that
  as a request under way, though it may last for days.
- **A new module's top level can overwrite live data,** if it's only imported inside a function. Its
  `state.BALANCES["sita"] = 0` then runs on the next request. Imported at the top, it gets a restart.
- **Swapping two imports gets a reload,** where one module sets `os.environ` and the other reads it as it loads. The
  reader keeps the old value. Reading the environment doesn't count as an effect.
- **New first entries never appear,** after a patch to a `seed()` that the first request ran just once.
