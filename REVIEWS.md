# Reviews

## 2027-01-08, at f7bc975
I wrote about 270 small services with an edit each. Where the built command didn't say to restart, I followed its
advice in a real Python 3.11 and compared the answers with a fresh start's. I also gave it 1,621 files of real
libraries, each as an edited module (no crash, and 38 seconds at worst), 5,000 edited constants, both patchers, and
files that were empty, linked, oddly named or inside the other folder. Those all did as documented. The faults that I
saw in patching a constant are mostly shared with reloads or with function patches.

Below, `«a|b»` is a in the running source and b in the proposed. Unless it's shown, app.py is `import sys, api` and
`for line in sys.stdin: print(api.probe())`. Two requests come before the edit. All the wrong advice has exit code 0.

### Bugs, worst first
**1. A reload throws away what an enum's members have built up.**

    # api.py
    import enum
    class Plan(enum.Enum):
        BASIC = 500
        def __init__(self, price): self.members = []
    def probe():
        Plan.BASIC.members.append("sita")
        return len(Plan.BASIC.members), «1|2»

It should be a restart for lost state, or a patch (NOTES.md, rule 7). It says to reload api, and the list is then
empty. So it is for `Plan["BASIC"].members.append(…)`, for a count kept by `Plan(500).sold += 1`, and for a list in a
class that's made by `type("State", (), {"n": []})`.

**2. A reload refills a pool, so the same numbers are handed out twice.** Each of these should be a restart for lost
state, or a patch (rule 7). Each says to reload api. The first two then give out 1 and 2 again, and not 3 and 4.

    # api.py
    FREE = [5, 4, 3, 2, 1]
    def probe():
        take = FREE.pop
        return take(), «1|2»

    # api.py
    import re
    FREE = {"ward1": re.split(",", "5,4,3,2,1")}
    def probe(): return FREE["ward1"].pop(), «1|2»

- Like the first: `threading.Timer(0, FREE.pop)`, a set's `discard` that's given to a library, and `popleft` or
  `insert` in a variable. `add = FREE.append` is caught.
- Like the second: a list from `re.findall` in a class's attribute or passed to a helper that pops it, a dict from
  `urllib.parse.parse_qs`, and a `for` that takes one item of a global `re.finditer(…)`. `"5,4".split(",")` is caught.
- `f = FREE` followed by `f *= 2` is lost too.

**3. It panics if a main loop has a `def` in it, or a lambda with a default.**

    # app.py
    import socket, threading, api
    server = socket.create_server(("", 8000))
    while True:
        conn, _ = server.accept()
        threading.Thread(target=lambda c=conn: api.serve(c)).start()
    # api.py
    def serve(c): c.send(b"«1|2»")

Source that compiles should get advice. It prints a traceback that ends in `RuntimeError: generator raised
StopIteration`, then `stopped: Panic`, and exits with 101. So does `def f(): return api.probe()` in a
`for line in sys.stdin` loop, at the top level or in `main()`, even though the loop itself isn't edited.

**4. A kept list stays in the order that the old code gave it.**

    # state.py
    QUEUE = []
    # api.py
    import bisect, state
    def rank(n): return «n|-n»
    def probe():
        bisect.insort(state.QUEUE, len(state.QUEUE), key=rank)
        return state.QUEUE

It should be a restart for a stored value (rules 1 and 9), as it is for a stored `sorted(…, key=rank)`. `--patch` says
to patch `api:rank`. The queue is then `[2, 0, 1]`, which is sorted by neither version, where a fresh start has
`[2, 1, 0]`. A kept list that's filled once and then sorted by `.sort(key=rank)` gets a reload, and keeps its old order.
With `.sort(reverse=REVERSE)`, an edit to `REVERSE` gets a patch, with the same result.

**5. A name that one advised reload left behind is found after the next.** There are three versions of api.py:

    def round(x): return int(x)
    def probe(): return round(1.7)      # first

    def probe(): return int(1.7)        # second

    def probe(): return round(1.7)      # third

From the first to the second it says to reload api, and likewise from the second to the third. The service then
answers 1, by the removed function, where a fresh start answers 2. One of the two should be a restart (rule 1).
README.md doesn't take it on trust that earlier reloads left nothing behind.

**6. The advised reloads break a package that re-exported a function under its submodule's name.**

    # p/__init__.py
    «from .fee import fee|from . import fee»
    # p/fee.py
    def fee(): return 2
    # api.py
    import p
    def probe(): return «p.fee()|p.fee.fee()»

A fresh start answers 2, so it should be a restart (rule 1). It says to reload api and p. The next request then raises
`AttributeError: 'function' object has no attribute 'fee'`.

**7. A setting that changes the order of two modules' effects gets a reload.** a.py and b.py each give a library a
callback as they load, and the first to be registered wins.

    # cfg.py
    PROMO = «True|False»
    # api.py
    import cfg
    if cfg.PROMO: import b
    import a, b

NOTES.md says that changing that order needs a restart. It says to reload cfg and api, or to patch `cfg:PROMO` and
reload api if cfg.py has state. b's callback stays first, where a fresh start has a's.

**8. Rarer cases in which an old value stays,** against rules 1 and 9.
- app.py has `else: T = cfg.T` after `if __name__ == "__main__"`, and api.py imports app and reads `app.T`. An edit to
  `cfg.T` only lists cfg, and `app.T` stays old.
- api.py has `X: Annotated[int, cfg.T] = 3` at its top level, and reads `__annotations__`. `cfg:T` is patched, but api
  isn't listed.
- A module's own `TYPE_CHECKING = «False|True»` is patched, though an `if` at its top level chose a function by it.

**9. It advises a patch that the patcher refuses.** app.py has a library run `main`, which has the main loop, and
`T = «1|2»` is below that call. README.md says that a constant below the main loop can't be patched. It says to patch
`__main__:T`, which raises `PatchError: … the running service has no such constant`. Nothing is harmed.

### Known gaps, for the owner to decide
README.md or NOTES.md allows each of these, or can be read to. I tried them all. Each gets a reload or a patch with no
warning, and the service then differs from a fresh start.
- **A cached report keeps an old setting,** if the setting got there by a library's object that's only used to build
  it. After `out = io.StringIO(); out.write(cfg.CURRENCY); CACHE["bill"] = out.getvalue()`, an edit to `CURRENCY` only
  reloads cfg. So it is with `Counter.subtract`, a `ConfigParser` and `decimal.localcontext`. It counts as plain data
  that isn't read back, but an operator is unlikely to see it that way. A row that's read back from a database is alike.
- **A setting that's applied just once never takes effect.** That's `logging.basicConfig(level=LEVEL)` or
  `socket.setdefaulttimeout(…)` behind a flag, `pragma foreign_keys` on a connection that was opened elsewhere, the
  set-up of an object that only a library keeps, and set-up in a start-up hook that a library runs, or in a loop that's
  followed by a library's call of the main loop. Patching constants makes this easier to meet.
- **A plug-in stays on** after its constant is patched to `False`, if a request imported it under `if ENABLED:`.
- **A reload loses changes** that a library made to a list from inside a table.
- **A reload reads the environment again.** If start-up deletes a secret from `os.environ` after a module has read it
  with `os.environ.get`, reloading that module sets its copy to `None`.
- **A module with two names is only reloaded under one,** as when `lib2` is put on `sys.path`, and both `rates` and
  `lib2.rates` are imported.
- **The old handler stays** after `route = app.get(path, handler)`.
- **An old stored value stays** where a test chose between two `append`s, or guarded one assignment in a loop, where
  it's a KeyError's message, and where `sum` applied the operator that stored it.
- **Both gaps in NOTES.md's second open question are real:** the special method on an object made by `cls()`, and the
  class or the generator that only a library keeps.
