# Reload or Restart

This command tells you whether an edit can be loaded into a running Python service, or whether the service has to
restart. It was written for a broadband cooperative, where every restart interrupts villages on slow links.

Python can reload a module, but whatever was copied, registered or stored from the old one stays in use. The command
compares the running source with the proposed source, and looks for such leftovers. It then prints the modules to
reload, in order, or the reasons that a restart is needed. When it isn't sure, it says to restart. It never runs or
changes your code.

## Trying it
You need Stet, `cc`, and Python 3.11 or later. Build with the version of Python that your service uses, since that
version's parser is built in. To install the command elsewhere, copy the whole of out/.

    $ stet release -o out/reload-or-restart

Give the command a folder with the running source, a folder with the proposed source, and the file that starts the
service. Each folder has to be the one that the service's imports start from. This raises the VAT in the small billing
service in example/:

    $ cp -R example /tmp/proposed
    $ sed -i 's/VAT_PERCENT = 13/VAT_PERCENT = 15/' /tmp/proposed/tariffs.py
    $ out/reload-or-restart example /tmp/proposed --main app.py
    Reload, in this order:
      tariffs  (edited)
      billing  (billing.py:1: direct import: it keeps tariffs.VAT_PERCENT, which has changed)
      commands  (commands.py:2: direct import: it keeps billing.monthly_bill, which depends on the changed tariffs.VAT_PERCENT)

To follow that advice, put all the new files in place. Then, between requests, have the service call
`importlib.invalidate_caches()`, and then `importlib.reload` on each listed module in turn, skipping any that isn't in
`sys.modules`. example/app.py shows how.

Giving each session a new field needs a restart, because the sessions in memory wouldn't have it:

    $ sed -i 's/self.plan = plan/self.plan, self.quota = plan, 50/' /tmp/proposed/sessions.py
    $ out/reload-or-restart example /tmp/proposed --main app.py
    Restart, because:
      sessions.py:1: lost state: reloading sessions would reset ACTIVE, which sessions.py:10 changes or shares
      sessions.py:6: stored value: the edit changes what sessions.Session.__init__ stores, and its old values would stay
      sessions.py:10: changed fields: a long-lived object is made here, and sessions.Session gains quota
      sessions.py:10: long-lived object: an object that outlasts this line comes from sessions.Session, which has changed

## Patching in place of a restart
Reloading sessions.py would log everyone out, so even a small fix there gets a restart. With `--patch`, the command
looks for a way around that. A patch gives a running function its new body, or a constant its new value, without
loading its module again.

    $ cp -R example /tmp/fixed
    $ sed -i 's/return ACTIVE\[member\]/return ACTIVE[member.lower()]/' /tmp/fixed/sessions.py
    $ out/reload-or-restart example /tmp/fixed --main app.py --patch
    Patch:
      sessions:plan_of  (sessions.py:13)

To make patches, your service needs a copy of example/patcher.py. The command knows that file by its code, so change
only its name or its comments. Put the new files in place, call `patcher.patch("sessions:plan_of")` with all the listed
names between requests, and then make any listed reloads. The patcher changes all of the names, or raises
`patcher.PatchError` and changes none. It runs no top-level code, and skips a module that isn't loaded.

## What's proved, and what's only tested
The command works in two stages. First it reads the source to find things, such as who uses each global, which objects
are long-lived, and what state a reload would reset. Then it decides what to advise. The deciding is proved, but the
finding is only tested, so **it isn't proved that following the advice is safe**. The [known limits](#known-limits)
below are the cases where it's known not to be. Nor is it proved that the command never crashes before it answers.

Given what was found, these are proved:
- If the two folders hold the same files with the same code, the answer is "Nothing to do". That comments and layout
  don't count as code is only tested.
- Once the files are read, advice is refused only if `--main` is wrong, or a new or edited file doesn't compile.
- Otherwise a link, a removed file, or a changed file that isn't Python gives a restart. So does running source that
  doesn't compile, if anything has changed.
- Unless the answer is a restart, each existing module that's edited is either reloaded or has all its edited functions
  and constants patched, and never both.
- A module is reloaded too if its top level copied a changed name or a patched constant, or computed something from one.
  That leaves out an annotation that nothing reads, and a loop that reads the name again in each round.
- A module is reloaded after each listed module whose changed name its top level uses, in either version, unless that's
  just an annotation which names an existing class. The main program is never reloaded.
- The answer is a restart if a long-lived object's fields change, if something old is still held or running, if state
  would be lost, if the set-up of a kept connection or the like changes, or if the service uses `exec` or the like.
- Every restart has a reason. Comparing the code gives a restart only if an obstacle was found, or if the reloads can't
  be put in order.
- `--patch` only changes an answer that would have been a restart.
- Only the answer is printed as advice, and the exit code matches it.

Everything else is only tested. That includes reading the folders and the options, all of the finding, the wording of
the answer, what can be patched, and the patcher itself. It includes the restarts for side effects and removed names,
and what a module gets through a function that it calls as it loads. It also isn't proved that every listed reload and
every obstacle is really needed, or that a patch is offered wherever one would do. A sandbox stops the command from
writing any file, and a test checks that it runs none of your code.

The tests in src/ are examples. Most scripts in test/ generate services and edits, follow the advice in a real Python
process, and compare the result with a fresh start. Each script begins by saying what it varies. To check everything,
run `stet prove --thorough` and `stet test --thorough --scripts`.

## The fine print

### Exit codes and ignored files
The exit code is 0 if there's nothing to do, or if reloads and patches are enough, and 1 for a restart. It's 2 if there's
no advice, because of a wrong option, a file that can't be read, or proposed source that doesn't compile.

Everything in the two folders counts as part of the service, apart from `__pycache__`, `.git`, `.hg` and `.svn`. Leave
out tests, logs and the like with `--ignore PATTERN`, which is written as in a .gitignore file and can be repeated. Take
care with a bare name. `--ignore logs` hides a package of that name at any depth, such as billing/logs/, so an edit there
gets "Nothing to do", and the package's copies of other modules' settings aren't reloaded. `--ignore /logs` hides only
the one at the top.

### What can be patched
A module, or the main program, can be patched if the edit only changes comments, the bodies of functions and the values
of constants. If a restart has a reason in any other edited module, a `not patchable` reason says why.

A function has to be defined once, unconditionally, at the top level or directly in a top-level class. It has to keep its
parameters, defaults, annotations, decorators and docstring. It can't start or stop being a generator, being async, or
using `super()` or `__class__`. It stays the same function, so its copies and its registrations all get the fix.

A constant is a name that the top level binds once, unconditionally, as in `TIMEOUT = 3600`, and any annotation has to
stay the same. In both versions its value has to be a plain number, a text, `True`, `False` or `None`, though it may go
from one of those to another. So a list, arithmetic such as `60 * 60`, and an added or removed name can't be patched. Nor
can a name that the service changes as it runs, that a star import may bind too, or that's assigned below the main loop.

Only the constant's own module gets the new value. A module that copied it or used it while loading, as in a default
argument, is listed to be reloaded. If that can't be done, or if a value was stored from the constant, the answer is
still a restart. Constants are patched only if patching functions isn't enough.

The first edition of the patcher only takes functions, so a service that has it is never told to patch a constant.
Replacing it with example/patcher.py needs a restart. After a patch, tracebacks may show the wrong lines for the file's
other functions. Patching also undoes `gc.freeze()`.

### Known limits
In these cases the command advises a reload or a patch, but the service then differs from a fresh start. Restart
instead. The likeliest come first, and test/known_limits.py has examples.

1. **A setting that's applied just once never takes effect.** If a request calls `logging.basicConfig(level=LEVEL)` behind
   a flag, an edit to `LEVEL` leaves the old log level. The same goes for an option on a connection that was opened
   elsewhere or that only a library keeps, and for new entries in a `seed()` that has already run.
2. **A cached report stays old if it was built in a `StringIO`,** or in another library's object, such as a
   `ConfigParser`. The command doesn't see that a setting which was written into it comes out again.
3. **Stored rows from a row factory lack a new field.** If a `row_factory` makes each row a `Member`, and the service keeps
   what `fetchone()` returns, adding a field to `Member` gets a reload. Any result that a library computes with your
   function, and hands over in a later call or through a decorator, is missed in the same way.
4. **An open connection keeps the old code or setting.** This happens to a handler or a thread that's in a loop such as
   `for line in self.rfile`, and to one that copied a setting to a variable before its loop.
5. **The environment isn't followed.** A reloaded module reads `os.environ` again, and finds nothing if start-up has since
   deleted the variable. Swapping two imports gets a reload even if one module sets a variable that the other reads as it
   loads, so the reader keeps its old value.
6. **A module that only a request imports isn't checked for effects.** If it's new, its top level runs on the next
   request, and may overwrite live data. If it's a plug-in that was imported under `if ENABLED:`, it stays on after that
   constant is patched to `False`.
7. **A module that's imported under two names is reloaded under only one,** as when a change to `sys.path` lets the service
   import both `rates` and `plans.rates`.
8. **A stored value stays old if a test chose it indirectly.** The command misses an `if` whose arms each call `append` or
   a helper, an `if` around a single assignment in a loop, and a call that may raise between two assignments.
9. **An old handler stays registered** after `route = app.get(path, handler)`. A `get` whose result is used is taken for a
   lookup.
10. **A reload makes a new secret** if a global object gets it from a default such as `default_factory=secrets.token_hex`.
11. **A reload resets state that's kept in an unusual place.** That includes an enum's members, a class made by `type(…)`, a
    function's `__dict__`, a named tuple's defaults, and a global that a function binds by importing a library. It includes
    a table that was filled from another module's csv reader or cursor. A list or a dict is also missed if only a library
    changes it from inside a table, if it's changed by `*=` or by a method held in a variable, as after
    `put = FREE.insert`, or if it came from `re`, `urllib.parse` or `*rest` and is only changed indirectly.
12. **A stored value stays old if it got there by a roundabout way.** The command misses a container's method that's called
    through a variable, a partial or `getattr`, and rarer methods such as `difference_update`, `rotate` and `move_to_end`.
    It misses a message that Python or a library worded, such as a KeyError's, and your own operator if `sum` applies it or
    a library hands back its object. It can also miss a function that's called from a field, such as a partial's `func`.
13. **A kept list can stay in its old order.** This happens if the edit decides whether a lone `sort` runs, if `sort` is
    called through a variable, or if `insort` gets the list as a keyword. It also happens if a library hands the list back,
    or a helper sorts it after putting it in a new table or adding it to another list.
14. **A stored dict from `parse_qs` lacks a key** that the edit adds to it.
15. **A loop of start-up can be taken for the main loop,** so an edit to its work is never applied. This happens to a
    `while True` that ends by an exception, if a library runs it or runs the real main loop, as `app.run()` does.
16. **A thread's loop keeps an old argument** if the thread got to that loop's function through a table or a variable.
17. **Effects stay in their old order** if a setting decides the order of two imports, if the imports are of libraries, or
    if only a callback makes them.
18. **A reload can fail, or bind the wrong thing,** in a package whose `__init__.py` binds or deletes a submodule's name, and
    in a cycle of imports that relies on a name not being defined yet.
19. **A reload can find names that a fresh start wouldn't.** A function that an earlier reload left behind still hides a
    builtin of its name. So does one that's defined further down, for a helper that runs as the module loads. A removed
    docstring or annotation stays in `__doc__` or `__annotations__`.
20. **The main program keeps an old copy** of a name that its top-level loop imports in just one round, or that it only sets
    when another module imports it.
21. **An unchanged function counts twice after a reload** if it's a key of a `functools.cache`, or was put in a set by `|=`.
22. **A patch leaves a few old results.** They can be in a class or a generator that only a library keeps, in a module's
    `__annotations__`, or in what an `if TYPE_CHECKING` chose. If no constant is patched, they can also come from a
    subclass's special method, on an object that its base class made by `cls()`.

One more mistake is harmless. If a library runs your main loop, the command may advise patching a constant that's assigned
below that call, and the patcher refuses.

### What it takes on trust
Python can hide a reference from anything that only reads the source, so the advice also rests on these assumptions.
- The running source is what's really running, including earlier patches, and the proposed source works when it's started
  afresh.
- Requests that are under way may finish on the old code, and what the service has already decided or sent stays done.
- A library may keep any function, class or object that it's given, and calls such a function again for each event. But
  plain data that it's given, such as a reply or a database row, isn't read back as if it were current. The exceptions are
  calls named `set`, `put` or `add`, decorators named like a cache, and the set-up of a library's object that's kept.
- A method that's named like a dict's or a text's keeps nothing, unless it's a `get` whose result is thrown away.
- A library only reports an exception that it's given, and a class that's only handed to a library doesn't come out of the
  service's own tables.
- If the edit adds a module whose import used to fail, no installed library has its name.
- An empty or constant entry that a `defaultdict` gained just by being looked up needn't be kept.

A patch rests on these too.
- No thread uses the functions or the constants between one patch or reload and the next, and no library assigns one of
  the constants.
- No library has copied or compiled a function's code, as a JIT does. Each process has to be patched for itself.
- A library that's given a callback didn't just run it once at start-up, and a callback whose loop can end does return,
  unless it runs as a thread, a task or a connection's handler.
- No result is stored from a special method of an object that a library handed back, or from a method that a library's
  decorator turns into an attribute, unless that decorator is named like a property.

### Restarts that may not be needed
Because the command can't always tell, it sometimes says to restart where a reload would do. Neither a reload nor a patch
opens a kept connection again, so an edit to its set-up, such as its timeout, does need a restart. Fixing a query doesn't,
but it gets one if it's in a function that makes and keeps a cursor on every call, or in a retry loop that both opens and
drops its connection. Reordering two imports gets one if both modules have effects, even unrelated ones. A field or a
method may also be mistaken for another of the same name. NOTES.md has the exact rules.

### Time and memory
These were measured on a machine with four cores and Python 3.11, one run each. The two larger services were made of
packages from Python's standard library. The memory includes the command's Python process.

| Service | Without `--patch` | With `--patch`, for an edit to a function and a constant |
|-|-|-|
| 9,900 lines | 11 seconds, 280 MB | 23 seconds, 400 MB |
| 49,000 lines | 46 seconds, 970 MB | 148 seconds, 1.6 GB |

The example takes a quarter of a second. `--patch` only adds time if the answer would have been a restart. A very long
function is slow by itself, and one with 400 `if` statements took 19 seconds. The first build took about seven minutes,
most of it for the proofs.
