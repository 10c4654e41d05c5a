# Reload or Restart

Decides whether an edit can be loaded into a running Python service, by finding the old functions,
objects and values that would linger. It prints the modules to reload, in order, or the reasons that
a restart is needed. With `--patch`, it may list functions and constants to patch in place of a restart. It reads
the source with Python's `ast` and `symtable`, in a sandbox, and never runs it.

## Running it
Building needs Python 3.11 or later, and `cc`. Use the version of Python that the service does, since
its parser is the one that's built in. Ship all of out/.

    stet release -o out/reload-or-restart

Give it a folder with the source that's running, a folder with the proposed source, and the file that
starts the service. Each folder is the one that the service's imports start from.

    $ cp -R example /tmp/proposed
    $ sed -i 's/VAT_PERCENT = 13/VAT_PERCENT = 15/' /tmp/proposed/tariffs.py
    $ out/reload-or-restart example /tmp/proposed --main app.py
    Reload, in this order:
      tariffs  (edited)
      billing  (billing.py:1: direct import: it keeps tariffs.VAT_PERCENT, which has changed)
      commands  (commands.py:2: direct import: it keeps billing.monthly_bill, which depends on the changed tariffs.VAT_PERCENT)

    $ sed -i 's/self.plan = plan/self.plan, self.quota = plan, 50/' /tmp/proposed/sessions.py
    $ out/reload-or-restart example /tmp/proposed --main app.py
    Restart, because:
      sessions.py:1: lost state: reloading sessions would reset ACTIVE, which sessions.py:10 changes or shares
      sessions.py:6: stored value: the edit changes what sessions.Session.__init__ stores, and its old values would stay
      sessions.py:10: changed fields: a long-lived object is made here, and sessions.Session gains quota
      sessions.py:10: long-lived object: an object that outlasts this line comes from sessions.Session, which has changed

To follow a list, put all the new files in place. Then, between requests, call `importlib.invalidate_caches()`,
and `importlib.reload` on each module in turn, skipping any that isn't in `sys.modules`. example/app.py does that.

A connection or any other library's object that the service keeps isn't made again by a reload or a patch. So an
edit to its set-up, such as a timeout that it's only given as it's opened, needs a restart. Fixing a query doesn't,
unless it's in a function that makes and keeps a cursor on every call, or in a retry loop that both opens and drops its
connection.

Everything in the folders counts as part of the service. Leave out tests, logs and the like with
`--ignore PATTERN`, written as in a .gitignore file. You can give it more than once.

| Exit code | Meaning |
|-|-|
| 0 | There's nothing to do, or patching and reloading are enough |
| 1 | Restart |
| 2 | No advice: a wrong option, a file that can't be read, or proposed source that doesn't compile |

## Patching
A patch gives a running function its new body, without loading its module again. It stays the same function,
so its copies, its registrations and its class's objects all get the fix. It also gives a constant its new value.
`--patch` only changes an answer that would have been a restart, and only lists constants if patching functions
isn't enough.

A module, or the main program, is patchable if it differs only in comments, in the bodies of functions and in the
values of constants. If a restart has a reason in an edited module that isn't patchable, a `not patchable` reason
says why.

A function has to be defined once, unconditionally, at the top level or directly in a top-level class. It has to
keep its parameters, defaults, annotations, decorators and docstring, and can't start or stop being a generator,
being async, or using `super()` or `__class__`.

A constant is a name that the top level binds just once, unconditionally, as in `TIMEOUT = 3600` or
`TIMEOUT: int = 3600`. Any annotation has to stay the same. In both versions its value is one literal: a number with
or without a sign, a text, `True`, `False` or `None`. It may go from one of those kinds to another. These can't be
patched:
- an added or removed name, a list, or arithmetic such as `60 * 60`
- a name that the service changes as it runs, such as a counter, since that would lose what's in it
- one that a star import may bind too, or that's only assigned below the main loop

Only the constant's own module gets the new value. So a module that copied it, as by `from sessions import TIMEOUT`,
or used it as it loaded, as in a default argument, is listed to be reloaded. If that can't be done, or if a value
was stored from the constant, the answer is still a restart.

Copy example/patcher.py into your service. To follow an answer, put all the new files in place. Then, between
requests, call `patcher.patch` with all of the listed names, and after that make any reloads. It patches them
all, or raises `patcher.PatchError` and patches none. It runs no top-level code, and skips a module that isn't
loaded. The command knows the file by its code, so change only its name or its comments.

A service that still has the first patcher, which only takes functions, is never told to patch a constant. Replacing
that file with this one needs a restart, so do it along with your next.

The sample service has it as the command `patch NAME...`. Start that in one terminal, and log in:

    $ cp -R example /tmp/live
    $ python3 /tmp/live/app.py
    login sita basic
    Namaste

In another, make a fix so that `Sita` finds the same session. Reloading sessions.py would log everyone out.

    $ cp -R example /tmp/fixed
    $ sed -i 's/return ACTIVE\[member\]/return ACTIVE[member.lower()]/' /tmp/fixed/sessions.py
    $ out/reload-or-restart /tmp/live /tmp/fixed --main app.py --patch
    Patch:
      sessions:plan_of  (sessions.py:13)
    $ cp /tmp/fixed/sessions.py /tmp/live/

Back in the first, make the patch. She's still logged in.

    patch sessions:plan_of
    bill Sita 50
    Rs 1130

## What it takes on trust
Python can hide a reference from anything that only reads it, so the advice rests on these:
- The proposed source works when it's started afresh.
- A library may keep any function, class or object that it's given, and calls a function again for
  each event. But plain data that a request gives it, such as a reply or a database row, isn't read
  back as if it were current. Calls named `set`, `put` or `add`, and decorators named like a cache,
  are the exceptions: those count as storing it. So does the set-up of a library's object that's kept.
- A library doesn't change a list that it's given from inside a table, and a method that's named like a
  dict's or a text's keeps nothing, unless it's a `get` whose result is thrown away. In set-up, that only goes for
  a call that's made for its result, and isn't a `get`.
- A class that's only handed to a library, such as a request handler, doesn't come out of the service's own tables.
- Requests that are under way may finish on the old code, and what the service has already decided or
  sent stays done. That includes whether it stored something, but not how it set up a library's object that it keeps.
- If the running source catches the failure of an import, and the edit adds that module, then no installed
  library has its name.
- A library that's given a caught exception only reports it.
- An entry that a `defaultdict` gained just by being looked up needn't be kept, if it's a constant or empty.

Some of the rules in NOTES.md are guesses, and it takes their limits on trust too:

| Guess | It still says to reload for | It needlessly says to restart for |
|-|-|-|
| What a dispatch table gives | | a reply from a table that's in a field, or that a library has, if any callback returns an object or a function, and a reply that a handler puts in `self` |
| A test chooses between a function's assignments | an `append` or a helper's call in each arm, one assignment in a loop, or a call that raises between two assignments | two computed keys that never meet |
| Set-up is what a function does with a kept library's object, only on the calls that make it | anything that other code does to the object later, even just once, which counts as use, and an object that only a library keeps | a query in a function that makes and keeps a connection or a cursor on every call, and a stored result of an unknown call that's then passed to a library |
| A library returns its function's result | a result that a later call fetches, or that comes by a decorator | a stored timer, server or wrapper that isn't the standard library's |
| A `get` that's thrown away keeps its arguments | `route = app.get(path, handler)`, or one that's returned | a lookup that's only made for its effect |
| What's raised goes into a stored message | a message that Python or a library worded, such as a KeyError's | an exception that the handler wouldn't catch, or that's caught first |
| The order of modules with effects matters | the order of libraries, or of modules that only a callback imports | two effects that have nothing to do with each other |
| A loop that leads on to a main loop is start-up | one that a library or a registered hook's helper runs, or that's only followed by the likes of `app.run()` | a real main loop, if another follows it at shutdown |
| An operator or a `send` is a call | an object that a library hands back, or an operator that a library applies, as `sum` does | an operator of a list that holds such an object |
| A sorted list is long-lived if it's seen to be kept | a kept list that a library hands back or that a helper adds to a new table, a sum of two lists that a helper sorts before it's stored, or a lone `if` around a `sort` | a copy in a field with a kept one's name, or in a table that a helper builds from long-lived data |
| A call of a field runs the functions that get to it | a partial's `func`, or a function that comes by a method or another field, if its field's name is computed or is a method's too | a method with the name of a field that holds an edited function |

Patching takes all of that on trust, and these too:
- The running source is what's running, including earlier patches, and the files in place are the proposed ones.
  The patcher checks a function's parameters and kind, but not its defaults or decorators. It checks that a
  constant has been assigned, and still holds a number, a text, `True`, `False` or `None`.
- No library assigns one of the service's constants.
- Nothing calls the functions or reads the constants between one patch or reload and the next. A thread that does
  may see a mix.
- No library has read, copied or compiled a function's code, as a JIT does, or sent it to another process.
  Each process has to be patched for itself.
- A library that's given a callback or a handler didn't just run it once at start-up, and keeps none of its
  results for a later call to fetch. Nor does a library's decorator, unless it's named like a cache. In set-up, a
  call's first argument is taken to be run there.
- A callback with a loop that can end does return, unless NOTES.md says that it may not.
- No result is stored from a special method of an object that a library handed back, or from a method that a
  library's decorator makes an attribute, unless that's named like a property.
- A class or a generator that only a library keeps holds no result of a patched function, or of a helper that
  reads a patched constant.
- If only functions are patched, no result is kept from a subclass's special method, on an object that its base
  made by `cls()`.

After a patch, tracebacks may show the wrong lines for the file's other functions. Patching also undoes `gc.freeze()`.

## Known limits
These get a reload or a patch today, though they need a restart. Until that's mended, the advice takes it on trust that
the service has none of them. REVIEWS.md has examples.

A reload loses or makes again:
- what an enum's members, a class made by `type(…)`, a function's `__dict__` or a named tuple's defaults have built up
- a list or a dict that `re` or `urllib.parse` made, or that's bound by `*rest`, if it's only changed indirectly
- changes made by `*=`, or by a method such as `insert` or `discard` that's taken as a value
- a global that a function binds by importing a library
- a default from a library's function, as in `default_factory=secrets.token_hex`
- a table that was filled from another module's csv reader or cursor

Something old stays in use:
- a value or an order from a container's method that's called by way of a variable, a partial or `getattr`, from
  `insort` with its list as a keyword, or from the likes of `difference_update`, `rotate` and `move_to_end`
- the fields of a stored `parse_qs` dict, or of an object whose nested class or partial is called through a variable
- the code or a setting of an open connection, as in a `handle` with `for line in self.rfile`
- a name that an earlier reload left behind, a removed docstring, or a module's own `__annotations__`
- a name that a top-level main loop imports in just one round, or that the main program sets when it's imported
- a function that's a key of a cache or is put in a set by `|=`, or one that a patched `TYPE_CHECKING` chose
- the order of two modules' effects, where a setting decides it
- the code or the settings of a package that an `--ignore` pattern hides

A reload may fail, or find a name that wasn't there at start-up:
- in a package whose `__init__.py` binds or deletes a submodule's name, or in a cycle of imports
- where a helper uses a builtin as its module loads, outside an annotation, and the module defines that name further down

## What's proved, and what's only tested
The command first reads the source to find things: each module's globals, the places that use them, the long-lived
objects, and any obstacle to a reload, such as state that it would reset. Then it decides. The deciding is proved, but
the finding is only tested, so **it isn't proved that following the advice is safe**. Nor is it proved that the command
never crashes before it answers.

Files and names are compared by digests, which leave out comments and layout. Given those, and what was found, it's
proved that without `--patch`:
- If the two folders have the same files with the same digests, and `--main` names a Python file there,
  the answer is "Nothing to do".
- Once the files are read, advice is refused just if `--main` is wrong, or if a new or edited file doesn't
  compile.
- Otherwise a link, a removed file or a changed file that isn't Python gives a restart that names it. So does
  running source that doesn't compile, if anything has changed.
- Unless the answer is a restart, it lists each existing module that's edited, that has a changed
  global, or that copied a changed name or computed something from one as it loaded. A name has changed if
  it's added or removed, if its digest differs, or if it's such a copy itself. This leaves out an annotation
  that nothing reads.
- A listed module comes after each listed one whose changed name its top-level code uses, in either version.
  That includes such an annotation, unless it only names what's already a class. The main program is never listed.
- It's a restart if a long-lived object's class has other fields, or if other code was found to give the object
  other fields.
- It's a restart if something stale was found to be held or still running, if state would be lost, or if the service
  uses `exec` or the like.
- If an edit was found to change the set-up of a library's object that's kept, the answer is a restart, and a
  stored value is among its reasons.
- Every restart has at least one reason. Comparing the code only gives a restart if some obstacle was
  found, or if no order puts each module after those that it copies from.

With `--patch`, and given which functions and constants were found to be edited and patchable, it's proved that:
- It only changes an answer that would have been a restart.
- In an answer with patches, each edited module that isn't new is either reloaded or has all its edited
  functions and constants patched, never both.
- Such an answer's reloads meet the rules above, with a patched module's own edits left out. It's only given if
  no obstacle was found, so none of its reloads resets any state that was found, and no set-up was found to change.
- An existing module is reloaded, and not patched, if its top-level code itself reads a patched constant, outside a
  loop that reads it again or an annotation that nothing reads. The same goes for reading it through a function, but
  that's only tested.
- A link, or any other file that rules out a reload, still gives a restart, and every restart still has a reason.

Either way, it's proved that nothing but the answer is printed as advice, and that the exit code is 1 for a restart,
0 for any other answer, and 2 if a file can't be read or advice is refused.

Only tested:
- The digests, the reading of the folders, and that a wrong option gives exit code 2.
- Turning the answer into text: that every name is printed, in order, and each patch with the right module.
- All of the finding. That's the Python in src/inspection, resolving names and calls, and working out the
  long-lived objects, their base classes, fields and set-up, the state and the other obstacles.
- That the other obstacles, such as side effects and removed names, give a restart once they're found.
- Staleness that comes by a function that's chosen at run time, a method that's only known by its name, an
  added module, or the second copy that a reload makes of an unchanged class or table.
- The order for unchanged names, export lists, new modules, a class that an annotation only names, and the functions
  that a module calls as it loads.
- Which modules are patchable, all that a patched function has computed, stored or left running, the order of
  the patches, the `not patchable` reasons, and the patcher itself, including the value that it gives a constant.
- Which constants count as patched, and what else was computed or stored from one. So is the rule that they're only
  patched if functions aren't enough, and never with the first patcher.
- That no module is listed, and no obstacle is found, without need, and that `--patch` offers a patch where one would do.

The limits in package.stet and Python's sandbox stop the command from writing any file, as it runs.
test/run.sh tests that it neither runs nor changes the service's code.

Besides the examples in src/*.tests, test/comments.py puts comments wherever they can go, and makes about 2,000
small edits that Python's compiler says are changes. test/any_source.py checks that about 4,000 modules, with each
kind of statement and expression nested in each other, all get advice. The other Python scripts generate
services and edits, make the reloads in a real Python process, and compare its answers with a fresh start's.
Each also fails if one of its edits that gets a reload today becomes a restart. Where `--patch` avoids a restart,
they follow that advice too. test/making_patches.py tries the patcher.

| Script in test/ | What it varies |
|-|-|
| real_reloads.py | functions, classes, values and callbacks that use each other |
| real_patches.py | the kind of function that's patched, how it's reached, and what's done with its result |
| real_constants.py | how a patched constant is reached, what's done with its value, and what else binds its name |
| copied_names.py | export lists, star imports, and optional or conditional names and modules |
| stored_fields.py | who makes an object, what keeps it, and how a helper changes its fields |
| kept_state.py | where a module hides a list or an iterator, and whether that's changed, copied or only read |
| kept_methods.py | which method of a counter or a pool is kept, where, and which module has its object |
| kept_orders.py | how a list is put in order, and whether it's kept or is a copy |
| called_values.py | how a setting chooses what's called, is bound into it, or is read by a function in a field |
| annotations.py | where an annotation is, what it names or calls, and whether it's evaluated |
| stored_values.py | how an edited number goes into a value, and how that's stored or cached |
| chosen_values.py | how a test chooses between two assignments, and where they're made |
| set_up.py | how a library's object is made, kept and set up, and whether the edit is to that or to a query |
| library_results.py | how a library is given a function, and what's done with what it returns |
| stored_messages.py | how a text gets into an exception, and how that's caught and its message stored |
| operators.py | which operator or generator is given a value, and whether it keeps that |
| callbacks.py | what a library is given, by which route, and how a plug-in is turned off |
| dispatch_tables.py | how a function or a class is chosen at run time, and how a library gets a handler class |
| import_order.py | the order of imports, and which of the modules have effects |
| running_code.py | what main loops and threads hold on to, and how start-up gets to the main loop |
| hidden_copies.py | code that runs with no call, odd spellings of a name, and functions that are compared |

A service of 45,000 lines takes 40 to 70 seconds, and 550 to 700 MB. If that gives a restart and some module
is patchable, `--patch` analyzes it again, and takes nearly three times as long in all, with 60% more memory.
If both functions and constants may be patched, it compares the versions once more, with up to 40% more memory again.
One function of many hundreds of lines can take minutes.
