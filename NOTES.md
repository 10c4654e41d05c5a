# Notes

## Rules that must always hold
1. If I follow advice to reload or to patch, nothing old that the edit affects stays in use, and nothing that the service has built up in memory is lost. That covers functions, classes, objects, values, a patched constant, and the set-up of a kept connection or other library object. README.md gives what this takes on trust, and the known limits.
2. Unless it's a restart, each edited module is either reloaded or has all its edited functions and constants patched, never both.
3. A module that copied a changed name, or would start or stop copying a name, is always reloaded, and after any supplier of that name that's reloaded.
4. A change to the fields of a long-lived object always requires a restart, whichever code makes the object or sets the field.
5. If I only edit comments, I'm told that there's nothing to do.
6. When the command isn't sure, it tells me to restart, and every restart comes with a specific reason.
7. Asking never runs or changes my service's code.
8. `--patch` only changes an answer that would have been a restart. Constants are only patched if patching functions isn't enough, and never in a service that has the first patcher.
9. An edit behind a dispatch table that leaves nothing old in use gets a reload, whether or not the service has a handler class. If it's unsure what the table gives, rule 6 comes first.
10. Fixing a query on a kept connection doesn't need a restart, unless it's in a function that makes and keeps a cursor on every call, or in a retry loop that both opens and drops its connection.

## Other rules

### Files and modules
- A docstring is code, and so is a `coding` comment that makes the file read differently.
- An affected module that no import leads to needs a restart, even if it's patchable. A new module isn't listed, since its importer loads it, but a folder that gains an `__init__.py` with code in it is reloaded.
- An import whose ImportError is caught is taken to have failed, if the running source lacks its module. But a new top-level module needs a restart if the running source imports its name without that, or if the standard library has the name.
- A symbolic link isn't followed, so it needs a restart until it's ignored, even if only comments seem to differ.
- Any change to code needs a restart while the service uses `exec`, `eval`, `globals`, imports by a computed name, unpickling, `__main__`, a mangled global, a module as a value or the like, or has a file that doesn't compile. Looking a module up only to reload it is allowed.
- Line numbers are the running source's, unless the reason speaks of the proposed code, or is about code that only the proposed source has.

### Copies, and the order of reloads
- A reload replaces all of a module's classes and mutable values, even unchanged ones, so their copies count as stale too. An unchanged function's copies don't, unless either version compares it, uses it as a key or has wrapped it.
- A supplier comes first even if the name that's copied is unchanged, or the module stops copying it. In a cycle of imports, only changed names decide the order. So moving a name to its importer, and importing it back from there, needs a restart.
- A reload removes nothing from a module. So a restart is needed if a lookup would still find a removed name in place of a builtin or another fallback, or a star import would still go by a removed `__all__`. A name that's only defined under a condition may have been removed, if the edit affects that statement.
- An `__all__` that isn't one literal list or tuple may export any of its module's names.
- A text such as "jobs:poll" or "jobs.poll" counts as the global that it spells.
- A function's annotations count as copies if it has a decorator, or if the service reads annotations anywhere, and those in a class's body always do. Any other that's evaluated as its module loads counts for the order and for that module's effects, but doesn't get the module listed. If it only names what's already a class, it gives way in a cycle.

### Modules that can't be reloaded
- A module isn't reloaded if it has globals that change at run time, a cache, or an iterator that's still read. That includes a class or a function that keeps something in an attribute, a default argument or a closure, even if a base, a metaclass or a decorator puts it there.
- Nor is it if loading it calls anything outside the service that src/inspection/library.py doesn't list as harmless, changes or reads another module's changing globals, or looks for one of its own globals before defining it. An edit that may stop such a module from being imported at start-up needs a restart too.
- A module isn't reloaded if an annotation that it evaluates needs a builtin that one of the running module's own globals would hide, as in `def list() -> list[str]`. A plain `-> list` is no matter, and nor is `Optional[list]` beside a function of that name.
- Taking a method as a value counts as calling it, if it's `__next__`, `send`, `pop`, `popleft` or `popitem` of an iterator or a container, or one of the service's own that changes its object. What's lost is the global that has the object, or else whatever is bound by the top-level statement that leads to taking it. So sharing another module's counter is a reload.
- Changing the order in which start-up runs the effects of two modules needs a restart. Sorting other imports is a reload.

### Long-lived objects and their fields
- An object is long-lived if a global, a default argument or another long-lived object holds it, if it's stored or given to a library, or if an endless loop carries it from one round to the next. So is a list or an object that's changed through a parameter, or through a field that's ever given one from elsewhere.
- A change to fields includes their first values, and the test of an `if` that decides whether a new object gets one, with the code behind that test. So `PLAN = Plan(500)` becoming `Plan(600)` needs a restart, though a reload could make the object again.
- A field's first value is whatever it's given by the function that makes the object, by those that it's returned to, or by anything that they call. Starting to set an existing field anywhere else, as on an object that's looked up later, is a reload.
- Any code that gets hold of a long-lived object may give it a field. A dict that a function makes and the service keeps is such an object too, and its fields are the keys that the source spells out. A table that's only built at load has no fields.
- A field of one object may be any field of that name. But a class's own list isn't taken for another class's field, if neither the class nor an instance can get to the change or to a library.

### Stored values
- A result that's kept in memory is stale once the code behind it changes, so that edit needs a restart. That includes the filters, loops and tests that chose its value, and whatever chose the function or the class that was called for it, or was bound into that. It includes the whole of a table that the callee came from, though not that table's unchanged twin.
- Where a function assigns the same long-lived entry, field or global in several places, the tests that choose between them are part of the stored value. That includes a default that's then overwritten, and early returns. Two keys are only different if both are spelled out.
- A lone `if used > LIMIT: BLOCKED.add(name)` is a decision that stays done, so editing LIMIT is a reload. So is a count that has the same `+= 1` in each place.
- A long-lived list's order is a stored value, made from the key and the direction of any `sort`, `reverse` or `bisect.insort` of it, and from the tests that choose between several of those, or whether to `reverse` it. That goes even for a list that each request sorts again. A copy isn't long-lived just because it's passed to a helper, or comes from a library, but it is in a field with a kept list's name, or in a table that a helper builds from long-lived data.
- When an unknown library call is given one of the service's functions and its result is stored, that's taken for the function's result. This leaves out decorators, and the standard library's threads, timers, tasks, servers, containers, wrappers and signal or exit handlers, but not `asyncio.to_thread`, which does return it.
- A value that's given to one of the service's operators, to a call of one of its objects, or to a generator's `send` is treated as in an ordinary call, and an operator of a list may be that of an object in it. A long-lived generator stores whatever it may read from a variable after a later `yield`.
- A `get` whose result is thrown away, or assigned to `_`, is no lookup, and may keep its arguments.
- If the service stores any exception that it catches, each of its own that it raises is long-lived. If a caught exception or its message is stored, what goes into the message of anything that its `try` may raise is a stored value. That includes the exception's class, apart from fields that nothing reads. A message that's only logged or sent is a reload. One that the handler wouldn't catch, or that's caught first, still counts.

### The set-up of a library's object
- Where a function makes a library's object that becomes long-lived, whatever it does with that object only on the calls that make it is the object's set-up. An edit that adds, removes, reorders or affects set-up needs a restart for a stored value. What other code does to the object later is use. Each round of a main loop counts as a call.
- Set-up includes setting the object's fields, using a cursor or the like that's made from it, and the arguments, tests and loops behind any of that. It leaves out the test that decides whether to make the object, and a statement that all other calls run too, such as a query that's tried again after reconnecting. It does include an `if` that only runs once, because it sets its own flag to True.
- A helper is set-up as a whole if it acts on the object, whether it's passed that or finds it in a global or a field. So is a function that's a library call's first argument, if it acts on the object or that call is given the object.
- A function also makes an object if it keeps what a factory returns, or fills an empty place from a pool. If a helper or a constructor both makes and keeps it, the caller only counts where it has found something missing, as under `if CONNECTION is None`.
- An object is kept too if a kept one is made from it, or is given it in its set-up. Merely giving it to a library doesn't keep it.
- What an unknown library call returns is an object, and so is a logger. The exceptions are the times, tokens, rows, namespaces and other plain data that src/inspection/library.py lists.
- In set-up, a method that's named like a dict's or a text's is only taken to leave its object alone if it's called for its result, and isn't a `get`.
- If a restart has another `stored value` reason, the changes to set-up aren't listed as well.

### Calls
- A function or a class that stays in plain tables, variables and arguments is only called where it can get to. One that's put in a field, added to a table or given to an indirect call may be the callee of any indirect call, and so may a function that a library is given. But a call from a plain table that nothing unseen can add to only runs that table's entries. So a reply from a table that's in a field, or that a library has, may be whatever any callback returns.
- A call such as `charge.work_out()` may run any function that's put in a field of that name, of a named tuple, a namespace or any other object. If a field's name isn't spelled out, any call of an unknown method on one of the service's own objects may run it.
- A method whose object's class isn't known may be any method of that name, or a library's.

### Main loops, threads and tasks
- The main program is never reloaded, and code that it ran before its main loop counts as start-up, which a reload doesn't run again.
- A main loop is `while True`, `for line in sys.stdin`, or a `while` on a flag named like running, stop, shutdown or alive, with no way out except on an interrupt. Any other loop that start-up reaches counts as start-up, and so does one with a main loop inside it.
- A loop from which the program can go on to a different main loop, or to a call such as `serve_forever`, is start-up. It may get there by any exception that's caught, or by the end of its flag or its input. Merely wrapping the main loop in a `try` changes nothing.
- A function that a main loop defines lasts for its round, like the loop's variables, unless it's stored, given to a library or carried to the next.
- A thread or a task may still be running if it gets to a `while`, an `async for`, or a `for` that sleeps or goes over `iter`, `count`, `cycle` or `repeat`. Any other counts as a request that's under way.

### Patching
- A function is defined once if nothing else at the top of its module, or of its class, binds its name. So a property with a setter can't be patched, nor can a function that's followed by `fee = wrap(fee)`. Its class has to be defined once too, and `if __name__ == "__main__"` is a condition.
- Any edit to a constructor, or to code that it runs, needs a restart if its class has a long-lived object.
- A kept closure, class or generator that an edited function made needs a restart, even if the edit is to another part of that function.
- A method that a constructor only registers can be patched. So can a property, and a special method for text, truth, items, arithmetic, `with` or a call, unless its result is stored. `__hash__`, a comparison, a cached property and any other special method count as part of making their object.
- What a library returns may come from any function that it's given, or any method of an object or a class that it's given. For methods, that leaves out a call whose name ends in server, app or application.
- A loop with a way out gets a patch in its next round if it's in a thread or a task, or if it reads `stdin`, `input` or `accept` and no work follows it. No other counts as running. Nor does this cover a result that it carries between rounds or assigns to a global, or a round with another such loop in it.
- An edited function with a loop may never return if it's a handler class's `handle`, or is given to a library call named like thread, timer, task, spawn, start or run.
- The main program stays patchable when its start-up is affected, so the reasons name that work.
- A `not patchable` reason is sorted among the others. It has the line of the `def` if a function becomes another kind, and the proposed source's line for something that's added.
- A constant that the running service may assign or delete, by `global` or from another module, is state. A star import that's a library's, or passes on a library's, may bind any constant that's above it. An annotation with no value binds nothing.
- Bytes, an f-string and `A = B = 1` aren't constants. Nor is a name that imports go by, such as `__all__` or `__name__`, or that's also a submodule's.
- Reading a patched constant counts as calling a patched function, so even its own module has to be reloaded if that used it while loading. A function that reads one counts as edited for any kept class or generator that it made. So it does for a loop that a library started, unless each round reads the constant afresh.
- The patcher is known with or without `--patch`. A copy whose code is changed is the service's own code, and so is a copy of the present one if either version has the first.
- The patcher checks a function's parameters and kind, but not its defaults or decorators. It checks that a constant has been assigned, and still holds a number, a text, `True`, `False` or `None`.
