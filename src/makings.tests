import ./facts { Target }
import ./samples { facts_in }

// Whether a function with this body only calls `tune` on the calls that make an object by `make`.
fn is_set_up(body: Str) -> Bool {
  facts = facts_in("# m.py\ndef f(key):\n  global C\n  {body.replace("\n", "\n  ")}")
  facts.stretches.any(stretch => stretch.makings.any(making => {
    making.calls.all(id => is_named(facts.uses[id].target, "make"))
      and making.deeds.any(deed => is_named(facts.uses[stretch.deeds[deed].uses[0]].target, "tune"))
  }))
}

fn is_named(target: Target, name: Str) -> Bool {
  target is :dotted(dotted) and dotted.attributes == [name]
}

test "what follows the making, and is skipped with it, is its own" {
  expect is_set_up(
    each(
      "C = make(); tune(C)",
      "if C is None: C = make(); tune(C)",
      "if C: return C\nC = make()\ntune(C)",
      "C = C or tune(make())",
      "C = make() if key else make()\ntune(C)",
      "match key:\n  case 1: C = make()\n  case _: C = make()\ntune(C)",
      "for _ in range(3):\n  try: C = make(); break\n  except OSError: pass\ntune(C)",
      "while True:\n  try: C = make(); break\n  except OSError: pass\ntune(C)",
      "with make() as C: tune(C)",
      "while True:\n  if not C: C = make(); tune(C)",
    )
  )
}

test "so is what another test only lets through on those calls" {
  expect is_set_up(
    each(
      "if key not in T:\n  if key: T[key] = make()\n  tune(T[key])",
      "new = not hasattr(L, 'c')\nif getattr(L, 'c', None) is None: L.c = make()\nif new: tune(L.c)",
      "new = None\nif expired(): new = C = make()\nif new is not None: tune(new)",
      "if C is None: C = make()\nif not S.ready: tune(C); S.ready = True",
      "if not READY: C = make()\nif not READY and key: tune(C)",
    )
  )
}

test "what a call that finds the object there may run isn't" {
  expect not is_set_up(
    each(
      "if C is None: C = make()\ntune(C)",
      "if not key: return\nif C is None: C = make()\nif key: tune(C)",
      "C = C or make()\ntune(C)",
      "tune(T.setdefault(key, make()))",
      "tune(C)\nC = make()",
      "while C is None: C = make()\ntune(C)",
      "try: C.ping()\nexcept OSError: C = make()\ntune(C)",
      "try:\n  if not C: C = make()\nfinally: tune(C)",
      "if not C: C = make()\nfirst = True\nfor row in key:\n  if not first: tune(C)\n  first = False",
      "for _ in range(3 - len(POOL)): POOL.append(make())\ntune(POOL[0])",
      "C = make()\nwhile True: tune(C)",
    )
  )
}

test "nor is a statement that all other calls run too" {
  expect not is_set_up("try: return tune(C, key)\nexcept OSError: C = make(); return tune(C, key)")
  expect is_set_up("if not C:\n  C = make()\n  tune(C)\nif key: tune(C)")
  expect is_set_up("if not C:\n  C = make()\n  n = 1\n  tune(C, n)\nn = 2\ntune(C, n)")
}

test "a call that's known to give plain data makes nothing" {
  call = each(
    "time.time()",
    "random.randint(1, 2)",
    "key.fetchone()",
    "input()",
    "len(key)",
    "types.SimpleNamespace()",
  )
  expect facts_in("# m.py\nimport random, time, types\ndef f(key): return {call}").stretches
    .is_empty()
}
