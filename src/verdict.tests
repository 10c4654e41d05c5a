fn step(module: Str, suppliers: [Text]) -> Reload {
  Reload { module, path: "{module}.py", why: "edited", suppliers }
}

expect decide([step("a", ["c"]), step("b", []), step("c", ["b"])], []).text()
  == "Reload, in this order:\n  b  (edited)\n  c  (edited)\n  a  (edited)\n"

test "a cycle is a reason to restart, and names only its members" {
  expect decide([step("a", ["b"]), step("b", ["a"]), step("c", ["a"])], []).text() == """
    Restart, because:
      a.py: import cycle: it has to be reloaded after b, which has to come after it
      b.py: import cycle: it has to be reloaded after a, which has to come after it

    """
}

test "a supplier that isn't reloaded is a reason too" {
  expect decide([step("a", ["b"])], []).text()
    == "Restart, because:\n  a.py: uncertain: no order reloads it after b\n"
}

type Module = Int where 0 <= it < 4

test "a restart is only for a cycle, and always has a reason" (copies: List<(Module, Module)>) {
  var depends = List.filled(4, List.filled(4, false))
  var steps = List.filled_by(4, module => step("m{module}", []))
  for (copier, supplier) in copies {
    if copier == supplier { continue }
    steps[copier].suppliers.push("m{supplier}")
    depends[copier][supplier] = true
  }

  for via in 0..4 {
    for a in 0..4 {
      for b in 0..4 {
        if depends[a][via] and depends[via][b] { depends[a][b] = true }
      }
    }
  }

  on_cycle = [0, 1, 2, 3].filter(module => depends[module][module]).map(module => "m{module}.py")
  match decide(steps, []) {
    :restart(reasons) =>
      expect not on_cycle.is_empty() and reasons.map(reason => reason.path).sorted() == on_cycle
    :reload(order) => expect on_cycle.is_empty() and order.size == 4
    :nothing | :patch(_, _) => expect false
  }
}
