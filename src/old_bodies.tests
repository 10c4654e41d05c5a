import ./samples { patched }

// The outcome when `handle` has this body, in a module that can't be reloaded.
fn handling(body: Str, helpers: Str = "") -> Text {
  patched("""
    # api.py
    import lib, threading
    SAVED = lib.connect()
    def handle(x):
      {body.replace("\n", "\n  ")}
    {helpers}
    """)
}

test "a kept closure needs a restart" {
  expect patched("""
    # api.py
    import reminders
    def handle(x):
      reminders.plan("sita")
      return reminders.WAITING["sita"]()
    # reminders.py
    WAITING = \{}
    def plan(member):
      def remind():
        return "«Pay|Please pay», " + member
      if member not in WAITING:
        WAITING[member] = remind
    """)
    == "restart: reminders.py:3 long-lived object"
}

test "so does any kept code that the old body made, wherever the edit is" {
  made = each("def f(): pass", "f = lambda: 1", "class f: n = 1", "f = (n for n in 'ab')")
  keeping = each("SAVED.append(f)", "lib.keep([f])", "x.hook = f")
  expect handling("{made}\n{keeping}\nreturn «1|2»") == "restart: api.py:4 long-lived object"
  expect handling("{made}\nreturn «1|2»") == "patch api:handle"
}

test "code that's used up within the call doesn't" {
  expect handling(
    each(
      "return sorted(x, key=lambda n: n * «1|2»)",
      "lib.send(next(n * «1|2» for n in x))",
      "for n in (n * «1|2» for n in x): lib.send(n)",
      "class A: n = «1|2»\nlib.send(A.n)",
    )
  ) == "patch api:handle"
}

test "a generator function is patched unless one of its generators is kept" {
  rows = "def rows(): yield «1|2»"
  expect handling("for row in rows(): lib.send(row)", rows) == "patch api:rows"
  expect handling("lib.keep(rows())", rows) == "restart: api.py:5 long-lived object"
}

test "a loop that a library may have started goes on with its old body" {
  helpers = """
    def poll():
      while lib.wait(): print(«1|2»)
    def background(f): threading.Thread(target=f).start()
    """
  start = each("lib.spawn(poll)", "threading.Timer(1, lambda: poll()).start()", "background(poll)")
  expect handling(start, helpers) == "restart: api.py:5 running code"
  expect handling(each("poll()", "lib.subscribe(poll)"), helpers) == "patch api:poll"
}

test "so does one that serves a connection" {
  handler = "class H(lib.Handler):\n  def handle(self):\n    while self.read(): print(«1|2»)"
  expect handling("lib.Server(H)", handler) == "restart: api.py:6 running code"
}

test "an endless loop calls a function afresh, even one with a loop of its own" {
  helpers = """
    def poll():
      while True: drain()
    def drain():
      while lib.more(): print(«1|2»)
    """
  expect handling("threading.Thread(target=poll).start()", helpers) == "patch api:drain"
}

test "a kept generator may hold an old result, even if it's given a callback" {
  helpers = """
    def fee(): return «1|2»
    class Feed:
      def rows(self, f):
        n = fee()
        while True: yield f(n)
    """

  // The result on line 8 also gets to `handle`, which keeps something that's made from it.
  expect handling("lib.keep(x.rows(handle))", helpers)
    == "restart: api.py:4 stored value, api.py:8 stored value"
}

test "a kept class or generator may hold a patched constant's old value, but a closure doesn't" {
  made = each("class f: n = N", "f = (n for n in range(N))")
  expect handling("{made}\nlib.keep(f)", "N = «1|2»") == "restart: api.py:4 long-lived object"
  expect handling(made, "N = «1|2»") == "patch api:N"
  expect handling("lib.keep(lambda: N)\nreturn N", "N = «1|2»") == "patch api:N"

  rows = "def rows(): yield from range(N)\nN = «1|2»"
  expect handling("lib.keep(rows())", rows) == "restart: api.py:5 long-lived object"
  expect handling("for row in rows(): lib.send(row)", rows) == "patch api:N"
}

test "a loop that a library started only gets a patched constant if each round reads it" {
  (body, expected) = each(
    ("n = N\n  while lib.wait(): print(n)", "restart: api.py:5 running code"),
    ("while lib.wait(): drain(N)", "restart: api.py:5 running code"),
    ("while lib.wait(): print(N)", "patch api:N"),
    ("while True: print(N)", "patch api:N"),
  )
  helpers = "def poll():\n  {body}\ndef drain(n):\n  while lib.more(): print(n)\nN = «1|2»"
  expect handling("lib.spawn(poll)", helpers) == expected
}
