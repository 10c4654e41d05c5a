import ./samples { patched, served, served_text, verdict_for }

// The outcome when store.py has these lines and is edited below them, and `handle` has this body.
fn with_store(store: Str, body: Str) -> Text {
  served("""
    # api.py
    import heapq, lib, store
    def put(into, item): into[item] = 1
    def handle(x):
      {body}
    # store.py
    {store}
    def version(): return «1|2»
    """)
}

const lost = "store.py:1 lost state"

test "a table that's changed or shared at run time would be lost" {
  expect with_store(
    "T = \{}",
    each(
      "store.T[x] = 1",
      "del store.T[x]",
      "store.T.update(x)",
      "store.T = \{}",
      "t = store.T; t.clear()",
      "put(store.T, x)",
      "heapq.heappush(store.T, x)",
      "lib.watch(store.T)",
      "x.table = store.T",
    ),
  ).contains(lost)
}

test "one that's only read wouldn't" {
  expect with_store(
    "T = \{'a': 1}",
    each(
      "return store.T[x]",
      "lib.send(store.T.get(x))",
      "x.price = store.T[x]",
      "t = dict(store.T); t[x] = 1",
    ),
  ) == "reload store"
}

test "state can hide in many places" {
  (store, body) = each(
    ("n = 0\ndef count():\n  global n\n  n += 1", "pass"),
    ("T = \{'a': []}", "store.T[x].append(1)"),
    ("T = \{}\ndef table(): return T", "store.table()[x] = 1"),
    ("T = []\nU = T", "store.U.append(1)"),
    ("class C:\n  n = 0", "store.C.n += 1"),
    ("class C:\n  n = 0\n  @classmethod\n  def count(cls): cls.n += 1", "store.C.count()"),
    ("class C:\n  n = 0\n  def count(self): type(self).n += 1", "pass"),
    ("class C:\n  seen = []\n  def see(self): self.seen.append(1)", "pass"),
    ("def f(seen=[]): seen.append(1)", "pass"),
    ("ids = iter(range(9))", "next(store.ids)"),
    ("import collections; ids = collections.defaultdict(lambda: len(ids))", "return store.ids[x]"),
    ("T = []", "try: raise ValueError(store.T)\n  except ValueError as e: e.args[0].append(1)"),
  )

  expect with_store(store, body).contains(lost)
}

expect with_store("A = [1]\nB = A + A", "put(store.B, 1)").contains("store.py:2 lost state")

test "an object is lost if its methods change it" {
  store = "class C:\n  def read(self): return self.n\n  def count(self): self.n = 1\nc = C()"
  expect with_store(store, "store.c.count()") == "restart: store.py:4 lost state"
  expect with_store(store, "store.c.read()") == "reload store"
}

test "an iterator changes by being read, unless that's only as its module loads" {
  store = "T = zip('ab', 'cd')"
  expect with_store(store, "return list(store.T)") == "restart: {lost}"
  expect with_store("{store}\nU = dict(T)", "return store.U[x]") == "reload store"
  expect served("# api.py\nimport store\nU = dict(store.T)\nX = «1|2»\n# store.py\n{store}")
    == "restart: api.py:2 side effect"
}

test "a cache keeps old results" {
  sample = "# api.py\nimport functools, rates\n@functools.cache\ndef handle(x): return rates.VAT * 2\n# rates.py\nVAT = 1"
  expect served(sample.replace("1", "«1|3»")) == "restart: api.py:3 stored value"
  expect served(sample.replace("2", "«2|3»")).contains("api.py:3 lost state")
}

test "so does one that's made by a call" {
  expect served("""
    # api.py
    import functools, rates
    class Biller:
      def __init__(self): self.fee = functools.lru_cache(9)(rates.fee)
    def handle(x): x.biller = Biller()
    # rates.py
    VAT = «1|2»
    def fee(): return VAT
    """)
    .contains("api.py:3 stored value")
}

test "so does a library's" {
  api = each(
    "@lib.cached(60)\ndef handle(x): return rates.VAT",
    "def handle(x): x.cache.set('vat', rates.VAT)",
  )
  expect served("# api.py\nimport lib, rates\n{api}\n# rates.py\nVAT = «1|2»")
    .ends_with("stored value")
}

test "a module that reads or changes another's state as it loads isn't reloaded" {
  sample = "# store.py\nT = []\nn = 0\ndef f():\n  global n\n  T.append(n := 1)\n# api.py\nimport store\nX = «1|2»\n"
  expect served(
    sample + each(
      "N = len(store.T)",
      "N = store.T.size",
      "from store import n",
      "store.T.append(1)",
      "import os; os.environ['A'] = 'b'",
    )
  ) == "restart: api.py:3 side effect"

  expect served(sample + "T = store.T; T += [1]")
    == "restart: api.py:3 lost state, api.py:3 side effect"
  expect served(sample + "from store import T") == "reload api"
  expect served("# store.py\nT = []\n# api.py\nimport store\n«|store.T.append(1)»")
    == "restart: api.py:2 side effect"
}

expect verdict_for("# app.py\nimport s\ns.T[1] = 2\n# s.py\nT = \{}\nX = «1|2»")
  .text()
  .contains("s.py:1: lost state: reloading s would reset T, which app.py:2 changes or shares")

const one_of_a_kind = """
  # api.py
  import sessions
  def handle(x):
    sessions.Sessions().active.append("sita")
    return len(sessions.Sessions().active)
  # sessions.py
  TIMEOUT = 30
  class Sessions:
    _instance = None
    def __new__(cls):
      if cls._instance is None:
        cls._instance = super().__new__(cls)
        cls._instance.active = []
      return cls._instance
  """

test "a class's only instance would be lost" {
  lost_instance = """
    Restart, because:
      sessions.py:2: lost state: reloading sessions would reset Sessions, which sessions.py:6 changes

    """
  expect served_text(one_of_a_kind.replace("30", "«30|60»")) == lost_instance
  expect served_text(one_of_a_kind.replace("[]", "[]«|\n      cls._instance.banned = []»"))
    == "{lost_instance}  sessions.py:7: stored value: the edit changes what sessions.Sessions.__new__ stores, and its old values would stay\n"
}

test "a counter whose method is a field's default would start again" {
  sample = """
    # api.py
    import dataclasses, itertools
    @dataclasses.dataclass
    class Bill:
      id: int = dataclasses.field(default_factory=itertools.count(1).__next__)
    def handle(x): return f"«bill|Bill» \{Bill().id}"
    """
  expect served(sample) == "restart: api.py:3 lost state"
  expect patched(sample) == "patch api:handle"
}
