import ./samples { served, served_text }

// The outcome when store.py has these lines and is edited below them, and `handle` has this body.
fn with_hidden_state(store: Str, body: Str) -> Text {
  served("# api.py\nimport lib, store\ndef handle(x): {body}\n# store.py\n{store}\nVERSION = «1|2»")
}

test "state that isn't changed by its name would be lost too" {
  (store, body) = each(
    (
      "class C:\n  shared = \{}\n  def __init__(self): self.__dict__ = self.shared",
      "store.C().n = 1",
    ),
    ("class C:\n  @classmethod\n  def count(cls): cls.n += 1", "store.C().count()"),
    ("class C:\n  @property\n  def next(self): self.n += 1\nIDS = C()", "store.IDS.next"),
    ("class C:\n  def count(self): self.n += 1\nc = C()\ncount = c.count", "store.count()"),
    ("import enum\nclass E(enum.Enum):\n  A = 1\n  def count(self): self.n = 1", "x.count()"),
    (
      "def d(f):\n  n = 0\n  def g():\n    nonlocal n\n    n += 1\n  return g\n@d\ndef f(): pass",
      "store.f()",
    ),
    ("T = []\nappend = T.append", "store.append(x)"),
    ("class C:\n  n = 0", "type(x).n += 1"),
    ("class C:\n  n = 0", "x.__class__.n += 1"),
    ("T = []", "lib.subscribe(store.T.append)"),
  )

  expect with_hidden_state(store, body).contains("lost state")
}

test "a class isn't state just because its instances change" {
  (store, body) = each(
    ("class C:\n  KINDS = [1]\n  def __init__(self): self.items = []", "store.C().items.append(1)"),
    (
      "class Menu:\n  items = [1]\nclass C:\n  def __init__(self): self.items = []",
      "store.C().items.append(1)",
    ),
    (
      "class A:\n  def __init__(self): self.n = 1\nclass C(A):\n  def __init__(self): A.__init__(self)",
      "store.C()",
    ),
    (
      "class C:\n  @classmethod\n  def make(cls): return cls()\n  def twin(self): self.make().n = 1",
      "store.C().twin()",
    ),
    (
      "class C:\n  def __new__(cls, x):\n    x.n = 1\n    return super().__new__(cls)",
      "store.C(x)",
    ),
  )

  expect with_hidden_state(store, body) == "reload store"
}

test "a property's setter or deleter only changes its object when it's used" {
  store = """
    class C:
      def __init__(self): self._n = 1
      @property
      def n(self): return self._n
      @n.setter
      def n(self, n): self._n = n
      @n.deleter
      def n(self): del self._n
    c = C()
    """
  expect with_hidden_state(store, "return store.c.n") == "reload store"
  for body in ["del store.c.n", "c = store.c; del c.n", "delattr(store.c, 'n')", "store.c.n = x"] {
    expect with_hidden_state(store, body) == "restart: store.py:9 lost state"
  }
}

test "a default isn't state if it's always copied before it's changed" {
  store = "def f(xs=[]):\n  xs = list(xs)\n  xs.append(1)\n  return xs"
  expect with_hidden_state(store, "store.f().append(2)") == "reload store"
  expect with_hidden_state(store.replace("xs = ", "if xs: xs = "), "store.f()")
    == "restart: store.py:1 lost state"
}

test "a class's list isn't state just because another class changes a field of its name" {
  store = """
    class Menu:
      items = [1]
    MENU = Menu()
    class Cart:
      def __init__(self): self.items = []
      def fill(self): self.items.append(1)
    """
  expect with_hidden_state(store, "store.Cart().fill(); return len(store.MENU.items)")
    == "reload store"
  for body in ["store.Cart.fill(store.MENU)", "lib.keep(store.Menu()); x.items.append(1)"] {
    expect with_hidden_state(store, body).contains("store.py:1 lost state")
  }
}

test "an operator changes a container in place, whatever it's given" {
  store = each("T = set()", "T = [0] * 2", "T = [[]]")
  expect with_hidden_state(store, "t = store.T; t {each("+=", "|=", "-=")} x")
    == "restart: store.py:1 lost state"
}

test "but not a number or a tuple" {
  (store, value) = each(
    ("T = tuple([1])", "T"),
    ("T = 1 | 2", "T"),
    ("T = \{'a': 1}", "T['a']"),
    ("def f(): return 1\nT = f()", "T"),
  )

  expect with_hidden_state(store, "t = store.{value}; t += x") == "reload store"
}

// A class with only one instance, in a module that isn't edited, and then an edited api.py.
const user = """
  # sessions.py
  class Sessions:
    one = None
    def __new__(cls):
      if cls.one is None:
        cls.one = super().__new__(cls)
        cls.one.active = []
      return cls.one
  # api.py
  from sessions import Sessions
  VERSION = «1|2»

  """

test "a module that only uses such an instance is reloaded" {
  line = each("ALL = Sessions()", "def handle(x): Sessions().active«|.append(x)»")
  expect served(user + line) == "reload api"
}

test "unless loading it would empty the instance, or it gives that a field" {
  expect served(user + "Sessions().active.clear()") == "restart: api.py:3 side effect"
  expect served_text(user + "def handle(x): Sessions()«|.banned = []»")
    .contains("sessions.Sessions gains banned")
}
