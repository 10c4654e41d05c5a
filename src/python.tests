import ./facts { Definition, Dotted }
import ./samples { versions_of }

fn is_same_code(a: Str, b: Str) -> Bool { Python.digest(a) == Python.digest(b) }

expect is_same_code("x = 'a'  # one\n", "x = (\n  \"a\"\n)")
expect not is_same_code("x = '# one'", "x = '# two'")
expect not is_same_code("x = 1", "x = 1.0") and not is_same_code("x = 1", "x = True")
expect not is_same_code("'One.'", "'Two.'")
expect not is_same_code("if a:\n  b\nc", "if a:\n  b\n  c")

// This comment changes how the rest of the file is decoded.
expect not is_same_code("x = 'é'", "# coding: latin-1\nx = 'é'")

test "hostile source is reported, and doesn't crash Python" {
  expect Python.digest(
    each("x = \0", "# coding: runes\n", "(".repeat(9999), "-".repeat(99_999) + "1")
  ) fails Invalid { .. }
  expect Python.digest([0xff]) fails Invalid { .. }
  expect not is_same_code("x = 0x{"f".repeat(9999)}", "x = '\\ud800'")
}

fn facts_of(source: Str) -> Facts {
  Python.describe([Source { path: "m.py", text: source.bytes }], "app.py")
}

test "modules are named as an import would find them" {
  paths = ["a/__init__.py", "a/b.py", "a.py", "c.d.py"]
  facts = Python.describe(paths.map(path => Source { path, text: [] }), "")
  expect facts.modules.map(module => module.name) == ["a", "a.b", "/a.py", "/c.d.py"]
}

test "each statement and function that can run is a routine" {
  facts = facts_of("""
    import a, b
    class C:
      def __init__(self): pass
      @property
      def size(self): pass
      def run(self): return lambda: 1
    if __name__ == "__main__":
      def demo(): pass
    """)
  expect facts.routines.map(routine => routine.kind)
    == [:statement, :statement, :statement, :constructor, :implicit, :method, :closure]
}

fn never_returns(body: Str) -> Bool { facts_of("def f():\n {body}").routines[1].never_returns }

test "a loop that only ends with the service never returns" {
  expect never_returns(
    each(
      "while True: g()",
      "while self.running: g()",
      "while not stop.is_set(): stop.wait(1)",
      "for line in sys.stdin: g()",
      "while 1:\n  for x in y: break",
      "while True:\n  try: g()\n  except KeyboardInterrupt: break",
      "server.serve_forever()",
    )
  )
}

test "any other loop may be part of start-up" {
  expect not never_returns(
    each(
      "while True:\n  if g(): break",
      "while True:\n  for x in y: return",
      "while True: yield 1",
      "while running: running = g()",
      "while not ready: g()",
      "for x in y: g()",
    )
  )
}

expect facts_of("x = a{".b".repeat(900)}") fails TooComplex { path: "m.py" }

fn x_in(source: Str) -> Definition {
  facts_of(source).definitions.first_where(found => found.name == "x") else panic("no x")
}

expect x_in("from a.b import c as x").dotted == [Dotted { module: "a.b", attributes: ["c"] }]
expect x_in("x = a.b").dotted == [Dotted { module: "m", attributes: ["a", "b"] }]

expect x_in(
  "from collections import *\nfrom collections import namedtuple as n\nx = n('x', 'a')"
).kind == :class

test "values are told apart by how much of them can change" {
  expect x_in(each("x = 1, 'a'", "import re\nx = re.compile('a')", "x = frozenset([1])")).contents
    == :immutable
  expect x_in(each("x = \{'a': 1}", "x = [n for n in y]", "x = set()")).contents == :flat
  expect x_in(each("x = [[]]", "x = f()", "x = object()", "def len(): pass\nx = len()")).contents
    == :nested
}

test "a name's digest covers what makes its value, and no more" {
  expect x_in("from a import x").digest == x_in("from a import w, x").digest
  expect x_in("x = 1\ny = 1").digest == x_in("y = 2\nx = 1").digest
  expect x_in("x = []\nx.append(1)").digest != x_in("x = []\nx.append(2)").digest
  expect x_in("x = 1\ny = x\nx = 2").digest != x_in("x = 1\nx = 2\ny = x").digest
}

test "a class's layout covers its fields and how they start, but not its other methods" {
  source = """
    class x:
      a: int = 1
      def __init__(me): me.b = me.first()
      def first(self): return 2
      def later(self): self.c = 3
    """
  original = x_in(source)
  expect original.fields == ["a", "b", "c"]
  expect x_in(source.replace(each("1", "2"), "9")).layout != original.layout
  expect x_in(source.replace("3", "9")).layout == original.layout
}

test "a star import is spelled out" {
  facts = Python.describe(
    [
      Source { path: "p/a.py", text: "from .b import *\nfrom .c import *".bytes },
      Source { path: "p/b.py", text: "from .a import *\nimport os\none = _two = 1".bytes },
      Source { path: "p/c.py", text: "__all__ = ['_three']\n_three = four = 3".bytes },
    ],
    "",
  )
  expect facts.definitions.filter(found => found.module == "p.a").map(found => found.name)
    == ["one", "os", "_three"]
}

// Lists the uses in the source's last routine.
fn last_uses(source: Str) -> List<Text> {
  facts = facts_of(source)
  facts.uses
    .filter(
      use => use.routine == facts.routines.size - 1
        and use.target is not :code(_) | :object(_) | :change(_, _) | :parameter | :receiver
    )
    .map(use => {
      target = match use.target {
        :dotted(dotted) => "{dotted.module}:{dotted.attributes.join(".")}"
        :method(name) => "?.{name}"
        :own_method(name) => "self.{name}"
        else => "?"
      }

      "{use.action.name} {target}{if use.is_repeated { " again" } else { "" }}"
    })
    .sorted()
}

expect last_uses("def f(a):\n a.go(b.c)") == ["call ?.go", "read m:b.c"]
expect last_uses("def f():\n global a\n a += 1") == ["read m:a", "write m:a"]
expect last_uses("def f():\n from a import b\n b()") == ["call a:b", "load a:b"]
expect last_uses("def f(g):\n while True: g()") == ["call ? again"]
expect last_uses("def f(a):\n sorted(a, key=g)") == ["call m:g", "plain_call m:sorted", "read m:g"]

expect last_uses("class C:\n @classmethod\n def f(cls): cls(cls.g())")
  == ["call m:C", "call self.g", "offer ?"]

test "a local isn't mistaken for a global of the same name" {
  expect last_uses(
    each(
      "def f(a): return a",
      "def f(x): return [a for a in x]",
      "def top():\n a = 1\n return lambda: a",
      "class C:\n def f(self):\n  __a = 1\n  return __a",
      "while True:\n a = 1\n b = a",
    )
  ).is_empty()
}

expect last_uses("class C:\n a = 1\n def f(self): return a") == ["read m:a"]

test "a use says where it stands" {
  facts = facts_of("@a\nclass C(b):\n x: c\n def f(self, y: h = d): pass\ne = g")
  roles = facts.uses
    .filter(use => use.role is not :own | :other and use.action is not :subclass)
    .map(use => use.role.name[..])
  expect roles.sorted() == ["alias", "annotation", "base", "decorator", "default", "hint"]
}

// Where this function's body sends the global `x`.
fn fate_of_x(body: Str) -> List<Text> {
  facts = facts_of("def f(given):\n {body}")
  facts.flows.filter_map(flow => {
    :dotted(dotted) = facts.uses[flow.use].target else return none
    if dotted.attributes != ["x"] { return none }
    sink = match flow.sink {
      :stored => "stored"
      :mutated => "mutated"
      :returned(_) => "returned"
      :argument(_) => "argument"
      :into(_) => "into"
      else => return none
    }

    "{sink} {flow.closeness.name}"
  })
}

expect fate_of_x("a = x\n b = [a]\n return b[0]") == ["returned whole"]
expect fate_of_x("for a in sorted(x): given(a)") == ["argument item", "argument computed"]
expect fate_of_x("return x[1].size") == ["returned attribute"]
expect fate_of_x("return f'\{x}'") == ["returned computed"]
expect fate_of_x("for a in (x, y): a.clear()") == ["mutated whole"]
expect fate_of_x("a = dict(x)\n a[1] = 2").is_empty()
expect fate_of_x("a = [[]]\n b = a[0]\n b += [x]\n return a") == ["returned whole"]

// `setdefault` and `append` may be methods of the service's own, so they count as calls too.
expect fate_of_x("a = \{}\n a.setdefault(1, []).append(x)\n return a")
  == ["argument whole", "argument whole", "into whole", "returned whole"]

expect fate_of_x("x.append(1 + 2)\ny = 3 + 4").has("mutated whole")
expect fate_of_x("global a\n a = x") == ["stored whole"]
expect fate_of_x("given.a = x") == ["into whole"]
expect fate_of_x("a = x\n return lambda: a") == ["into whole", "returned whole"]
expect fate_of_x("a = None\n while True: a = x") == ["stored whole"]
expect fate_of_x("while True: a = x").is_empty()

test "a text with half of a surrogate pair can name an attribute or a key" {
  call = each(`getattr(a, "\ud800")`, `setattr(a, "\ud800", 1)`, `a["\ud800"] = 1`)
  expect last_uses(call).has("read m:a")
}

fn difference(sample: Str, with_constants: Bool = true) -> Text {
  (running, proposed) = versions_of(sample)
  match Python.compare(running, proposed, with_constants) {
    :patchable(edits) => edits.map(each => "{each.name}:{each.line}").join(" ")
    :other(line, what) => "{line}: {what}"
  }
}

test "a patchable module lists its edited functions, by the running source's lines" {
  expect difference("""
    «|# A comment.
    »NAMES = [fee for fee in 'ab']
    @route('/')
    async def fee(x: int = 1): 'Doc.'; return «1|2»
    def same(): pass
    def same(): pass
    class Plan(Base):
      def fee(self): return super().fee() + «1|2»
      def maker(self):
        def inner(«a|b»): «return|yield»
    """)
    == "fee:3 Plan.fee:7 Plan.maker:8"
}

test "a function has to keep all but its body" {
  (sample, expected) = each(
    ("def f(«a|b»): pass", "1: the edit changes the parameters of f"),
    ("def f(a, «|*, »b): pass", "1: the edit changes the parameters of f"),
    ("def f(a,\n  b=«1|1.0»): pass", "2: the edit changes the defaults of f"),
    ("def f(*, a«|=1»): pass", "1: the edit changes the defaults of f"),
    ("def f(a«|: int»): pass", "1: the edit changes the annotations of f"),
    ("def f() -> «int|str»: pass", "1: the edit changes the annotations of f"),
    ("@route(«1|2»)\ndef f(): pass", "1: the edit changes the decorators of f"),
    ("def f():\n  '«a|b»'", "2: the edit changes the docstring of f"),
    ("def f(): «|''; »pass", "1: the edit changes the docstring of f"),
    ("def f(): «return|yield» 1", "1: f starts being a generator"),
    ("async def f(): «yield|return» 1", "1: f stops being a generator"),
    ("«|async »def f(): pass", "1: f starts being async"),
    ("class A:\n  def f(s): «1|super()»", "2: A.f starts using super() or __class__"),
    ("class A:\n  def f(s): «lambda: __class__|1»", "2: A.f stops using super() or __class__"),
  )
  expect difference(sample) == expected
}

test "it has to be defined once, unconditionally, at the top or in a top-level class" {
  (sample, expected) = each(
    ("def f(): «1|2»\ndef f(): pass", "1: f is edited, and is defined more than once"),
    ("def f(): «1|2»\nf = wrap(f)", "1: f is edited, and is defined more than once"),
    ("from m import e, f\ndef f(): «1|2»", "2: f is edited, and is defined more than once"),
    ("class A: pass\nclass A:\n  def f(s): «1|2»", "2: A is edited, and is defined more than once"),
    (
      "def f(): «1|2»\ndef g():\n  global f\n  def f(): pass",
      "1: f is edited, and isn't defined exactly once",
    ),
    (
      "if x:\n  def f(): «1|2»",
      "2: the edit changes a block that defines a function conditionally",
    ),
    ("class A:\n  class B:\n    def f(s): «1|2»", "3: the edit changes the nested class A.B"),
  )
  expect difference(sample) == expected
}

test "the first other difference rules a module out" {
  (sample, expected) = each(
    ("X = [\n  «1|2»]\nY = «1|2»", "3: the edit changes the assignment to X"),
    ("«|\nimport os\n»X = 1", "3: the proposed code adds an import"),
    ("«|def g(): pass»", "2: the proposed code adds the function g"),
    ("«def g(): pass\n|»X = 1", "2: the edit removes the function g"),
    ("«X = 1\nY = 1|Y = 1\nX = 1»", "2: the edit moves the assignment to X"),
    ("f()«\nf()|»", "3: the edit removes a statement outside any function"),
    ("class A«|(B)»: pass", "2: the edit changes the bases of A"),
    ("class A:\n  limit = «1|2»", "3: the edit changes the assignment to limit"),
  )
  expect difference("def f(): «1|2»\n{sample}", each(false, true)) == expected
}

test "a constant may go from any kind of literal to any other" {
  before = each("3600", "-0.0", "+2j", "'a' 'b'", "True", "None")
  after = each("1", "-250.5", "0.0", "''", "False")
  sample = "X{each("", ": int")} = «{before}|{after}»"
  expect difference(sample) == "X:1"
  expect difference(sample, with_constants: false) == "1: the edit changes the assignment to X"
}

test "the edited constants are listed among the functions" {
  expect difference("""
    «|# A comment.
    »A: int
    A = «1|True»; SAME = «0x10|16»
    def f(): A = «1|2»
    __version__ = (
      '«1|2»')
    """)
    == "A:2 f:3 __version__:4"
}

test "any other value isn't a constant, in either version" {
  other = each("60 * 60", "[1]", "(1,)", "b'1'", "f'1'", "-True", "--1", "~1", "-'a'", "...", "Y")
  expect difference("A = «1|2»\nX = {each("«1|{other}»", "«{other}|1»")}")
    == "2: the edit changes the assignment to X"
}

test "a constant has to be bound once, unconditionally, at the top, and keep its annotation" {
  (sample, expected) = each(
    (
      "X = «1|2»\n{each("X = 3", "X += 1", "del X", "import X", "def X(): pass", "if a: X = 3")}",
      "1: the edit changes the assignment to X",
    ),
    ("X = Y = «1|2»", "1: the edit changes the assignment to X"),
    ("X«|: int» = «1|2»", "1: the edit changes the assignment to X"),
    ("X: «int|float» = 1", "1: the edit changes the assignment to X"),
    ("«X|Y» = 1", "1: the edit changes the assignment to X"),
    ("__all__ = '«a|b»'", "1: the edit changes the assignment to __all__"),
    ("X, Y = «1|2», 3", "1: the edit changes a statement outside any function"),
    ("if a:\n  X = «1|2»", "2: the edit changes a statement outside any function"),
    ("X = «1|2»\nclass A:\n  X = «1|2»", "3: the edit changes the assignment to X"),
    ("X = «1|2»«|\nY = 1»", "2: the proposed code adds the assignment to Y"),
    ("X = «1|2»«\nY = 1|»", "2: the edit removes the assignment to Y"),
  )
  expect difference(sample) == expected
}
