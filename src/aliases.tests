import ./samples { facts_in }

// The attributes that this line may set on `it`.
fn set_by(line: Str) -> List<Text> {
  facts = facts_in("""
    # app.py
    import functools, random
    ALL = []
    class Thing:
      def mark(self): self.marked = 1
    class Box:
      def __init__(self, item, other): self.item, self.other = item, other
    def both(a, b): a.first = b.second = 1
    def put(table, item): table.append(item)
    def f(x):
      it = Thing()
      {line}
    """)
  service = Service(facts, "app.py")
  made = service.references.find_where(each => each.makes_instance()) else panic("it's made")
  aliases = Aliases(service)
  reached = aliases.nodes.spread(forward(aliases.edges), [Node { spot: :made(made) }])
  reached.keys().filter_map(node => {
    Node { spot: :operand(id), depth: :itself } = node else return none
    :change(:attribute(name), _) = service.references[id].use.target else return none
    name
  })
}

test "an argument goes to its own parameter" {
  expect set_by(each("both(it, x)", "both(b=x, a=it)")) == ["first"]
  expect set_by(each("both(*[it, x])", "functools.partial(both, x)(it)")).sorted()
    == ["first", "second"]
  expect set_by(each("it.mark()", "Thing.mark(it)")) == ["marked"]
}

test "an object is found again in a field or a container" {
  expect set_by(
    each(
      "Box(it, x).item.a = 1",
      "put(ALL, it); ALL[0].a = 1",
      "own = []; put(own, it); own[0].a = 1",
      "ALL.append(it); random.choice(ALL).a = 1",
      "global ONE; ONE = it; ONE.a = 1",
      "fields = vars(it); fields['a'] = 1",
    )
  ) == ["a"]
}

test "it isn't confused with what holds it, or with its neighbor" {
  expect set_by(
    each("Box(it, x).a = 1", "Box(it, x).other.a = 1", "both([it], x)", "it.part.a = 1")
  ).is_empty()
}

expect set_by("setattr(it, '\\ud800', 1)") == ["\\ud800"]
