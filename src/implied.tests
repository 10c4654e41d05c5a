import ./samples { patched }

// The outcome when a long-lived Plan has this member, and api.py has these lines 2 and 4.
fn with_member(member: Str, body: Str, top: Str = "pass") -> Text {
  patched("""
    # api.py
    import collections, functools, json, lib, operator, plans, re, types
    {top}
    def handle(x):
      plan = plans.find(x); {body}
    # plans.py
    PLANS, LOG = \{}, []
    class Plan:
      {member.replace("\n", "\n  ")}
    def find(x): return PLANS.setdefault(x, Plan())
    def fee(*_): return «1|2»
    BASIC = Plan()
    """)
}

const price = "@property\ndef price(self): return «1|2»"

test "a property is patched unless its result is stored" {
  member = each(price, "@property\ndef price(self): return fee()")
  read = each(
    "plan.price",
    "plans.BASIC.price.real",
    "getattr(plan, x)",
    "'\{0.price}'.format(plan)",
    "max([plan], key=operator.attrgetter('price'))",
  )
  expect with_member(member, "print({read})").starts_with("patch ")
  expect with_member(member, "plans.LOG.append({read})") == "restart: api.py:4 stored value"
}

test "a module that read it as it loaded is reloaded" {
  expect with_member(price, "pass", top: "PRICE = plans.BASIC.price")
    == "patch plans:Plan.price plans:fee, reload api"
}

test "a special method is patched unless its result is stored" {
  (name, result) = each(
    ("__str__", "str(plan)"),
    ("__repr__", "f'\{[plan]}'"),
    ("__repr__", "repr(types.SimpleNamespace(plan=plan))"),
    ("__len__", "1 if plan else 2"),
    ("__iter__", "[n for n in plan]"),
    ("__getitem__", "plan[0]"),
    ("__radd__", "sum([plan])"),
    ("__call__", "plan()"),
  )
  member = "def {name}(self, *_): return «1|2»"
  expect with_member(member, "plans.LOG.append(str(x)); print({result})")
    == "patch plans:Plan.{name} plans:fee"
  expect with_member(member, "plans.LOG.append({result})") == "restart: api.py:4 stored value"
}

test "a result that Python itself keeps needs a restart" {
  member =
    each("def __hash__(self): return «1|2»", "@cached_property\ndef price(self): return fee()")
  expect with_member(member, "pass").contains("long-lived object")
}

test "a function's result is followed through a call that seems to be a library's" {
  (top, result) = each(
    ("def spell(f): return re.sub('a', f, 'a')", "spell(plans.fee)"),
    ("HOOKS = types.SimpleNamespace(charge=plans.fee)", "HOOKS.charge()"),
    ("Hooks = collections.namedtuple('H', 'charge'); HOOKS = Hooks(plans.fee)", "HOOKS.charge()"),
    ("def attach(x): x.charge = plans.fee", "x.charge()"),
  )
  expect with_member("pass", "print({result})", top) == "patch plans:fee"
  expect with_member("pass", "plans.LOG.append({result})", top) == "restart: api.py:4 stored value"
}

test "so is a method's, and through another name that its class gives it" {
  member = "def cost(self): return «1|2»\nprice = cost\nTABLE = [cost]"
  result =
    each("lib.render(plan)", "json.dumps(1, cls=plans.Plan)", "plan.price()", "plan.TABLE[0](plan)")
  expect with_member(member, "print({result})") == "patch plans:Plan.cost plans:fee"
  expect with_member(member, "plans.LOG.append({result})") == "restart: api.py:4 stored value"
}

test "and through a generic function" {
  top = "@functools.singledispatch\ndef show(x): pass\n@show.register(int)\ndef number(x): return plans.fee()"
  expect with_member("pass", "plans.LOG.append(show(1))", top) == "restart: api.py:7 stored value"
}

test "a call that only holds a function hasn't run it" {
  expect with_member("pass", "pass", top: "TABLE = dict(fee=plans.fee)") == "patch plans:fee"
}

test "nor has a server that's given a handler" {
  top = "SERVER = lib.Server({each("plans.Plan", "plans.BASIC")})"
  expect with_member("def get(self): return «1|2»", "pass", top) == "patch plans:Plan.get plans:fee"
}
