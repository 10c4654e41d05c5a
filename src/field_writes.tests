import ./samples { served, served_text }

// A service whose `handle` has this body, and whose `plans.welcome(s)` has these lines.
fn sample(body: Str, helper: Str) -> Text {
  """
    # api.py
    import json, lib, plans
    def handle(x): {body}
    ACTIVE = []
    keep = ACTIVE.append
    class Session:
      limit = 3
      def __init__(self): self.active, self.tags = True, []
      def close(self): self.active = False
    def fresh(): yield Session()
    def log_in(name): ACTIVE.append((name, Session()))
    # plans.py
    def welcome(s):
      {helper}
      return 'Namaste'
    """
}

const stored = "s = Session(); plans.welcome(s); ACTIVE.append(s)"

test "the reason points at the object and at the helper" {
  expect served_text(sample(stored, "«|s.quota = 50»")) == """
    Restart, because:
      api.py:2: changed fields: a long-lived object is made here, and api.Session gains quota, in the proposed plans.welcome (plans.py:2)

    """
}

test "a new field needs a restart, wherever the object comes from" {
  body = each(
    "log_in(x); plans.welcome(ACTIVE[0][1])",
    "plans.welcome(x); ACTIVE.append(x)",
    "s = lib.load(); plans.welcome(s); keep(s)",
    "s = Session(); plans.welcome(s); lib.watch(s)",
    "[s] = fresh(); plans.welcome(s); ACTIVE.append(s)",
    "[s] = json.loads(x); plans.welcome(s); ACTIVE.append(s)",
  )
  expect served(sample(body, "«|s.quota = 50»")).ends_with("changed fields")
}

expect served(sample("s = \{}; plans.welcome(s); keep(s)", "«|s['quota'] = 50»"))
  == "restart: api.py:2 changed fields"

test "a field's first value needs a restart, and a later one doesn't" {
  helper = "«|{each("s.active = False", "s.limit = 5", "s.close()", "s.tags.append(1)")}»"
  expect served(sample(stored, helper)).ends_with("changed fields")
  expect served(sample("log_in(x) if x else plans.welcome(ACTIVE[0][1])", helper)) == "reload plans"
}

test "a short-lived object can gain a field, even beside a stored one" {
  body = each(
    "log_in(x); plans.welcome(Session())",
    "reply = lib.Reply(); plans.welcome(reply); lib.send(reply)",
    "reply = \{'a': x}; plans.welcome(reply); ACTIVE.append(reply['a'])",
  )
  expect served(sample(body, each("«|s.quota = 50»", "«|s['quota'] = 50»"))) == "reload plans"
}

test "a helper's other lines can change, and so can a table that's built at load" {
  expect served(sample(stored, "s.quota = 50; print(«1|2»)")) == "reload plans"
  expect served("# api.py\ndef build(): return \{'a': \{'x': 1«|, 'y': 2»}}\nTABLE = build()")
    == "reload api"
}

test "a field that's set under another condition needs a restart" {
  helper = each(
    "if ON: s.quota = 50",
    "if not ON: return\n  s.quota = 50",
    "if s.limit > «1|5»: s.quota = 50",
  )
  expect served("{sample(stored, helper)}\nON = «False|True»") == "restart: api.py:2 changed fields"
}

test "a condition on something else can change" {
  helper = each("s.quota = 50\n  if ON: return 'Hello'", "if ON: print(1)\n  s.quota = 50")
  expect served("{sample(stored, helper)}\nON = «False|True»") == "reload plans"
  expect served("{sample("\n  if plans.ON: {stored}", helper)}\nON = «False|True»")
    == "reload plans"
}
