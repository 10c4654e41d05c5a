import ./samples { outcome, served, served_text, verdict_for }

const sample = """
  # api.py
  import plans
  def handle(x): return plans.Gold(x).price()
  # plans.py
  class Plan:
    unit = 'Mbps'
    def __init__(self, speed): self.speed = speed
    def price(self): return 100
  class Gold(Plan): pass
  BASE = 5
  """

// Each of these changes Plan's fields.
fn edited_sample() -> Text {
  (before, after) = each(
    ("self.speed = speed", "self.speed = speed; self.quota = 0"),
    ("self.speed = speed", "self.rate = speed"),
    ("self.speed = speed", "self.speed = speed * 2"),
    ("'Mbps'", "'Gbps'"),
    ("unit = 'Mbps'", "__slots__ = ['speed']"),
    ("return 100", "self.asked = True"),
  )

  sample.replace(before, "«{before}|{after}»")
}

test "a change to the fields of a long-lived object needs a restart" {
  holder = each(
    "DEFAULT = Gold(1)",
    "ALL = [Gold(n) for n in range(3)]",
    "def make(): return Gold(1)\nDEFAULT = make()",
    "def price(plan=Plan(1)): pass",
    "class Menu:\n  first = Plan(1)",
    "def join(member): member.plan = Plan(1)",
    "def run():\n  plan = Plan(1)\n  while True: print(plan)",
    "class Menu:\n  def __init__(self): self.first = Plan(1)\nMENU = Menu()",
  )

  expect served("{edited_sample()}\n{holder}").contains("changed fields")
}

test "so does one to an object that the main loop made in an earlier round" {
  expect outcome("""
    # app.py
    import plans, sys
    for line in sys.stdin:
      if line == 'join': plan = plans.Gold(1)
      print(plan.price())
    {edited_sample()}
    """)
    .contains("app.py:3 changed fields")
}

test "the same change is reloaded if no instance outlasts a call" {
  expect served(edited_sample()) == "reload plans"
}

test "a global object is made again if only a method has changed" {
  expect served("{sample.replace("100", "«100|200»")}\nDEFAULT = Gold(BASE)") == "reload plans"
}

test "a global object isn't made again from other values" {
  expect served("{sample}\nDEFAULT = Gold(«1|2»)") == "restart: plans.py:7 changed fields"
  expect served("{sample.replace("5", "«5|6»")}\nDEFAULT = Gold(BASE)")
    == "restart: plans.py:7 changed fields"
  expect served(
    "{sample}\ndef make():\n  p = Gold(1)\n  «|p.quota = 0»\n  return p\nDEFAULT = make()"
  ) == "restart: plans.py:11 changed fields"
}

test "a dataclass's and a named tuple's fields count" {
  class = each(
    "from dataclasses import dataclass\n@dataclass\nclass P:\n  a: int\n  «|b: int = 0»",
    "from collections import namedtuple\nP = namedtuple('P', '«a|b»')",
  )

  expect served("# api.py\n{class}\nONE = P(1)").ends_with("changed fields")
}

test "the reason names the fields" {
  text = sample.replace("self.speed", "«self.speed|self.rate»").replace("# api.py", "# app.py")
  expect verdict_for("{text}\nDEFAULT = Gold(1)").text() == """
    Restart, because:
      plans.py:7: changed fields: a long-lived object is made here, and plans.Plan gains rate, loses speed

    """
}

const welcomed = """
  # plans.py
  def welcome(session):
    «|session.quota = 50»
    return "Namaste " + session.member
  # api.py
  import plans
  ACTIVE = []
  class Session:
    def __init__(self, member): self.member = member
  def handle(x):
    session = Session("sita")
    plans.welcome(session)
  """

test "a helper that gives a stored object a new field needs a restart" {
  expect served("{welcomed}\n  ACTIVE.append(session)\n  return vars(ACTIVE[0])")
    == "restart: api.py:6 changed fields"
}

test "the same helper is reloaded if the object never outlasts its request" {
  expect served_text("{welcomed}\n  return vars(session)")
    == "Reload, in this order:\n  plans  (edited)\n"
}
