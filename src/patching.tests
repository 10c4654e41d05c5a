import ./samples { patched, patching_outcome, patching_verdict_for, served }

// What's printed for these modules, under a main program that calls `api.probe` for each line.
fn advice_for(sample: Str) -> Text {
  app = "# app.py\nimport sys\nimport api\nfor line in sys.stdin:\n  print(api.probe())\n"
  patching_verdict_for("{app}{sample}").text()
}

test "functions beside a connection and beside the sessions are patched" {
  expect advice_for("""
    # api.py
    import db, sessions
    def probe():
      sessions.log_in("sita")
      return db.member("Sita"), sessions.ACTIVE["sita"].is_live(5000)
    # sessions.py
    ACTIVE = \{}
    class Session:
      def __init__(self, member):
        self.member = member
    «|  # Two hours, for slow links.
    »  def is_live(self, idle):
        return idle < «3600|7200»
    def log_in(member):
      if member not in ACTIVE:
        ACTIVE[member] = Session(member)
    # db.py
    import sqlite3
    connection = sqlite3.connect(":memory:")
    def member(name):
      return connection.execute("select «?|lower(?)»", (name,)).fetchone()
    """)
    == "Patch:\n  db:member  (db.py:3)\n  sessions:Session.is_live  (sessions.py:5)\n"
}

test "copying or registering a patched function calls for no reload" {
  expect advice_for("""
    # routes.py
    ROUTES = \{}
    def route(path):
      def register(handler):
        ROUTES[path] = handler
        return handler
      return register
    # views.py
    from routes import route
    @route("/hello")
    def hello():
      return "«Hello|Namaste»"
    # api.py
    import routes
    from views import hello
    def probe():
      return routes.ROUTES["/hello"](), hello()
    """)
    == "Patch:\n  views:hello  (views.py:3)\n"
}

test "the main program is patched as __main__" {
  expect patching_verdict_for("""
    # app.py
    import sys
    def answer(line):
      return "«Hello|Namaste» " + line.strip()
    def main():
      print("ready", flush=True)
      for line in sys.stdin:
        print(answer(line), flush=True)
    main()
    """)
      .text()
    == "Patch:\n  __main__:answer  (app.py:2)\n"
}

test "what was computed at load is reloaded, and so is a patchable module with a stale copy" {
  expect advice_for("""
    # api.py
    import billing, notices, sessions
    def probe():
      sessions.log_in("sita")
      return billing.bill(501), notices.SECONDS, sessions.timeout()
    # billing.py
    from tariffs import VAT
    def bill(rupees):
      return rupees * (100 + VAT) «//|/» 100
    # notices.py
    import sessions
    SECONDS = sessions.timeout()
    # sessions.py
    ACTIVE = set()
    def log_in(member):
      ACTIVE.add(member)
    def timeout():
      return «3600|7200»
    # tariffs.py
    VAT = «13|15»
    """)
    == """
      Patch:
        sessions:timeout  (sessions.py:4)
      Reload, in this order:
        notices  (notices.py:2: start-up: it has already run sessions.timeout, which has changed)
        tariffs  (edited)
        billing  (edited)

      """
}

test "a reload stays a reload" {
  expect advice_for("""
    # api.py
    from billing import fee
    def probe():
      return fee()
    # billing.py
    def fee():
      return «50|60»
    """)
    == """
      Reload, in this order:
        billing  (edited)
        api  (api.py:1: direct import: it keeps billing.fee, which has changed)

      """
}

test "changed fields still need a restart, but no state would be lost" {
  expect patched("""
    # api.py
    import sessions
    def handle(x):
      sessions.log_in("sita")
      return sessions.ACTIVE["sita"].quota
    # sessions.py
    ACTIVE = \{}
    class Session:
      def __init__(self):
        self.quota = «20|50»
    def log_in(member):
      if member not in ACTIVE:
        ACTIVE[member] = Session()
    """)
    == "restart: sessions.py:4 stored value, sessions.py:7 changed fields, sessions.py:7 long-lived object"
}

// The outcome when rates.fee is edited beside some state, and api.py has these lines 2 and 4.
fn after_fee_patch(top: Str = "pass", body: Str = "pass") -> Text {
  patched("""
    # api.py
    import functools, lib, rates
    {top}
    def handle(x):
      {body}
    # rates.py
    SEEN = []
    def note(x): SEEN.append(x)
    def fee(): return «1|2»
    """)
}

test "no copy of a patched function is stale" {
  expect after_fee_patch(
    top: each(
      "from rates import *",
      "charge = rates.fee",
      "TABLE = [rates.fee]",
      "def f(g=rates.fee): return g()",
      "charge = functools.partial(rates.fee)",
      "lib.subscribe(rates.fee)",
    ),
    body: each("rates.note(rates.fee)", "lib.subscribe(lambda: rates.fee())"),
  ) == "patch rates:fee"
}

test "a stored or cached result still needs a restart" {
  expect after_fee_patch(
    body: each(
      "rates.note(rates.fee())",
      "rates.note(lib.retry(rates.fee))",
      "x.a = [rates.fee][0]()",
    )
  ) == "restart: api.py:4 stored value"
  expect after_fee_patch(top: "@functools.cache\ndef f(): return rates.fee()")
    == "restart: api.py:3 stored value"
}

test "so do start-up work that no reload repeats, and a doubt" {
  expect after_fee_patch(top: "lib.configure(rates.fee())") == "restart: api.py:2 side effect"
  expect after_fee_patch(body: "eval(x)") == "restart: api.py:4 uncertain"
  expect patching_outcome("# app.py\ndef port(): return «1|2»\nPORT = port()\nwhile True: input()")
    == "restart: app.py:2 start-up"
  expect patching_outcome("# app.py\nwhile True: input()\n# unseen.py\ndef f(): «1|2»")
    == "restart: unseen.py uncertain"
}

test "so does an edited function that may never return" {
  expect patching_outcome("# app.py\ndef main():\n  while True: print(«1|2»)\nmain()")
    == "restart: app.py:1 running code, app.py:3 start-up"
}

test "a subclass and a server's handler get a patched method" {
  expect patching_outcome("""
    # app.py
    import http.server, views
    class Handler(views.Base): pass
    server = http.server.HTTPServer(('', 80), Handler)
    server.serve_forever()
    # views.py
    import http.server
    class Base(http.server.BaseHTTPRequestHandler):
      def do_GET(self): self.send_error(«404|410»)
    """)
    == "patch views:Base.do_GET"
}

test "a patchable module that has to be reloaded loses its state" {
  expect patched("""
    # api.py
    SEEN = []
    def fee(): return «1|2»
    def handle(x): SEEN.append(x)
    import rates
    {each("FEE = fee()", "from rates import *", "from rates import PLANS")}
    # rates.py
    __all__ = [«|'VAT'»]
    VAT, PLANS = 13, []
    """)
    == "restart: api.py:1 lost state"
}

test "reloading one patchable module may bring on another's reload" {
  expect patched("""
    # api.py
    import a
    SEEN = []
    def handle(x): SEEN.append(x); return a.f() + «1|2»
    # a.py
    from b import g
    def f(): return g() + «1|2»
    # b.py
    def g(): return «1|2»
    FIRST = g()
    """)
    == "patch api:handle, reload b a"
}

test "a restart says why its module isn't patchable" {
  expect advice_for("""
    # api.py
    import sessions
    def probe():
      sessions.log_in("sita")
      return sessions.is_online("sita", 5000)
    # sessions.py
    ACTIVE = set()
    def log_in(member):
      ACTIVE.add(member)
    def is_online(member, idle, limit=«3600|7200»):
      return member in ACTIVE and idle «<|<=» limit
    """)
    == """
      Restart, because:
        sessions.py:1: lost state: reloading sessions would reset ACTIVE, which sessions.py:3 changes or shares
        sessions.py:4: not patchable: the edit changes the defaults of is_online

      """
}

test "it says nothing of a module that's patched, or that could be reloaded" {
  expect patched("""
    # api.py
    import lib, rates, sessions
    lib.connect(«1|2»)
    lib.start(«1|2»)
    # rates.py
    VAT = «13|15»
    # sessions.py
    ACTIVE = []
    def log_in(x): ACTIVE.append(x); return «1|2»
    """)
    == "restart: api.py:2 side effect, api.py:2 not patchable, api.py:3 side effect"
}

test "a method that a constructor only registers is patched, but not one that it runs" {
  (setup, is_patched) = each(
    ("lib.subscribe(self.show)", true),
    ("self.hooks = [self.show]", true),
    ("self.first = self.show()", false),
    ("self.first = lib.retry(self.show)", false),
    ("self.first = [f() for f in [self.show]]", false),
  )
  outcome = patched("""
    # api.py
    import lib
    class Meter:
      def __init__(self): {setup}
      def show(self): return «1|2»
    METER = Meter()
    def handle(x): METER.total = x
    """)
  expect if is_patched {
    outcome == "patch api:Meter.show"
  } else {
    outcome.contains("changed fields")
  }
}

test "affected start-up leaves no other reason in the main program" {
  expect patching_verdict_for("""
    # app.py
    import lib
    def port(): return «1|2»
    def bye(): return «1|2»
    lib.at_exit(bye)
    lib.serve(port())
    """)
      .text()
    == """
      Restart, because:
        app.py:5: start-up: it has already run app.port, which has changed, and the main program can't be reloaded

      """
}

// A sessions.py that begins with `top` and keeps who's logged in, and an api.py that uses it.
fn sessions_with(top: Str, imports: Str = "", answers: Str = "") -> Text {
  """
    # api.py
    import sessions{imports}
    def probe():
      sessions.log_in("sita")
      return sessions.is_live("sita", 5000){answers}
    # sessions.py
    {top}
    ACTIVE = \{}
    def log_in(member):
      ACTIVE[member] = True
    def is_live(member, idle):
      return member in ACTIVE and idle < TIMEOUT

    """
}

test "a constant beside the sessions is patched, if patches are asked for" {
  sample = sessions_with("TIMEOUT = «3600|7200»")
  expect advice_for(sample) == "Patch:\n  sessions:TIMEOUT  (sessions.py:1)\n"
  expect served(sample.replace("probe()", "handle(x)")) == "restart: sessions.py:2 lost state"
}

test "constants are sorted among the functions, by the running source's lines" {
  expect advice_for("""
    # api.py
    import db
    def probe():
      return db.member("Sita"), db.member("Bishnumaya"), db.LOWEST_BALANCE
    # db.py
    import sqlite3
    «|# Members asked for this in Nepali.
    »UNKNOWN: str = "«Who?|Ko ho?»"
    connection = sqlite3.connect(":memory:")
    def member(name):
      if name == "" or LONGEST is not None and len(name) > LONGEST:
        return UNKNOWN
      return connection.execute("select «?|lower(?)»", (name,)).fetchone()
    LONGEST = «None|5»
    LOWEST_BALANCE = «-100|-250.5»
    UNCHANGED = 1
    """)
    == """
      Patch:
        db:UNKNOWN  (db.py:2)
        db:member  (db.py:4)
        db:LONGEST  (db.py:8)
        db:LOWEST_BALANCE  (db.py:9)

      """
}

test "the main program's constant is patched" {
  expect patching_verdict_for("""
    # app.py
    import sys
    GREETING = "«Hello|Namaste»"
    def answer(line):
      return GREETING + " " + line.strip()
    print("ready", flush=True)
    for line in sys.stdin:
      print(answer(line), flush=True)
    """)
      .text()
    == "Patch:\n  __main__:GREETING  (app.py:2)\n"
}

test "once a constant needs a patch, each module that needn't be reloaded is patched" {
  sessions = sessions_with(
    "TIMEOUT = «3600|7200»",
    ", messages, tariffs",
    ", tariffs.VAT, messages.welcome()",
  )
  expect advice_for("""
    {sessions}# tariffs.py
    VAT = «13|15»
    # messages.py
    VILLAGES = ["Nangi"«|, "Tikot"»]
    def welcome():
      return "Welcome to " + " and ".join(VILLAGES)
    """)
    == """
      Patch:
        sessions:TIMEOUT  (sessions.py:1)
        tariffs:VAT  (tariffs.py:1)
      Reload, in this order:
        messages  (edited)

      """
}

test "a constant isn't patched where a reload is enough, with or without patched functions" {
  tariffs = "# tariffs.py\nVAT = «13|15»"
  expect advice_for("# api.py\nimport tariffs\ndef probe():\n  return tariffs.VAT\n{tariffs}")
    == "Reload, in this order:\n  tariffs  (edited)\n"
  sessions = sessions_with("TIMEOUT = 1\ndef f(): return «1|2»", ", tariffs", ", tariffs.VAT")
  expect advice_for("{sessions}{tariffs}")
    == "Patch:\n  sessions:f  (sessions.py:2)\nReload, in this order:\n  tariffs  (edited)\n"
}

test "arithmetic and a conditional assignment are still not patchable" {
  expect advice_for(sessions_with("TIMEOUT = «3600|2 * 3600»"))
    .starts_with("Restart, because:\n  sessions.py:1: not patchable: ")
  expect advice_for(
    sessions_with("import sys\nif sys.platform != 'win32':\n  TIMEOUT = «3600|7200»")
  ).starts_with("Restart, because:\n  sessions.py:3: not patchable: ")
}

test "a module that copied a patched constant is reloaded, after its own supplier" {
  sessions = sessions_with("TIMEOUT = «3600|7200»", ", notices", ", notices.MINUTES")
  expect advice_for("""
    {sessions}# notices.py
    from settings import *
    MINUTES = TIMEOUT // 60
    # settings.py
    from sessions import TIMEOUT
    """)
    == """
      Patch:
        sessions:TIMEOUT  (sessions.py:1)
      Reload, in this order:
        settings  (settings.py:1: direct import: it keeps sessions.TIMEOUT, which has changed)
        notices  (notices.py:1: direct import: it keeps settings.TIMEOUT, which depends on the changed sessions.TIMEOUT)

      """
}

// The outcome when rates.FEE is edited beside some state, with this on line 4 of rates.py, and
// these lines 2 and 4 in api.py.
fn after_constant_edit(own: Str = "pass", top: Str = "pass", body: Str = "pass") -> Text {
  patched("""
    # api.py
    import functools, lib, rates
    {top}
    def handle(x):
      {body}
    # rates.py
    SEEN = []
    def note(x): SEEN.append(x)
    FEE = «1|2»
    {own}
    """)
}

test "a constant that its own module uses as it loads can't be patched beside state" {
  own = each(
    "YEARLY = FEE * 12",
    "def f(n=FEE): pass",
    "class A: n = FEE",
    "def f(): return FEE\nN = f()",
  )
  expect after_constant_edit(own) == "restart: rates.py:1 lost state"
}

test "what's stored, cached or started from a constant needs a restart" {
  expect after_constant_edit(body: each("rates.note(rates.FEE)", "x.a = rates.FEE * 2"))
    == "restart: api.py:4 stored value"
  expect after_constant_edit(top: "@functools.cache\ndef f(): return rates.FEE")
    == "restart: api.py:3 stored value"
  expect after_constant_edit(top: "lib.configure(rates.FEE)") == "restart: api.py:2 side effect"
  expect patching_outcome("# app.py\nimport lib\nPORT = «1|2»\nlib.serve(PORT)")
    == "restart: app.py:3 copied value"
}

test "so do a long-lived object's fields, and a kept connection's set-up" {
  expect after_constant_edit(
    "class A:\n  def __init__(self): self.n = FEE",
    body: "rates.note(rates.A())",
  ) == "restart: api.py:4 long-lived object, rates.py:5 stored value"
  connect = "C = None\ndef f():\n  global C\n  if C is None: C = lib.connect(); C.tune(FEE)"
  expect after_constant_edit("import lib; {connect}", body: "rates.f()")
    == "restart: rates.py:7 stored value"
}

test "code that's kept reads a patched constant afresh" {
  expect after_constant_edit(
    own: "class A:\n  @property\n  def fee(self): return FEE",
    body: each(
      "lib.subscribe(lambda: rates.FEE)",
      "rates.note(rates.A()); return rates.SEEN[0].fee",
      "from rates import FEE; return FEE",
    ),
  ) == "patch rates:FEE"
}
