import ./samples { outcome, patched, served, verdict_for }

// The outcome when `handle` has this body, and jobs.poll is edited.
fn after_poll_edit(body: Str) -> Text {
  served("""
    # api.py
    import bus, jobs, functools
    SAVED = []
    def remember(item): SAVED.append(item)
    def apply(f): return f()
    def handle(x):
      {body}
    # jobs.py
    def poll(): return «1|2»
    def other(): pass
    def make(): return lambda: «1|2»
    TABLE = (poll,)
    class Job:
      def __init__(self, action=None): self.action = action
      def go(self): pass
    """)
}

test "a changed function that's registered needs a restart" {
  expect after_poll_edit(
    each(
      "bus.subscribe(jobs.poll)",
      "x.on(event=jobs.poll)",
      "SAVED.append(jobs.poll)",
      "remember([jobs.poll])",
      "x.hook = jobs.poll",
      "bus.subscribe(functools.partial(jobs.poll))",
      "bus.subscribe(jobs.make())",
      "bus.subscribe(jobs.TABLE[0])",
      "bus.subscribe(jobs.Job)",
      "bus.unsubscribe(jobs.other)",
      "if jobs.other not in SAVED: SAVED.append(jobs.other)",
      "f = jobs.poll; bus.subscribe(lambda: f())",
      "bus.subscribe(jobs.Job(jobs.poll).action)",
      "bus.subscribe('jobs:poll')",
    )
  ).contains("api.py:6 registered callback")
}

test "a callback that's unchanged, or is only used during the call, doesn't" {
  expect after_poll_edit(
    each(
      "bus.subscribe(jobs.other)",
      "bus.subscribe(lambda: jobs.poll())",
      "return apply(jobs.poll)",
      "return sorted(x, key=jobs.poll)",
      "for row in sorted(x, key=jobs.other)[:jobs.poll()]: bus.send(row.name)",
      "return jobs.TABLE[0]()",
    )
  ) == "reload jobs"
}

test "an instance of a reloaded class that's kept needs a restart" {
  expect after_poll_edit(
    each(
      "SAVED.append(jobs.Job())",
      "global job; job = jobs.Job()",
      "bus.subscribe(jobs.Job().go)",
      "jobs.Job().start()",
    )
  ).contains("api.py:6 long-lived object")
}

test "one that only lasts for the call doesn't" {
  expect after_poll_edit(
    each(
      "job = jobs.Job(jobs.poll); job.go(); bus.send(job.name)",
      "job = jobs.Job(); job.size = jobs.poll(); bus.send(str(job))",
    )
  ) == "reload jobs"
}

test "a stored result of changed code needs a restart" {
  expect after_poll_edit(
    each(
      "SAVED.append(jobs.poll() + 1)",
      "remember(str(jobs.poll()))",
      "bus.every(jobs.poll(), jobs.other)",
    )
  ) == "restart: api.py:6 stored value"

  expect after_poll_edit("bus.send(jobs.poll())") == "reload jobs"
}

test "so does a stored value that changed code picked out or cut short" {
  expect after_poll_edit(
    each(
      "SAVED.append([plan for plan in x if plan < jobs.poll()])",
      "SAVED.append(x[:jobs.poll()])",
      "f = lambda found: jobs.poll(); SAVED.append(x.sub(f, 'a'))",
      "if jobs.poll(): x = 'gold'\n  SAVED.append(x)",
    )
  ) == "restart: api.py:6 stored value"
}

test "an edit to what a function stores needs a restart, and one to its other lines doesn't" {
  start =
    "# store.py\nUSERS = \{}\ndef put(k, v): USERS[k] = v\n# api.py\nimport store\ndef handle(x):\n"
  expect served(
    start + each(
      "  store.USERS[x] = \{'speed': «1|2»}",
      "  store.put(x, «1|2»)",
      "  speed = «1|2»\n  store.put(x, speed)",
      "  store.put(x, x)«|\n  x = [x]»",
    )
  ) == "restart: api.py:3 stored value"

  expect served("{start}  store.put(x, 1)\n  return '«ok|done»'") == "reload api"
}

test "what a method puts in its object lasts as long as the object" {
  sample = """
    # api.py
    import rates
    class Cart:
      def fill(self): self.fee = rates.fee()
    def handle(x): Cart().fill()
    # rates.py
    def fee(): return «1|2»
    """
  expect served(sample) == "reload rates"
  expect served(sample.replace("def handle(x): Cart().fill()", "CART = Cart()"))
    == "restart: api.py:3 stored value"
}

test "a short-lived object may put a value in a long-lived list that it was lent" {
  expect served("""
    # api.py
    import rates
    BILLS = []
    class Ledger:
      def __init__(self, rows): self.rows = rows
      def charge(self): self.rows.append(rates.fee())
    def handle(x): Ledger(BILLS).charge()
    # rates.py
    def fee(): return «1|2»
    """)
    == "restart: api.py:5 stored value"
}

test "a decorator that registers its function is a callback" {
  expect verdict_for("""
    # app.py
    import pages
    # routes.py
    ROUTES = \{}
    def route(path):
      def register(f):
        ROUTES[path] = f
        return f
      return register
    # pages.py
    from routes import route
    @route('/')
    def home(): return «1|2»
    """)
    .text()
    .contains(
      "pages.py:3: registered callback: what's registered or stored here comes from pages.home, which has changed"
    )
}

test "a server keeps its handler class, which looks up what it calls for each request" {
  sample = """
    # app.py
    from http.server import HTTPServer
    import web
    HTTPServer(('', 80), web.Handler).serve_forever()
    # web.py
    from http.server import BaseHTTPRequestHandler
    import billing
    class Handler(BaseHTTPRequestHandler):
      def do_GET(self): self.wfile.write(billing.page(1))
    # billing.py
    def page(n): return b'2'
    """
  expect outcome(sample.replace("2", "«2|3»")) == "reload billing"
  expect outcome(sample.replace("1", "«1|3»")).contains("app.py:3 registered callback")
}

test "a function that's still running isn't replaced, nor is what it did before its loop" {
  sample = """
    # api.py
    import threading, worker
    def handle(x): threading.Thread(target=lambda: worker.run()).start()
    # worker.py
    def prepare(): return 1
    def step(): return 2
    def run():
      prepare()
      while True: step(3)
    """
  expect served(sample.replace(each("1", "3"), "«4|5»")).contains("worker.py:3 running code")
  expect served(sample.replace("2", "«4|5»")) == "reload worker"
}

test "a function that a running one calls through a variable is followed too" {
  expect outcome("""
    # app.py
    import hooks
    for hook in hooks.AT_START: hook()
    # hooks.py
    import rates
    AT_START = (lambda: rates.load(),)
    # rates.py
    def load(): return «1|2»
    """)
    == "restart: app.py:2 start-up"
}

test "a task that loops may still be running, even if its loop can end" {
  start = each("threading.Thread(target=watch)", "asyncio.create_task(watch())", "x.submit(watch)")
  expect served("""
    # api.py
    import asyncio, threading, rates
    def handle(x): {start}
    def watch():
      limit = rates.LIMIT
      while usage() < limit: pass
    # rates.py
    LIMIT = «1|2»
    """)
    .contains("api.py:3 running code")
}

test "so may one whose loop is a `for`, or is in a helper" {
  expect served("""
    # api.py
    import asyncio, meter
    def handle(x): asyncio.create_task(meter.{each("watch", "start")}(x))
    # meter.py
    async def watch(link):
      async for reading in link: print(reading * «1|2»)
    async def start(link): await watch(link)
    """)
    .contains("meter.py:1 running code")
}

// The outcome when `handle` has this body, and a limit is raised.
fn after_limit_edit(body: Str) -> Text {
  served("""
    # api.py
    import tariffs
    BAND, BLOCKED = \{}, set()
    def handle(used):
      {body}
    # tariffs.py
    LIMIT = «20|50»
    """)
}

test "the test that chooses between a cache's values is part of what's stored" {
  expect after_limit_edit("""
    if used not in BAND:
        if used > tariffs.LIMIT:
          BAND[used] = "heavy"
        else:
          BAND[used] = "light"
      return BAND[used]
    """)
    == "restart: api.py:5 stored value"
}

test "a lone decision stays done" {
  expect after_limit_edit("if used > tariffs.LIMIT: BLOCKED.add(used)") == "reload tariffs"
}

test "a `get` whose result is thrown away may register a handler" {
  expect after_poll_edit("x.get('/bill', jobs.poll)") == "restart: api.py:6 registered callback"
}

test "one whose result is used is a lookup" {
  expect after_poll_edit("return x.get('/bill', jobs.poll)()") == "reload jobs"
}

// The outcomes without and with patches, when `handle` has this body and the settings are edited.
fn after_setting_edit(body: Str) -> (Text, Text) {
  sample = """
    # api.py
    import cfg, collections, state
    def flat(): return 500
    def metered(): return 800
    def late_fee(): return cfg.LATE
    Charge = collections.namedtuple("Charge", "name work_out")
    CHARGES = [Charge("late", late_fee)]
    def handle(x):
      {body}
    # cfg.py
    FLAT = «True|False»
    LATE = «50|60»
    # state.py
    BILLS = \{}
    """
  (served(sample), patched(sample))
}

const billings: List<Text> = [
  "rule = flat if cfg.FLAT else metered; bill = rule()",
  "rate = cfg.LATE; price = lambda gigabytes: rate * gigabytes; bill = price(5)",
  "bill = CHARGES[0].work_out()",
]

test "a stored result keeps a setting that chose what was called, or that it holds or reads" {
  stored = "restart: api.py:8 stored value"
  expect after_setting_edit("{each(billings)}; state.BILLS[x] = bill") == (stored, stored)
}

test "one that's only sent doesn't" {
  expect after_setting_edit("{each(billings)}; return bill") == ("reload cfg", "reload cfg")
}
