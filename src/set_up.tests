import ./samples { patched, served }

test "a line that's added just after a kept connection is opened needs a restart" {
  sample = """
    # api.py
    import db
    def handle(x): return db.connection().execute("pragma foreign_keys").fetchone()
    # db.py
    import sqlite3
    CONNECTION = None
    def connection():
      global CONNECTION
      if CONNECTION is None:
        CONNECTION = sqlite3.connect(":memory:")«|
        CONNECTION.execute("pragma foreign_keys = on")»
      return CONNECTION
    """
  expect patched(sample) == "restart: db.py:6 stored value"
  expect served(sample) == "restart: db.py:2 lost state, db.py:6 stored value"
}

// A service whose `link` runs `set_up` as it opens its socket, and whose `handle` has this body.
fn with_timeout(set_up: Str, body: Str) -> Text {
  """
    # api.py
    import config, links, socket
    def handle(x):
      {body}
    # config.py
    TIMEOUT = «5|30»
    # links.py
    import config, socket
    LINK = None
    def link():
      global LINK
      if LINK is None:
        LINK = socket.socket()
        {set_up}
      return LINK
    """
}

test "so does a setting that a kept socket was given" {
  sample = with_timeout("LINK.settimeout(config.TIMEOUT)", "return links.link().gettimeout()")
  expect each(served(sample), patched(sample)) == "restart: links.py:7 stored value"
}

test "one that's applied on every use, or to a socket that isn't kept, is a reload" {
  body = each(
    "links.link().settimeout(config.TIMEOUT)",
    "with socket.socket() as link: link.settimeout(config.TIMEOUT); return link.gettimeout()",
  )
  expect each(served(with_timeout("pass", body)), patched(with_timeout("pass", body)))
    == "reload config"
}

test "a helper that's given the connection after an early return is set-up" {
  expect patched("""
    # api.py
    import sqlite3
    CONNECTION = None
    def prepare(opened): opened.execute("pragma busy_timeout = «5000|30000»")
    def connection():
      global CONNECTION
      if CONNECTION is not None:
        return CONNECTION
      CONNECTION = sqlite3.connect(":memory:")
      prepare(CONNECTION)
      return CONNECTION
    def handle(x): return connection().execute("pragma busy_timeout").fetchone()
    """)
    == "restart: api.py:9 stored value"
}

test "a thread's own storage may keep it" {
  expect patched("""
    # api.py
    import sqlite3, threading
    LOCAL = threading.local()
    def connection():
      if not hasattr(LOCAL, "connection"):
        LOCAL.connection = sqlite3.connect(":memory:")
        LOCAL.connection.execute("pragma foreign_keys = «off|on»")
      return LOCAL.connection
    def handle(x): return connection().execute("pragma foreign_keys").fetchone()
    """)
    == "restart: api.py:6 stored value"
}

test "so may a table, once it's been set up" {
  expect patched("""
    # api.py
    import socket
    LINKS = \{}
    def link(village):
      if village not in LINKS:
        opened = socket.socket()
        opened.settimeout(«5|30»)
        LINKS[village] = opened
      return LINKS[village]
    def handle(x): return link("Nangi").gettimeout()
    """)
    == "restart: api.py:6 stored value"
}

test "a query further down the same function can be patched" {
  expect patched("""
    # api.py
    import sqlite3
    CONNECTION = None
    def member(name):
      global CONNECTION
      if CONNECTION is None:
        CONNECTION = sqlite3.connect(":memory:")
        CONNECTION.execute("pragma foreign_keys = on")
      return CONNECTION.execute("select «?|lower(?)»", (name,)).fetchone()
    def handle(x): return member("Sita")
    """)
    == "patch api:member"
}

// The outcome when `handle` has this body, and may use these helpers. Only `config.N` is edited.
fn with_handler(body: Str) -> Text {
  served("""
    # api.py
    import config, functools, lib
    def handle(x):
      global C
      {body.replace("\n", "\n  ")}
    C, TABLE = None, \{}
    def connect(): return lib.connect()
    def checked(c): return c
    def try_connecting():
      try: return checked(connect())
      except OSError: return None
    def reconnect(): global C; C = connect(); return C
    def connection(): return C or reconnect()
    @functools.cache
    def cached(): return connect()
    def audit(): c = connect(); c.execute("insert")
    class Db:
      def __init__(self): self.c = connect()
    # config.py
    N = «1|2»
    """)
}

test "a helper may make the object for the function that sets it up" {
  body = each(
    "C = try_connecting(); C.tune(config.N)",
    "if C is None or x: reconnect(); C.tune(config.N)",
    "if x not in TABLE: TABLE[x] = Db(); TABLE[x].c.tune(config.N)",
  )
  expect with_handler(body).ends_with("stored value")
}

test "but a helper's object that's only fetched, or isn't kept, is just used" {
  body = each(
    "reconnect().tune(config.N)",
    "TABLE[x] = Db(); TABLE[x].c.tune(config.N)",
    "if x is None: c = connection(); TABLE[x] = c; c.tune(config.N)",
    "if x is None: cached().tune(config.N)",
    "if x is None: connect().tune(config.N)",
    "if x is None: audit(); connection().tune(config.N)",
    "TABLE[x] = Db()\nif x is None: Db().c.tune(config.N)",
    "client, address = lib.accept(); TABLE[x] = address; client.tune(config.N)",
  )
  expect with_handler(body) == "reload config"
}

test "an object that goes into a kept one is kept too" {
  body = each(
    "raw = lib.socket(); raw.settimeout(config.N); C = lib.wrap(raw); return C.version()",
    "c = connect(); c.tune(config.N); C = c.cursor(); return C.version()",
    "C = lib.logger(); handler = lib.Handler(); handler.tune(config.N); C.attach(handler)",
    "if x not in TABLE: c = TABLE.setdefault(x, connect()); c.tune(config.N)",
  )
  expect with_handler(body).ends_with("stored value")
}

test "one that only gives plain data to keep isn't" {
  body = each(
    "c = connect(); TABLE[x] = c.status(); c.tune(config.N)",
    "c = connect(); TABLE[x] = row = c.execute(x).fetchone(); c.execute(config.N, row)",
  )
  expect with_handler(body) == "reload config"
}

test "a function that a library is given to run may do the set-up" {
  body = each(
    "C = connect(); lib.retry(lambda: C.tune(config.N))",
    "C = connect(); lib.retry(lambda c: c.tune(config.N), C)",
    "C = connect(); functools.partial(lib.tune, C)(config.N)",
  )
  expect with_handler(body).ends_with("stored value")
}

test "a callback that the object is only given looks things up afresh" {
  expect with_handler("C = connect(); C.set_trace_callback(lambda text: print(config.N))")
    == "reload config"
}

test "a method that's named like a text's is set-up, unless it's called for its result" {
  expect with_handler("C = connect(); C.join(config.N)").ends_with("stored value")
  expect with_handler("TABLE[x] = name = lib.ask(); return name.ljust(config.N)") == "reload config"
}

// The outcome when `handle` makes this call of a function that may open the connection.
fn calling(call: Str) -> Text {
  patched("""
    # api.py
    import lib
    class Db:
      link = None
      def run(self, query, timeout=5):
        if self.link is None:
          self.link = lib.connect()
          self.link.settimeout(timeout)
        return self.link.execute(query)
    DB = Db()
    def ping(): return DB.run('ping')
    def handle(x): return {call}
    """)
}

test "an argument that goes into the set-up needs a restart, and a query beside it doesn't" {
  call = each("DB.run(x, «1|2»)", "DB.run(x«, 2|»)", "DB.run(*[x, «1|2»])", "Db.run(DB, x, «1|2»)")
  expect calling(call) == "restart: api.py:7 stored value"
  expect calling("DB.run(x«|, timeout=2»)") == "restart: api.py:6 stored value"
  expect calling(each("DB.run('«a|b»', 2)", "DB.run('«a|b»')")) == "patch api:handle"
}

test "a new caller has set nothing up" {
  expect calling("«None|DB.run(x, 2)»") == "patch api:handle"
}

test "a query in a retry loop that both opens and drops its connection needs a restart" {
  expect patched("""
    # api.py
    import lib
    C = None
    def handle(x):
      global C
      for _ in range(2):
        try:
          if C is None: C = lib.connect()
          return C.query(«1|2»)
        except OSError: C = None
    """)
    == "restart: api.py:8 stored value"
}
