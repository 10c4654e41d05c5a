import ./samples { patched, served }

test "a line that's added just after a kept connection is opened needs a restart" {
  sample = """
    # api.py
    import db
    def handle(x): return db.connection().execute("pragma foreign_keys").fetchone()
    # db.py
    import sqlite3
    CONNECTION = None
    def connection():
      global CONNECTION
      if CONNECTION is None:
        CONNECTION = sqlite3.connect(":memory:")«|
        CONNECTION.execute("pragma foreign_keys = on")»
      return CONNECTION
    """
  expect patched(sample) == "restart: db.py:6 stored value"
  expect served(sample) == "restart: db.py:2 lost state, db.py:6 stored value"
}

// A service whose `link` runs `set_up` as it opens its socket, and whose `handle` has this body.
fn with_timeout(set_up: Str, body: Str) -> Text {
  """
    # api.py
    import config, links, socket
    def handle(x):
      {body}
    # config.py
    TIMEOUT = «5|30»
    # links.py
    import config, socket
    LINK = None
    def link():
      global LINK
      if LINK is None:
        LINK = socket.socket()
        {set_up}
      return LINK
    """
}

test "so does a setting that a kept socket was given" {
  sample = with_timeout("LINK.settimeout(config.TIMEOUT)", "return links.link().gettimeout()")
  expect each(served(sample), patched(sample)) == "restart: links.py:7 stored value"
}

test "one that's applied on every use, or to a socket that isn't kept, is a reload" {
  body = each(
    "links.link().settimeout(config.TIMEOUT)",
    "with socket.socket() as link: link.settimeout(config.TIMEOUT); return link.gettimeout()",
  )
  expect each(served(with_timeout("pass", body)), patched(with_timeout("pass", body)))
    == "reload config"
}

test "a helper that's given the connection after an early return is set-up" {
  expect patched("""
    # api.py
    import sqlite3
    CONNECTION = None
    def prepare(opened): opened.execute("pragma busy_timeout = «5000|30000»")
    def connection():
      global CONNECTION
      if CONNECTION is not None:
        return CONNECTION
      CONNECTION = sqlite3.connect(":memory:")
      prepare(CONNECTION)
      return CONNECTION
    def handle(x): return connection().execute("pragma busy_timeout").fetchone()
    """)
    == "restart: api.py:9 stored value"
}

test "a thread's own storage may keep it" {
  expect patched("""
    # api.py
    import sqlite3, threading
    LOCAL = threading.local()
    def connection():
      if not hasattr(LOCAL, "connection"):
        LOCAL.connection = sqlite3.connect(":memory:")
        LOCAL.connection.execute("pragma foreign_keys = «off|on»")
      return LOCAL.connection
    def handle(x): return connection().execute("pragma foreign_keys").fetchone()
    """)
    == "restart: api.py:6 stored value"
}

test "so may a table, once it's been set up" {
  expect patched("""
    # api.py
    import socket
    LINKS = \{}
    def link(village):
      if village not in LINKS:
        opened = socket.socket()
        opened.settimeout(«5|30»)
        LINKS[village] = opened
      return LINKS[village]
    def handle(x): return link("Nangi").gettimeout()
    """)
    == "restart: api.py:6 stored value"
}

test "a query further down the same function can be patched" {
  expect patched("""
    # api.py
    import sqlite3
    CONNECTION = None
    def member(name):
      global CONNECTION
      if CONNECTION is None:
        CONNECTION = sqlite3.connect(":memory:")
        CONNECTION.execute("pragma foreign_keys = on")
      return CONNECTION.execute("select «?|lower(?)»", (name,)).fetchone()
    def handle(x): return member("Sita")
    """)
    == "patch api:member"
}
