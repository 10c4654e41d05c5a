import ./samples { served, verdict_for }

// A server whose handler class sends what a function from a table returns.
const web_service = """
  # app.py
  import json
  from http.server import BaseHTTPRequestHandler, HTTPServer
  import routes
  class Handler(BaseHTTPRequestHandler):
    def do_GET(self):
      status, body = routes.dispatch(self.path)
      self.send_response(status)
      self.end_headers()
      self.wfile.write(json.dumps(body).encode())
  HTTPServer(("127.0.0.1", 8080), Handler).serve_forever()
  # routes.py
  import tariffs
  def bill():
    return 200, \{"rupees": 500 * (100 + tariffs.VAT) // 100}
  ROUTES = \{"/bill": bill}
  def dispatch(path):
    if path not in ROUTES:
      return 404, \{"error": "not found"}
    return ROUTES[path]()
  # tariffs.py
  VAT = «13|15»
  """

test "a reply from a dispatch table isn't taken for the handler class that a library was given" {
  expect verdict_for(web_service).text() == "Reload, in this order:\n  tariffs  (edited)\n"
}

test "an object from a table of classes is long-lived if it's kept" {
  expect served("""
    # api.py
    import lib, plans
    def handle(x): lib.keep(plans.KINDS[x]())
    # plans.py
    class Basic:
      def price(self): return «1|2»
    KINDS = \{'basic': Basic}
    """)
    .starts_with("restart: api.py:2 registered callback")
}

// The outcome when `handle` does this with a fee that's edited.
fn after_tariff_edit(body: Str) -> Text {
  served("""
    # api.py
    import tariffs
    class Book:
      def __init__(self): self.rows = []
      def __lshift__(self, row): self.rows.append(row)
    def tally():
      total = 0
      while True: total += yield total
    BOOK, TALLY = Book(), tally()
    def handle(x):
      {body}
    # tariffs.py
    FEE = «50|60»
    """)
}

test "a value may be stored by an operator, or by a generator that it's sent to" {
  expect after_tariff_edit(each("if not BOOK.rows: BOOK << tariffs.FEE", "TALLY.send(tariffs.FEE)"))
    == "restart: api.py:10 stored value"
}

test "a number's operator, or a socket's `send`, isn't taken for the service's own" {
  expect after_tariff_edit(each("return x << tariffs.FEE", "x.send(tariffs.FEE)"))
    == "reload tariffs"
}
