import ./samples { served }

// The outcome when `handle` does this with an error whose class gains a field.
fn after_error_edit(handler: Str) -> Text {
  served("""
    # api.py
    import billing, lib
    FAILURES = []
    def handle(x):
      try: billing.charge()
      except Exception as error: {handler}
    # billing.py
    class Unpaid(Exception):
      def __init__(self): «pass|self.due = 500»
    def charge(): raise Unpaid{each("()", "")}
    """)
}

test "an error that's caught and stored is a long-lived object" {
  expect after_error_edit(each("FAILURES.append(error)", "x.last = (1, error)"))
    .contains("billing.py:3 changed fields")
}

test "one whose text is all that's kept isn't" {
  expect after_error_edit(each("return str(error)", "FAILURES.append(str(error))"))
    == "reload billing"
}

test "an error that's only given to a library, or is a library's own, doesn't stop a reload" {
  (handler, error) = each(("lib.report(error)", "Unpaid"), ("x.last = error", "ValueError"))
  sample = """
    # api.py
    import billing, lib
    def handle(x):
      try: billing.charge()
      except Exception as error: {handler}
    # billing.py
    FEE = «1|2»
    class Unpaid(Exception): pass
    def charge(): raise {error}(FEE)
    """
  expect served(sample.replace("(FEE)", "('unpaid')")) == "reload billing"

  // But one that's stored keeps its message.
  expect served(sample)
    == if error == "Unpaid" { "reload billing" } else { "restart: billing.py:3 stored value" }
}

test "raising a class makes an instance, so changing that leaves the class alone" {
  expect after_error_edit("error.seen = True") == "reload billing"
}

// The outcome when `handle` does this with an error whose message is edited.
fn after_message_edit(handler: Str) -> Text {
  served("""
    # api.py
    import checks, logging
    REFUSED = \{}
    def handle(name):
      try: checks.check(name)
      except ValueError as e: {handler}
    # checks.py
    def check(name):
      raise ValueError("«no such|not a» member")
    """)
}

test "what goes into a message that's stored is a stored value" {
  expect after_message_edit("REFUSED[name] = str(e)") == "restart: checks.py:2 stored value"
}

test "a message that's only logged or sent isn't" {
  expect after_message_edit(each("logging.error(e)", "name.send(str(e))", "return str(e)"))
    == "reload checks"
}
