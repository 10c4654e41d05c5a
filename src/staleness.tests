import ./samples { outcome, served, served_text, verdict_for }

// The outcome when api.py has these lines, and rates.fee is edited.
fn with_fee_user(api: Str) -> Text {
  served("# api.py\n{api}\n# rates.py\ndef fee(): return «1|2»\ndef other(): return 0")
}

test "a lookup at the time of the call needs only the edited module" {
  expect with_fee_user(
    each(
      "import rates\ndef handle(x): return rates.fee()",
      "def handle(x):\n  from rates import fee\n  return fee()",
      "from rates import other",
      "import rates\ndef handle(x: rates.fee): pass",
      "import rates\nif __name__ == '__main__': rates.fee()",
      "import rates, typing\nif typing.TYPE_CHECKING:\n  from rates import fee",
    )
  ) == "reload rates"
}

test "a module that copied a changed name is reloaded after its supplier" {
  expect with_fee_user(
    each(
      "from rates import fee",
      "from rates import fee as charge",
      "from rates import *",
      "import rates\ncharge = rates.fee",
      "import rates\nFEES = \{'a': rates.fee}",
      "import rates\ndef handle(x, fee=rates.fee): pass",
      "import rates\nFEE = rates.fee()",
      "import rates\ndef twice(): return 2 * rates.fee()\nFEE = twice()",
      "import rates\nFEES = sorted([1], key=lambda x: rates.fee())",
      "import rates\nclass Plan:\n  fee = rates.fee()",
      "import rates\nclass Plan:\n  rates = rates.fee()",
      "import rates\nclass Plan:\n  def rates(self, fee=rates.fee): pass",
      "import enum, rates\nclass Plan(enum.Enum):\n  A = 1\n  def __init__(self, n): self.fee = rates.fee()",
      "import rates\ndef f(x: rates.fee): pass\ndef handle(x): return f.__annotations__",
      "import dataclasses, rates\n@dataclasses.dataclass\nclass P:\n  x: int = dataclasses.field(default_factory=lambda: rates.fee())\nX = P().x",
      "try:\n  from rates import fee\nexcept ImportError:\n  fee = None",
    )
  ) == "reload rates api"
}

test "copies of copies are reloaded in turn, and each says why" {
  expect verdict_for("""
    # app.py
    import api
    # api.py
    from billing import total
    # billing.py
    import rates
    def total(amount, vat=rates.VAT): return amount * vat
    # rates.py
    VAT = «13|15»
    """)
      .text()
    == """
      Reload, in this order:
        rates  (edited)
        billing  (billing.py:2: default argument: it keeps rates.VAT, which has changed)
        api  (api.py:1: direct import: it keeps billing.total, which depends on the changed rates.VAT)

      """
}

test "a reload replaces even unchanged classes and tables" {
  api = each(
    "from rates import Unpaid",
    "import rates\nclass Late(rates.Unpaid): pass",
    "from rates import TABLE",
  )
  expect served(
    "# api.py\n{api}\n# rates.py\nclass Unpaid(Exception): pass\nTABLE = [1]\nVAT = «1|2»"
  ) == "reload rates api"
}

test "an unchanged function's twin won't do as a key" {
  expect with_fee_user("import rates\nCOST = \{rates.other: 5}\ndef handle(x): COST[rates.other]")
    == "reload rates api"
}

test "a value follows a changed function that it was computed by, in a module that stays" {
  expect served("""
    # api.py
    import billing
    TOTAL = billing.total()
    # billing.py
    import rates
    def total(): return rates.VAT
    # rates.py
    VAT = «1|2»
    """)
    == "reload rates api"
}

test "the order comes from the proposed imports, even through a new module" {
  expect served("""
    # api.py
    import rates
    «|import fresh»
    «|# fresh.py»
    «|from rates import NEW»
    # rates.py
    «|NEW = 1»
    """)
    == "reload rates api"
}

test "a name that starts or stops hiding a builtin has changed" {
  expect served(
    "# api.py\nimport a\nX = a.f()\n# a.py\n«|def round(x): return 0»\ndef f(): return round(1.5)"
  ) == "reload a api"
}

test "a package is reloaded after the module that it copies from" {
  expect served("""
    # api.py
    from net import speed
    # net/__init__.py
    from .link import speed
    # net/link.py
    speed = «1|2»
    """)
    == "reload net.link net api"
}

test "modules that copy each other's changed names need a restart" {
  expect served("# api.py\nA = «1|2»\nfrom b import B\n# b.py\nfrom api import A\nB = «1|2»")
    == "restart: api.py import cycle, b.py import cycle"
}

test "the main program can't be reloaded" {
  rates = "# rates.py\ndef fee(): return «1|2»\nclass Plan: pass"
  expect outcome("# app.py\nx = «1|2»") == "restart: app.py main program"
  expect outcome("# app.py\nfrom rates import fee\n{rates}") == "restart: app.py:1 direct import"
  expect outcome("# app.py\nimport rates\nclass Gold(rates.Plan): pass\n{rates}")
    == "restart: app.py:2 subclass"
  expect outcome("# app.py\nimport rates\ndef f(g=rates.fee): pass\n{rates}")
    == "restart: app.py:2 default argument"
}

test "start-up code doesn't run again, but what the main loop calls does" {
  sample = """
    # app.py
    import rates
    def main():
      rates.setup()
      while True:
        rates.fee()
    if __name__ == "__main__":
      main()
    # rates.py
    def setup(): return 1
    def fee(): return 2
    """
  expect outcome(sample.replace("1", "«1|3»"))
    == "restart: app.py:2 running code, app.py:7 start-up"
  expect outcome(sample.replace("2", "«2|3»")) == "reload rates"
}

test "a module that no import leads to is uncertain" {
  expect served("# api.py\n# plugin.py\nx = «1|2»") == "restart: plugin.py uncertain"
  expect served("# api.py\n«|# plugin.py»") == "restart: plugin.py uncertain"
  expect served("# api.py\nx = «1|2»\n# plugin.py\nfrom api import x")
    == "restart: plugin.py uncertain"
}

test "a supplier whose export list grows is reloaded before its star importer" {
  expect served_text("""
    # api.py
    from tariffs import *
    def handle(x): return 500 + VAT«| + LATE_FEE»
    # tariffs.py
    __all__ = ["VAT"«|, "LATE_FEE"»]
    VAT = 13
    LATE_FEE = 50
    """)
    == "Reload, in this order:\n  tariffs  (edited)\n  api  (edited)\n"
}

test "an export list is followed through a package" {
  expect served_text("""
    # api.py
    from rates import VAT«|, LATE_FEE»
    def handle(x): return 500 + VAT«| + LATE_FEE»
    # rates/__init__.py
    from .tariffs import *
    # rates/tariffs.py
    __all__ = ["VAT"«|, "LATE_FEE"»]
    VAT = 13
    LATE_FEE = 50
    """)
    == """
      Reload, in this order:
        rates.tariffs  (edited)
        rates  (a star import gives it other names)
        api  (edited)

      """
}

test "a supplier whose export list shrinks is reloaded first too" {
  expect served_text("""
    # api.py
    LATE_FEE = 0
    from tariffs import *
    def handle(x): return 500 + VAT + LATE_FEE
    # tariffs.py
    __all__ = ["VAT"«, "LATE_FEE"|»]
    VAT = 13
    LATE_FEE = 50
    """)
    == "Reload, in this order:\n  tariffs  (edited)\n  api  (a star import gives it other names)\n"
}

test "a module that fell back on a default is reloaded when its settings are added" {
  expect served_text("""
    # api.py
    try:
      from local_settings import DISCOUNT
    except ImportError:
      DISCOUNT = 0
    def handle(x): return DISCOUNT
    «|# local_settings.py»
    «|DISCOUNT = 5»
    """)
    == """
      Reload, in this order:
        api  (api.py:2: direct import: it keeps local_settings.DISCOUNT, which has changed)

      """
}

const optional = "try: from local import A\nexcept ImportError: A = 0"

test "an optional module only affects those who would get something from it as they load" {
  local = "«|# local.py»\n«|A = 5»"
  expect outcome("# app.py\n{optional}\n{local}") == "restart: app.py:1 direct import"
  expect served("# api.py\n{optional.replace("A", "B")}\n{local}") == "nothing"
  late = "def handle(x):\n  try: from local import A\n  except ImportError: return 0\n  return A"
  expect served("# api.py\n{late}\n{local}") == "nothing"
}

test "an optional module's effects need a restart" {
  expect served("# api.py\n{optional}\n«|# local.py»\n«|{each("A", "B")} = open('x')»")
    == "restart: local.py:1 side effect"
}

test "a new module can't take the place of one that's loaded" {
  expect served("# api.py\nimport yaml\n«|# yaml.py»") == "restart: yaml.py uncertain"
  expect served("# api.py\n{optional.replace("local", "secrets")}\n«|# secrets.py»")
    == "restart: secrets.py uncertain"
  expect served("# api.py\n{optional}\n# local.py\n«|# local/__init__.py»")
    == "restart: local.py uncertain"
}

test "a folder that's loaded already is reloaded for its first __init__.py" {
  sample = "# api.py\nimport p.a\ndef handle(x): return p.A\n# p/a.py\n«|# p/__init__.py»"
  expect served("{sample}\n«|A = 1»") == "reload p"
  expect served(sample) == "nothing"
}

expect served_text("# api.py\ntry: import sms\nexcept ImportError: pass\n«|# sms.py»")
  == "Reload, in this order:\n  api  (api.py:1: direct import: it didn't find sms, which is new)\n"
