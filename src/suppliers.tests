import ./samples { outcome, served, served_text }

test "a supplier comes first even if the name that's copied is unchanged" {
  line = each("from rates import FEE", "«|from rates import FEE»", "«from rates import FEE|»")
  expect served("# api.py\nimport rates\n{line}\nX = «1|2»\n# rates.py\nFEE = 1\nY = «1|2»")
    == "reload rates api"
}

test "an unchanged name gives way in a cycle" {
  expect served(
    "# api.py\nA = «1|2»\nfrom b import *\n# b.py\nfrom api import A\n__all__ = ['B']\nB = 1"
  ) == "reload api b"
}

// api stops copying the changed FEE from rates, and rates starts to copy from api.
const turned_around = """
  # app.py
  import api, rates
  # api.py
  «from rates import FEE|FEE = 2»
  VAT = 13
  # rates.py
  «FEE = 1|from api import VAT»
  """

test "a module comes after its supplier even if it stops copying the changed name" {
  expect outcome(turned_around) == "reload rates api"
  expect outcome(turned_around.replace("import VAT", "import FEE"))
    == "restart: api.py import cycle, rates.py import cycle"
}

test "a module comes after the one whose new class its annotation names" {
  expect served("""
    # api.py
    import models
    def handle(name)«| -> models.Member»: return name
    # models.py
    «|class Member: pass»
    """)
    == "reload models api"
}

test "a cycle of changed names gives a reason in each module" {
  expect served_text("""
    # api.py
    VAT = «13|15»
    from tariffs import BASIC
    def handle(x): return BASIC, VAT
    # tariffs.py
    from api import VAT
    BASIC = «500|600»
    """)
    == """
      Restart, because:
        api.py: import cycle: it has to be reloaded after tariffs, which has to come after it
        tariffs.py: import cycle: it has to be reloaded after api, which has to come after it

      """
}
