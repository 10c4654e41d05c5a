import ./samples { served }

// The outcome when api.py falls back on a FEE of its own, unless rates.py exports one.
fn with_fallback(rates: Str) -> Text {
  served("# api.py\nFEE = 0\nfrom rates import *\ndef handle(x): return FEE\n# rates.py\n{rates}")
}

test "a star import follows a list however it's written, and even an empty one" {
  expect with_fallback(
    each(
      "«|FEE = 1»",
      "FEE = 1\n__all__ = [«|'FEE'»]",
      "FEE = 1\n«|__all__ = []»",
      "FEE = 1\n«|__all__ = list()»",
      "FEE = 1\nLISTED = [«|'FEE'»]\n__all__ = list(LISTED)",
    )
  ) == "reload rates api"
}

test "a star import would still find a name or a list that's been removed" {
  expect with_fallback(
    each(
      "«FEE = 1|»",
      "if «True|False»: FEE = 1",
      "«FEE = 1|»\ntry: from more import FEE\nexcept ImportError: pass\n# more.py",
      "«FEE = 1|»\nfrom more import *\n# more.py\nFEE = 2\n__all__ = list()",
      "FEE = 1\n«__all__ = []|»",
      "from more import *\n# more.py\nFEE = 1\n__all__ = [«'FEE'|»]",
      "from more import *\n# more.py\nFEE = 1\n__all__ = []\n«__all__ += ['FEE']|»",
    )
  ) == "restart: api.py:3 removed name"
}

expect with_fallback("FEE = 1\n«__all__ = ['FEE']|»") == "reload rates"

test "a name can move from a supplier to its star importer" {
  expect served(
    "# api.py\nfrom rates import *\n«|FEE = 2»\ndef handle(x): return FEE\n# rates.py\n«FEE = 1|»"
  ) == "reload rates api"
}
