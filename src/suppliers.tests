import ./samples { served }

test "a supplier comes first even if the name that's copied is unchanged" {
  line = each("from rates import FEE", "«|from rates import FEE»", "«from rates import FEE|»")
  expect served("# api.py\nimport rates\n{line}\nX = «1|2»\n# rates.py\nFEE = 1\nY = «1|2»")
    == "reload rates api"
}

test "an unchanged name gives way in a cycle" {
  expect served(
    "# api.py\nA = «1|2»\nfrom b import *\n# b.py\nfrom api import A\n__all__ = ['B']\nB = 1"
  ) == "reload api b"
}
