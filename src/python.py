"""The Python side of python.stet."""
from inspection import syntax


def digest(source):
    return syntax.digest(syntax.parse(source).body)
