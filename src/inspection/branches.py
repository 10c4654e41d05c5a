"""Says which statements decide whether other code in their function runs."""
import ast

from . import syntax
from .loops import LOOPS

TRIES = (ast.Try, ast.TryStar)
BRANCHES = (ast.If, ast.Match, *TRIES, *LOOPS)


def around(node):
    """The branches and loops that have this node in them."""
    return {each for each in syntax.ancestors(node) if isinstance(each, BRANCHES)}


def choosing(bindings):
    """Those that decide which value a variable is left with."""
    found = set().union(*map(around, bindings))
    return found if len(bindings) > 1 else {branch for branch in found if isinstance(branch, LOOPS)}


def tests_of(branch):
    """The expressions that decide which way a branch goes, or how often a loop runs."""
    match branch:
        case ast.If(test) | ast.Assert(test):
            return [test]
        case ast.Match(subject, cases):
            return [subject, *expressions([part for case in cases for part in (case.pattern, case.guard) if part])]
        case ast.Try(body) | ast.TryStar(body) | ast.With(_, body):
            return expressions(body)
        case ast.While(test) | ast.For(_, test) | ast.AsyncFor(_, test):
            inside = syntax.walk_outside(branch.body, lambda node: isinstance(node, (ast.expr, *syntax.FUNCTIONS)))
            exits = [node for node in inside if isinstance(node, (ast.Break, ast.Continue))]
            guards = set().union(*map(around, exits)) - around(branch) - {branch}
            ordered = sorted(guards, key=lambda guard: guard.lineno)
            return [test, *(each for guard in ordered if not isinstance(guard, LOOPS) for each in tests_of(guard))]


def expressions(block):
    """The whole expressions that a block evaluates."""
    inside = syntax.walk_outside(block, lambda node: isinstance(node, (ast.expr, *syntax.FUNCTIONS)))
    return [node for node in inside if isinstance(node, ast.expr) and hasattr(node, "context")]
