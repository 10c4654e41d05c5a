"""Says whether a variable is sure to have been assigned by the time that it's read."""
import ast

from . import syntax
from .branches import TRIES
from .loops import LOOPS
from .syntax import end_of, start_of


def is_assigned_before(read, bindings, is_within):
    """Whether one of the bindings always comes first, within the nodes around the read that `is_within` picks."""
    node = read
    while node.parent and is_within(node):
        if node.parent in bindings and isinstance(node.parent, ast.ExceptHandler):
            return True
        if assigns(already_run(node), bindings):
            return True
        node = node.parent
    return False


def latest(read, bindings):
    """The last few bindings, if a variable is sure to have its value from one of them when it's read."""
    routine = read.context.routine
    if any(each.context.routine is not routine for each in bindings):
        return []
    tails = (sorted(bindings, key=start_of)[at:] for at in reversed(range(len(bindings))))
    return next((tail for tail in tails if is_assigned_before(read, tail, lambda node: node is not routine.node)), [])


def may_be_older(read, bindings, pauses):
    """Whether a variable may have been assigned before one of these `yield`s, and be read after it."""
    passed = max((end_of(each) for each in pauses if end_of(each) <= start_of(read)), default=(0, 0))
    pausing = {each for pause in pauses for each in syntax.ancestors(pause) if isinstance(each, LOOPS)}
    ends = {each: syntax.statement_of(each) for each in bindings}
    recent = [each for each, last in ends.items() if end_of(each if hasattr(last, "body") else last) >= passed]
    return not is_assigned_before(read, recent, lambda node: node not in pausing)


def already_run(node):
    """The other parts of a node's parent that are sure to have been run when it starts."""
    match parent := node.parent:
        case ast.For(target, body=body) | ast.AsyncFor(target, body=body):
            header = [target] if node in body else []
        case ast.If(test) | ast.While(test) | ast.IfExp(test) | ast.match_case(test) | ast.comprehension(test):
            header = [test]
        case ast.With(items) | ast.AsyncWith(items) if node not in items:
            header = items
        case ast.Try(body, orelse=orelse) | ast.TryStar(body, orelse=orelse) if node in orelse:
            header = body
        case _:
            header = getattr(parent, "generators", [])
    block = next((value for _, value in ast.iter_fields(parent) if isinstance(value, list) and node in value), [node])
    is_choice = isinstance(node, (ast.ExceptHandler, ast.match_case))
    return [each for each in header if each is not node] + ([] if is_choice else block[:block.index(node)])


def assigns(nodes, bindings):
    """Whether every way past these nodes runs one of the bindings."""
    def is_sure(node):
        match node:
            case ast.Continue() | ast.Break() | ast.Raise() | ast.Return():
                return True
            case ast.If(test, body, orelse):
                return is_sure(test) or assigns(body, bindings) and assigns(orelse, bindings)
            case ast.Match(cases=[*_, ast.match_case(ast.MatchAs(None), None)] as cases):
                return all(assigns([case.pattern, *case.body], bindings) for case in cases)
            case ast.For(_, first) | ast.AsyncFor(_, first) | ast.While(first) | ast.Match(first):
                return is_sure(first)
            case ast.BoolOp(_, [first, *_]) | ast.IfExp(first) | ast.AugAssign(value=first):
                return is_sure(first)
            case ast.With(items) if any(map(is_suppressing, items)):
                return assigns(items, bindings)
        if isinstance(node, TRIES):
            ways = [node.body + node.orelse, *(handler.body for handler in node.handlers)]
            return all(assigns(way + node.finalbody, bindings) for way in ways)
        return node in bindings or not syntax.is_function(node) and assigns(ast.iter_child_nodes(node), bindings)

    return any(is_sure(node) for node in nodes if node)


def is_suppressing(item):
    return syntax.last_word(getattr(item.context_expr, "func", None)) == "suppress"
