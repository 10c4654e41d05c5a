"""Finds the uses that each round of a long loop makes afresh, where the loop can end and so isn't a main loop."""
import ast

from . import assignments, loops, syntax
from .flows import is_read
from .names import variable


def find_round_uses(statement):
    for loop in filter(is_simple_loop, statement.nodes):
        repeated = [loop.test if isinstance(loop, ast.While) else loop.target, *loop.body]
        inside = set(syntax.walk_outside(repeated, syntax.is_function))
        carried = {use for use, _ in statement.uses_in(carried_origins(statement, inside))}
        for table in statement.uses.values, statement.uses.implied:
            yield from sorted({table[node] for node in inside if node in table} - carried)


def is_simple_loop(node):
    """Whether this is a long loop with no other inside it, in a function that has no result."""
    routine = node.context.routine
    if not loops.may_go_on(node) or not routine.parent or routine.has_yield:
        return False
    inner = syntax.walk_outside(node.body, syntax.is_function)
    own = syntax.walk_outside(routine.node.body, syntax.is_function)
    return not any(loops.may_go_on(each) or loops.keeps_running(each) for each in inner) and not any(
        isinstance(each, ast.Return) and each.value for each in own
    )


def carried_origins(statement, inside):
    """What's in the variables that the loop shares with the code around it, or between its rounds."""
    origins = set()
    for node in statement.nodes:
        if isinstance(node, ast.Name):
            bindings = statement.names.bindings_of(node)
            if node not in inside or (is_read(node) and not assignments.is_assigned_before(node, bindings, inside.__contains__)):
                origins |= statement.variables.get(variable(node, node.id), set())
    return origins
