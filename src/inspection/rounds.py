"""Finds the uses that each round of a long loop makes afresh, where the loop can end and so isn't a main loop."""
import ast

from stet import LongLoop

from . import assignments, loops, syntax
from .names import variable
from .origins import positions

REQUEST_SOURCES = {"accept", "input", "stdin"}


def find_long_loops(statement, variables):
    for loop in filter(is_simple_loop, statement.nodes):
        repeated = [loop.test if isinstance(loop, ast.While) else loop.target, *loop.body]
        inside = set(syntax.walk_outside(repeated, syntax.is_function))
        tables = statement.uses.values, statement.uses.implied
        fresh = {table[node] for table in tables for node in inside if node in table}
        fresh -= carried_uses(statement, variables, inside)
        yield LongLoop(loop.context.routine.index, loop.lineno, reads_requests(loop), sorted(fresh))


def reads_requests(loop):
    return any(syntax.last_word(node) in REQUEST_SOURCES for node in ast.walk(loop))


def is_long(node):
    return loops.may_go_on(node) or (isinstance(node, ast.For) and reads_requests(node.iter))


def is_simple_loop(node):
    """Whether this is a long loop with no other inside it, and its routine has no result but an exit code."""
    routine = node.context.routine
    if not is_long(node) or routine.has_yield:
        return False
    own = syntax.walk_outside(ast.iter_child_nodes(routine.node), syntax.is_function)
    results = [each.value for each in own if isinstance(each, ast.Return) and each.value]
    if results and not (reads_requests(node) and {ast.unparse(each) for each in results} == {"0"}):
        return False
    inner = syntax.walk_outside(node.body, syntax.is_function)
    return not any(is_long(each) or loops.keeps_running(each) for each in inner)


def carried_uses(statement, variables, inside):
    """What goes into a global, or into a variable that the loop shares with other code or between its rounds."""
    def is_carried(node):
        bindings = statement.names.bindings_of(node)
        is_older = syntax.is_read(node) and not assignments.is_assigned_before(node, bindings, inside.__contains__)
        return is_older or node not in inside

    carried = set().union(*(positions(origins) for sink, origins in statement.sent.items() if sink[0] == "bound"))
    for node in statement.nodes:
        if isinstance(node, ast.Name) and is_carried(node):
            carried |= positions(variables.given.get(variable(node, node.id), set()))

    known = -1
    while known < len(carried):
        known = len(carried)
        for (kind, *details), origins in statement.sent.items():
            if kind in ("argument", "receiver", "into") and details[0] in carried:
                carried |= positions(origins)
        for node in inside:  # One of the service's own methods may keep what it's given in its object.
            match node:
                case ast.Call(ast.Attribute(holder, name), arguments, keywords) if name in statement.uses.method_names:
                    if positions(statement.of(holder)) & carried:
                        carried |= positions(statement.of(*arguments, *keywords))
    return carried
