"""Finds the statements that choose between a routine's assignments to one entry, field or global."""
import ast
from collections import defaultdict

from . import syntax
from .assignments import is_suppressing
from .branches import BRANCHES, TRIES
from .loops import LOOPS
from .names import variable
from .syntax import end_of, start_of

EXITS = (ast.Return, ast.Raise, ast.Assert, ast.Break, ast.Continue)
KEYED_SETTERS = {"put", "set", "setdefault"}
ANY = None  # stands for a key or a name that isn't spelled out


def find_choosers(nodes, names, routines):
    """Maps each target, or call that assigns, to the statements that choose between it and its rivals."""
    groups, found = defaultdict(list), defaultdict(set)
    for node in nodes:
        if node.context.routine.parent or node.context.is_repeated:
            for root, *parts in assigned_places(node, names, routines):
                groups[node.context.routine, node.context.is_repeated, root, len(parts)].append((tuple(parts), node))
    for group in groups.values():
        for parts in {parts for parts, _ in group}:
            choosers = between([node for other, node in group if all(map(may_match, parts, other))])
            for node in (node for other, node in group if other == parts):
                found[node] |= choosers
    return found


def may_match(a, b):
    return a == b or ANY in (a, b)


def assigned_places(node, names, routines):
    """What a node assigns, other than its own routine's variables. A list's order is a place too."""
    if ordered := names.ordered_list(node):
        root, *parts = place_of(ordered, names)
        return [[("order", root), *parts]]
    match node:
        case ast.Name(name, ast.Store()):
            is_local = routines.get(variable(node, name)[0]) is node.context.routine
            return [] if is_local else [[variable(node, name)]]
        case ast.Attribute(ctx=ast.Store()) | ast.Subscript(ctx=ast.Store()):
            return [place_of(node, names)]
        case ast.Call(ast.Name("setattr"), [holder, key, _]):
            return [[*place_of(holder, names), spelled(key)]]
        case ast.Call(ast.Attribute(holder, method), [key, _, *_]) if method in KEYED_SETTERS:
            return [[*place_of(holder, names), spelled(key)]]
        case ast.Call(ast.Attribute(holder, "update"), arguments, keywords):
            keys = [spelled(key) for each in arguments if isinstance(each, ast.Dict) for key in each.keys]
            return [[*place_of(holder, names), key] for key in keys + [each.arg for each in keywords]]
    return []


def place_of(node, names):
    """Spells `a.b[c]` as a variable and its parts. A local that's only assigned once stands for its value."""
    if name := names.full_name(node):
        return name.split(".")
    match node:
        case ast.Attribute(holder, name):
            return [*place_of(holder, names), name]
        case ast.Subscript(holder, key) | ast.Call(ast.Attribute(holder, "get" | "setdefault"), [key, *_]):
            return [*place_of(holder, names), spelled(key)]
        case ast.Call(callee):
            return [*place_of(callee, names), ANY]
        case ast.Name(name):
            match names.bindings_of(node) if variable(node, name)[0] else []:
                case [ast.Name(parent=ast.Assign(value=value))] if end_of(value) < start_of(node):
                    return place_of(value, names)
            return [variable(node, name)]
    return [node]


def spelled(key):
    return key.value if isinstance(key, ast.Constant) else ANY


def between(assignments):
    """The branches that part these assignments, and the ways out that skip a later one."""
    if len(assignments) < 2 or is_tally(assignments):
        return set()
    shared = set.intersection(*map(arms_around, assignments))

    def parting(nodes):
        return {branch for node in nodes for branch, _ in arms_around(node) - shared}

    found, first = parting(assignments), min(map(start_of, assignments))
    loops = {branch for branch in found if isinstance(branch, LOOPS)}
    inside = syntax.walk_outside(ast.iter_child_nodes(assignments[0].context.routine.node), is_beyond_statements)
    exits = [
        node for node in inside if isinstance(node, EXITS) and (
            loops.intersection(syntax.ancestors(node))
            or (start_of(node) > first and any(skips(node, each) for each in assignments))
        )
    ]
    return found | parting(exits) | {node for node in exits if isinstance(node, ast.Assert)}


def is_tally(assignments):
    """Whether they're all the same `+= 1` or the like, which only counts what has been decided."""
    statements = [each.parent for each in assignments]
    is_step = all(isinstance(each, ast.AugAssign) and isinstance(each.value, ast.Constant) for each in statements)
    return is_step and len({(type(each.op), each.value.value) for each in statements}) == 1


def is_beyond_statements(node):
    return isinstance(node, (ast.expr, *syntax.FUNCTIONS))


def skips(exit_, assignment):
    """Whether an assignment might still have run, if the code hadn't left there."""
    around, targets = list(syntax.ancestors(exit_)), set(syntax.ancestors(assignment))
    if any(targets.intersection(each.finalbody) for each in around if isinstance(each, TRIES)):
        return False
    if isinstance(exit_, (ast.Break, ast.Continue)):
        if next(each for each in around if isinstance(each, LOOPS)) not in targets:
            return False
    return start_of(exit_) < start_of(assignment)


def arms_around(node):
    """Each statement that may skip a node, with the arm that the node is in."""
    arms = set()
    for parent in syntax.ancestors(node):
        if isinstance(node, (ast.ExceptHandler, ast.match_case)):
            arms.add((parent, node))
        elif may_skip(parent) and isinstance(node, ast.stmt) and node not in getattr(parent, "finalbody", []):
            arms.add((parent, node in parent.body))
        node = parent
    return arms


def may_skip(node):
    if isinstance(node, ast.With):
        return any(map(is_suppressing, node.items))
    return bool(node.handlers) if isinstance(node, TRIES) else isinstance(node, BRANCHES)
