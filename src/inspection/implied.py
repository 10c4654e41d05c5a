"""Says which properties and special methods an expression may run, though the source shows no call.

A reload replaces a whole class, so it only matters where its objects are made. After a patch they stay in use,
so it matters where each method's result went.
"""
import ast
import re

from stet import RoutineKind

from . import library, operators, syntax

ANY_PROPERTY, ANY_CODE = "*", "()"
TEXT = {"__format__", "__repr__", "__str__"}
TRUTH = {"__bool__", "__len__"}
ITEMS = {"__aiter__", "__anext__", "__getitem__", "__iter__", "__next__"}
CONTEXT = {"__aenter__", "__aexit__", "__enter__", "__exit__"}
CONTAINER = ITEMS | {"__contains__", "__delitem__", "__len__", "__missing__", "__setitem__"}
ARITHMETIC = {f"__{side}{name}__" for name in operators.ARITHMETIC.values() for side in ("", "i", "r")}

# This leaves out `__hash__` and the comparisons, whose results are built into sets and sorted lists.
TRACED = TEXT | TRUTH | CONTEXT | CONTAINER | ARITHMETIC | {"__call__"}


def is_traced(routine):
    """Whether this is an implicit method whose calls `methods_run` shows. A cached property's aren't."""
    if routine.kind is not RoutineKind.implicit:
        return False
    return routine.node.name in TRACED or list(map(syntax.last_word, routine.node.decorator_list)) == ["property"]


def is_getter(routine):
    decorators = routine.node.decorator_list if routine.parent and isinstance(routine.node, syntax.FUNCTIONS) else []
    return any("property" in word or word == "getter" for word in map(syntax.last_word, decorators))


def methods_run(node, names):
    """The properties that evaluating a node may read, and the special methods that may then be run on its value."""
    return {name for name in attributes_read(node, names) if not syntax.is_special(name)} | specials_run(node, names)


def is_deep(node, methods):
    """Whether they may be run on a container's items too, as by `str`, `sum` or a loop that unpacks them."""
    return bool(methods & TEXT) or ITEMS <= methods and not isinstance(node.parent, (ast.Attribute, ast.Compare))


def attributes_read(node, names):
    match node:
        case ast.Attribute(_, name, context):
            path = syntax.split_dotted(node)[1] if names.dotted(node) else [name]
            return path if isinstance(context, ast.Load) or isinstance(node.parent, ast.AugAssign) else path[:-1]
        case ast.Constant(str(text)):
            if syntax.last_word(getattr(node.parent, "func", None)) in ("attrgetter", "getattr", "hasattr"):
                return text.split(".")
            return [name for field in re.findall(r"\{[^{}]*", text) for name in re.findall(r"\.(\w+)", field)]
        case ast.Call(ast.Name("getattr"), [_, name, *_]) if not isinstance(name, ast.Constant):
            return [ANY_PROPERTY]
    return []


def specials_run(node, names):
    found = {name for name, receiver, _ in operators.calls_in(node.parent) if receiver is node} & TRACED
    match node.parent:
        case ast.FormattedValue() | ast.BinOp(op=ast.Mod()) | ast.AugAssign(op=ast.Mod()):
            return found | TEXT | ITEMS
        case ast.If() | ast.While() | ast.IfExp() | ast.BoolOp() | ast.UnaryOp(ast.Not()) | ast.match_case():
            return TRUTH
        case ast.Assert():
            return TRUTH | TEXT
        case ast.comprehension():
            return TRUTH | ITEMS
        case ast.For() | ast.AsyncFor() | ast.Starred() | ast.YieldFrom() | ast.AugAssign() | ast.keyword(None):
            return found | ITEMS
        case ast.Assign([ast.Tuple(targets)], ast.Tuple()) | ast.Assign(targets):
            return ITEMS if any(isinstance(target, (ast.Tuple, ast.List)) for target in targets) else set()
        case ast.Dict(keys) if None in keys:
            return ITEMS
        case ast.Compare() if found:
            return found | ITEMS
        case ast.withitem():
            return CONTEXT
        case ast.Match():
            return CONTAINER | {ANY_PROPERTY}
        case ast.Attribute() as method if names.is_method(method) and names.behavior(method):
            return CONTAINER  # A mapping's inherited `get` runs its `__getitem__`.
        case ast.Call(callee) | ast.keyword(parent=ast.Call(callee)) if callee is not node:
            return specials_run_by(callee, names)
    return found


def specials_run_by(callee, names):
    """Those that a harmless call may run on its arguments."""
    name = names.library_name(callee)
    if not (names.behavior(callee) or name in library.PLAIN_BASES) or only_holds(callee, names):
        return CONTAINER if name == "dict" else set()
    if syntax.last_word(callee) in library.CALLERS:
        return TRACED | {ANY_CODE}
    return {"__len__"} if name == "len" else TRACED


def only_holds(callee, names):
    return bool(names.behavior(callee)) and syntax.last_word(callee) in library.HOLDERS
