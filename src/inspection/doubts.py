"""Finds the code whose references can't be followed by reading it."""
import ast

from stet import Doubt

from . import library, syntax
from .modules import Star
from .names import bound_name, imported, variable
from .uses import is_callee


def find_doubts(outline, names):
    stars = [node.source for node in outline.nodes if isinstance(node, Star)]
    for node in outline.nodes:
        if what := doubt_about(node, names) or hidden_name(node, names, stars):
            yield Doubt(names.module, node.lineno, what)


def doubt_about(node, names):
    if node.context.is_hint and not is_callee(node):
        return None
    match node:
        case ast.Name(ctx=ast.Load()) | ast.Attribute() if (name := names.library_name(node)) in library.DYNAMIC:
            return None if is_only_reloaded(node, names) else f"it uses {name}"
        case ast.Call(ast.Name("vars" | "locals" as name), []) if not node.context.routine.parent:
            return f"it uses {name}"
        case ast.Attribute(attr="__subclasses__" | "__globals__" as name):
            return f"it uses {name}"
        case ast.FunctionDef("__getattr__") if variable(node, node.name)[0] is None:
            return "the module has a __getattr__"
        case ast.Import() | ast.ImportFrom() if imported(node)[0] == "__main__":
            return "it imports the running program"
        case ast.ImportFrom(""):
            return "its relative import leads out of the service's folder"
        case ast.Import() | ast.ImportFrom() if imported(node)[0] in names.packages:
            scope, _ = key = variable(node, bound_name(node))
            if scope is None:
                is_followed = not node.context.routine.parent
            else:
                is_followed = not scope.is_class and names.sole_import(key)
            return None if is_followed else "it imports into a variable"


def hidden_name(node, names, stars):
    """Says how a name stands for some other global than it seems to, if it does."""
    if not isinstance(node, (ast.Name, ast.Attribute)) or not names.dotted(node) or names.is_method(node):
        return None
    name = syntax.last_word(node)
    if node.context.scope.class_name and syntax.is_private(name):
        return f"it uses a global by the mangled name {name}"
    is_undefined = isinstance(node, ast.Name) and not names.bindings_of(node)
    if is_undefined and any(f"{source}.{name}" in names.packages for source in stars):
        return f"it gets the module {name} from a star import"


def is_only_reloaded(node, names):
    """Whether the module that this looks up is only tested and reloaded, as in the service's own reloader."""
    while getattr(node.parent, "func", None) is node or (
        isinstance(node.parent, (ast.Subscript, ast.Attribute)) and syntax.last_word(node.parent) in ("", "get")
        and names.library_name(node) == "sys.modules"
    ):
        node = node.parent
    match node.parent:
        case ast.Assign([ast.Name(name) as target]) if variable(target, name)[0]:
            inside = (each for each in ast.walk(node.context.routine.node) if hasattr(each, "context"))
            loads = [each for each in inside if isinstance(each, ast.Name) and each.id == name and each is not target]
            return all(is_tested_or_reloaded(each, names) for each in loads)
    return is_tested_or_reloaded(node, names)


def is_tested_or_reloaded(node, names):
    return isinstance(node.parent, (ast.Compare, ast.If, ast.UnaryOp)) or names.is_reloaded(node)
