"""Says whether two versions of a module differ only in function bodies and constants that a patch can replace."""
import ast
import inspect
from collections import Counter, defaultdict
from itertools import zip_longest
from types import CodeType, NoneType

from stet import Difference, Edit

from . import syntax
from .names import bound_name

DEFINITIONS = (*syntax.FUNCTIONS, ast.ClassDef)
NUMBERS = (int, float, complex)

# Imports go by these, so their values aren't only where the source reads them.
IMPORT_SETTINGS = {"__all__", "__builtins__", "__file__", "__loader__", "__name__", "__package__", "__path__", "__spec__"}

# A running function's callers, and its closure, rely on each of these staying as it is.
TRAITS = {
    "being async": lambda code: code.co_flags & (inspect.CO_COROUTINE | inspect.CO_ASYNC_GENERATOR),
    "being a generator": lambda code: code.co_flags & (inspect.CO_GENERATOR | inspect.CO_ASYNC_GENERATOR),
    "using super() or __class__": lambda code: "__class__" in code.co_freevars,
}


class RuledOut(Exception):
    """Has the line of a difference that no patch can make, and what that is."""


def compare(running, proposed, with_constants):
    before, after = ast.parse(running).body, ast.parse(proposed).body
    constants = find_constants(before, after) if with_constants else {}
    versions = Versions(compiled(running), compiled(proposed), constants)
    try:
        return Difference.patchable(list(versions.edited_in(before, after)))
    except RuledOut as difference:
        return Difference.other(*difference.args)


def compiled(source):
    """The code of each function and class, by its qualified name."""
    found, pending = defaultdict(list), [compile(source, "<source>", "exec", dont_inherit=True)]
    while pending:
        code = pending.pop()
        found[code.co_qualname].append(code)
        pending += [each for each in code.co_consts if isinstance(each, CodeType)]
    return found


def find_constants(before, after):
    """The assignments of the names that are constants in both versions, each with its name."""
    old, new = constants_in(before), constants_in(after)
    return {version[name]: name for name in old.keys() & new.keys() for version in (old, new)}


def constants_in(body):
    bindings = count_bindings([each for each in body if not isinstance(each, ast.AnnAssign) or each.value])
    found = {}
    for statement in body:
        match statement:
            case ast.Assign([ast.Name(name)], value) | ast.AnnAssign(ast.Name(name), value=value):
                if bindings[name] == 1 and is_literal(value) and name not in IMPORT_SETTINGS:
                    found[name] = statement
    return found


def is_literal(node):
    match node:
        case ast.UnaryOp(ast.UAdd() | ast.USub(), ast.Constant(value)):
            return type(value) in NUMBERS
    return isinstance(node, ast.Constant) and type(node.value) in (*NUMBERS, str, bool, NoneType)


class Versions:
    def __init__(self, old_code, new_code, constants):
        self.old_code, self.new_code, self.constants = old_code, new_code, constants

    def edited_in(self, before, after, prefix=""):
        """Yields the edits to a module's or a class's body. `prefix` is the class's name and a dot."""
        old_keys, new_keys = list(map(self.key_of, before)), list(map(self.key_of, after))
        bindings = count_bindings(before)
        for old, new, old_key, new_key in zip_longest(before, after, old_keys, new_keys):
            if old_key != new_key:
                raise mismatch(old, new, is_kept=old_key in new_keys, was_there=new_key in old_keys)
            if old in self.constants and not is_same(old, new):
                yield Edit(self.constants[old], old.lineno, is_constant=True)
            if not isinstance(old, DEFINITIONS) or is_same(old, new):
                continue

            name, is_class = prefix + old.name, isinstance(old, ast.ClassDef)
            for (part, was), (_, now) in zip(header(old), header(new)):
                if not is_same(was, now):
                    raise RuledOut(first_line(was, now, old.lineno), f"the edit changes the {part} of {name}")
            if bindings[old.name] > 1:
                raise RuledOut(old.lineno, f"{name} is edited, and is defined more than once")
            if is_class and prefix:
                raise RuledOut(first_line(old, new), f"the edit changes the nested class {name}")
            if is_class:
                yield from self.edited_in(old.body, new.body, f"{name}.")
            else:
                self.check_traits(name, old.lineno)
                yield Edit(name, old.lineno, is_constant=False)

    def key_of(self, statement):
        """Identifies a statement in both versions."""
        if statement in self.constants:
            return self.constants[statement], syntax.digest([getattr(statement, "annotation", None)])
        return title(statement) if isinstance(statement, DEFINITIONS) else syntax.digest([statement])

    def check_traits(self, name, line):
        old, new = self.old_code[name], self.new_code[name]
        if len(old) != 1 or len(new) != 1:
            raise RuledOut(line, f"{name} is edited, and isn't defined exactly once")
        for trait, has in TRAITS.items():
            if bool(has(old[0])) != bool(has(new[0])):
                raise RuledOut(line, f"{name} {'starts' if has(new[0]) else 'stops'} {trait}")


def title(statement):
    match statement:
        case ast.FunctionDef(name) | ast.AsyncFunctionDef(name):
            return f"the function {name}"
        case ast.ClassDef(name):
            return f"the class {name}"
        case ast.Assign([ast.Name(name), *_]) | ast.AnnAssign(ast.Name(name)):
            return f"the assignment to {name}"
        case ast.Import() | ast.ImportFrom():
            return "an import"
        case ast.Expr(ast.Constant(str())):
            return "a docstring"
    has_function = any(isinstance(node, syntax.FUNCTIONS) for node in ast.walk(statement))
    return "a block that defines a function conditionally" if has_function else "a statement outside any function"


def mismatch(old, new, is_kept, was_there):
    """Explains why these two stand in the same place. Either is None if its block has ended."""
    if not old or (new and is_kept and not was_there):
        return RuledOut(new.lineno, f"the proposed code adds {title(new)}")
    if not new or was_there:
        return RuledOut(old.lineno, f"the edit {'moves' if new and is_kept else 'removes'} {title(old)}")
    return RuledOut(first_line(old, new), f"the edit changes {title(old)}")


def count_bindings(block):
    nodes = syntax.walk_outside(block, lambda node: isinstance(node, (*DEFINITIONS, ast.Lambda, ast.comprehension)))
    return Counter(
        bound_name(ast.Import([node]) if isinstance(node, ast.alias) else node)
        for node in nodes if not isinstance(node, (ast.Import, ast.ImportFrom))
    )


def header(definition):
    """Yields each part of a function or a class that only takes effect as it's defined."""
    yield "decorators", definition.decorator_list
    yield "type parameters", getattr(definition, "type_params", [])
    if isinstance(definition, ast.ClassDef):
        yield "bases", definition.bases + definition.keywords
    else:
        args = definition.args
        groups = [args.posonlyargs, args.args, [args.vararg], args.kwonlyargs, [args.kwarg]]
        groups = [[each for each in group if each] for group in groups]
        yield "parameters", [[ast.copy_location(ast.arg(each.arg), each) for each in group] for group in groups]
        yield "defaults", [args.defaults, args.kw_defaults]
        yield "annotations", [each.annotation for group in groups for each in group] + [definition.returns]
    yield "docstring", [] if ast.get_docstring(definition) is None else definition.body[:1]


def is_same(old, new):
    return syntax.digest([old]) == syntax.digest([new])


def first_line(old, new, line=None):
    """The first line at which the running one of two trees differs. `line` is that of what's around it."""
    lines, pending = [], [(old, new, line)]
    while pending:
        old, new, line = pending.pop()
        line = getattr(old, "lineno", line)
        if isinstance(old, ast.AST) and type(old) is type(new):
            pending += [(getattr(old, field, None), getattr(new, field, None), line) for field in old._fields]
        elif isinstance(old, list) and isinstance(new, list):
            pending += [(*pair, line) for pair in zip_longest(old, new)]
        elif type(old) is not type(new) or old != new:
            lines.append(line)
    return min(lines)
