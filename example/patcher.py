"""Gives running functions their new bodies, and constants their new values, as `reload-or-restart --patch` advises.

Copy this file into your service. Once the new files are in place, and before any reloads, call

    patcher.patch("db:member", "sessions:Session.is_live", "sessions:TIMEOUT")

The command knows this file by its code, so change nothing but its name and its comments.
"""
import ast
import dis
import gc
import importlib
import inspect
import os
import sys
from collections import Counter
from functools import cached_property, partial
from types import CodeType, FunctionType, ModuleType, NoneType

__all__ = ["PatchError", "patch"]

NUMBERS = (int, float, complex)
LITERALS = (*NUMBERS, str, bool, NoneType)
BINDINGS = ("STORE_NAME", "STORE_GLOBAL", "DELETE_NAME", "DELETE_GLOBAL")


class PatchError(Exception):
    """Says why nothing was patched."""


def patch(*names):
    """Patches all of these names, or raises PatchError and patches none. It skips a module that isn't loaded."""
    live, files, changes = Live(), {}, []
    for name in names:
        try:
            changes += plan(name, live, files)
        except (PatchError, OSError, SyntaxError, ValueError) as error:
            raise PatchError(f"{name}: {error}") from None

    importlib.invalidate_caches()  # A new body may import a new module.
    for change in changes:
        change()


class Live:
    """Lists every module's globals, and every function by the name in its code, which no decorator copies."""

    def __init__(self):
        gc.unfreeze()  # The collector doesn't list frozen objects.
        gc.collect()  # What a reload left behind, and nothing uses, needn't fit its new body.
        self.functions, self.namespaces = {}, {}
        for each in gc.get_objects():
            if type(each) is FunctionType:
                self.functions.setdefault(each.__code__.co_qualname, []).append(each)
                namespace = each.__globals__
            elif issubclass(type(each), ModuleType):
                namespace = object.__getattribute__(each, "__dict__")  # `vars` would load a lazy module.
            else:
                continue
            self.namespaces[id(namespace)] = namespace


class File:
    """A module's source as it's now in place. It's compiled, and never run."""

    def __init__(self, path):
        with open(path, "rb") as file:
            self.source = file.read()
        self.code = compile(self.source, path, "exec", dont_inherit=True)
        self.definitions = list(code_in(self.code))

    @cached_property
    def constants(self):
        """The value of each name that the top level binds just once, unconditionally, to a literal."""
        top = [self.code, *(code for code in self.definitions if code.co_qualname.startswith("<"))]  # comprehensions
        counts = Counter(each.argval for code in top for each in dis.get_instructions(code) if each.opname in BINDINGS)
        found = {}
        for statement in ast.parse(self.source).body:
            match statement:
                case ast.Assign([ast.Name(name)], value) | ast.AnnAssign(ast.Name(name), value=value):
                    if counts[name] == 1 and is_literal(value):
                        found[name] = ast.literal_eval(value)
        return found


def plan(name, live, files):
    """Lists the changes that patch each live copy of a name. `files` has those that were already read."""
    module_name, _, member = name.partition(":")
    if not module_name or not all(part.isidentifier() for part in member.split(".")):
        raise PatchError("it isn't written as module:function, module:Class.method or module:CONSTANT")
    module = sys.modules.get(module_name)
    if module is None:
        return []

    # Going by the file also finds the copies in a main program that was imported by its own name.
    path = file_of(vars(module))
    if path is None:
        raise PatchError("its module has no file")
    if path not in files:
        files[path] = File(module.__file__)

    found = [code for code in files[path].definitions if code.co_qualname == member]
    if len(found) == 1 and found[0].co_flags & inspect.CO_NEWLOCALS:
        return plan_function(member, found[0], path, live)
    if member in files[path].constants:
        return plan_constant(member, files[path].constants[member], path, live)
    raise PatchError(f"{path} doesn't define it just once, as a function or a constant")


def plan_function(name, code, path, live):
    copies = [each for each in live.functions.get(name, []) if file_of(each.__globals__) == path]
    if not copies:
        raise PatchError("the running service has no such function")
    return [partial(setattr, each, "__code__", fitted(code, each.__code__)) for each in copies]


def plan_constant(name, value, path, live):
    copies = [each for each in live.namespaces.values() if name in each and file_of(each) == path]
    if not copies:
        raise PatchError("the running service has no such constant")
    if any(type(each[name]) not in LITERALS for each in copies):
        raise PatchError("the running service keeps something else in it")
    return [partial(each.update, {name: value}) for each in copies]


def is_literal(node):
    match node:
        case ast.UnaryOp(ast.UAdd() | ast.USub(), ast.Constant(value)):
            return type(value) in NUMBERS
    return isinstance(node, ast.Constant) and type(node.value) in LITERALS


def file_of(namespace):
    path = namespace.get("__file__")
    return os.path.realpath(path) if path else None


def code_in(code):
    for constant in code.co_consts:
        if isinstance(constant, CodeType):
            yield constant
            yield from code_in(constant)


def fitted(new, old):
    """Returns the new code, if it can take the place of the old."""
    kinds = inspect.CO_GENERATOR | inspect.CO_COROUTINE | inspect.CO_ASYNC_GENERATOR
    if parameters(new) != parameters(old):
        raise PatchError("a running copy has other parameters")
    if new.co_flags & kinds != old.co_flags & kinds:
        raise PatchError("it starts or stops being a generator or async")
    if new.co_freevars != old.co_freevars:
        raise PatchError("it starts or stops using super() or __class__")
    return new.replace(co_flags=new.co_flags | (old.co_flags & inspect.CO_ITERABLE_COROUTINE))  # from @types.coroutine


def parameters(code):
    return inspect.getargs(code), code.co_posonlyargcount, code.co_kwonlyargcount
