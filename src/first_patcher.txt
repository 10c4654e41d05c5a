"""Gives running functions their new bodies, as `reload-or-restart --patch` advises.

Copy this file into your service. Once the new files are in place, and before any reloads, call

    patcher.patch("db:member", "sessions:Session.is_live")

The command knows this file by its code, so change nothing but its name and its comments.
"""
import gc
import importlib
import inspect
import os
import sys
from types import CodeType, FunctionType

__all__ = ["PatchError", "patch"]


class PatchError(Exception):
    """Says why nothing was patched."""


def patch(*names):
    """Patches all of these functions, or raises PatchError and patches none. It skips a module that isn't loaded."""
    functions, compiled, changes = live_functions(), {}, []
    for name in names:
        try:
            changes += plan(name, functions, compiled)
        except (PatchError, OSError, SyntaxError, ValueError) as error:
            raise PatchError(f"{name}: {error}") from None

    importlib.invalidate_caches()  # A new body may import a new module.
    for function, code in changes:
        function.__code__ = code


def live_functions():
    """Lists every function by the name in its code, which no decorator copies to a wrapper."""
    gc.unfreeze()  # The collector doesn't list frozen objects.
    gc.collect()  # What a reload left behind, and nothing uses, needn't fit its new body.
    functions = {}
    for each in gc.get_objects():
        if type(each) is FunctionType:
            functions.setdefault(each.__code__.co_qualname, []).append(each)
    return functions


def plan(name, functions, compiled):
    """Pairs each live copy of a function with its new code. `compiled` has the files that were already read."""
    module_name, _, function_name = name.partition(":")
    if not module_name or not all(part.isidentifier() for part in function_name.split(".")):
        raise PatchError("it isn't written as module:function or module:Class.method")
    module = sys.modules.get(module_name)
    if module is None:
        return []

    path = file_of(vars(module))
    if path is None:
        raise PatchError("its module has no file")
    if path not in compiled:
        with open(path, "rb") as file:
            compiled[path] = list(code_in(compile(file.read(), module.__file__, "exec", dont_inherit=True)))
    found = [code for code in compiled[path] if code.co_qualname == function_name]
    if len(found) != 1 or not found[0].co_flags & inspect.CO_NEWLOCALS:
        raise PatchError(f"{path} doesn't define it just once, as a function")

    # Going by the file also finds the copies in a main program that was imported by its own name.
    copies = [each for each in functions.get(function_name, []) if file_of(each.__globals__) == path]
    if not copies:
        raise PatchError("the running service has no such function")
    return [(each, fitted(found[0], each.__code__)) for each in copies]


def file_of(namespace):
    path = namespace.get("__file__")
    return os.path.realpath(path) if path else None


def code_in(code):
    for constant in code.co_consts:
        if isinstance(constant, CodeType):
            yield constant
            yield from code_in(constant)


def fitted(new, old):
    """Returns the new code, if it can take the place of the old."""
    kinds = inspect.CO_GENERATOR | inspect.CO_COROUTINE | inspect.CO_ASYNC_GENERATOR
    if parameters(new) != parameters(old):
        raise PatchError("a running copy has other parameters")
    if new.co_flags & kinds != old.co_flags & kinds:
        raise PatchError("it starts or stops being a generator or async")
    if new.co_freevars != old.co_freevars:
        raise PatchError("it starts or stops using super() or __class__")
    return new.replace(co_flags=new.co_flags | (old.co_flags & inspect.CO_ITERABLE_COROUTINE))  # from @types.coroutine


def parameters(code):
    return inspect.getargs(code), code.co_posonlyargcount, code.co_kwonlyargcount
