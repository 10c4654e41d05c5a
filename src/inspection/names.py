"""Where a module's names are bound, and what its dotted names spell."""
import ast
import builtins
from collections import defaultdict
from functools import cache

from stet import Dotted

from . import library, syntax
from .library import Behavior


def bound_name(node):
    """The name that this node binds or deletes, if any."""
    match node:
        case ast.Name(name, ast.Store() | ast.Del()):
            return name
        case ast.FunctionDef(name) | ast.AsyncFunctionDef(name) | ast.ClassDef(name):
            return name
        case ast.ExceptHandler(name=name) | ast.MatchAs(name=name) | ast.MatchStar(name) | ast.MatchMapping(rest=name):
            return name
        case ast.Import([alias]) | ast.ImportFrom(names=[alias]):
            return alias.asname or alias.name.partition(".")[0]


def imported(node):
    """What an import binds its name to, as a module and the attributes that follow it."""
    match node:
        case ast.Import([alias]):
            return alias.name if alias.asname else alias.name.partition(".")[0], ()
        case ast.ImportFrom(module, [alias]):
            return module, (alias.name,)


def variable(node, name):
    """Identifies a variable by its scope and name. A global's scope is None."""
    scope = node.context.scope.owner_of(name)
    is_read = isinstance(node, ast.Name) and isinstance(node.ctx, ast.Load)
    if scope and is_read and (node.lineno, node.col_offset) < scope.bound_at.get(name, (0, 0)):
        return None, name  # In a class, `rates = rates` reads the global.
    return scope, name


def may_register(method):
    """Whether this is like the `app.get` of `app.get(path, handler)`, which is no lookup."""
    match method.parent:
        case ast.Call(ast.Attribute(_, "get") as callee, arguments, keywords) if callee is method:
            return bool(arguments or keywords) and syntax.is_thrown_away(method.parent)
    return False


class Names:
    def __init__(self, outline, packages):
        self.module = outline.module.name
        self.packages = packages  # the service's modules, and the packages above them
        self.dotted, self.full_name = cache(self.find_dotted), cache(self.find_full_name)
        self.bindings = defaultdict(list)
        for node in outline.nodes:
            if name := bound_name(node):
                self.bindings[variable(node, name)].append(node)

    def bindings_of(self, name_node):
        return self.bindings.get(variable(name_node, name_node.id), [])

    def sole_import(self, key):
        targets = {imported(node) for node in self.bindings.get(key, [])}
        return targets.pop() if len(targets) == 1 else None

    def find_dotted(self, node):
        """Spells a global and its attributes, or a name that a function imported for itself. Otherwise None."""
        root, attributes = syntax.split_dotted(node)
        if not isinstance(root, ast.Name):
            return None
        key = variable(root, root.id)
        if key[0] is None:
            return Dotted(self.module, [root.id, *attributes])
        if target := self.sole_import(key):
            return Dotted(target[0], [*target[1], *attributes])

    def find_full_name(self, node):
        """The name from the top, as "os.path.join" or "len", if it begins with an import or a builtin."""
        root, attributes = syntax.split_dotted(node)
        if not isinstance(root, ast.Name):
            return None
        key = variable(root, root.id)
        if target := self.sole_import(key):
            return ".".join([target[0], *target[1], *attributes]).removeprefix("builtins.")
        if key[0] is None and key not in self.bindings and hasattr(builtins, root.id) and root.id != "__name__":
            return ".".join([root.id, *attributes])

    def library_name(self, node):
        name = self.full_name(node)
        return name if name and name.partition(".")[0] not in self.packages else None

    def is_method(self, callee):
        """Whether this is an attribute of an object, as far as one module can tell."""
        return (
            isinstance(callee, ast.Attribute)
            and not self.library_name(callee)
            and self.full_name(callee.value) not in self.packages
        )

    def behavior(self, callee):
        """What a call of this does, if it's a function or a method that the library table has."""
        if isinstance(callee, ast.Call):
            is_decorator = self.behavior(callee.func) is Behavior.DECORATOR
            return Behavior.DECORATOR if is_decorator else None
        if self.is_method(callee):
            return None if may_register(callee) else library.METHODS.get(callee.attr)
        return library.behavior_of(self.library_name(callee))

    def decorator_names(self, definition):
        """Each decorator's name in its library, or None for one that's the service's own."""
        callees = [each.func if isinstance(each, ast.Call) else each for each in definition.decorator_list]
        accessors = [each for each in callees if self.is_method(each) and self.behavior(each) is Behavior.DECORATOR]
        return [self.library_name(each) for each in callees if each not in accessors]

    def is_enum(self, node):
        """Whether this defines an enum, as far as one module can tell."""
        bases = getattr(node, "bases", [])
        own = [each for base in bases if isinstance(base, ast.Name) for each in self.bindings_of(base)]
        return any((self.library_name(base) or "").startswith("enum.") for base in bases) or any(
            self.is_enum(base) for base in own if base.lineno < node.lineno
        )

    def wrapper_name(self, wrapper):
        """The name of the `f` in `f` or `f(options)`. It's in full if it's a library's, or else its last word."""
        callee = wrapper.func if isinstance(wrapper, ast.Call) else wrapper
        return self.library_name(callee) or syntax.last_word(callee)

    def cached_function(self, call):
        """The `f` of `cache(f)` or `lru_cache(9)(f)`. It's None for any other call, and for a decorator."""
        is_cache = self.wrapper_name(call.func).rpartition(".")[2] in library.CACHE_MAKERS
        is_applied = getattr(call.parent, "func", None) is not call and not getattr(call, "is_decorator", False)
        if is_cache and is_applied and call.args and not isinstance(call.args[0], ast.Constant):
            return call.args[0]

    def ordered_list(self, node):
        """The `a` of a call such as `a.sort()` or `bisect.insort(a, b)`. It's None for any other node."""
        match node:
            case ast.Call(callee, [first, *_]) if self.library_name(callee) in library.ORDERERS:
                return first
            case ast.Call(ast.Attribute(holder, name) as callee, []) if name in library.ORDERING_METHODS:
                return holder if self.is_method(callee) else None

    def is_reloaded(self, node):
        return isinstance(node.parent, ast.Call) and self.library_name(node.parent.func) == "importlib.reload"

    def is_building(self, node):
        """Whether this names a container that its own module is still filling in, as it loads."""
        if not isinstance(node, ast.Name) or node.context.routine.parent or node.context.is_repeated:
            return False
        parent = node.parent
        while isinstance(parent, ast.Subscript) and isinstance(parent.ctx, ast.Load):
            parent = parent.parent
        is_changed = isinstance(parent, ast.Subscript) or (
            isinstance(parent, ast.Attribute) and library.METHODS.get(parent.attr) is Behavior.MUTATOR
        )
        bindings = self.bindings_of(node)
        return (
            is_changed and syntax.root_of(parent) is node and variable(node, node.id)[0] is None
            and bool(bindings) and all(self.is_container(getattr(each.parent, "value", None)) for each in bindings)
        )

    def is_container(self, node):
        if isinstance(node, ast.Call):
            return library.behavior_of(self.library_name(node.func)) is Behavior.COLLECTION
        return isinstance(node, (ast.List, ast.Set, ast.Dict, *syntax.COMPREHENSIONS))
