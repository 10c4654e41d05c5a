"""Sorts out what kind of call a node is. call_flows.py and steps.py both go by that."""
import ast
from enum import Enum, auto

from . import library, syntax
from .library import Behavior


class Kind(Enum):
    OWN_CLASS = auto()       # `type(self)`
    SUPER = auto()
    PARTIAL = auto()
    NAMED_TUPLE = auto()     # makes the class
    RECORD = auto()          # makes an object whose fields are its keyword arguments
    HARMLESS_MAKER = auto()  # gives a library's object that can be set up, such as a logger
    OTHER = auto()


KINDS = {
    "super": Kind.SUPER, "functools.partial": Kind.PARTIAL, "collections.namedtuple": Kind.NAMED_TUPLE,
    **dict.fromkeys(library.RECORDS, Kind.RECORD), **dict.fromkeys(library.HARMLESS_MAKERS, Kind.HARMLESS_MAKER),
}


class Call:
    def __init__(self, node, names, uses):
        callee = node.func
        self.node, self.use = node, uses.values.get(node)
        self.name, self.word = names.library_name(callee), syntax.last_word(callee)  # as "os.path.join" and "join"
        self.kind = Kind.OWN_CLASS if uses.own_class(node) else KINDS.get(self.name, Kind.OTHER)
        self.behavior, self.is_method = names.behavior(callee), names.is_method(callee)

        # The subject is a method's object, or else what's called. That object is also the first operand.
        self.subject = callee.value if self.is_method else callee
        self.operands = [self.subject, *node.args] if self.is_method else node.args

        # Stet works out what such a call runs. A method that the library table has may be the service's own too.
        self.is_followed = self.use is not None and (self.behavior is None or self.is_method)

        # The uses for the functions that it calls or may call, as `map(f, xs)` does, or wraps, as a partial does.
        self.called, self.offered = uses.indirect_calls.get(node, []), uses.offers.get(node, [])
        self.wrapped = uses.values.get(node.args[0]) if self.behavior is Behavior.WRAPPER and node.args else None

        self.ordered_list = names.ordered_list(node)
        self.changes_argument = library.changes_argument(self.name)

        # An instance holds its class, which here is `cls` or one that this module defines.
        bindings = names.bindings_of(callee) if isinstance(callee, ast.Name) else []
        classes = [each for each in bindings if isinstance(each, ast.ClassDef)]
        self.holds_callee = bool(classes or uses.receiver_of(callee))

        # Whether its result is a new object that no other use stands for.
        is_instance = self.word == "__new__" or any(each.context.routine.parent for each in classes)
        self.makes_object = is_instance or is_view(node) or self.kind is Kind.RECORD

    def stores_arguments(self):
        """Whether it's like `cache.set(key, value)` or `map(rows.append, values)`."""
        if self.name in library.CALLS_FIRST_ARGUMENT:
            return any(syntax.last_word(first) in library.STORERS for first in self.node.args[:1])
        return bool(self.name or self.is_method) and not self.behavior and self.word in library.STORERS

    def compared_arguments(self):
        """Those that it looks for among a container's keys or items, or among what was registered."""
        if self.word.startswith(library.SEARCH_PREFIXES):
            return self.node.args + self.node.keywords
        return self.node.args[:1] if self.word in library.KEYED_METHODS else []


def is_view(node):
    """Whether this is the dict of an object's attributes."""
    match node:
        case ast.Attribute(_, "__dict__") | ast.Call(ast.Name("vars"), [_]):
            return True
    return False
