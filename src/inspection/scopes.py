"""Says which scope a name belongs to. For functions and classes, symtable decides."""
import ast
from functools import cache

from . import syntax


class Scope:
    """A function's or a class's scope has a symbol table. A lambda's or a comprehension's lists its names."""

    def __init__(self, parent, table=None, names=(), class_name=None):
        self.parent, self.table, self.names = parent, table, set(names)
        self.is_class = class_name is not None
        self.class_name = class_name or (parent and parent.class_name)
        self.children = None
        self.owner_of = cache(self.find_owner)
        self.bound_at = {}  # in a class, where each of its own names is first assigned

    def find_owner(self, name):
        """Returns the scope that has this variable, or None if it's a global."""
        scope = self
        while scope.parent:
            if name in scope.names:
                return scope
            symbol = scope.symbol(name) if scope is self or not scope.is_class else None
            if symbol and symbol.is_declared_global():
                return None
            if symbol and symbol.is_local():
                return scope
            scope = scope.parent
        return None

    def symbol(self, name):
        if self.class_name and syntax.is_private(name):
            name = f"_{self.class_name.lstrip('_')}{name}"
        try:
            return self.table and self.table.lookup(name)
        except KeyError:
            return None

    def enter(self, node):
        """Returns the scope of a `def` or a `class` that's written in this one."""
        outer = self
        while not outer.table:
            outer = outer.parent
        if outer.children is None:
            outer.children = {(table.get_name(), table.get_lineno()): table for table in tables_below(outer.table)}
        class_name = node.name if isinstance(node, ast.ClassDef) else None
        return Scope(self, outer.children[node.name, node.lineno], class_name=class_name)


def tables_below(table):
    for child in table.get_children():
        yield child
        yield from tables_below(child)


def private_variables(loop, module):
    """The globals that only a top-level loop mentions. They're as short-lived as a function's locals."""
    inside = list(syntax.walk_outside([loop], syntax.is_function))
    assigned = {node.id for node in inside if isinstance(node, ast.Name) and isinstance(node.ctx, ast.Store)}
    assigned.update(node.name for node in inside if isinstance(node, syntax.FUNCTIONS))
    assigned.update(node.name for node in ast.walk(loop) if isinstance(node, ast.MatchAs) and node.name)
    others = list(syntax.walk_outside(module.tree.body, lambda node: node is loop or syntax.is_function(node)))
    outside = {node.id for node in others if isinstance(node, ast.Name)}
    outside.update(node.name for node in others if isinstance(node, syntax.FUNCTIONS))
    for table in tables_below(module.table):
        if not loop.lineno <= table.get_lineno() <= loop.end_lineno:
            outside.update(symbol.get_name() for symbol in table.get_symbols() if symbol.is_global())
    return assigned - outside
