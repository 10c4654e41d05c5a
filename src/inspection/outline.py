"""Splits a module into routines, and notes on each node that runs where it stands.

The later passes loop over `Outline.nodes`, where children come first, and read each node's
`context` and `parent`.
"""
import ast
from dataclasses import dataclass, replace

from stet import RoutineKind

from . import loops, scopes, syntax
from .scopes import Scope

CONSTRUCTORS = {"__init__", "__new__", "__post_init__"}
PROPERTY_DECORATORS = {"property", "cached_property", "setter", "getter", "deleter"}

# The parser makes just one of each of these, so they can't be given a context.
SHARED_NODES = (ast.expr_context, ast.operator, ast.boolop, ast.unaryop, ast.cmpop)


@dataclass(eq=False)
class Routine:
    index: int
    node: ast.AST
    kind: RoutineKind
    parent: "Routine | None" = None
    class_name: str | None = None
    never_returns: bool = False
    may_go_on: bool = False
    has_yield: bool = False


@dataclass(frozen=True)
class Context:
    scope: Scope
    routine: Routine
    statement: ast.stmt  # the top-level statement
    top_class: str | None = None
    is_repeated: bool = False  # inside the routine's endless loop
    is_hint: bool = False  # inside an annotation that's evaluated, but that nothing reads afterwards


class Defined(ast.expr):
    """Stands for the function or class that a statement has just made, before any decorator gets it."""
    _fields = ()


class Outline:
    def __init__(self, module, first_routine, reads_annotations):
        self.module, self.first_routine, self.reads_annotations = module, first_routine, reads_annotations
        self.nodes, self.routines = [], []
        scope = Scope(None, module.table)
        for statement in module.tree.body:
            routine = self.add_routine(statement, RoutineKind.statement)
            self.visit(statement, None, Context(scope, routine, statement))

    def add_routine(self, node, kind, parent=None, class_name=None):
        self.routines.append(Routine(self.first_routine + len(self.routines), node, kind, parent, class_name))
        return self.routines[-1]

    def visit(self, node, parent, context):
        if isinstance(node, list):
            for each in node:
                self.visit(each, parent, context)
        elif node is not None and not isinstance(node, SHARED_NODES):
            node.parent, node.context = parent, context
            context.routine.never_returns |= loops.keeps_running(node)
            context.routine.may_go_on |= loops.may_go_on(node)
            context.routine.has_yield |= isinstance(node, (ast.Yield, ast.YieldFrom))
            for children, inner in self.parts(node, context):
                self.visit(children, node, inner)
            self.nodes.append(node)

    def parts(self, node, context):
        """Returns the children that Python evaluates, each with its context."""
        if syntax.is_function(node):
            return self.function_parts(node, context)
        if isinstance(node, ast.ClassDef):
            is_top_level = context.scope.owner_of(node.name) is None and context.routine.parent is None
            inner = replace(context, scope=context.scope.enter(node))
            inner.scope.bound_at = first_assignments(node)
            if is_top_level:
                inner = replace(inner, top_class=node.name)
            return [(node.bases + node.keywords, context), (node.body, inner), (decorate(node), context)]
        if isinstance(node, syntax.COMPREHENSIONS):
            targets = [name for loop in node.generators for name in ast.walk(loop.target) if isinstance(name, ast.Name)]
            inner = replace(context, scope=Scope(context.scope, names=[name.id for name in targets]))
            return [(list(ast.iter_child_nodes(node)), inner)]
        if isinstance(node, ast.comprehension) and node is node.parent.generators[0]:
            return [(node.iter, node.parent.context), ([node.target, *node.ifs], context)]
        if isinstance(node, ast.AnnAssign) and not context.scope.is_class:
            hints = [] if context.routine.parent else self.hint_parts(node.annotation, context)
            return [([node.target, node.value] if node.value else [], context), *hints]
        if loops.is_endless(node):
            scope = context.scope
            if scope.parent is None:
                scope = Scope(scope, names=scopes.private_variables(node, self.module))
            context = replace(context, scope=scope, is_repeated=True)
        return [(list(ast.iter_child_nodes(node)), context)]

    def function_parts(self, node, context):
        node.routine = self.add_routine(node, routine_kind(node, context), context.routine, context.top_class)
        header, hints = node.args.defaults + node.args.kw_defaults, []
        if isinstance(node, ast.Lambda):
            scope = Scope(context.scope, names=[each.arg for each in parameters(node)] + assigned_inline(node))
        else:
            scope = context.scope.enter(node)
            header.append(decorate(node))
            annotations = [each.annotation for each in parameters(node)] + [node.returns]
            if node.decorator_list or self.reads_annotations:  # A decorator may act on them too.
                header += annotations
            else:
                hints = self.hint_parts(annotations, context)
        node.inner = replace(context, scope=scope, routine=node.routine, is_repeated=False, is_hint=False)
        return [(header, context), *hints, (node.body, node.inner)]

    def hint_parts(self, annotations, context):
        return [] if self.module.postpones_annotations else [(annotations, replace(context, is_hint=True))]


def first_assignments(class_):
    """Where each of a class's names first gets a value. One that's only annotated never does."""
    annotated = [name for each in class_.body if isinstance(each, ast.AnnAssign) for name in assigned_by(each.target)]
    return dict.fromkeys(annotated, (class_.end_lineno, class_.end_col_offset)) | {
        name: (statement.end_lineno, statement.end_col_offset)
        for statement in reversed(class_.body) for name in assigned_by(statement)
    }


def assigned_by(node):
    match node:
        case ast.Name(name) | ast.FunctionDef(name) | ast.AsyncFunctionDef(name) | ast.ClassDef(name):
            return [name]
        case ast.Assign(targets) | ast.Tuple(targets) | ast.List(targets):
            return [name for target in targets for name in assigned_by(target)]
        case ast.AnnAssign(target, value=ast.expr()):
            return assigned_by(target)
    return []


def routine_kind(node, context):
    if isinstance(node, ast.Lambda) or context.routine.parent:
        return RoutineKind.closure
    if not context.scope.is_class:
        return RoutineKind.closure if context.scope.owner_of(node.name) else RoutineKind.function
    if node.name in CONSTRUCTORS:
        return RoutineKind.constructor
    is_property = any(syntax.last_word(decorator) in PROPERTY_DECORATORS for decorator in node.decorator_list)
    return RoutineKind.implicit if is_property or syntax.is_special(node.name) else RoutineKind.method


def decorate(node):
    """Sets `node.value` to the calls that the decorators stand for, so that they're read like any others."""
    node.value = ast.copy_location(Defined(), node)
    node.value.definition = node
    for decorator in reversed(node.decorator_list):
        node.value = ast.copy_location(ast.Call(decorator, [node.value], []), decorator)
        node.value.is_decorator = True
    return node.value


def parameters(function):
    args = function.args
    return [each for each in (*args.posonlyargs, *args.args, args.vararg, *args.kwonlyargs, args.kwarg) if each]


def assigned_inline(function):
    return [node.target.id for node in ast.walk(function.body) if isinstance(node, ast.NamedExpr)]
