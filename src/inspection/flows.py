"""Follows each use's value through local variables and containers, to where it leaves its routine.

After a branch or a loop, a container that was changed there is also computed from its test. So is anything else
that's assigned in several places.
"""
import ast
from itertools import groupby

from stet import Action, Condition, Flow, RoutineKind, Sink, Target

from . import branches, choices, operators, syntax
from .call_flows import follow_call
from .calls import is_view
from .definitions import is_alias
from .names import bound_name, variable
from .origins import (
    ATTRIBUTE, CLOSENESS, COMPUTED, Container, FromUse, at, computed, only, part, positions, uncomputed, uses_in,
)
from .outline import Defined
from .statement import RAISED, Statement
from .variables import Variables

RAISERS = (ast.Raise, ast.Assert)


def trace_statements(outline, names, uses):
    """Yields each top-level statement with its variables, once their values have been followed."""
    routines = {node.context.scope: node.context.routine for node in outline.nodes}
    for _, nodes in groupby(outline.nodes, lambda node: node.context.statement):
        statement = Statement(list(nodes), names, uses, routines)
        variables = Variables(statement, routines)
        Tracer(statement, variables).run()
        yield statement, variables


def find_flows(statement):
    for (kind, *details), origins in sorted(statement.sent.items(), key=lambda entry: entry[0]):
        sink = getattr(Sink, kind)(*details) if details else getattr(Sink, kind)
        for use, closeness in sorted(uses_in(origins)):
            yield Flow(use, sink, CLOSENESS[closeness])


def find_conditions(statement):
    for node in statement.nodes:
        if isinstance(node, ast.If):
            inside = syntax.walk_outside([node], lambda each: isinstance(each, (ast.expr, *syntax.FUNCTIONS)))
            has_exit = any(isinstance(each, (ast.Return, ast.Break, ast.Continue)) for each in inside)
            routine = node.context.routine
            inputs = sorted(positions(statement.of(node.test)))
            last = routine.node if has_exit else node
            yield Condition(routine.index, node.lineno, last.end_lineno, syntax.digest([node.test]), inputs)


class Tracer:
    """Evaluates a statement's nodes, with origins in place of values."""

    def __init__(self, statement, variables):
        self.statement, self.variables = statement, variables
        self.nodes, self.names, self.uses, self.of = statement.nodes, statement.names, statement.uses, statement.of

    def run(self):
        for function in filter(syntax.is_function, self.nodes):
            self.variables.enter(function)
        cached = self.uses.cached_calls
        self.statement.store({FromUse(cached[node]) for node in self.nodes if node in cached})
        self.settle()
        self.variables.keep_carried()
        self.variables.keep_suspended()
        for node in self.nodes:
            self.call_operators(node)
        for node in filter(self.uses.caught.__contains__, self.nodes):
            self.note_tried(node)

    def settle(self):
        """Goes over the nodes until no variable, container or test gains an origin."""
        uses, known = self.uses, -1
        while known < (size := self.size()):
            known = size
            for node in self.nodes:
                value = self.evaluate(node) or set()
                if node in uses.implied:
                    value = value | {FromUse(uses.implied[node], COMPUTED)}
                if node in uses.methods:
                    value = value | at("use", uses.methods[node][1])
                self.statement.values[node] = value

    def size(self):
        tables = self.variables.given, self.variables.defaults, self.statement.tests
        held = sum(len(container.contents) for container in self.statement.containers.values())
        return held + sum(len(origins) for table in tables for origins in table.values())

    def evaluate(self, node):
        """Returns an expression's origins. For a statement, it records what goes where."""
        statement = self.statement
        match node:
            case ast.Name(name) if self.names.dotted(node) and (key := variable(node, name))[0]:
                self.variables.share_import(node, key)
                return statement.own_use(node)
            case ast.Name() | ast.Attribute() if self.names.dotted(node):
                return statement.own_use(node)
            case ast.Constant():
                return statement.own_use(node)
            case ast.Name(name):
                return self.variables.read(node, variable(node, name))
            case ast.Attribute(value, "__class__") if self.uses.own_class(node):
                return part(self.of(value), ATTRIBUTE) | statement.own_use(node) | self.of(value)
            case ast.Attribute(value, name):
                method = statement.own_use(node)  # A bound method holds its object.
                if method:
                    statement.sent["called", self.uses.values[node]] |= computed(self.of(value))
                whole = self.of(value) if method or name == "__call__" else set()
                field = statement.new_object(node) if is_view(node) else at("field", name)
                return field | part(self.of(value), ATTRIBUTE) | method | whole
            case ast.Subscript(value, ast.Slice() as bounds):
                return statement.container(node, part(self.of(value)) | computed(self.of(bounds)))
            case ast.Subscript(value, index):
                if not node.context.is_hint:
                    statement.compared |= self.of(index)
                return part(self.of(value)) | computed(self.of(index)) | statement.piece(node, value)
            case ast.Starred(value) | ast.keyword(None, value):
                return part(self.of(value))
            case ast.List(items) | ast.Tuple(items) | ast.Set(items):
                return statement.container(node, self.of(*items))
            case ast.Dict(keys, values):
                items = [self.of(key, value) if key else part(self.of(value)) for key, value in zip(keys, values)]
                return statement.container(node, set().union(*items))
            case ast.ListComp(item, loops) | ast.SetComp(item, loops) | ast.GeneratorExp(item, loops):
                return statement.container(node, self.of(item, *loops))
            case ast.DictComp(key, value, loops):
                return statement.container(node, self.of(key, value, *loops))
            case ast.comprehension(target, items, tests):
                self.assign(target, part(self.of(items)))
                return computed(self.of(items, *tests))
            case ast.BinOp(left, _, right) if not isinstance(left, ast.JoinedStr) and not is_text(left):
                return statement.container(node, part(self.of(left, right)))
            case ast.BoolOp(_, options):
                return self.of(*options)
            case ast.IfExp(test, first, second):
                return self.of(first, second) | computed(self.of(test))
            case ast.Await(value) | ast.keyword(_, value):
                return self.of(value)
            case ast.NamedExpr(target, value):
                self.assign(target, self.of(value))
                return self.of(value)
            case ast.Return(value) | ast.Yield(value) | ast.YieldFrom(value):
                statement.sent["returned", node.context.routine.index] |= self.of(value)
                return self.of(value) if isinstance(node, ast.YieldFrom) else statement.own_use(node)
            case ast.Call():
                return follow_call(statement, self.variables, statement.calls[node])
            case ast.Lambda(body=body):
                statement.sent["returned", node.routine.index] |= self.of(body)
                self.variables.give_defaults(node)
                return statement.own_use(node)
            case Defined(definition=ast.ClassDef(body=body)):
                local = {FromUse(self.uses.local_classes[node])} if node in self.uses.local_classes else set()
                return statement.own_use(node) or statement.container(node, self.of(*body)) | local
            case Defined(definition=function):
                self.variables.give_defaults(function)
                return statement.own_use(node)
            case ast.Compare(left, _, others):
                if not all(isinstance(other, ast.Constant) for other in others):
                    statement.compared |= self.of(left, *others)
                return computed(self.of(left, *others))
            case ast.expr():
                return computed(self.of(*ast.iter_child_nodes(node)))
            case _:
                return self.execute(node)

    def execute(self, node):
        statement = self.statement
        if isinstance(node, (*branches.BRANCHES, ast.Assert)) or choices.may_skip(node):
            for test in branches.tests_of(node):
                statement.tests[node] |= computed(self.of(test)) | statement.code(test, test.context)
        match node:
            case ast.Assign(targets, value) if not is_alias(node, self.names):
                for target in targets:
                    self.assign(target, self.of(value))
            case ast.AnnAssign(target, value=ast.expr() as value) if not is_alias(node, self.names):
                self.assign(target, self.of(value))
            case ast.AugAssign(target, _, value):
                if self.names.is_container(value) and not self.is_being_defined(target):
                    statement.mutate(node, self.of(target), part(self.of(value)))
                if node in self.uses.updates and not self.is_new(target):
                    statement.sent["into", self.uses.updates[node]] |= part(self.of(value)) | statement.own_code(node)
                self.assign(target, statement.container(node, part(self.of(target, value))))
            case ast.Delete(targets):
                for target in targets:
                    self.assign(target, set())
            case ast.For(target, items) | ast.AsyncFor(target, items):
                self.assign(target, part(self.of(items)))
            case ast.withitem(value, ast.expr() as target):
                self.assign(target, self.of(value))
            case ast.FunctionDef(name) | ast.AsyncFunctionDef(name) | ast.ClassDef(name):
                self.variables.bind(node, name, self.of(node.value))
                return self.of(node.value)
            case ast.ExceptHandler(kind, str(name)):
                self.variables.bind(node, name, part(self.of(kind), ATTRIBUTE) | statement.own_use(node) | at("raised"))
            case ast.ImportFrom() if (key := variable(node, bound_name(node)))[0]:
                self.variables.given[key] |= statement.own_use(node)
            case ast.Raise(error, cause):
                given = statement.container(node, self.of(*error.args)) if isinstance(error, ast.Call) else set()
                statement.sent[RAISED] |= self.of(error, cause) | given | self.raised_by([node])
            case ast.Assert():
                statement.sent[RAISED] |= self.raised_by([node])
            case ast.pattern() if name := bound_name(node):
                match = node
                while not isinstance(match, ast.Match):
                    match = match.parent
                self.variables.bind(node, name, self.of(match.subject) | part(self.of(match.subject)))

    def assign(self, target, origins):
        statement = self.statement
        statement.assigned[target] = origins = origins | statement.own_code(target)
        match target:
            case ast.Name(name):
                self.variables.bind(target, name, origins)
            case ast.Tuple(items) | ast.List(items):
                # A container's items aren't told from those of the tuples that zip and items() make.
                unpacked = part(origins).union(only(Container, origins))
                for item in items:
                    self.assign(item, unpacked | statement.piece(item, getattr(target.parent, "value", None)))
            case ast.Starred(value):
                self.assign(value, statement.container(target, origins))
            case ast.Attribute() if self.names.dotted(target):
                statement.store(origins)
            case ast.Attribute(value):
                method = self.uses.receiver_of(value)
                is_first_value = method is target.context.routine and method.kind is RoutineKind.constructor
                statement.mutate(value, self.of(value), origins, is_change=not is_first_value)
            case ast.Subscript(value, index):
                statement.mutate(value, self.of(value), origins | self.of(index))

    def is_new(self, node):
        """Whether its value is sure to have been made by this statement."""
        return all(origin.closeness == COMPUTED for origin in only(FromUse, self.of(node)))

    def is_being_defined(self, target):
        """Whether this is a name that its module is giving a value as it loads, and hasn't imported."""
        if not isinstance(target, ast.Name) or target.context.routine.parent:
            return False
        bindings = self.names.bindings_of(target)
        return not any(isinstance(each, ast.ImportFrom) or is_alias(each.parent, self.names) for each in bindings)

    def raised_by(self, nodes):
        """The origins of what these nodes say, if they raise or assert."""
        said = [node.exc if isinstance(node, ast.Raise) else node.msg for node in nodes if isinstance(node, RAISERS)]
        return computed(self.of(*said)).union(*(self.statement.code(each, each.context) for each in said if each))

    def note_tried(self, node):
        """Notes the code that a caught exception comes from, unless it may come from anywhere."""
        statement = self.statement
        around = [] if syntax.is_function(node) else [node, *syntax.ancestors(node)]
        for handler in [each for each in around if isinstance(each, ast.ExceptHandler)][:1]:
            tried = list(syntax.walk_outside(handler.parent.body, syntax.is_function))
            if not any(isinstance(each, ast.Yield) for each in tried):  # A context manager catches its caller's.
                origins = self.of(*tried).union(*map(statement.own_use, tried))
                statement.sent["tried", self.uses.caught[node]] |= computed(origins) | self.raised_by(tried)

    def call_operators(self, node):
        statement = self.statement
        for special, receiver, argument in operators.calls_in(node):
            for name in sorted(self.uses.method_names.get(special, [])):
                if objects := uncomputed(self.of(receiver)):
                    use = self.uses.add(node, Target.operator(name), Action.plain_method)
                    arguments = [self.of(argument), statement.assigned.get(node, set())]
                    statement.operations[use] = self.of(receiver), arguments
                    statement.sent["receiver", use] |= objects
                    statement.sent["argument", use] |= statement.own_code(node).union(*arguments)


def is_text(node):
    return isinstance(node, ast.Constant) and isinstance(node.value, (str, bytes))
