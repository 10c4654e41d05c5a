"""Follows each use's value through local variables and containers, to where it leaves its routine.

The order of statements is ignored, so a variable holds all that it's ever given, apart from a
default argument that's sure to have been replaced. After a branch or a loop, a variable or a container
that was changed there is also computed from its test. So is anything else that's assigned in several places.
"""
import ast
from collections import defaultdict
from itertools import groupby

from stet import Action, Condition, Flow, ObjectKind, RoutineKind, Sink, Target

from . import assignments, branches, choices, library, operators, syntax
from .call_flows import follow_call
from .calls import Call, is_view
from .definitions import is_alias
from .names import bound_name, variable
from .origins import (
    ATTRIBUTE, CLOSENESS, COMPUTED, ITEM, WHOLE, Container, FromSpot, FromUse, at, computed, only, part, positions,
    uncomputed, uses_in,
)
from .outline import Defined, parameters
from .uses import takes_class

STORED, MUTATED, RAISED = ("stored",), ("mutated",), ("raised",)
RAISERS = (ast.Raise, ast.Assert)
BLOCKS = {"body", "orelse", "finalbody", "handlers", "cases"}


def find_statements(outline, names, uses):
    routines = {node.context.scope: node.context.routine for node in outline.nodes}
    for _, nodes in groupby(outline.nodes, lambda node: node.context.statement):
        yield Statement(list(nodes), names, uses, routines)


class Statement:
    """One top-level statement, with all the functions in it."""

    def __init__(self, nodes, names, uses, routines):
        self.nodes, self.names, self.uses, self.routines = nodes, names, uses, routines
        self.calls = {node: Call(node, names, uses) for node in nodes if isinstance(node, ast.Call)}
        self.code_uses, self.changed_defaults = {}, set()
        self.values, self.variables, self.sent = (defaultdict(set) for _ in range(3))
        self.containers = {}  # by node
        self.objects, self.parameters = {}, {}  # for a node, its use
        self.changes = defaultdict(list)  # for a node, the uses that steps.py adds for what it changes
        self.pieces = defaultdict(dict)  # for a call, the use of each node that takes a piece of its result
        self.defaults = defaultdict(set)  # for a parameter, the origins of its default
        self.replaced_at = {}  # for a parameter, where it's first sure to have been assigned to
        self.assigned = {}  # for a target, its origins
        self.enclosed = defaultdict(set)  # for a routine, the origins that its function holds
        self.compared = set()
        self.operations = {}  # for an operator's use, the origins of its receiver and of each argument
        self.tests = defaultdict(set)  # for a branch, the origins of what decides it
        self.choosers = {}  # for a variable, the branches that decide its value
        self.rivalries = choices.find_choosers(nodes, names, routines)  # likewise, for an assignment to anything else
        for function in filter(syntax.is_function, self.nodes):
            self.enter(function)
        self.sent[STORED] |= {FromUse(uses.cached_calls[node]) for node in nodes if node in uses.cached_calls}
        known = -1
        while known < self.size():
            known = self.size()
            for node in self.nodes:
                self.values[node] = self.evaluate(node) or set()
                if node in uses.implied:
                    self.values[node] = self.values[node] | {FromUse(uses.implied[node], COMPUTED)}
                if node in uses.methods:
                    self.values[node] = self.values[node] | at("use", uses.methods[node][1])
        self.keep_carried_variables()
        self.keep_suspended_variables()
        for node in nodes:
            self.call_operators(node)
        for node in filter(uses.caught.__contains__, nodes):
            self.note_tried(node)

    def flows(self):
        for (kind, *details), origins in sorted(self.sent.items(), key=lambda entry: entry[0]):
            sink = getattr(Sink, kind)(*details) if details else getattr(Sink, kind)
            for use, closeness in sorted(uses_in(origins)):
                yield Flow(use, sink, CLOSENESS[closeness])

    def conditions(self):
        for node in self.nodes:
            if isinstance(node, ast.If):
                inside = syntax.walk_outside([node], lambda each: isinstance(each, (ast.expr, *syntax.FUNCTIONS)))
                has_exit = any(isinstance(each, (ast.Return, ast.Break, ast.Continue)) for each in inside)
                routine = node.context.routine
                inputs = sorted(positions(self.of(node.test)))
                last = routine.node if has_exit else node
                yield Condition(routine.index, node.lineno, last.end_lineno, syntax.digest([node.test]), inputs)

    def size(self):
        tables = self.variables, self.defaults, self.tests
        held = sum(len(container.contents) for container in self.containers.values())
        return held + sum(len(origins) for table in tables for origins in table.values())

    def enter(self, function):
        for parameter in parameters(function):
            key = function.inner.scope, parameter.arg
            self.choosers[key] = set().union(*map(branches.around, self.names.bindings.get(key, [])))
            self.replaced_at[key] = first_replacement(function, parameter.arg)
            target = Target.receiver if key in self.uses.receivers else Target.parameter
            self.parameters[parameter] = self.uses.add(parameter, target, Action.read, context=function.inner)
            self.variables[key].add(FromUse(self.parameters[parameter]))
            if key in self.uses.receivers and takes_class(function.routine):
                self.variables[key] |= at("receiver", function.routine.index)
            if key not in self.uses.receivers:
                self.variables[key] |= self.handled(function)

    def handled(self, node):
        """An origin for what a node gets to know about the exception that's being handled."""
        return {FromUse(self.uses.caught[node], COMPUTED)} if node in self.uses.caught else set()

    def note_tried(self, node):
        """Notes the code that a caught exception comes from, unless it may come from anywhere."""
        around = [] if syntax.is_function(node) else [node, *syntax.ancestors(node)]
        for handler in [each for each in around if isinstance(each, ast.ExceptHandler)][:1]:
            tried = list(syntax.walk_outside(handler.parent.body, syntax.is_function))
            if not any(isinstance(each, ast.Yield) for each in tried):  # A context manager catches its caller's.
                origins = self.of(*tried).union(*map(self.own_use, tried))
                self.sent["tried", self.uses.caught[node]] |= computed(origins) | self.raised_by(tried)

    def raised_by(self, nodes):
        """The origins of what these nodes say, if they raise or assert."""
        said = [node.exc if isinstance(node, ast.Raise) else node.msg for node in nodes if isinstance(node, RAISERS)]
        return computed(self.of(*said)).union(*(self.code(each, each.context) for each in said if each))

    def keep_carried_variables(self):
        """A variable that an endless loop shares with the code around it, or between rounds, lasts as long as it."""
        inside, outside = set(), set()
        for node in self.nodes:
            if isinstance(node, ast.Name):
                (inside if self.place_of(node).context.is_repeated else outside).add(variable(node, node.id))
            elif syntax.is_function(node):
                outside.update((node.inner.scope, each.arg) for each in parameters(node))
        carried = {variable(node, node.id) for node in self.nodes if self.may_read_earlier_round(node)}
        for key in inside & outside | carried:
            rivals = [node for node in self.names.bindings.get(key, []) if key[0] and node.context.is_repeated]
            self.sent[STORED] |= self.variables[key] | self.defaults[key] | self.decided_by(choices.between(rivals))

    def may_read_earlier_round(self, node):
        if not is_read(node) or not (place := self.place_of(node)).context.is_repeated:
            return False
        bindings = self.names.bindings_of(node)
        return not assignments.is_assigned_before(place, bindings, lambda each: each.context.is_repeated)

    def place_of(self, name):
        """Where a variable is mentioned. For a closure with no endless loop of its own, that's where it's defined."""
        node, owner = name, self.routines.get(variable(name, name.id)[0])
        while owner and node.context.routine is not owner and not node.context.is_repeated:
            node = node.context.routine.node
        return node

    def keep_suspended_variables(self):
        """A generator that's sent values keeps the variables that it may read after a later `yield`."""
        pauses = [node for node in self.nodes if isinstance(node, (ast.Yield, ast.YieldFrom))]
        for routine in dict.fromkeys(node.context.routine for node in pauses if node in self.uses.values):
            own = [node for node in pauses if node.context.routine is routine]
            for node in self.nodes:
                if node.context.routine is routine and is_read(node):
                    if assignments.may_be_older(node, self.names.bindings_of(node), own):
                        self.sent["suspended", routine.index] |= self.variables[variable(node, node.id)]

    def call_operators(self, node):
        for special, receiver, argument in operators.calls_in(node):
            for name in sorted(self.uses.method_names.get(special, [])):
                if objects := uncomputed(self.of(receiver)):
                    use = self.uses.add(node, Target.operator(name), Action.plain_method)
                    arguments = [self.of(argument), self.assigned.get(node, set())]
                    self.operations[use] = self.of(receiver), arguments
                    self.sent["receiver", use] |= objects
                    self.sent["argument", use] |= self.own_code(node).union(*arguments)

    def container(self, node, origins):
        if node not in self.containers:
            self.containers[node] = Container(node)
        self.containers[node].contents |= origins
        is_merged_dict = isinstance(node, ast.BinOp) and isinstance(node.op, ast.BitOr)
        is_object = is_merged_dict or self.names.is_container(node) or self.is_local_copy(node)
        return {self.containers[node]} | (self.new_object(node) if is_object else set())

    def is_local_copy(self, node):
        """As in `rows = ROWS[:]` or `rows = ROWS + [row]`, which a helper may go on to sort."""
        match node:
            case ast.Subscript(parent=ast.Assign([ast.Name()])):
                return bool(node.context.routine.parent)
            case ast.BinOp(left, ast.Add(), right, parent=ast.Assign([ast.Name()])):
                return bool(node.context.routine.parent) and any(map(self.names.is_container, (left, right)))
        return False

    def new_object(self, node):
        if node not in self.objects:
            self.objects[node] = self.uses.add(node, Target.object(self.kind_of(node)), Action.read)
        return at("use", self.objects[node])

    def piece(self, node, value):
        """If the value is a call's result, an origin that tells this piece of it from the others."""
        call = value.value if isinstance(value, ast.Await) else value
        if not isinstance(call, ast.Call):
            return set()
        if node not in self.pieces[call]:
            self.pieces[call][node] = self.uses.add(node, Target.piece, Action.read)
        return at("use", self.pieces[call][node])

    def kind_of(self, node):
        maker = isinstance(node, ast.Call) and self.names.library_name(node.func)
        if maker == "functools.partial":
            return ObjectKind.partial
        if maker in library.DEEP_MAKERS:
            return ObjectKind.deep_copy
        if isinstance(node, ast.GeneratorExp) or (maker and library.makes_iterator(maker)):
            return ObjectKind.iterator
        if maker == "collections.defaultdict" and any(map(self.may_vary, node.args[:1])):
            return ObjectKind.iterator
        is_mutable = self.names.is_container(node) and maker not in library.FROZEN_MAKERS
        return ObjectKind.container if is_mutable else ObjectKind.other

    def may_vary(self, factory):
        """Whether a function with no arguments may return something else each time."""
        if isinstance(factory, ast.Lambda):
            return any(isinstance(node, ast.Call) for node in ast.walk(factory))
        return not self.uses.is_harmless(factory)

    def of(self, *nodes):
        return set().union(*(self.values[node] for node in nodes if node is not None))

    def own_use(self, node, closeness=WHOLE):
        return {FromUse(self.uses.values[node], closeness)} if node in self.uses.values else set()

    def own_code(self, node):
        """An origin for the code of a function's statement, which has a hand in all that it passes on."""
        return self.code(syntax.statement_of(node), node.context) | self.decided_by(self.rivalries.get(node, []))

    def code(self, node, context):
        if not context.routine.parent:
            return set()
        if (node, context.routine) not in self.code_uses:
            digest = statement_digest(node) if isinstance(node, ast.stmt) else syntax.digest([node])
            use = self.uses.add(node, Target.code(digest), Action.read, context=context)
            self.code_uses[node, context.routine] = use
        return {FromUse(self.code_uses[node, context.routine], COMPUTED)}

    def decided_by(self, deciders):
        return set().union(*(self.tests[branch] for branch in deciders))

    def evaluate(self, node):
        """Returns an expression's origins. For a statement, it records what goes where."""
        match node:
            case ast.Name(name) if self.names.dotted(node) and (key := variable(node, name))[0]:
                for routine in self.closures_sharing(node, key):  # They hold what their function imported.
                    self.enclose(routine, self.variables[key])
                return self.own_use(node)
            case ast.Name() | ast.Attribute() if self.names.dotted(node):
                return self.own_use(node)
            case ast.Constant():
                return self.own_use(node)
            case ast.Name(name):
                return self.read_variable(node, variable(node, name))
            case ast.Attribute(value, "__class__") if self.uses.own_class(node):
                return part(self.of(value), ATTRIBUTE) | self.own_use(node) | self.of(value)
            case ast.Attribute(value, name):
                method = self.own_use(node)  # A bound method holds its object.
                if method:
                    self.sent["called", self.uses.values[node]] |= computed(self.of(value))
                whole = self.of(value) if method or name == "__call__" else set()
                field = self.new_object(node) if is_view(node) else at("field", name)
                return field | part(self.of(value), ATTRIBUTE) | method | whole
            case ast.Subscript(value, ast.Slice() as bounds):
                return self.container(node, part(self.of(value)) | computed(self.of(bounds)))
            case ast.Subscript(value, index):
                if not node.context.is_hint:
                    self.compared |= self.of(index)
                return part(self.of(value)) | computed(self.of(index)) | self.piece(node, value)
            case ast.Starred(value) | ast.keyword(None, value):
                return part(self.of(value))
            case ast.List(items) | ast.Tuple(items) | ast.Set(items):
                return self.container(node, self.of(*items))
            case ast.Dict(keys, values):
                items = [self.of(key, value) if key else part(self.of(value)) for key, value in zip(keys, values)]
                return self.container(node, set().union(*items))
            case ast.ListComp(item, loops) | ast.SetComp(item, loops) | ast.GeneratorExp(item, loops):
                return self.container(node, self.of(item, *loops))
            case ast.DictComp(key, value, loops):
                return self.container(node, self.of(key, value, *loops))
            case ast.comprehension(target, items, tests):
                self.assign(target, part(self.of(items)))
                return computed(self.of(items, *tests))
            case ast.BinOp(left, _, right) if not isinstance(left, ast.JoinedStr) and not is_text(left):
                return self.container(node, part(self.of(left, right)))
            case ast.BoolOp(_, options):
                return self.of(*options)
            case ast.IfExp(test, first, second):
                return self.of(first, second) | computed(self.of(test))
            case ast.Await(value) | ast.keyword(_, value):
                return self.of(value)
            case ast.NamedExpr(target, value):
                self.assign(target, self.of(value))
                return self.of(value)
            case ast.Return(value) | ast.Yield(value) | ast.YieldFrom(value):
                self.sent["returned", node.context.routine.index] |= self.of(value)
                return self.of(value) if isinstance(node, ast.YieldFrom) else self.own_use(node)
            case ast.Call():
                return follow_call(self, self.calls[node])
            case ast.Lambda(body=body):
                self.sent["returned", node.routine.index] |= self.of(body)
                return self.function_value(node, node)
            case Defined(definition=ast.ClassDef(body=body)):
                local = {FromUse(self.uses.local_classes[node])} if node in self.uses.local_classes else set()
                return self.own_use(node) or self.container(node, self.of(*body)) | local
            case Defined(definition=function):
                return self.function_value(node, function)
            case ast.Compare(left, _, others):
                if not all(isinstance(other, ast.Constant) for other in others):
                    self.compared |= self.of(left, *others)
                return computed(self.of(left, *others))
            case ast.expr():
                return computed(self.of(*ast.iter_child_nodes(node)))
            case _:
                return self.execute(node)

    def execute(self, node):
        if isinstance(node, (*branches.BRANCHES, ast.Assert)) or choices.may_skip(node):
            for test in branches.tests_of(node):
                self.tests[node] |= computed(self.of(test)) | self.code(test, test.context)
        match node:
            case ast.Assign(targets, value) if not is_alias(node, self.names):
                for target in targets:
                    self.assign(target, self.of(value))
            case ast.AnnAssign(target, value=ast.expr() as value) if not is_alias(node, self.names):
                self.assign(target, self.of(value))
            case ast.AugAssign(target, _, value):
                if self.names.is_container(value) and not self.is_being_defined(target):
                    self.mutate(node, self.of(target), part(self.of(value)))
                if node in self.uses.updates and not self.is_new(target):
                    self.sent["into", self.uses.updates[node]] |= part(self.of(value)) | self.own_code(node)
                self.assign(target, self.container(node, part(self.of(target, value))))
            case ast.Delete(targets):
                for target in targets:
                    self.assign(target, set())
            case ast.For(target, items) | ast.AsyncFor(target, items):
                self.assign(target, part(self.of(items)))
            case ast.withitem(value, ast.expr() as target):
                self.assign(target, self.of(value))
            case ast.FunctionDef(name) | ast.AsyncFunctionDef(name) | ast.ClassDef(name):
                self.bind(node, name, self.of(node.value))
                return self.of(node.value)
            case ast.ExceptHandler(kind, str(name)):
                self.bind(node, name, part(self.of(kind), ATTRIBUTE) | self.own_use(node) | at("raised"))
            case ast.ImportFrom() if (key := variable(node, bound_name(node)))[0]:
                self.variables[key] |= self.own_use(node)
            case ast.Raise(error, cause):
                given = self.container(node, self.of(*error.args)) if isinstance(error, ast.Call) else set()
                self.sent[RAISED] |= self.of(error, cause) | given | self.raised_by([node])
            case ast.Assert():
                self.sent[RAISED] |= self.raised_by([node])
            case ast.pattern() if name := bound_name(node):
                match = node
                while not isinstance(match, ast.Match):
                    match = match.parent
                self.bind(node, name, self.of(match.subject) | part(self.of(match.subject)))

    def is_new(self, node):
        """Whether its value is sure to have been made by this statement."""
        return all(origin.closeness == COMPUTED for origin in only(FromUse, self.of(node)))

    def is_being_defined(self, target):
        """Whether this is a name that its module is giving a value as it loads, and hasn't imported."""
        if not isinstance(target, ast.Name) or target.context.routine.parent:
            return False
        bindings = self.names.bindings_of(target)
        return not any(isinstance(each, ast.ImportFrom) or is_alias(each.parent, self.names) for each in bindings)

    def read_variable(self, node, key):
        origins = self.variables[key]
        if self.defaults.get(key) and (node.lineno, node.col_offset) < self.replaced_at[key]:
            origins = origins | self.defaults[key]
        if key not in self.choosers:
            self.choosers[key] = branches.choosing(self.names.bindings.get(key, []))
        if self.choosers[key]:
            origins = origins | self.decided_by(self.choosers[key] - branches.around(node))
        for routine in self.closures_sharing(node, key):
            self.enclose(routine, origins)
        return origins | self.captures(node, key)

    def closures_sharing(self, node, key):
        """Each closure between a variable and its mention holds it."""
        routine = node.context.routine
        while routine is not self.routines[key[0]]:
            yield routine
            routine = routine.parent

    def captures(self, node, key):
        return {FromSpot(("captured", self.uses.closures[routine])) for routine in self.closures_sharing(node, key)}

    def enclose(self, routine, origins):
        self.sent["into", self.uses.closures[routine]] |= origins
        self.enclosed[routine] |= origins

    def function_value(self, node, function):
        arguments = function.args
        positional = zip(reversed(arguments.posonlyargs + arguments.args), reversed(arguments.defaults))
        for parameter, default in [*positional, *zip(arguments.kwonlyargs, arguments.kw_defaults)]:
            if default:
                origins = self.of(default) | self.code(default, function.inner)
                self.defaults[function.inner.scope, parameter.arg] |= origins
                self.enclose(function.routine, self.of(default))
        return self.own_use(node)

    def bind(self, node, name, origins):
        scope, _ = key = variable(node, name)
        context = node.context
        if scope is None:
            is_loading = not context.routine.parent and not context.is_repeated
            self.sent[("bound", name) if is_loading else STORED] |= origins
            return
        self.variables[key] |= origins
        if self.routines[scope] is not context.routine:
            self.sent[STORED] |= origins
        elif scope.is_class and not context.routine.parent and isinstance(node, ast.Name):
            self.sent["bound", context.top_class or scope.class_name] |= origins

    def assign(self, target, origins):
        self.assigned[target] = origins = origins | self.own_code(target)
        match target:
            case ast.Name(name):
                self.bind(target, name, origins)
            case ast.Tuple(items) | ast.List(items):
                # A container's items aren't told from those of the tuples that zip and items() make.
                unpacked = part(origins).union(only(Container, origins))
                for item in items:
                    self.assign(item, unpacked | self.piece(item, getattr(target.parent, "value", None)))
            case ast.Starred(value):
                self.assign(value, self.container(target, origins))
            case ast.Attribute() if self.names.dotted(target):
                self.sent[STORED] |= origins
            case ast.Attribute(value):
                method = self.uses.receiver_of(value)
                is_first_value = method is target.context.routine and method.kind is RoutineKind.constructor
                self.mutate(value, self.of(value), origins, is_change=not is_first_value)
            case ast.Subscript(value, index):
                self.mutate(value, self.of(value), origins | self.of(index))

    def mutate(self, node, holders, added, is_change=True):
        if self.names.is_building(root := syntax.root_of(node)):
            self.sent["bound", root.id] |= added
            return
        for holder in holders:
            match holder:
                case Container(node=maker):
                    holder.contents |= added | self.decided_by(branches.around(node) - branches.around(maker))
                    if maker.context.routine is not node.context.routine:
                        self.sent[STORED] |= added
                        self.note_changed_default(node, maker)
                case FromUse(use, closeness) if closeness < COMPUTED:
                    self.sent["into", use] |= added
                    if is_change:
                        self.sent[MUTATED].add(holder)
                case FromSpot(("field", name), closeness):
                    self.sent[STORED if closeness == ITEM else ("into_field", name)] |= added

    def note_changed_default(self, node, container):
        """A container that was made as the module loaded is a default argument, and part of its function."""
        owner = node.context.top_class or bound_name(node.context.statement)
        if owner and not container.context.routine.parent and container not in self.changed_defaults:
            self.changed_defaults.add(container)
            self.uses.add(node, self.uses.global_target(owner), Action.write)

    def store(self, origins):
        self.sent[STORED] |= origins

    def receivers_of(self, method):
        return set().union(*(self.variables[key] for key, each in self.uses.receivers.items() if each is method))

    def sortable(self, node):
        """The origins of a list that's put in order. This leaves out what its variable had before it was given a
        copy, and the keys of a new table of lists."""
        is_local = isinstance(node, ast.Name) and not self.names.dotted(node)
        latest = assignments.latest(node, self.names.bindings_of(node)) if is_local else []
        is_known = latest and all(each in self.assigned for each in latest)
        origins = set().union(*map(self.assigned.get, latest)) if is_known else self.of(node)
        is_new = any(isinstance(each.node, (ast.List, ast.ListComp)) for each in only(Container, origins))
        return origins - self.of(*map(key_in, self.nodes)) if is_new else origins


def first_replacement(function, name):
    """The end of the first assignment to a variable that no path skips, or else of the function."""
    for statement in [] if isinstance(function, ast.Lambda) else function.body:
        match statement:
            case ast.Assign([ast.Name(target)]) | ast.AnnAssign(ast.Name(target), value=ast.expr()) if target == name:
                return statement.end_lineno, statement.end_col_offset
    return function.end_lineno, function.end_col_offset


def key_in(node):
    """The key under which this node puts something in a table, if it does."""
    match node:
        case ast.Subscript(_, key, ast.Store()) | ast.DictComp(key):
            return key
        case ast.Call(ast.Attribute(_, "setdefault"), [key, *_]):
            return key


def statement_digest(node):
    """A digest of the statement that has this node, without the blocks below it."""
    statement = syntax.statement_of(node)
    if not hasattr(statement, "digest"):
        statement.digest = syntax.digest(value for field, value in ast.iter_fields(statement) if field not in BLOCKS)
    return statement.digest


def is_read(node):
    return isinstance(node, ast.Name) and (isinstance(node.ctx, ast.Load) or isinstance(node.parent, ast.AugAssign))


def is_text(node):
    return isinstance(node, ast.Constant) and isinstance(node.value, (str, bytes))
