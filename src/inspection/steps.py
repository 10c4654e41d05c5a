"""Lists the steps that a statement's objects take, and each place where it changes one.

It reads the origins that flows.py has worked out for each expression.
"""
import ast
from collections import defaultdict

from stet import Action, Argument, Label, Slot, Spot, Step, Target

from . import assignments, library, syntax
from .calls import Kind, is_view
from .library import Behavior
from .names import bound_name, variable
from .origins import CLOSENESS, Container, at, only, part, positions, uncomputed
from .outline import CONSTRUCTORS, parameters
from .syntax import statement_digest, text_of
from .uses import is_callee, is_decorated, takes_class

ANY, REST, ITEM = ("any",), ("rest",), ("item",)


class Steps:
    """A spot, a label or a slot is written here as a tuple of its case and its values."""

    def __init__(self, statement, variables):
        self.statement, self.names, self.uses, self.of = statement, statement.names, statement.uses, statement.of
        self.variables = variables
        self.sent = defaultdict(set)  # by the spot, and whether the origins go inside its value
        self.views = set()  # the origins that are the dict of an object's attributes
        for node in statement.nodes:
            if not is_leaf(node):
                self.visit(node)
            if node in self.uses.implied:
                self.send(self.of(node), ("operand", self.uses.implied[node]))
            if node in self.uses.methods:
                owner, use = self.uses.methods[node]
                self.send(self.of(owner), ("operand", use))
        for sink, origins in statement.sent.items():
            if sink[0] in ("stored", "returned", "raised"):
                self.send(origins, sink)
        for use, (receiver, arguments) in statement.operations.items():
            self.send(receiver, ("operand", use))
            for position, origins in enumerate(arguments):
                self.send(origins, ("argument", use, ("position", position)))
        self.send(statement.compared, ("compared",))
        for routine, origins in variables.enclosed.items():
            self.send(origins, ("use", self.uses.closures[routine]), is_wrapped=True)

    def __iter__(self):
        for (spot, is_wrapped), origins in self.sent.items():
            # This order decides which of several places a reason names, so it mustn't vary between runs.
            for origin in sorted(uncomputed(origins), key=tuple.__repr__):
                is_inside = is_wrapped or origin not in origins
                yield Step(case(Spot, origin.spot), case(Spot, spot), CLOSENESS[origin.closeness], is_inside)

    def send(self, origins, spot, is_wrapped=False):
        self.sent[spot, is_wrapped] |= origins

    def change(self, node, slot, holders, added):
        is_target = isinstance(getattr(node, "ctx", None), (ast.Store, ast.Del))
        digest = statement_digest(node) if is_target else syntax.digest([node])
        use = self.uses.add(node, Target.change(case(Slot, slot), digest), Action.read)
        self.statement.changes[node].append(use)
        self.send(holders, ("operand", use))
        self.send(added, ("use", use))

    def assigned_to(self, target):
        """A target's origins. In `a, b = c, d`, each has just its own."""
        match target.parent.parent:
            case ast.Assign([ast.Tuple(targets)], ast.Tuple(values)) if len(targets) == len(values):
                if not any(isinstance(each, ast.Starred) for each in targets + values):
                    return self.of(values[targets.index(target)])
        return self.statement.assigned[target]

    def visit(self, node):
        assigned = self.assigned_to(node) if node in self.statement.assigned else set()
        match node:
            case ast.Name(name, ast.Store() | ast.Del()):
                self.bind(node, name, assigned)
            case ast.Attribute(_, "__dict__", ast.Store()):  # The object's fields will be kept in this dict.
                self.change(node, ITEM, assigned, set())
            case ast.Attribute(value, name, ast.Store() | ast.Del()):
                self.change(node, ("attribute", name), self.of(value), assigned)
                if node in self.uses.writes:
                    self.send(assigned, ("use", self.uses.writes[node]))
            case ast.Subscript(value, index, ast.Store() | ast.Del()):
                self.change(node, self.entry(value, text_of(index)), self.of(value), assigned | self.of(index))
            case ast.AugAssign(target, _, value) if self.names.is_container(value):
                self.fill(target, target, [value], part(self.of(value)))
            case ast.AugAssign(target) if node in self.uses.updates:
                self.send(self.of(target), ("operand", self.uses.updates[node]))
            case ast.Attribute(owner) | ast.Call(_, [owner]) if is_view(node) and node in self.statement.objects:
                self.views |= at("use", self.statement.objects[node])
                self.send(self.of(owner), ("use", self.statement.objects[node]))
            case ast.Attribute() | ast.Call() if node in self.uses.values and self.uses.own_class(node):
                self.send(at("subclass", self.names.module, node.context.top_class), ("use", self.uses.values[node]))
            case ast.Attribute(value, name) if name in library.ADDERS and not is_callee(node):
                if name not in self.uses.method_names:
                    of_global = at("operand", self.uses.values[node]) if node in self.uses.values else set()
                    self.change(node, ITEM, self.of(value) | of_global, set())
            case ast.Call():
                call = self.statement.calls[node]
                self.pass_arguments(call)
                self.fill_fields(call)
                self.change_by(call)
            case ast.Raise(ast.Call(args=arguments)):
                self.send(self.of(*arguments), ("field", "args"), is_wrapped=True)
            case ast.Yield(value):
                self.send(self.of(value), ("returned", node.context.routine.index), is_wrapped=True)
            case ast.Dict(keys, values):
                self.first_fields(node, "key", zip(map(text_of, keys), values))
            case ast.FunctionDef(name) | ast.AsyncFunctionDef(name) | ast.ClassDef(name):
                self.bind(node, name, self.of(node.value))
        if syntax.is_function(node):
            self.enter(node)

    def bind(self, node, name, origins):
        scope, _ = key = variable(node, name)
        if scope is None:
            self.send(origins, ("global_", self.names.module, name))
        elif scope.is_class:
            self.build_in(node, origins)
            if isinstance(node, ast.Name):
                self.change(node, ("attribute", name), set(), origins)
        elif captured := self.variables.captures(node, key):
            self.change(node, ITEM, captured, origins)

    def build_in(self, node, origins):
        """Notes the values that become part of a global function or class as it's defined."""
        owner = node.context.top_class or bound_name(node)
        if owner and not node.context.routine.parent:
            self.send(origins, ("part_of", self.names.module, owner))

    def enter(self, function):
        arguments, routine = function.args, function.routine.index
        self.build_in(function, self.of(*arguments.defaults, *arguments.kw_defaults))
        is_def = not isinstance(function, ast.Lambda)
        is_wrapped = is_def and None in self.names.decorator_names(function)
        first = int(is_def and function.context.scope.is_class and not is_decorated(function, "staticmethod"))
        for position, parameter in enumerate(parameters(function), -first):
            spot = "use", self.variables.parameters[parameter]
            is_rest = parameter in (arguments.vararg, arguments.kwarg)
            if position < 0 and takes_class(function.routine):
                continue  # Its origin is the receiver itself.
            if position < 0:
                self.send(at("receiver", routine), spot, is_rest)
                if self.names.is_enum(function.parent) and function.name not in CONSTRUCTORS:
                    self.build_in(function, at("receiver", routine))  # Its instances are its attributes.
                continue
            labels = [REST] if is_rest else [("keyword", parameter.arg)]
            if not is_rest and parameter not in arguments.kwonlyargs:
                labels.append(("position", position))
            for label in [ANY, *labels]:
                self.send(at("parameter", routine, label), spot, is_rest)
                if is_wrapped:  # A decorator's wrapper may get the arguments, and give the result.
                    self.send(at("parameter", routine, label), ("any_argument", label))
        if is_wrapped:
            self.send(at("any_result"), ("returned", routine))

    def pass_arguments(self, call):
        node = call.node
        if call.is_followed:
            self.send(self.of(call.subject), ("operand", call.use))
            for label, argument in labeled_arguments(node):
                self.send(self.of(argument), ("argument", call.use, label))
        for use in call.called:
            given = self.of(*call.operands, *node.keywords)
            self.send(part(given) | (set() if call.behavior else given), ("argument", use, ANY))
        if call.ordered_list:
            self.send(self.sortable(call.ordered_list), ("operand", self.uses.orders[node]))
        if node in self.uses.cached_calls:
            self.send(self.of(node.args[0]), ("operand", self.uses.cached_calls[node]))
        if call.wrapped is not None:
            self.send(self.of(*node.args[1:], *node.keywords) | at("every_argument"), ("argument", call.wrapped, ANY))
        elif call.kind is Kind.PARTIAL:
            self.send(self.of(*node.args[1:], *node.keywords), ("argument", self.statement.objects[node], ANY))

    def sortable(self, node):
        """The origins of a list that's put in order. This leaves out what its variable had before it was given a
        copy, and the keys of a new table of lists."""
        is_local = isinstance(node, ast.Name) and not self.names.dotted(node)
        latest = assignments.latest(node, self.names.bindings_of(node)) if is_local else []
        is_known = latest and all(each in self.statement.assigned for each in latest)
        origins = set().union(*map(self.statement.assigned.get, latest)) if is_known else self.of(node)
        is_new = any(isinstance(each.node, (ast.List, ast.ListComp)) for each in only(Container, origins))
        return origins - self.of(*map(key_in, self.statement.nodes)) if is_new else origins

    def fill_fields(self, call):
        """Sends keyword arguments to the fields that they're put in."""
        if library.RECORDS.get(call.name) == "attribute" or call.word in library.FIELD_SETTERS:
            for keyword in call.node.keywords:
                self.send(self.of(keyword), ("field", keyword.arg or ""))
        elif call.kind is Kind.NAMED_TUPLE:
            self.send(part(self.of(*call.node.keywords)), ("field", ""))

    def change_by(self, call):
        """Notes what a call does to its first operand, or to a record that it makes."""
        node, operands = call.node, call.operands
        if call.kind is Kind.RECORD:
            self.first_fields(node, library.RECORDS[call.name], ((each.arg, each.value) for each in node.keywords))
        elif call.word in library.ATTRIBUTE_SETTERS and len(operands) > 1:
            self.change(node, ("attribute", text_of(operands[1]) or ""), self.of(operands[0]), self.of(*operands[2:]))
        elif call.behavior is Behavior.MUTATOR and operands:
            self.mutate(call, operands[0], operands[1:] + ([] if call.ordered_list else node.keywords))
        elif call.changes_argument:
            self.change(node, ITEM, self.of(*operands[:1]), self.of(*operands[1:]))

    def mutate(self, call, holder, arguments):
        if call.word in library.FILLERS:
            self.fill(call.node, holder, arguments, part(self.of(*arguments)) | self.of(*call.node.keywords))
        else:
            key = text_of(arguments[0]) if arguments and call.word in ("pop", "setdefault") else None
            added = [] if call.word in library.REMOVERS else arguments
            self.change(call.node, self.entry(holder, key), self.of(holder), self.of(*added))

    def fill(self, node, holder, sources, added):
        for key in [key for source in sources for key in keys_in(source)] or [None]:
            self.change(node, self.entry(holder, key), self.of(holder), added)

    def entry(self, holder, key):
        """The slot for a container's key, which is None if it's not spelled out."""
        if self.of(holder) & self.views:
            return "attribute", key or ""
        return ITEM if key is None else ("key", key)

    def first_fields(self, node, kind, fields):
        for name, value in fields if node.context.routine.parent else []:
            if name is not None:
                self.change(value, (kind, name), at("use", self.statement.objects[node]), self.of(value))


def find_arguments(statement):
    for node in statement.nodes:
        is_written = isinstance(node, ast.Call) and node in statement.uses.values and not hasattr(node, "is_decorator")
        if is_written and may_be_own(node.func, statement):
            for label, value in labeled_arguments(node):
                inputs = sorted(positions(statement.of(value)))
                yield Argument(statement.uses.values[node], case(Label, label), syntax.digest([value]), inputs)


def may_be_own(callee, statement):
    if statement.names.is_method(callee):
        return callee.attr in statement.uses.method_names
    return not statement.names.library_name(callee)


def is_leaf(node):
    return isinstance(node, ast.Constant) or (isinstance(node, ast.Name) and isinstance(node.ctx, ast.Load))


def case(variant, written):
    name, *values = written
    values = [case(Label, value) if isinstance(value, tuple) else value for value in values]
    return getattr(variant, name)(*values) if values else getattr(variant, name)


def key_in(node):
    """The key under which this node puts something in a table, if it does."""
    match node:
        case ast.Subscript(_, key, ast.Store()) | ast.DictComp(key):
            return key
        case ast.Call(ast.Attribute(_, "setdefault"), [key, *_]):
            return key


def keys_in(node):
    """The keys that an argument of `update` adds, with None for those that aren't spelled out."""
    return map(text_of, node.keys) if isinstance(node, ast.Dict) else [getattr(node, "arg", None)]


def labeled_arguments(call):
    is_counted = True
    has_class = syntax.last_word(call.func) == "__new__"
    for position, argument in enumerate(call.args[1:] if has_class else call.args):
        is_counted = is_counted and not isinstance(argument, ast.Starred)
        yield ("position", position) if is_counted else ANY, argument
    for keyword in call.keywords:
        yield ("keyword", keyword.arg) if keyword.arg else ANY, keyword
