"""The local variables of one top-level statement, each known by its scope and its name.

The order of statements is ignored, so a variable holds all that it's ever given, apart from a default argument
that's sure to have been replaced. After a branch or a loop that changes it, it's also computed from that one's test.
"""
import ast
from collections import defaultdict

from stet import Action, Target

from . import assignments, branches, choices, syntax
from .names import variable
from .origins import FromSpot, FromUse, at
from .outline import parameters
from .statement import STORED
from .uses import takes_class


class Variables:
    def __init__(self, statement, routines):
        self.statement, self.nodes, self.names, self.uses = statement, statement.nodes, statement.names, statement.uses
        self.routines = routines  # by scope
        self.given = defaultdict(set)  # for a variable, the origins of what it's given
        self.choosers = {}  # for a variable, the branches that decide its value
        self.parameters = {}  # for a parameter's node, its use
        self.defaults = defaultdict(set)  # for a parameter, the origins of its default
        self.replaced_at = {}  # for a parameter, where it's first sure to have been assigned to
        self.enclosed = defaultdict(set)  # for a routine, the origins that its function holds

    def enter(self, function):
        for parameter in parameters(function):
            key = function.inner.scope, parameter.arg
            self.choosers[key] = set().union(*map(branches.around, self.names.bindings.get(key, [])))
            self.replaced_at[key] = first_replacement(function, parameter.arg)
            target = Target.receiver if key in self.uses.receivers else Target.parameter
            self.parameters[parameter] = self.uses.add(parameter, target, Action.read, context=function.inner)
            self.given[key].add(FromUse(self.parameters[parameter]))
            if key in self.uses.receivers and takes_class(function.routine):
                self.given[key] |= at("receiver", function.routine.index)
            if key not in self.uses.receivers:
                self.given[key] |= self.statement.handled(function)

    def give_defaults(self, function):
        arguments = function.args
        positional = zip(reversed(arguments.posonlyargs + arguments.args), reversed(arguments.defaults))
        for parameter, default in [*positional, *zip(arguments.kwonlyargs, arguments.kw_defaults)]:
            if default:
                origins = self.statement.of(default) | self.statement.code(default, function.inner)
                self.defaults[function.inner.scope, parameter.arg] |= origins
                self.enclose(function.routine, self.statement.of(default))

    def bind(self, node, name, origins):
        scope, _ = key = variable(node, name)
        context = node.context
        if scope is None:
            is_loading = not context.routine.parent and not context.is_repeated
            self.statement.sent[("bound", name) if is_loading else STORED] |= origins
            return
        self.given[key] |= origins
        if self.routines[scope] is not context.routine:
            self.statement.store(origins)
        elif scope.is_class and not context.routine.parent and isinstance(node, ast.Name):
            self.statement.sent["bound", context.top_class or scope.class_name] |= origins

    def read(self, node, key):
        origins = self.given[key]
        if self.defaults.get(key) and (node.lineno, node.col_offset) < self.replaced_at[key]:
            origins = origins | self.defaults[key]
        if key not in self.choosers:
            self.choosers[key] = branches.choosing(self.names.bindings.get(key, []))
        if self.choosers[key]:
            origins = origins | self.statement.decided_by(self.choosers[key] - branches.around(node))
        for routine in self.closures_sharing(node, key):
            self.enclose(routine, origins)
        return origins | self.captures(node, key)

    def share_import(self, node, key):
        """The closures that mention a name hold what their function imported under it."""
        for routine in self.closures_sharing(node, key):
            self.enclose(routine, self.given[key])

    def receivers_of(self, method):
        return set().union(*(self.given[key] for key, each in self.uses.receivers.items() if each is method))

    def closures_sharing(self, node, key):
        """Each closure between a variable and its mention holds it."""
        routine = node.context.routine
        while routine is not self.routines[key[0]]:
            yield routine
            routine = routine.parent

    def captures(self, node, key):
        return {FromSpot(("captured", self.uses.closures[routine])) for routine in self.closures_sharing(node, key)}

    def enclose(self, routine, origins):
        self.statement.sent["into", self.uses.closures[routine]] |= origins
        self.enclosed[routine] |= origins

    def keep_carried(self):
        """A variable that an endless loop shares with the code around it, or between rounds, lasts as long as it."""
        inside, outside = set(), set()
        for node in self.nodes:
            if isinstance(node, ast.Name):
                (inside if self.place_of(node).context.is_repeated else outside).add(variable(node, node.id))
            elif syntax.is_function(node):
                outside.update((node.inner.scope, each.arg) for each in parameters(node))
        carried = {variable(node, node.id) for node in self.nodes if self.may_read_earlier_round(node)}
        for key in inside & outside | carried:
            rivals = [node for node in self.names.bindings.get(key, []) if key[0] and node.context.is_repeated]
            choosers = self.statement.decided_by(choices.between(rivals))
            self.statement.store(self.given[key] | self.defaults[key] | choosers)

    def may_read_earlier_round(self, node):
        if not syntax.is_read(node) or not (place := self.place_of(node)).context.is_repeated:
            return False
        bindings = self.names.bindings_of(node)
        return not assignments.is_assigned_before(place, bindings, lambda each: each.context.is_repeated)

    def place_of(self, name):
        """Where a variable is mentioned. For a closure with no endless loop of its own, that's where it's defined."""
        node, owner = name, self.routines.get(variable(name, name.id)[0])
        while owner and node.context.routine is not owner and not node.context.is_repeated:
            node = node.context.routine.node
        return node

    def keep_suspended(self):
        """A generator that's sent values keeps the variables that it may read after a later `yield`."""
        pauses = [node for node in self.nodes if isinstance(node, (ast.Yield, ast.YieldFrom))]
        for routine in dict.fromkeys(node.context.routine for node in pauses if node in self.uses.values):
            own = [node for node in pauses if node.context.routine is routine]
            for node in self.nodes:
                if node.context.routine is routine and syntax.is_read(node):
                    if assignments.may_be_older(node, self.names.bindings_of(node), own):
                        self.statement.sent["suspended", routine.index] |= self.given[variable(node, node.id)]


def first_replacement(function, name):
    """The end of the first assignment to a variable that no path skips, or else of the function."""
    for statement in [] if isinstance(function, ast.Lambda) else function.body:
        match statement:
            case ast.Assign([ast.Name(target)]) | ast.AnnAssign(ast.Name(target), value=ast.expr()) if target == name:
                return statement.end_lineno, statement.end_col_offset
    return function.end_lineno, function.end_col_offset
