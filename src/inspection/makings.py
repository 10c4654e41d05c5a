"""Finds the calls that may make a library's object, and what their functions only do on the calls that make it.

It reads the origins that flows.py has worked out, and the changes that steps.py has found.
"""
import ast
from collections import Counter, defaultdict
from functools import cache

from stet import Action, Deed, Guard, Making, Stretch

from . import choices, library, syntax
from .branches import TRIES
from .loops import LOOPS
from .names import variable
from .origins import WHOLE, FromSpot, FromUse, flatten, positions, uses_in
from .reuse import Reuse, finds_missing, subject
from .steps import may_be_own
from .syntax import end_of, is_read, start_of, statement_digest

RESULT = ()  # stands for the place that a function returns to


def find_stretches(statement):
    groups = defaultdict(list)
    for node in statement.nodes:
        if node.context.is_repeated:
            groups[endless_loop_around(node)].append(node)
        elif node.context.routine.parent and not isinstance(node.context.routine.node, ast.Lambda):
            groups[node.context.routine.node].append(node)
    for owner, nodes in groups.items():
        if calls := [node for node in nodes if may_make(node, statement)]:
            finder = Finder(statement, owner, nodes)
            makings = list(finder.makings(calls))
            deeds = [finder.deed(node) for node in finder.deeds]
            tests = [sorted(positions(statement.tests[branch])) for branch in finder.branches]
            yield Stretch(nodes[0].context.routine.index, makings, deeds, tests)


def endless_loop_around(node):
    """The way there may lead out of a function, since its defaults and decorators run where it's defined."""
    while node.context.is_repeated:
        node = node.parent
    return node


def may_make(node, statement):
    """Even if its result is thrown away, one of the service's own functions may make an object and keep it."""
    names, uses = statement.names, statement.uses
    if not isinstance(node, ast.Call) or node not in uses.values:
        return False
    if syntax.is_thrown_away(node) and not may_be_own(node.func, statement):
        return False
    name, word = names.library_name(node.func), syntax.last_word(node.func)
    is_unknown = uses.at(uses.values[node]).action is Action.call
    return name in library.HARMLESS_MAKERS or is_unknown and not library.gives_data(name, word)


class Finder:
    """The body of a function or of an endless loop. `nodes` are those that run with it."""

    def __init__(self, statement, owner, nodes):
        self.statement, self.uses, self.names, self.of = statement, statement.uses, statement.names, statement.of
        self.body = owner.body
        self.is_plain_function = syntax.is_function(owner) and owner not in self.uses.cached_calls
        self.results = self.find_results(nodes)
        self.deeds, self.branches = {}, {}  # Each has its position in the facts.
        self.actions = {node: syntax.statement_of(node) for node in nodes if self.uses_of(node)}
        self.exits = [node for node in nodes if isinstance(node, choices.EXITS)]
        self.reuse = cache(lambda making, holders: Reuse(self, making, holders))
        self.guards_of = cache(self.find_guards)
        self.twins = self.find_twins()
        self.holders = defaultdict(set)  # for an origin, the targets that are given it
        self.targets = defaultdict(set)  # for a statement, what it assigns, and for a loop or a `try`, what's inside
        for node in filter(statement.assigned.__contains__, nodes):
            for origin in statement.assigned[node]:
                self.holders[origin].add(node)
            blocks = [each for each in syntax.ancestors(node) if isinstance(each, (*LOOPS, *TRIES))]
            for each in syntax.statement_of(node), *blocks:
                self.targets[each].add(subject(node))
        for node in self.actions:
            if isinstance(node, ast.Call) and syntax.last_word(node.func) == "setdefault":
                for origin in self.of(*node.args[1:]):
                    self.holders[origin].add(node)

    def find_results(self, nodes):
        """The origins of what's returned. One of the service's functions may return what it's given."""
        results = [node.value for node in nodes if isinstance(node, (ast.Return, ast.Yield))]
        calls = [each for each in results if isinstance(each, ast.Call) and not self.names.library_name(each.func)]
        return flatten(self.of(*results, *(argument for call in calls for argument in call.args)))

    def uses_of(self, node):
        """The uses by which a node calls or changes something."""
        calls = [self.uses.values[node]] if isinstance(node, ast.Call) and node in self.uses.values else []
        return calls + self.uses.indirect_calls.get(node, []) + self.statement.changes.get(node, [])

    def whole_uses(self, *nodes):
        return sorted(use for use, closeness in uses_in(self.of(*nodes)) if closeness == WHOLE)

    def targets_in(self, block):
        return set().union(*(self.targets.get(node, []) for node in syntax.walk_outside(block, syntax.is_function)))

    def find_twins(self):
        """The statements that are written more than once and do the same in each place, with their keys."""
        def is_steady(name):
            is_local = hasattr(name, "context") and variable(name, name.id)[0]  # An annotation may have no context.
            bindings = self.names.bindings_of(name) if is_local else []
            return len({statement_digest(each) for each in bindings}) < 2

        simple = {each for each in self.actions.values() if not hasattr(each, "body")}
        counts = Counter(map(statement_digest, simple))
        return {
            each: (statement_digest(each),) for each in simple
            if counts[statement_digest(each)] > 1 and all(map(is_steady, filter(is_read, ast.walk(each))))
        }

    def makings(self, calls):
        """Each call has one, and so do all those together whose results go to one place."""
        alternatives = defaultdict(list)
        for call in calls:
            yield self.making([call])
            places = [subject(each) for each in sorted(self.holders_of(call), key=start_of)]
            for place in dict.fromkeys(places + [RESULT] * self.is_returned(call)):
                alternatives[place].append(call)
        yield from map(self.making, dict.fromkeys(tuple(each) for each in alternatives.values() if len(each) > 1))

    def objects(self, call):
        return list(self.statement.pieces.get(call, {}).values()) or [self.uses.values[call]]

    def parts(self, call):
        return self.whole_uses(*call.args, *call.keywords, getattr(call.func, "value", None))

    def holders_of(self, call):
        origins = [origin for use in self.objects(call) for origin in (FromUse(use), FromSpot(("use", use)))]
        return set().union(*(self.holders.get(origin, []) for origin in origins))

    def is_returned(self, call):
        return FromUse(self.uses.values[call]) in self.results

    def making(self, calls):
        users = {call: list(sure_users(call, calls)) for call in calls}
        sure = frozenset(self.actions[call] for call in calls if self.actions[call] in users[call])
        reuse = self.reuse(sure, frozenset().union(*map(self.holders_of, calls)))
        first, repeated = min(map(end_of, calls)), reuse.always_run()
        guards = {guard for call in calls for guard in self.guards_of(self.actions[call])}
        is_returned, is_lazy = all(map(self.is_returned, calls)), any(is_for_missing(*guard) for guard in guards)
        # A call for its effect is just a step towards its function's objects, unless it's lazy.
        own = [] if syntax.is_thrown_away(calls[0]) and not is_lazy else [
            node for node, statement in self.actions.items()
            if node not in calls and self.twins.get(statement) not in repeated and (
                any(node in each for each in users.values())
                or statement not in reuse.reached and (end_of(node) >= first or statement in sure)
            )
        ]
        return Making(
            calls=[self.uses.values[call] for call in calls],
            objects=[use for call in calls for use in self.objects(call)],
            parts=sorted({use for call in calls for use in self.parts(call)}),
            deeds=[self.deeds.setdefault(node, len(self.deeds)) for node in own],
            tests=[self.test(branch) for branch in sorted({branch for branch, *_ in guards}, key=start_of)],
            is_sure=self.is_plain_function and bool(sure) and not reuse.may_finish(is_returned),
            is_returned=is_returned,
            is_lazy=is_lazy,
            fills_gap=bool(sure) and not reuse.may_remake,
        )

    def test(self, branch):
        return self.branches.setdefault(branch, len(self.branches))

    def find_guards(self, statement):
        """The arms that a statement is in, and those of the ways out that skip it."""
        own, skipping = choices.arms_around(statement), set()
        for each in self.exits:
            if end_of(each) < start_of(statement) and choices.skips(each, statement):
                skipping |= choices.arms_around(each) | ({(each, False)} if isinstance(each, ast.Assert) else set())
        arms = [(branch, arm_number(arm), False) for branch, arm in own]
        arms += [(branch, arm_number(arm), True) for branch, arm in skipping - own]
        return sorted(arms, key=lambda each: (start_of(each[0]), *each[1:]))

    def deed(self, node):
        origins = self.statement.assigned.get(node, set()) | self.of(*inline_tests(node))
        match node:
            case ast.Call(callee, arguments, keywords):
                origins |= self.of(*arguments, *keywords, None if isinstance(callee, ast.Attribute) else callee)
            case ast.Subscript(_, key):
                origins |= self.of(key)

        # A variable holds all that it's ever given, but what it's given further down comes too late.
        statement = self.actions[node]
        loops = [each for each in syntax.ancestors(node) if isinstance(each, LOOPS)]
        last = max(each.end_lineno for each in (statement, *loops))
        inputs = [
            use for use in sorted(positions(origins))
            if self.uses.at(use).line <= last or self.uses.at(use).routine != node.context.routine.index
        ]
        guards = [Guard(self.test(branch), *rest) for branch, *rest in self.guards_of(statement)]
        first = self.whole_uses(*node.args[:1]) if isinstance(node, ast.Call) else []
        return Deed(self.uses_of(node), statement_digest(node), inputs, guards, first)


def sure_users(call, alternatives):
    """The nodes around a call, as far as its statement, that always get its object or one of the alternatives'."""
    node = call
    while not isinstance(node, ast.stmt):
        match node.parent:
            case ast.BoolOp(_, [first, *_]) if node is not first:
                return
            case ast.IfExp(test, one, other) if node is not test and not {one, other} <= set(alternatives):
                return
            case ast.Call(ast.Attribute(_, "get" | "setdefault") | ast.Name("getattr"), [*_, last]) if node is last:
                return
        yield (node := node.parent)


def inline_tests(node):
    """The parts of its own statement that decide whether a node is evaluated."""
    while not isinstance(node, ast.stmt):
        match node.parent:
            case ast.BoolOp(_, options):
                yield from options[:options.index(node)]
            case ast.IfExp(test) if node is not test:
                yield test
            case parent if isinstance(parent, syntax.COMPREHENSIONS) and node not in parent.generators:
                yield from parent.generators
        node = node.parent


def is_for_missing(branch, arm, is_way_out):
    """Whether this guard lets a call through because something is missing, or has failed."""
    if isinstance(branch, (ast.If, ast.While)):
        return finds_missing(branch.test, bool(arm) != is_way_out)
    return isinstance(branch, TRIES) and arm > 1 and not is_way_out


def arm_number(arm):
    """A body is 1, an `else` is 0, and handlers and cases count from 2."""
    if isinstance(arm, bool):
        return int(arm)
    return 2 + (arm.parent.cases if isinstance(arm, ast.match_case) else arm.parent.handlers).index(arm)
