"""What's known about the values in one top-level statement. flows.py fills it in, and the later passes read it."""
import ast
from collections import defaultdict

from stet import Action, ObjectKind, Target

from . import branches, choices, library, syntax
from .calls import Call
from .names import bound_name
from .origins import COMPUTED, ITEM, WHOLE, Container, FromSpot, FromUse, at

# A sink is written here as a tuple of its case and its values.
STORED, MUTATED, RAISED = ("stored",), ("mutated",), ("raised",)


class Statement:
    """One top-level statement, with all the functions in it."""

    def __init__(self, nodes, names, uses, routines):
        self.nodes, self.names, self.uses = nodes, names, uses
        self.calls = {node: Call(node, names, uses) for node in nodes if isinstance(node, ast.Call)}
        self.rivalries = choices.find_choosers(nodes, names, routines)  # for an assignment, the branches that choose it
        self.containers = {}  # by the node that makes each

        # These have origins.
        self.values = defaultdict(set)  # for an expression
        self.assigned = {}  # for a target
        self.tests = defaultdict(set)  # for a branch, what decides it
        self.sent = defaultdict(set)  # for a sink
        self.compared = set()
        self.operations = {}  # for an operator's use, its receiver and each argument

        # These have the uses that are added along the way.
        self.code_uses = {}  # for a piece of code and its routine
        self.objects = {}  # for a node that makes one
        self.pieces = defaultdict(dict)  # for a call, the use of each node that takes a piece of its result
        self.changes = defaultdict(list)  # for a node, those that steps.py adds for what it changes
        self.changed_defaults = set()  # the nodes that have had one added for that

    def of(self, *nodes):
        return set().union(*(self.values[node] for node in nodes if node is not None))

    def own_use(self, node, closeness=WHOLE):
        return {FromUse(self.uses.values[node], closeness)} if node in self.uses.values else set()

    def own_code(self, node):
        """An origin for the code of a function's statement, which has a hand in all that it passes on."""
        return self.code(syntax.statement_of(node), node.context) | self.decided_by(self.rivalries.get(node, []))

    def code(self, node, context):
        if not context.routine.parent:
            return set()
        if (node, context.routine) not in self.code_uses:
            digest = syntax.statement_digest(node) if isinstance(node, ast.stmt) else syntax.digest([node])
            use = self.uses.add(node, Target.code(digest), Action.read, context=context)
            self.code_uses[node, context.routine] = use
        return {FromUse(self.code_uses[node, context.routine], COMPUTED)}

    def decided_by(self, deciders):
        return set().union(*(self.tests[branch] for branch in deciders))

    def handled(self, node):
        """An origin for what a node gets to know about the exception that's being handled."""
        return {FromUse(self.uses.caught[node], COMPUTED)} if node in self.uses.caught else set()

    def store(self, origins):
        self.sent[STORED] |= origins

    def container(self, node, origins):
        if node not in self.containers:
            self.containers[node] = Container(node)
        self.containers[node].contents |= origins
        is_merged_dict = isinstance(node, ast.BinOp) and isinstance(node.op, ast.BitOr)
        is_object = is_merged_dict or self.names.is_container(node) or is_local_copy(node, self.names)
        return {self.containers[node]} | (self.new_object(node) if is_object else set())

    def new_object(self, node):
        if node not in self.objects:
            self.objects[node] = self.uses.add(node, Target.object(kind_of(node, self.names, self.uses)), Action.read)
        return at("use", self.objects[node])

    def piece(self, node, value):
        """If the value is a call's result, an origin that tells this piece of it from the others."""
        call = value.value if isinstance(value, ast.Await) else value
        if not isinstance(call, ast.Call):
            return set()
        if node not in self.pieces[call]:
            self.pieces[call][node] = self.uses.add(node, Target.piece, Action.read)
        return at("use", self.pieces[call][node])

    def mutate(self, node, holders, added, is_change=True):
        if self.names.is_building(root := syntax.root_of(node)):
            self.sent["bound", root.id] |= added
            return
        for holder in holders:
            match holder:
                case Container(node=maker):
                    holder.contents |= added | self.decided_by(branches.around(node) - branches.around(maker))
                    if maker.context.routine is not node.context.routine:
                        self.store(added)
                        self.note_changed_default(node, maker)
                case FromUse(use, closeness) if closeness < COMPUTED:
                    self.sent["into", use] |= added
                    if is_change:
                        self.sent[MUTATED].add(holder)
                case FromSpot(("field", name), closeness):
                    self.sent[STORED if closeness == ITEM else ("into_field", name)] |= added

    def note_changed_default(self, node, container):
        """A container that was made as the module loaded is a default argument, and part of its function."""
        owner = node.context.top_class or bound_name(node.context.statement)
        if owner and not container.context.routine.parent and container not in self.changed_defaults:
            self.changed_defaults.add(container)
            self.uses.add(node, self.uses.global_target(owner), Action.write)


def is_local_copy(node, names):
    """As in `rows = ROWS[:]` or `rows = ROWS + [row]`, which a helper may go on to sort."""
    match node:
        case ast.Subscript(parent=ast.Assign([ast.Name()])):
            return bool(node.context.routine.parent)
        case ast.BinOp(left, ast.Add(), right, parent=ast.Assign([ast.Name()])):
            return bool(node.context.routine.parent) and any(map(names.is_container, (left, right)))
    return False


def kind_of(node, names, uses):
    maker = isinstance(node, ast.Call) and names.library_name(node.func)
    if maker == "functools.partial":
        return ObjectKind.partial
    if maker in library.DEEP_MAKERS:
        return ObjectKind.deep_copy
    if isinstance(node, ast.GeneratorExp) or (maker and library.makes_iterator(maker)):
        return ObjectKind.iterator
    if maker == "collections.defaultdict" and any(may_vary(factory, uses) for factory in node.args[:1]):
        return ObjectKind.iterator
    is_mutable = names.is_container(node) and maker not in library.FROZEN_MAKERS
    return ObjectKind.container if is_mutable else ObjectKind.other


def may_vary(factory, uses):
    """Whether a function with no arguments may return something else each time."""
    if isinstance(factory, ast.Lambda):
        return any(isinstance(node, ast.Call) for node in ast.walk(factory))
    return not uses.is_harmless(factory)
