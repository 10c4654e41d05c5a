"""Works out what a call gives, and records where it sends its arguments."""
import ast

from . import branches, library
from .calls import Kind
from .library import Behavior
from .origins import ATTRIBUTE, COMPUTED, WHOLE, Container, FromSpot, FromUse, at, computed, only, part
from .syntax import text_of


def follow_call(statement, variables, call):
    """Returns the origins of its result."""
    node = call.node
    if call.kind is Kind.OWN_CLASS:
        return statement.own_use(node)
    if call.kind is Kind.SUPER:
        return variables.receivers_of(node.context.routine)

    pass_arguments(statement, call)
    result = statement.own_use(node, WHOLE if call.is_followed else COMPUTED) | made_by(statement, call)
    answers = call_back(statement, call)
    if call.ordered_list:
        put_in_order(statement, call, answers)
        return result
    return result | statement.handled(node) | library_result(statement, call, answers)


def pass_arguments(statement, call):
    node, of, sent = call.node, statement.of, statement.sent
    given = node.args + node.keywords
    statement.compared |= of(*call.compared_arguments())
    if call.is_followed:
        sent["argument", call.use] |= (of(*given) | statement.own_code(node)) if given else set()
        sent["receiver" if call.is_method else "called", call.use] |= of(call.subject)
    if call.stores_arguments():
        statement.store(of(*given) | statement.own_code(node))
    if call.changes_argument and node.args:
        statement.mutate(node.args[0], of(node.args[0]), set())
    if call.wrapped is not None:
        sent["argument", call.wrapped] |= of(*given[1:]) | statement.own_code(node)


def made_by(statement, call):
    """The origins of an object that the call makes, and of what that holds."""
    node, of = call.node, statement.of
    made = statement.new_object(node) if call.makes_object else set()
    if call.holds_callee:  # The instance isn't the same object as its class, so it takes none of that one's steps.
        callee = of(node.func)
        made |= callee.difference(only(FromSpot, callee))
    match call.kind:
        case Kind.PARTIAL:
            made |= statement.new_object(node) | {FromUse(statement.objects[node])}
            given = of(*node.args, *node.keywords) | statement.own_code(node)
            statement.sent["argument", statement.objects[node]] |= given
        case Kind.NAMED_TUPLE:
            made |= of(*node.keywords)  # The class holds its defaults.
        case Kind.HARMLESS_MAKER:
            made |= at("use", call.use)
    return made


def call_back(statement, call):
    """Returns the origins of what a library gets from the functions that it's given."""
    for use in call.called:
        statement.sent["argument", use] |= part(statement.of(*call.operands, *call.node.keywords))
    return {FromUse(use, COMPUTED) for use in call.offered} | {FromUse(use) for use in call.called}


def put_in_order(statement, call, answers):
    """It's left to Stet to say whether a list that isn't made here is long-lived."""
    node, of, (holder, *items) = call.node, statement.of, call.operands
    reasons = computed(of(*node.keywords) | answers) | statement.own_code(node)
    if call.word == "reverse":  # Whether it's done at all is the direction.
        reasons |= statement.decided_by(each for each in branches.around(node) if isinstance(each, ast.If))
    statement.mutate(holder, of(holder), (of(*items) | statement.own_code(node)) if items else set())
    rearrange(of(holder), reasons)
    statement.sent["into", statement.uses.orders[node]] |= reasons


def library_result(statement, call, answers):
    node, of, word, operands = call.node, statement.of, call.word, call.operands
    first, rest = of(*operands[:1]), of(*operands[1:], *node.keywords)
    match call.behavior:
        case Behavior.SCALAR if word == "type":
            return computed(first | rest) | at("field", "__class__")
        case Behavior.SCALAR:
            return computed(first | rest | answers)
        case Behavior.COLLECTION if word == "sorted":
            return statement.container(node, part(first) | computed(rest | answers))
        case Behavior.COLLECTION:
            return statement.container(node, part(of(*operands)) | of(*node.keywords) | answers)
        case Behavior.PICK if word == "getattr":
            fields = {FromSpot(("field", field)) for field in map(text_of, operands[1:2]) if field}
            return fields | part(first, ATTRIBUTE) | statement.own_use(node) | computed(rest) | of(*operands[2:])
        case Behavior.PICK if word == "get":
            return part(first) | of(*operands[2:])
        case Behavior.PICK:
            is_one_of_them = word.endswith("replace") or (word in ("max", "min") and len(operands) > 1)
            return (first if is_one_of_them else part(first)) | rest | answers
        case Behavior.WRAPPER | Behavior.DECORATOR:
            return statement.container(node, first | rest)
        case Behavior.MUTATOR if operands:
            if word in library.REMOVERS:
                statement.mutate(operands[0], first, set())
                rearrange(first, computed(rest | answers) | statement.own_code(node))
            else:
                added = part(rest) | of(*node.keywords) if word in library.FILLERS else rest
                statement.mutate(operands[0], first, added | statement.own_code(node))
            return part(first) | of(*operands[1 if word == "next" else 2:])
    return computed(answers) if word in library.RUNNERS else set()


def rearrange(holders, reasons):
    """What's left in a new container, and in what order, is computed from the reasons for that."""
    for container in only(Container, holders):
        container.contents |= reasons
