"""Follows a function as it runs on a call that finds its object already there, and so doesn't make it.

What's known at a point is a dict of truth values, or None if such a call can't get there. A key is what
`subject` gives for an expression, or that followed by IS_NONE, or a statement's digest once it has run.
"""
import ast

from . import syntax
from .branches import TRIES
from .loops import LOOPS
from .names import variable

IS_NONE = ("is None",)


class Reuse:
    """`stretch` is a Finder from makings.py, `making` are its statements that are sure to make the object, and
    `holders` are the targets that get it."""

    def __init__(self, stretch, making, holders):
        self.stretch, self.making = stretch, making
        self.around_making = {each for statement in making for each in syntax.ancestors(statement)}
        self.reached = set()
        self.may_remake = False  # whether a call may get to the making, though the holders are full
        self.jumps = []  # each `return`, `break` and `continue` that's still on its way, with what's known there
        known = {}
        for holder in map(subject, holders):
            known |= {holder: True, holder + IS_NONE: False}
        self.end = self.block(stretch.body, known)

    def always_run(self):
        """The digests of the stretch's twins that all such calls run."""
        results = [known for jump, known in self.jumps if not gives_up(jump)]
        return meet(self.end, *results) or {}

    def may_finish(self, needs_result):
        """Whether there is such a call. If it needs a result, one that only gives up doesn't count."""
        if needs_result:
            return not all(gives_up(jump) for jump, _ in self.jumps)
        return self.end is not None or bool(self.jumps)

    def block(self, statements, known):
        for node in statements:
            if known is None:
                return None
            if node in self.making:
                self.may_remake = True
                return None
            self.reached.add(node)
            known = self.statement(node, known)
        return known

    def statement(self, node, before):
        known = forget(before, self.stretch.targets.get(node, []))
        if node in self.stretch.twins:
            known = known | {self.stretch.twins[node]: True}
        match node:
            case ast.Assign(targets, value):
                names = [subject(each) for each in targets if isinstance(each, ast.Name)]
                return known | {name + end: truth for name in names for end, truth in known_about(value, before)}
            case ast.Return() | ast.Break() | ast.Continue():
                self.jumps.append((node, known))
                return None
            case ast.Raise():
                return None
            case ast.If(_, _, orelse) if runs_once(node):
                return self.block(orelse, known)
            case ast.If(test, body, orelse):
                return meet(self.block(body, assume(test, True, known)), self.block(orelse, assume(test, False, known)))
            case ast.Match(_, cases):
                last = cases[-1]
                is_total = isinstance(last.pattern, ast.MatchAs) and not (last.pattern.pattern or last.guard)
                return meet(None if is_total else known, *(self.block(case.body, known) for case in cases))
            case ast.With(_, body) | ast.AsyncWith(_, body) | ast.ClassDef(body=body):
                return self.block(body, known)
        if isinstance(node, TRIES):
            return self.attempt(node, before, known)
        return self.loop(node, known) if isinstance(node, LOOPS) else known

    def attempt(self, node, before, known):
        """A call that fails to make the object hasn't found it there either."""
        jumps = len(self.jumps)
        tried = self.block(node.body, before)
        if tried is None and len(self.jumps) == jumps and self.around_making.union(self.making) & set(node.body):
            return None
        after = meet(self.block(node.orelse, tried), *(self.block(each.body, known) for each in node.handlers))
        cleaned = self.block(node.finalbody, meet(after, known))
        return None if None in (after, cleaned) else forget(after, self.stretch.targets_in(node.finalbody)) | cleaned

    def loop(self, node, known):
        """A `for` whose every round makes the object is taken to have a round, unless it only tops something up."""
        outer, self.jumps = self.jumps, []
        last = self.block(node.body, assume(node.test, True, known) if isinstance(node, ast.While) else known)
        inner, self.jumps = self.jumps, outer
        self.jumps += [(jump, there) for jump, there in inner if isinstance(jump, ast.Return)]
        if isinstance(node, ast.While):
            known = assume(node.test, False, known)
        elif last is None and not inner and node in self.around_making and not is_shortfall(node.iter):
            known = None
        return meet(self.block(node.orelse, known), *(there for jump, there in inner if isinstance(jump, ast.Break)))


def runs_once(branch):
    """As in `if not READY:`, if its own body then sets that global or field."""
    for node in branch.body:
        match node:
            case ast.Assign([ast.Name(name) as flag], ast.Constant(True)) if variable(flag, name)[0]:
                continue
            case ast.Assign([flag], ast.Constant(True)) if assume(branch.test, True, {subject(flag): True}) is None:
                return True
    return False


def is_shortfall(items):
    """As in `range(SIZE - len(POOL))` or `wanted - LINKS.keys()`."""
    differences = [each for each in ast.walk(items) if isinstance(each, ast.BinOp) and isinstance(each.op, ast.Sub)]
    return any(not isinstance(each.right, ast.Constant) for each in differences)


def gives_up(jump):
    return isinstance(jump, ast.Return) and isinstance(jump.value, ast.Constant)


def meet(*ways):
    """What's known whichever of these ways was taken."""
    first, *others = [known for known in ways if known is not None] or [None]
    return first and {key: truth for key, truth in first.items() if all(each.get(key) == truth for each in others)}


def forget(known, targets):
    if not targets:
        return known
    return {key: truth for key, truth in known.items() if not any(key[:len(each)] == each for each in targets)}


def assume(test, wanted, known):
    """What's known once a test has come out this way."""
    match test:
        case _ if known is None:
            return None
        case ast.Constant(value):
            return known if bool(value) == wanted else None
        case ast.UnaryOp(ast.Not(), operand):
            return assume(operand, not wanted, known)
        case ast.BoolOp(operator, options) if isinstance(operator, ast.And) == wanted:
            for option in options:
                known = assume(option, wanted, known)
            return known
        case ast.BoolOp(_, options):
            return meet(*(assume(option, wanted, known) for option in options))
    key, truth = meaning(test, wanted)
    return known | {key: truth} if known.get(key, truth) == truth else None


def known_about(value, known):
    """Yields what a variable's own key, and its key for being None, have once it's given this value."""
    for truth in True, False:
        if assume(value, not truth, known) is None:
            yield (), truth
    if isinstance(value, ast.Constant):
        yield IS_NONE, value.value is None
    elif subject(value) + IS_NONE in known:
        yield IS_NONE, known[subject(value) + IS_NONE]


def finds_missing(test, wanted):
    """Whether a test may come out this way because something is None, empty or not in a table."""
    match test:
        case ast.UnaryOp(ast.Not(), operand):
            return finds_missing(operand, not wanted)
        case ast.BoolOp(_, options):
            return any(finds_missing(option, wanted) for option in options)
    key, truth = meaning(test, wanted)
    if key[-1:] == IS_NONE:
        return truth
    return not truth and (key != (test,) or isinstance(test, ast.Call) and not test.args)


def meaning(test, wanted):
    """The key that a simple test asks about, and its value if the test comes out this way."""
    match test:
        case ast.Compare(left, [ast.Is() | ast.Eq() | ast.IsNot() | ast.NotEq() as operator], [ast.Constant(None)]):
            return subject(left) + IS_NONE, wanted == isinstance(operator, (ast.Is, ast.Eq))
        case ast.Compare(key, [ast.In() | ast.NotIn() as operator], [table]):
            return (*subject(table), subject(key), *IS_NONE), wanted == isinstance(operator, ast.NotIn)
        case ast.Call(ast.Name("hasattr"), [holder, ast.Constant(name)]):
            return (*subject(holder), name, *IS_NONE), not wanted
    return subject(test), wanted


def subject(node):
    """Spells a variable, a field or an entry in one way. Any other expression only equals itself."""
    match node:
        case ast.Name(name) | ast.NamedExpr(ast.Name(name)):
            return (name,)
        case ast.Constant(value):
            return (type(value), value)
        case ast.Attribute(holder, name) | ast.Call(ast.Name("getattr"), [holder, ast.Constant(name), *_]):
            return (*subject(holder), name)
        case ast.Subscript(holder, key) | ast.Call(ast.Attribute(holder, "get" | "setdefault"), [key, *_]):
            return (*subject(holder), subject(key))
    return (node,)
