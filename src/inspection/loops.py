"""Tells a service's main loop, which calls things again, from a loop that start-up gets past."""
import ast
import re

from . import syntax

LOOPS = (ast.While, ast.For, ast.AsyncFor)
SERVING_CALLS = {"serve_forever", "run_forever", "mainloop"}
ENDLESS_ITERATORS = {"count", "cycle", "iter", "repeat"}
WAITS = {"sleep", "wait"}
SHUTDOWN_ERRORS = {"KeyboardInterrupt", "SystemExit", "CancelledError"}
SHUTDOWN_FLAG = re.compile(r"running|stop|shutdown|alive", re.IGNORECASE)


def is_endless(node):
    """Whether this is a loop that goes round until the service ends."""
    if isinstance(node, ast.While):
        goes_on = is_true(node.test) or is_shutdown_flag(node)
    else:
        goes_on = isinstance(node, ast.For) and syntax.last_word(node.iter) == "stdin"
    return goes_on and not has_exit(node) and not is_stuck(node)


def is_true(test):
    return isinstance(test, ast.Constant) and bool(test.value)


def is_shutdown_flag(loop):
    """As in `while self.running` or `while not stop.is_set()`, if the loop doesn't set the flag itself."""
    flag = loop.test
    if isinstance(flag, ast.UnaryOp) and isinstance(flag.op, ast.Not):
        flag = flag.operand
    match flag:
        case ast.Call(ast.Attribute(event, "is_set" | "wait")):
            flag = event
    word = syntax.last_word(flag)
    inside = [node for statement in loop.body for node in ast.walk(statement)]
    waits = {node.value for node in inside if isinstance(node, ast.Attribute) and node.attr in ("is_set", "wait")}
    is_touched = any(syntax.last_word(node) == word and node not in waits for node in inside)
    return bool(SHUTDOWN_FLAG.search(word)) and not is_touched


def has_exit(loop):
    def is_apart(node):
        is_shutdown = isinstance(node, ast.ExceptHandler) and syntax.last_word(node.type) in SHUTDOWN_ERRORS
        return is_shutdown or syntax.is_function(node)

    own = syntax.walk_outside(loop.body, lambda node: is_apart(node) or isinstance(node, LOOPS))
    inside = syntax.walk_outside(loop.body, is_apart)
    return any(isinstance(node, ast.Break) for node in own) or any(
        isinstance(node, (ast.Return, ast.Yield, ast.YieldFrom)) for node in inside
    )


def is_stuck(loop):
    """Whether a round may never end, as when it connects and then serves until that fails."""
    return any(map(keeps_running, syntax.walk_outside(loop.body, syntax.is_function)))


def keeps_running(node):
    """Whether a routine that has this node may still be running when its module is reloaded."""
    if isinstance(node, ast.Call):
        return syntax.last_word(node.func) in SERVING_CALLS
    return is_endless(node)


def may_go_on(node):
    """Whether this is a loop that may last for days. Any other goes through a collection without a pause."""
    if not isinstance(node, ast.For):
        return isinstance(node, LOOPS)
    calls = {syntax.last_word(each.func) for each in ast.walk(node) if isinstance(each, ast.Call)}
    return bool(calls & WAITS) or syntax.last_word(getattr(node.iter, "func", None)) in ENDLESS_ITERATORS
