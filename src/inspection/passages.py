"""Says which statements may run after each one, so that the code that follows a loop can be found.

This only goes forward, and never round a loop again. None stands for the end of the function or the module.
"""
import ast
from dataclasses import dataclass, replace

from stet import Passage

from . import library, loops
from .assignments import is_suppressing
from .branches import BRANCHES, TRIES

END = (None,)


@dataclass(frozen=True)
class Exits:
    """Where the code goes from a `break` or a `continue`, from a `return`, and from an exception."""
    loop: tuple = ()
    returning: tuple = END
    rescues: tuple = ()


class Passages:
    def __init__(self, outline, names, uses, first_passage):
        self.names, self.uses, self.first_passage = names, uses, first_passage
        self.found = []
        self.block(outline.module.tree.body, END, Exits())
        for function in (routine.node for routine in outline.routines if routine.parent):
            if isinstance(function, ast.Lambda):
                self.add(function, function.inner, END, Exits())
            else:
                self.block(function.body, END, Exits())

    def add(self, node, context, following, exits):
        calls = self.uses.calls.get(node, {})
        self.found.append(Passage(
            routine=context.routine.index, first_line=node.lineno, last_line=node.end_lineno, calls=list(calls),
            next=list(dict.fromkeys(following)), rescues=list(exits.rescues),
            is_main_loop=any(map(loops.keeps_running, [node, *calls.values()])),
        ))
        return (self.first_passage + len(self.found) - 1,)

    def block(self, statements, after, exits):
        """Adds the passages of a block, and returns where it begins."""
        for node in reversed(statements):
            after = self.statement(node, after, exits)
        return after

    def statement(self, node, after, exits):
        following = self.following(node, after, exits)
        if node in self.uses.calls or isinstance(node, BRANCHES):
            return self.add(node, node.context, following, exits)
        return following

    def following(self, node, after, exits):
        match node:
            case ast.Return():
                return exits.returning
            case ast.Break() | ast.Continue():
                return exits.loop
            case ast.Raise():
                return ()
            case ast.Expr(ast.Call(callee)) if self.names.library_name(callee) in library.EXITS:
                return ()
            case ast.If(_, body, orelse):
                return self.block(body, after, exits) + self.block(orelse, after, exits)
            case ast.Match(_, cases):
                return sum((self.block(case.body, after, exits) for case in cases), after)
            case ast.With(items, body) if any(map(is_suppressing, items)):
                return self.block(body, after, replace(exits, rescues=exits.rescues + after)) + after
            case ast.With(_, body) | ast.AsyncWith(_, body) | ast.ClassDef(body=body):
                return self.block(body, after, exits)
        if isinstance(node, TRIES):
            return self.following_try(node, after, exits)
        if isinstance(node, loops.LOOPS):
            otherwise = self.block(node.orelse, after, exits)  # Even code that can't be reached has its passages.
            ended = () if loops.is_true(getattr(node, "test", None)) else otherwise
            is_endless = loops.is_endless(node)
            body = self.block(node.body, ended, replace(exits, loop=ended if is_endless else ended + after))
            return ended if is_endless else body + ended
        return after

    def following_try(self, node, after, exits):
        if node.finalbody:
            after, cleanup = self.block(node.finalbody, after, exits), self.block(node.finalbody, (), exits)
            exits = Exits(exits.loop + cleanup, exits.returning + cleanup, exits.rescues + cleanup)
        handlers = sum((self.block(handler.body, after, exits) for handler in node.handlers), ())
        guarded = replace(exits, rescues=exits.rescues + handlers)
        return self.block(node.body, self.block(node.orelse, after, exits), guarded) + handlers
