#!/usr/bin/env python3
"""Checks that $PROGRAM overlooks every comment, and nothing else.

It puts comments wherever they can go, in each kind of syntax and in some real modules. Then it
drops, replaces and moves each token. If Python compiles that to other code, the edit has to be seen.
"""
import io
import textwrap
import tokenize
import types
import warnings
from pathlib import Path

from live import advice_for

# Each is one statement that binds x.
STATEMENTS = [
    "x = 1, 1.0, 1j, True, None, ..., 'a', b'a', '', '# a', 'a\\nb'",
    "x = [a, [b], c], {a, b}, {a: b, **c}, (a,), [*a]",
    "x = -a + b * (c - d) ** e if a < b <= c and not d else a is not b or c in d",
    "x = a.b[c:d, ::e](f, *g, h=i, **j)",
    "x = f'{a!r:>{b}} # {c=}' 'd'",
    "x = '''a\n# b\n'''",
    "x = [a for a in b if c for d in e], {a: b for a, b in c}, (y := a)",
    "x = lambda a, /, b=1, *c, d, e=2, **f: a",
    "x: list[int] = a",
    "x += a",
    "y = x, *z = a",
    "import a.b as x",
    "from a.b import c as x",
    "from ..a import b as x",
    "@a\n@b(c)\ndef x(d: e = 1, *, f) -> g:\n  'Doc.'\n  global h\n  h = yield from d\n  return f",
    "def x(a):\n  def b():\n    nonlocal a\n    a = 1\n  assert a, b\n  del a.b\n  raise a from b",
    "async def x():\n  async with a as b, c:\n    async for d in e:\n      await d\n    yield d",
    "class x(a, b=c):\n  d: int\n  e = 1",
    "for x in a:\n  if b:\n    continue\n  elif c:\n    break\n  d\nelse:\n  e",
    "while a:\n  x = 1\n  if b:\n    c\n    d",
    "try:\n  x = a\nexcept (b, c) as d:\n  e\nelse:\n  f\nfinally:\n  g",
    "try:\n  x = a\nexcept* b:\n  c",
    "match a:\n  case [x, *b] if c: d\n  case {'a': 1 | None, **e}: f\n  case g.h(i, j=_) as k: l",
]
REAL_MODULES = ["argparse", "dataclasses", "tokenize"]
COMMENTS = ["#", "# type: int", "# type: ignore", "# '''\"(", "# \\", "# शुल्क\u2028\f x = 2", "#!/bin/sh", "# coding: utf-8"]
REPLACEMENTS = "q 0 1 1.0 True None 'a' b'a' 'None' + * ** < = -= , . and or".split() + [""]


def advice(running, proposed):
    return advice_for({"app.py": "", **running}, {"app.py": "", **proposed})


def tokens(source):
    """Yields each token, with where it starts and ends."""
    starts = [0]
    for line in source.split("\n"):
        starts.append(starts[-1] + len(line) + 1)
    for token in tokenize.generate_tokens(io.StringIO(source).readline):
        yield token, *(starts[line - 1] + column for line, column in (token.start, token.end))


def commented(source, comment):
    """Puts the comment at the top, after and below each line, and after each token that's in brackets."""
    pieces, done, brackets, strings = [f"{comment}\n"], 0, 0, 0
    for token, start, end in tokens(source):
        kind = tokenize.tok_name[token.exact_type]
        brackets += (kind in ("LPAR", "LSQB", "LBRACE")) - (kind in ("RPAR", "RSQB", "RBRACE"))
        strings += kind.endswith("STRING_START") - kind.endswith("STRING_END")  # Python 3.12 splits up an f-string.
        if kind == "COMMENT":
            pieces.append(source[done:start])
        elif kind == "NEWLINE":
            pieces.append(f" {comment}\r\n\n   {comment}\n")
        else:
            pieces.append(source[done:end] + (f" {comment}\n" if brackets and not strings else ""))
        done = end
    return "".join(pieces) + comment


def mutants(source):
    spans = [(start, end) for token, start, end in tokens(source) if token.string.strip()]
    for start, end in spans:
        for other in REPLACEMENTS:
            yield f"{source[:start]}{other} {source[end:]}"
        for at in range(start, end):
            yield source[:at] + source[at + 1:]
            yield source[:at] + source[at].swapcase() + source[at + 1:]
        for _, later in [span for span in spans if span[0] >= end][:3]:
            yield f"{source[:start]}{source[end:later]} {source[start:end]} {source[later:]}"
    lines = source.splitlines(keepends=True)
    for at, line in enumerate(lines):
        for moved in "  " + line, line.removeprefix("  "):
            yield "".join([*lines[:at], moved, *lines[at + 1:]])


def instructions(code):
    constants = [instructions(each) if isinstance(each, types.CodeType) else repr(each) for each in code.co_consts]
    signature = code.co_flags, code.co_argcount, code.co_posonlyargcount, code.co_kwonlyargcount
    return code.co_code, constants, code.co_names, code.co_varnames, signature


def means_something_else(source, mutant):
    try:
        return instructions(compile(source, "", "exec")) != instructions(compile(mutant, "", "exec"))
    except SyntaxError:
        return False


def check_comments(sources):
    running = {f"m{n}.py": source for n, source in enumerate(sources)}
    for comment in COMMENTS:
        given = advice(running, {path: commented(source, comment) for path, source in running.items()})
        assert given == "Nothing to do.\n", f"with {comment!r}:\n{given}"


def check_comments_beside_an_edit():
    running = {path.name: path.read_text() for path in Path(__file__).parent.parent.glob("example/*.py")}
    proposed = running | {"tariffs.py": running["tariffs.py"].replace("13", "15")}
    expected = advice(running, proposed)
    assert expected.startswith("Reload")
    assert advice(running, {path: commented(source, "# VAT") for path, source in proposed.items()}) == expected


def files_for(number, source):
    """The source as a module, one that copies its x, and one where only the whole file's digest covers it."""
    return {
        f"p/q/m{number}.py": source,
        f"copier{number}.py": f"from p.q.m{number} import x",
        f"script{number}.py": "if __name__ == '__main__':\n" + textwrap.indent(source, " "),
    }


def check_edits(sources):
    """Nothing imports these files, so the advice names each one that an edit affects."""
    edits = sorted({(old, new) for old in sources for new in mutants(old) if means_something_else(old, new)})
    assert {old for old, _ in edits} == set(sources)
    running, proposed = {}, {}
    for number, (old, new) in enumerate(edits):
        running |= files_for(number, old)
        proposed |= files_for(number, new)
    reasons = advice(running, proposed).splitlines()
    affected = {line.split(":")[0].strip() for line in reasons if "the edit affects it" in line}
    missed = [(path, running[path], proposed[path]) for path in running if path not in affected]
    assert not missed, f"{len(missed)} files were overlooked, such as {missed[:3]}"
    print(f"{len(edits)} edits were seen")


warnings.simplefilter("ignore")
samples = [f"{statement}\n" for statement in STATEMENTS]
library = Path(tokenize.__file__).parent
check_comments(samples + [(library / f"{name}.py").read_text("utf-8") for name in REAL_MODULES])
check_comments_beside_an_edit()
check_edits(samples)
