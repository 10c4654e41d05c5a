"""Parsing, and small questions about syntax trees."""
import ast
import hashlib
import warnings

from stet import Invalid

warnings.simplefilter("ignore")  # The compiler's warnings about the service aren't ours to print.


def parse(source):
    try:
        # Some errors, such as a `return` outside a function, only show up in a full compile.
        compile(source, "<source>", "exec", dont_inherit=True)
        return ast.parse(source)
    except SyntaxError as error:
        raise Invalid(error.lineno or 1, error.msg) from None
    except (ValueError, RecursionError, MemoryError) as error:
        raise Invalid(1, str(error) or "it's nested too deeply") from None


def digest(nodes):
    """Hashes what the nodes mean, leaving out where they are. It uses no recursion, so any depth will do."""
    parts, pending = [], [list(nodes)]
    while pending:
        item = pending.pop()
        if isinstance(item, ast.AST):
            parts.append(type(item).__name__)
            pending.extend(getattr(item, field, None) for field in item._fields)
        elif isinstance(item, list):
            parts.append(f"[{len(item)}")
            pending.extend(item)
        else:
            parts.append(hex(item) if type(item) is int else ascii(item))  # Python won't print a huge decimal.
    return hashlib.sha256("\n".join(parts).encode()).hexdigest()
