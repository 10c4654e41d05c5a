"""Parsing, and small questions about syntax trees."""
import ast
import hashlib
import warnings

from stet import Invalid

warnings.simplefilter("ignore")  # The compiler's warnings about the service aren't ours to print.


def parse(source):
    try:
        # Some errors, such as a `return` outside a function, only show up in a full compile.
        compile(source, "<source>", "exec", dont_inherit=True)
        return ast.parse(source)
    except SyntaxError as error:
        raise Invalid(error.lineno or 1, error.msg) from None
    except (ValueError, RecursionError, MemoryError) as error:
        raise Invalid(1, str(error) or "it's nested too deeply") from None


def digest(nodes):
    """Hashes what the nodes mean, leaving out where they are. It uses no recursion, so any depth will do."""
    parts, pending = [], [list(nodes)]
    while pending:
        item = pending.pop()
        if isinstance(item, ast.AST):
            parts.append(type(item).__name__)
            pending.extend(getattr(item, field, None) for field in item._fields)
        elif isinstance(item, list):
            parts.append(f"[{len(item)}")
            pending.extend(item)
        else:
            parts.append(hex(item) if type(item) is int else ascii(item))  # Python won't print a huge decimal.
    return hashlib.sha256("\n".join(parts).encode()).hexdigest()


FUNCTIONS = (ast.FunctionDef, ast.AsyncFunctionDef)
COMPREHENSIONS = (ast.ListComp, ast.SetComp, ast.DictComp, ast.GeneratorExp)
BLOCKS = {"body", "orelse", "finalbody", "handlers", "cases"}


def split_dotted(node):
    """Takes `a.b.c` apart into the node for `a` and ["b", "c"]."""
    attributes = []
    while isinstance(node, ast.Attribute):
        attributes.append(node.attr)
        node = node.value
    return node, attributes[::-1]


def last_word(node):
    """The `c` of `a.b.c`, or of a plain `c`."""
    return node.attr if isinstance(node, ast.Attribute) else node.id if isinstance(node, ast.Name) else ""


def is_special(name):
    return name.startswith("__") and name.endswith("__")


def is_private(name):
    """In a class, Python puts the class's name in front of such a name."""
    return name.startswith("__") and not name.endswith("__")


def walk_outside(nodes, should_skip):
    """Like ast.walk, but it doesn't look inside the nodes that `should_skip` picks."""
    pending = list(nodes)
    while pending:
        node = pending.pop()
        yield node
        if not should_skip(node):
            pending.extend(ast.iter_child_nodes(node))


def is_function(node):
    return isinstance(node, (*FUNCTIONS, ast.Lambda))


def root_of(node):
    """The `a` of `a.b[c].d`."""
    while isinstance(node, (ast.Attribute, ast.Subscript)):
        node = node.value
    return node


def ancestors(node):
    """The nodes around this one, from the inside out, as far as its function."""
    while (node := node.parent) and not is_function(node):
        yield node


def statement_of(node):
    while not isinstance(node, ast.stmt):
        node = node.parent
    return node


def statement_digest(node):
    """A digest of the statement that has this node, without the blocks below it."""
    statement = statement_of(node)
    if not hasattr(statement, "digest"):
        statement.digest = digest(value for field, value in ast.iter_fields(statement) if field not in BLOCKS)
    return statement.digest


def is_read(node):
    return isinstance(node, ast.Name) and (isinstance(node.ctx, ast.Load) or isinstance(node.parent, ast.AugAssign))


def start_of(node):
    return node.lineno, node.col_offset


def end_of(node):
    return node.end_lineno, node.end_col_offset


def is_thrown_away(node):
    """Whether nothing is done with an expression's value."""
    match node.parent:
        case ast.Expr() | ast.Assign([ast.Name("_")]):
            return True
        case ast.BoolOp(_, [*_, last]) | ast.ListComp(last) | ast.Await(last):
            return node is last and is_thrown_away(node.parent)
        case ast.IfExp(test):
            return node is not test and is_thrown_away(node.parent)
    return False


def text_of(node):
    """A string literal's text, with any lone surrogate escaped. For another node, it's None."""
    if isinstance(node, ast.Constant) and isinstance(node.value, str):
        return node.value.encode(errors="backslashreplace").decode()
