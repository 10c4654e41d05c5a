"""Lists a module's globals: what each is, and a digest of the code that makes it."""
import ast
from collections import defaultdict

from stet import Contents, Definition, Dotted, Kind

from . import library, syntax
from .library import Behavior
from .modules import Star
from .names import imported, variable
from .outline import CONSTRUCTORS, parameters

RANKS = [Contents.immutable, Contents.flat, Contents.nested]
IMMUTABLE, FLAT, NESTED = range(3)


def find_definitions(outline, names, attributes):
    """`attributes` are those that any of the service's code may read."""
    bindings = defaultdict(list)
    for (scope, name), nodes in names.bindings.items():
        if scope is None:
            bindings[name] += nodes
    for node in outline.nodes:
        if names.is_building(node):
            bindings[node.id].append(node)
        elif isinstance(node, ast.Constant) and node.context.statement is outline.module.tree.body[0] is node.parent:
            bindings["__doc__"].append(node)

    body = outline.module.tree.body
    positions = {statement: position for position, statement in enumerate(body)}
    digests = [syntax.digest([statement]) for statement in body]
    statements = {routine.node: routine.index for routine in outline.routines if not routine.parent}
    for name, nodes in bindings.items():
        if all(node.parent is None for node in nodes) and (target := names.sole_import((None, name))):
            digest = repr(target)
        else:
            # What lies between two bindings matters too, since it sees the first and not the second.
            at = [positions[node.context.statement] for node in nodes if not node.context.routine.parent]
            digest = syntax.digest(digests[min(at):max(at) + 1] if at else [])
        binders = {syntax.statement_of(node) for node in nodes}
        is_conditional = not always_binds({node.context.statement for node in nodes}, binders)
        wording = wording_of(nodes, names, attributes) or digest
        for node in nodes:
            for details in describe(node, names):
                defaults = dict(
                    contents=Contents.immutable, dotted=[], fields=[], tuple_fields=[], layout="", core_layout="",
                )
                yield Definition(
                    module=names.module, name=name, line=node.lineno, digest=digest, is_conditional=is_conditional,
                    statement=statements[node.context.statement], wording=wording, **(defaults | details),
                )


def wording_of(bindings, names, attributes):
    """A digest of a class without the fields that nothing reads. It's None unless its bases are Python's own."""
    def is_silent(statement):
        match statement:
            case ast.Assign([ast.Attribute(ast.Name(), field)]):
                return field not in attributes and field not in library.MESSAGE_FIELDS
        return isinstance(statement, ast.Pass)

    def heard(member):
        is_init = getattr(member, "name", "") == "__init__"
        return [member.args, [each for each in member.body if not is_silent(each)]] if is_init else member

    match bindings:
        case [ast.ClassDef(_, [_, *_] as bases, [], body, [], parent=None)]:
            if all(names.library_name(base) in library.PLAIN_BASES for base in bases):
                return syntax.digest([bases, *map(heard, body)])


def always_binds(block, binders):
    """Whether every way to the end of a block runs one of these statements."""
    def is_sure(statement):
        match statement:
            case ast.If(_, body, orelse):
                return always_binds(body, binders) and always_binds(orelse, binders)
            case ast.Try(body) if binders & set(body) and all(isinstance(each, (ast.ImportFrom, Star)) for each in body):
                return True  # exports.stet works out whether such an import finds its name.
            case ast.Try(body, handlers, orelse):
                return all(always_binds(way, binders) for way in [body + orelse, *(each.body for each in handlers)])
            case ast.For() | ast.Match():
                return False
        return statement in binders or isinstance(statement, ast.Raise)

    return any(map(is_sure, block))


def describe(node, names):
    """Yields what one binding makes. A class that's decorated may be any value as well."""
    if node.context.routine.parent:
        yield dict(kind=Kind.value_, contents=Contents.nested)
    elif target := imported(node):
        yield dict(kind=Kind.alias, dotted=[Dotted(target[0], list(target[1]))])
    elif isinstance(node, ast.ClassDef):
        yield describe_class(node, names)
        if None in names.decorator_names(node):
            yield dict(kind=Kind.value_)
    elif isinstance(node, syntax.FUNCTIONS):
        is_wrapped = None in names.decorator_names(node)
        contents = NESTED if is_wrapped else most_mutable(node.args.defaults + node.args.kw_defaults, names)
        yield dict(kind=Kind.function, contents=RANKS[contents])
    elif is_alias(node.parent, names):
        yield dict(kind=Kind.alias, dotted=[names.dotted(node.parent.value)])
    else:
        value = assigned_value(node)
        maker = isinstance(value, ast.Call) and names.library_name(value.func)
        if maker == "collections.namedtuple" or (maker == "type" and len(value.args) == 3):
            yield dict(kind=Kind.class_, tuple_fields=tuple_fields(value, names), layout=syntax.digest([value]))
        else:
            yield dict(kind=Kind.value_, contents=RANKS[mutability(value, names)])


def tuple_fields(node, names):
    """The fields of the class that a call of `namedtuple` makes. Any other node has none."""
    if not isinstance(node, ast.Call) or names.library_name(node.func) != "collections.namedtuple":
        return []
    match node.args:
        case [_, ast.List(items) | ast.Tuple(items)] if all(map(syntax.text_of, items)):
            return list(map(syntax.text_of, items))
        case [_, ast.Constant(str()) as spelling]:
            return syntax.text_of(spelling).replace(",", " ").split()
    return [""]


def is_alias(statement, names):
    """Whether this is `name = other.name` at the top of a module."""
    match statement:
        case ast.Assign([ast.Name() as target], value) | ast.AnnAssign(ast.Name() as target, _, ast.expr() as value):
            is_global = variable(target, target.id)[0] is None
            is_loading = not statement.context.routine.parent and not statement.context.is_repeated
            return is_global and is_loading and names.dotted(value) is not None
    return False


def assigned_value(node):
    """The expression that a binding's value comes from. For an item that's added, it's the whole statement."""
    while node.parent and not isinstance(node, (ast.stmt, ast.NamedExpr, ast.withitem)):
        node = node.parent
    match node:
        case ast.Assign(value=value) | ast.AnnAssign(value=value) | ast.AugAssign(value=value):
            return value
        case ast.NamedExpr(value=value) | ast.For(iter=value) | ast.withitem(value) | ast.Match(value):
            return value
        case ast.Expr(ast.Call(args=arguments)):
            return ast.List(arguments)


def most_mutable(nodes, names):
    return max((mutability(node, names) for node in nodes), default=IMMUTABLE)


def mutability(node, names):
    """How much of the value could be changed in place. The names in it are looked into later, in Stet."""
    match node:
        case None | ast.Constant() | ast.JoinedStr() | ast.Lambda() | ast.Compare():
            return IMMUTABLE
        case ast.Tuple(items):
            return NESTED if most_mutable(items, names) else IMMUTABLE
        case ast.List(items) | ast.Set(items) | ast.Dict(values=items):
            return NESTED if most_mutable(items, names) else FLAT
        case ast.ListComp(item) | ast.SetComp(item) | ast.DictComp(value=item):
            return NESTED if mutability(item, names) else FLAT
        case ast.GeneratorExp():
            return NESTED
        case ast.Call() if not hasattr(node, "context"):
            return IMMUTABLE  # It's in an annotation that's never evaluated.
        case ast.Call() if names.cached_function(node):
            return NESTED
        case ast.Call(callee, arguments, keywords):
            name, behavior = names.library_name(callee), names.behavior(callee)
            inside = most_mutable(arguments + keywords, names)
            if behavior is Behavior.SCALAR and (name or not names.dotted(callee)):
                return IMMUTABLE
            if name in ("tuple", "frozenset") and inside <= FLAT:
                return IMMUTABLE
            if name in ("dict", "list", "set", "sorted") and not keywords:
                return max(inside, FLAT)
            return inside if name and behavior in (Behavior.PICK, Behavior.WRAPPER, Behavior.DECORATOR) else NESTED
    return most_mutable(ast.iter_child_nodes(node), names)


def describe_class(node, names):
    methods = {each.name: each for each in node.body if isinstance(each, syntax.FUNCTIONS)}
    attributes = [each for each in node.body if not isinstance(each, (*syntax.FUNCTIONS, ast.Expr, ast.Pass))]
    fields = {
        each.id for each in syntax.walk_outside(attributes, syntax.is_function)
        if isinstance(each, ast.Name) and isinstance(each.ctx, ast.Store)
    }
    for method in (each for each in ast.walk(node) if isinstance(each, syntax.FUNCTIONS)):
        fields.update(each.attr for each in attributes_of_self(method) if isinstance(each.ctx, ast.Store))

    callees = {each.func for each in ast.walk(node) if isinstance(each, ast.Call)}

    def layout(is_followed):
        builders = sorted(CONSTRUCTORS & methods.keys())
        for name in builders:  # The list grows to take in the methods that they call.
            used = {each.attr for each in attributes_of_self(methods[name]) if is_followed(each)}
            builders += sorted(used & methods.keys() - set(builders))
        header = node.bases + node.keywords + node.decorator_list
        return syntax.digest([header, attributes, [methods[name] for name in builders], sorted(fields)])

    bases = [names.dotted(base.value if isinstance(base, ast.Subscript) else base) for base in node.bases]
    return dict(
        kind=Kind.class_,
        contents=RANKS[most_mutable([getattr(each, "value", each) for each in attributes], names)],
        dotted=[base for base in bases if base],
        fields=sorted(fields),
        tuple_fields=[field for base in node.bases for field in tuple_fields(base, names)],
        layout=layout(lambda _: True),
        core_layout=layout(lambda attribute: attribute in callees),
    )


def attributes_of_self(method):
    first = [each.arg for each in parameters(method)[:1]]
    return [
        node for node in ast.walk(method)
        if isinstance(node, ast.Attribute) and isinstance(node.value, ast.Name) and [node.value.id] == first
    ]
