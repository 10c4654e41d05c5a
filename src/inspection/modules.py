"""Names a service's modules, and rewrites each into a plainer form with the same meaning."""
import ast
import symtable

from stet import ExportList

from . import library, syntax


class Module:
    def __init__(self, name, path, source, is_main, for_patching):
        self.name, self.path, self.for_patching = name, path, for_patching
        self.package = name if path.endswith("/__init__.py") else name.rpartition(".")[0]
        self.table = symtable.symtable(source, path, "exec")
        self.tree = DropUnreached(is_main).visit(syntax.parse(source))
        self.nodes = list(ast.walk(self.tree))
        self.postpones_annotations = any(map(postpones_annotations, self.tree.body))
        self.exports = self.export_list = None  # These are found once all of the modules have been parsed.


def postpones_annotations(statement):
    match statement:
        case ast.ImportFrom("__future__", features):
            return any(each.name == "annotations" for each in features)
    return False


def name_modules(paths):
    """Maps each path to its module's name. A file that no import could reach is named by its path."""
    names, known = {}, set(paths)
    for path in paths:
        stem = path.removesuffix(".py")
        is_reachable = "." not in stem and f"{stem}/__init__.py" not in known
        names[path] = stem.removesuffix("/__init__").replace("/", ".") if is_reachable else f"/{path}"
    return names


def with_packages(names):
    """Adds the packages above these modules, since a folder needs no __init__.py to be one."""
    return {name.rsplit(".", depth)[0] for name in names for depth in range(name.count(".") + 1)}


def method_names(module):
    """Yields the name that each method is found by, and its own. They differ after `__radd__ = __add__`."""
    classes = [node for node in module.nodes if isinstance(node, ast.ClassDef)]
    for node in syntax.walk_outside(classes, syntax.is_function):
        match node:
            case ast.FunctionDef(name) | ast.AsyncFunctionDef(name):
                yield name, name
            case ast.Assign(targets, ast.Name(name)):
                yield from ((alias, name) for alias in map(syntax.last_word, targets) if syntax.is_special(alias))


def read_attributes(module):
    """The attributes that a module may read. It may name one in a text, as for `getattr`."""
    read = {node.attr for node in module.nodes if isinstance(node, ast.Attribute) and isinstance(node.ctx, ast.Load)}
    return read | set(map(syntax.text_of, module.nodes))


def reads_annotations(module):
    words = set()
    for node in module.nodes:
        match node:
            case ast.Attribute(attr=word) | ast.alias(word) | ast.ImportFrom(word):
                words.add(word)
    return any(words.issuperset(reader.split(".")) for reader in library.ANNOTATION_READERS)


class DropUnreached(ast.NodeTransformer):
    """Drops the code that's for type checkers, or for when another module is the program."""

    def __init__(self, is_main):
        self.is_main = is_main

    def visit_If(self, node):
        self.generic_visit(node)
        if syntax.last_word(node.test) == "TYPE_CHECKING":
            return node.orelse
        if isinstance(node.test, ast.Compare) and ast.unparse(node.test) == "__name__ == '__main__'":
            return node.body if self.is_main else node.orelse
        return node


class Star(ast.stmt):
    """Stands for a star import that has been spelled out, though it may have no names."""
    _fields = ("source",)


class SplitImports(ast.NodeTransformer):
    """Gives each imported name its own absolute import. A star is spelled out if its module is the service's."""

    def __init__(self, module, modules):
        self.module, self.modules = module, modules

    def visit_Import(self, node):
        return [ast.copy_location(ast.Import([alias]), node) for alias in node.names]

    def visit_ImportFrom(self, node):
        source, aliases = absolute_name(self.module, node), node.names
        star = []
        if aliases[0].name == "*" and source in self.modules:
            star = [ast.copy_location(Star(source), node)]
            aliases = [ast.alias(name) for name in self.modules[source].exports]
        return star + [ast.copy_location(ast.ImportFrom(source, [alias], 0), node) for alias in aliases]


def absolute_name(module, node):
    """The module that a `from` imports. It's "" if its dots lead out of the service's folder."""
    if node.level == 0:
        return node.module
    parts = module.package.split(".") if module.package else []
    if node.level > len(parts):
        return ""
    return ".".join(parts[:len(parts) - node.level + 1] + ([node.module] if node.module else []))


def find_exports(module, modules, seen):
    """The names that a star import of the module may copy, in order, and how its `__all__` is written."""
    if module.name in seen:
        return [], ExportList.absent
    seen.add(module.name)
    nodes = list(syntax.walk_outside(module.tree.body, syntax.is_function))
    mentions = [node for node in nodes if isinstance(node, ast.Name) and node.id == "__all__"]
    for node in module.tree.body:
        match node:
            case ast.Assign([target], ast.List(items) | ast.Tuple(items)) if mentions == [target]:
                if all(isinstance(item, ast.Constant) and isinstance(item.value, str) for item in items):
                    return list(dict.fromkeys(item.value for item in items)), ExportList.literal

    names = {
        symbol.get_name() for symbol in module.table.get_symbols()
        if symbol.is_assigned() or symbol.is_imported() or symbol.is_declared_global()
    }
    is_computed = "__all__" in names
    for node in nodes:
        if isinstance(node, ast.ImportFrom):
            names.update(alias.asname or alias.name for alias in node.names if alias.name != "*")
            if node.names[0].name == "*" and (source := modules.get(absolute_name(module, node))):
                names.update(find_exports(source, modules, seen)[0])
    if is_computed:
        return sorted(names), ExportList.computed
    return sorted(name for name in names if not name.startswith("_")), ExportList.absent
