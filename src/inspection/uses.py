"""Finds each place where a module's code reads, calls, assigns or imports something."""
import ast
import builtins
import re
from collections import defaultdict

from stet import Action, Dotted, Role, RoutineKind, Target, Use

from . import assignments, implied, library, syntax
from .definitions import is_alias
from .library import Behavior
from .modules import Star
from .names import variable
from .outline import CONSTRUCTORS, Defined, parameters


class Uses:
    def __init__(self, outline, names, method_names, first_use):
        self.names, self.method_names, self.first_use = names, method_names, first_use
        self.body, self.for_patching = outline.module.tree.body, outline.module.for_patching
        self.found = []
        self.values = {}  # for a node, the use that gives its value
        self.calls = defaultdict(dict)  # for a statement or a lambda, the node of each use that calls or imports
        self.writes = {}  # for a target that begins with a global, the use that assigns it
        self.closures = {}  # for a routine, the use that gives its function
        self.local_classes = {}  # likewise, for a class that a function defines
        self.cached_calls = {}  # for a cached function or a call that makes one, a use for the calls that fill it
        self.indirect_calls = {}  # for a call such as `map(f, xs)`, the uses that call f
        self.offers = {}  # for a library's harmless call, the uses for the arguments that it may call
        self.caught = {}  # for a handler, or for anything else that gets the exception being handled, a use for that
        self.implied = {}  # for an expression, a use for the methods that it may run with no call
        self.updates = {}  # for a variable's `+=` or the like, a use that stands for any change that it makes
        self.orders = {}  # for a call such as `rows.sort()`, a use for the order that it leaves its list in
        self.methods = {}  # for what may take a method from an object, that object's node and a use for the method
        self.receivers = {
            (routine.node.inner.scope, first.arg): routine
            for routine in outline.routines if has_receiver(routine) for first in parameters(routine.node)[:1]
        }
        for node in outline.nodes:
            self.visit(node)

    def add(self, node, target, action, role=Role.other, context=None):
        context = context or node.context
        role = Role.hint if context.is_hint else role
        is_optional = is_caught(node, library.IMPORT_ERRORS) if action is Action.load else self.has_fallback(node)
        self.found.append(Use(
            context.routine.index, node.lineno, target, action, role, context.is_repeated, is_optional,
            action is Action.call and self.gives_handle(node), action is Action.offer and self.is_only_held(node),
        ))
        use = self.first_use + len(self.found) - 1
        if action in (Action.load, Action.call, Action.plain_method) and context is node.context:
            owner = context.routine.node
            self.calls[owner if isinstance(owner, ast.Lambda) else syntax.statement_of(node)][use] = node
        return use

    def at(self, position):
        return self.found[position - self.first_use]

    def gives_handle(self, node):
        if not isinstance(node, ast.Call):
            return False
        name = self.names.library_name(node.func)
        return library.gives_handle(name) if name else syntax.last_word(node.func) in library.HANDLE_MAKERS

    def is_only_held(self, argument):
        match argument.parent:
            case ast.Call(callee) | ast.keyword(parent=ast.Call(callee)):
                return not isinstance(argument, ast.Call) and implied.only_holds(callee, self.names)
        return False

    def has_fallback(self, node):
        """Whether this looks up a global, or calls one, and carries on without it."""
        root, attributes = syntax.split_dotted(getattr(node, "func", node))
        if not isinstance(root, ast.Name) or not isinstance(root.ctx, ast.Load) or not self.names.dotted(root):
            return False
        bindings = self.names.bindings_of(root)
        if not bindings or not (hasattr(builtins, root.id) or is_caught(node, library.LOOKUP_ERRORS)):
            return False
        return bool(attributes) or not self.is_bound(root, bindings)

    def is_bound(self, name, bindings):
        """Whether a loading module is sure to have defined this global already."""
        if name.context.routine.parent:
            return False
        statements = {each.context.statement for each in bindings}
        earlier = statements.intersection(self.body[:self.body.index(name.context.statement)])
        return assignments.assigns(earlier, bindings) or assignments.is_assigned_before(name, bindings, lambda _: True)

    def is_read_early(self, node):
        """Whether a loading module looks for one of its own globals, which a reload would have left."""
        if not isinstance(node, ast.Name):
            return False
        if node.context.is_hint:
            return hasattr(builtins, node.id) and self.has_fallback(node) and not self.is_only_named(node)
        return not node.context.routine.parent and not node.context.is_repeated and self.has_fallback(node)

    def is_only_named(self, hint):
        """Any value will do for a whole annotation, and any function will for the `a` of `Optional[a]`."""
        if not hint.parent.context.is_hint:
            return True
        is_argument = isinstance(hint.parent, ast.Tuple) or getattr(hint.parent, "slice", None) is hint
        return is_argument and all(isinstance(each, syntax.FUNCTIONS) for each in self.names.bindings_of(hint))

    def visit(self, node):
        if self.is_read_early(node):
            self.add(node, Target.unbound(node.id), Action.read)
        if self.for_patching and isinstance(node, ast.expr):
            self.visit_implied(node)
        match node:
            case ast.Import([alias]):
                self.add(node, Target.dotted(Dotted(alias.name, [])), Action.load, Role.import_)
            case ast.ImportFrom(module, [alias]):
                target = Target.dotted(Dotted(module, [alias.name]))
                self.values[node] = self.add(node, target, Action.load, Role.import_)
            case Star(source=source):
                self.add(node, Target.star(source), Action.load, Role.import_)
            case ast.Lambda():
                self.add_closure(node, node.routine, Role.other)
            case Defined(definition=ast.ClassDef(name)):
                if variable(node, name)[0] is None:
                    self.values[node] = self.add(node, self.global_target(name), Action.read, Role.own)
                elif self.for_patching and node.context.routine.parent:
                    self.local_classes[node] = self.add(node, Target.local_class, Action.read)
            case Defined(definition=function):
                is_nested = function.routine.kind is RoutineKind.closure
                self.add_closure(node, function.routine, Role.other if is_nested else Role.own)
            case ast.FunctionDef() | ast.AsyncFunctionDef():
                self.visit_decorators(node)
                if node.name in library.EXCEPTION_TAKERS:
                    self.caught[node] = self.add(node, Target.caught, Action.read, context=node.inner)
            case ast.ClassDef():
                self.visit_class(node)
            case ast.Call():
                self.visit_call(node)
            case ast.Name() | ast.Attribute():
                self.visit_reference(node)
            case ast.Constant(str(text)) if not node.context.is_hint:
                self.visit_text(node, text)
            case ast.Assign([ast.Name(name), *_], value) if node.context.scope.is_class and syntax.is_special(name):
                self.offer_all([value])
            case ast.Yield() if not syntax.is_thrown_away(node):
                self.values[node] = self.add(node, Target.sent, Action.read)
            case ast.ExceptHandler():
                self.visit_handler(node)
            case ast.AugAssign(ast.Name(), _, value):
                if not isinstance(value, ast.Constant) and not self.names.is_container(value):
                    self.updates[node] = self.add(node, Target.update, Action.read)

    def visit_implied(self, node):
        run = implied.methods_run(node, self.names)
        wildcards = run & {implied.ANY_PROPERTY, implied.ANY_CODE}
        if methods := wildcards.union(*(self.method_names.get(name, []) for name in run)):
            target = Target.implied(sorted(methods), implied.is_deep(node, run))
            self.implied[node] = self.add(node, target, Action.read)

    def visit_text(self, node, text):
        """A library may look up a name such as "jobs:poll" for itself."""
        found = re.fullmatch(r"([\w.]+)[.:](\w+)", text)
        if found and found[1] in self.names.packages and f"{found[1]}.{found[2]}" not in self.names.packages:
            self.values[node] = self.add(node, Target.dotted(Dotted(found[1], [found[2]])), Action.read, Role.text)

    def visit_handler(self, node):
        if node.name:
            self.values[node] = self.caught[node] = self.add(node, Target.caught, Action.read)
        if isinstance(node.type, ast.Name) and node.type.id == "NameError" and not node.context.routine.parent:
            self.add(node, Target.unknown, Action.call)  # A reload would find the name, and take another path.

    def add_closure(self, node, routine, role):
        self.values[node] = self.closures[routine] = self.add(node, Target.closure(routine.index), Action.read, role)

    def global_target(self, name):
        return Target.dotted(Dotted(self.names.module, [name]))

    def visit_reference(self, node):
        parent, dotted = node.parent, self.names.dotted(node)
        is_receiver = isinstance(parent, ast.Attribute) and (is_callee(parent) or not isinstance(parent.ctx, ast.Load))
        if dotted and not isinstance(node.ctx, ast.Load):
            if isinstance(node, ast.Attribute) or node.context.routine.parent or node.context.is_repeated:
                self.writes[node] = self.add(node, Target.dotted(dotted), Action.write)
            if isinstance(parent, ast.AugAssign):
                self.values[node] = self.add(node, Target.dotted(dotted), Action.read)
        elif is_callee(node) or self.names.is_reloaded(node):
            pass  # The call is the use.
        elif dotted and is_receiver:
            if self.names.is_method(parent):
                self.values[node] = self.add(node, Target.dotted(dotted), Action.read, Role.receiver)
        elif dotted and isinstance(parent, ast.Raise):  # Raising a class calls it.
            self.values[node] = self.add(node, Target.dotted(dotted), Action.plain_call)
        elif dotted and node.context.is_hint and isinstance(parent, ast.Subscript) and node is parent.value:
            generic = Dotted(dotted.module, [*dotted.attributes, "__class_getitem__"])
            self.values[node] = self.add(node, Target.dotted(generic), Action.read)
        elif dotted and not isinstance(parent, ast.Attribute):
            self.values[node] = self.add(node, Target.dotted(dotted), Action.read, self.role_of(node))
        elif own_class := self.own_class(node):
            self.values[node] = self.add(node, own_class, Action.read)
        elif not dotted and isinstance(node, ast.Attribute) and isinstance(node.ctx, ast.Load):
            if node.attr in self.method_names:
                self.values[node] = self.add(node, self.method_target(node), Action.read)
            self.note_method(node, node.value, node.attr)

    def note_method(self, node, owner, name):
        if name in library.DRAINERS or name in self.method_names:
            self.methods[node] = owner, self.add(node, Target.method(name), Action.read)

    def role_of(self, node):
        if is_alias(node.parent, self.names):
            return Role.alias
        if isinstance(node, ast.Call) and syntax.last_word(getattr(node.parent, "func", None)) in library.TASK_STARTERS:
            return Role.task
        while node.parent and not isinstance(node.parent, (ast.stmt, ast.Lambda)):
            node = node.parent
        match node.parent:
            case ast.ClassDef(bases=bases) if node in bases:
                return Role.base
            case ast.AnnAssign(annotation=annotation) if node is annotation:
                return Role.annotation
            case _ if getattr(node, "is_decorator", False):
                return Role.decorator
            case definition if syntax.is_function(definition) and node is not definition.body:
                is_default = node in definition.args.defaults + definition.args.kw_defaults
                return Role.default if is_default else Role.annotation
        return Role.other

    def receiver_of(self, node):
        """The method whose `self` or `cls` this is, if it's one."""
        return self.receivers.get(variable(node, node.id)) if isinstance(node, ast.Name) else None

    def own_class(self, node):
        """The class that `type(self)` or `self.__class__` stands for."""
        match node:
            case ast.Attribute(instance, "__class__") | ast.Call(ast.Name("type"), [instance]):
                if method := self.receiver_of(instance):
                    return self.global_target(method.class_name)

    def calls_own_class(self, callee):
        method = self.receiver_of(callee)
        return self.own_class(callee) or (method and takes_class(method))

    def method_target(self, node):
        is_super = isinstance(node.value, ast.Call) and self.names.library_name(node.value.func) == "super"
        if self.receiver_of(node.value) or (is_super and node.context.routine.class_name):
            return Target.own_method(node.attr)
        return Target.method(node.attr)

    def callee_target(self, callee):
        if dotted := self.names.dotted(callee):
            return Target.dotted(dotted)
        if own_class := self.own_class(callee):
            return own_class
        if isinstance(callee, ast.Attribute):
            return self.method_target(callee)
        if isinstance(callee, ast.Lambda):
            return Target.closure(callee.routine.index)
        if (method := self.receiver_of(callee)) and is_decorated(method.node, "classmethod"):
            return self.global_target(method.class_name)
        if getattr(callee.parent, "is_decorator", False) and isinstance(callee, ast.Call) and callee in self.values:
            return Target.returned_by(self.values[callee])
        match self.names.bindings_of(callee) if isinstance(callee, ast.Name) else []:
            case [ast.FunctionDef(decorator_list=[]) | ast.AsyncFunctionDef(decorator_list=[]) as function]:
                return Target.closure(function.routine.index)
        return Target.unknown

    def visit_call(self, node):
        callee, behavior = node.func, self.names.behavior(node.func)
        name = self.names.library_name(callee)
        role = Role.decorator if getattr(node, "is_decorator", False) else self.role_of(node)
        if own_class := self.own_class(node):
            self.values[node] = self.add(node, own_class, Action.read)
        elif not (behavior and isinstance(callee, ast.Call)):
            if name:
                action = Action.plain_call if behavior or name in library.PLAIN_BASES else Action.call
            else:
                action = Action.plain_method if behavior or syntax.last_word(callee) in CONSTRUCTORS else Action.call
            self.values[node] = self.add(node, self.callee_target(callee), action, role)
        if name == "getattr" and len(node.args) > 1:
            attribute = syntax.text_of(node.args[1])
            target = Target.method(attribute) if attribute else Target.any_method
            self.values[node] = self.add(node, target, Action.read)
            self.note_method(node, node.args[0], attribute)
        if self.calls_own_class(callee):
            self.offers[node] = [self.add(node, Target.any_subclass, Action.offer)]
        if name in library.EXCEPTION_READERS:
            self.caught[node] = self.add(node, Target.caught, Action.read)
        if name in library.PROPERTY_MAKERS:
            self.offer_all(node.args[:1] + [each.value for each in node.keywords if each.arg == "fget"])
        if cached := self.names.cached_function(node):
            self.cached_calls[node] = self.add(cached, self.callee_target(cached), Action.call)
        if self.names.ordered_list(node):
            self.orders[node] = self.add(node, Target.order, Action.read)
        self.visit_called_arguments(node, name, behavior)

    def visit_called_arguments(self, node, name, behavior):
        """Adds the calls that a library makes for its caller, as in `sorted(xs, key=f)`."""
        keywords = node.keywords if name or behavior else []
        called = [each.value for each in keywords if each.arg in library.CALLED_KEYWORDS]
        if name in library.CALLS_FIRST_ARGUMENT:
            called += node.args[:1]
        elif (position := library.RUNNERS.get(syntax.last_word(node.func))) is not None:
            called += node.args[position:position + 1]
        if behavior not in (None, Behavior.WRAPPER, Behavior.DECORATOR, Behavior.MUTATOR):
            offered = [each for each in node.args + [each.value for each in node.keywords] if each not in called]
            self.offers[node] = self.offer_all(offered)
        action = Action.offer if behavior is Behavior.WRAPPER else Action.call
        role = Role.other if behavior else Role.task
        self.indirect_calls[node] = [
            self.add(each, self.callee_target(each), action, role) for each in called if not self.is_harmless(each)
        ]

    def offer_all(self, nodes):
        return [self.add(node, target, Action.offer) for node in nodes for target in self.possible_functions(node)]

    def possible_functions(self, node):
        if dotted := self.names.dotted(node):
            return [Target.dotted(dotted)]
        bindings = self.names.bindings_of(node) if isinstance(node, ast.Name) else []
        values = [node, *bindings, *(each.parent.value for each in bindings if isinstance(each.parent, ast.Assign))]
        return [Target.closure(value.routine.index) for value in values if syntax.is_function(value)]

    def is_harmless(self, callee):
        if isinstance(callee, ast.Call):
            return self.names.behavior(callee.func) is Behavior.SCALAR
        return isinstance(callee, ast.Constant) or library.behavior_of(self.names.library_name(callee))

    def visit_decorators(self, function):
        """Adds what the decorators do on each call, as if it were in the function's body."""
        decorators = self.names.decorator_names(function)
        is_generic = self.for_patching and any("singledispatch" in (name or "") for name in decorators)
        if None in decorators or is_generic:  # The service's own may put a wrapper in its place.
            self.add(function, Target.unknown, Action.call, context=function.inner)
        if any(library.is_cache(self.names.wrapper_name(each)) for each in function.decorator_list):
            target = Target.closure(function.routine.index)
            self.cached_calls[function] = self.add(function, target, Action.call, context=function.inner)
            if function.routine.kind is not RoutineKind.closure:
                owner = self.global_target(function.routine.class_name or function.name)
                self.add(function, owner, Action.write, context=function.inner)

    def visit_class(self, node):
        is_enum = self.names.is_enum(node)
        for method in node.body:
            if isinstance(method, syntax.FUNCTIONS) and runs_for_class(method, is_enum):
                self.add(method, Target.closure(method.routine.index), Action.offer)
        for base in node.bases:
            base = base.value if isinstance(base, ast.Subscript) else base
            if self.names.library_name(base) not in library.PLAIN_BASES and not self.is_harmless(base):
                self.add(base, self.callee_target(base), Action.subclass, Role.base)
        for keyword in node.keywords:
            if keyword.arg == "metaclass" and self.names.library_name(keyword.value) not in library.PLAIN_BASES:
                self.add(keyword.value, self.callee_target(keyword.value), Action.call, Role.base)


def runs_for_class(method, is_enum):
    """Whether Python may run it though the source neither calls it nor makes an instance."""
    is_hook = method.name.startswith("_") and method.name.endswith("_")
    return method.name == "__class_getitem__" or (is_enum and (is_hook or method.routine.kind is RoutineKind.implicit))


def is_callee(node):
    return isinstance(node.parent, ast.Call) and node.parent.func is node


def is_caught(node, errors):
    """Whether the code around a node carries on if it raises one of these."""
    caught = []
    while node.parent and not syntax.is_function(node.parent):
        match node.parent:
            case ast.Try(body, handlers) | ast.TryStar(body, handlers) if node in body:
                caught += [handler.type or ast.Name("BaseException") for handler in handlers]
            case ast.With(items):  # as in `with suppress(ImportError)`
                caught += items
        node = node.parent
    return any(syntax.last_word(part) in errors for each in caught for part in ast.walk(each))


def is_decorated(function, name):
    return any(syntax.last_word(decorator) == name for decorator in function.decorator_list)


def has_receiver(routine):
    is_method = routine.kind in (RoutineKind.constructor, RoutineKind.implicit, RoutineKind.method)
    return is_method and routine.class_name and not is_decorated(routine.node, "staticmethod")


def takes_class(routine):
    return bool(has_receiver(routine)) and (routine.node.name == "__new__" or is_decorated(routine.node, "classmethod"))


def is_setter(routine):
    return bool(has_receiver(routine)) and any(is_decorated(routine.node, name) for name in ("setter", "deleter"))
