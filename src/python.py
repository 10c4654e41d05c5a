"""The Python side of python.stet."""
import gc
import sys
from contextlib import contextmanager

from stet import Facts, Module, Routine, TooComplex

from inspection import branches, differences, implied, library, modules, syntax
from inspection.definitions import find_definitions
from inspection.doubts import find_doubts
from inspection.flows import find_conditions, find_flows, trace_statements
from inspection.makings import find_stretches
from inspection.names import Names
from inspection.outline import Outline
from inspection.passages import Passages
from inspection.rounds import find_long_loops
from inspection.steps import Steps, find_arguments
from inspection.uses import Uses, is_setter, takes_class

# The syntax trees stay in use to the end, so looking for garbage as often as usual only wastes time.
gc.set_threshold(200_000)


def digest(source):
    return syntax.digest(syntax.parse(source).body)


def compare(running, proposed, with_constants):
    return differences.compare(running, proposed, with_constants)


def describe_for_patching(sources, main):
    return describe(sources, main, for_patching=True)


def describe(sources, main, for_patching=False):
    names = modules.name_modules([source.path for source in sources])
    service = {}
    for source in sources:
        with reading(source.path):
            name = names[source.path]
            service[name] = modules.Module(name, source.path, source.text, source.path == main, for_patching)

    for module in service.values():
        with reading(module.path):
            module.exports, module.export_list = modules.find_exports(module, service, set())

    facts = Facts(
        modules=[], routines=[], definitions=[], uses=[], flows=[], steps=[], conditions=[], passages=[],
        stretches=[], arguments=[], doubts=[], long_loops=[], drainers=sorted(library.DRAINERS),
    )
    method_names = {}
    for module in service.values():
        for alias, name in modules.method_names(module):
            method_names.setdefault(alias, set()).add(name)
    reads_annotations = any(map(modules.reads_annotations, service.values()))
    attributes = set().union(*map(modules.read_attributes, service.values()))
    packages = modules.with_packages(service)
    for module in service.values():
        with reading(module.path):
            modules.SplitImports(module, service).visit(module.tree)
            outline = Outline(module, len(facts.routines), reads_annotations)
            add_module(facts, outline, packages, method_names, attributes)
    return facts


@contextmanager
def reading(path):
    try:
        yield
    except RecursionError:
        raise TooComplex(path) from None


def add_module(facts, outline, packages, method_names, attributes):
    module, names = outline.module, Names(outline, packages)
    facts.definitions.extend(find_definitions(outline, names, attributes))
    uses = Uses(outline, names, method_names, len(facts.uses))
    for statement, variables in trace_statements(outline, names, uses):  # These add to the uses.
        facts.flows.extend(find_flows(statement))
        facts.steps.extend(Steps(statement, variables))
        facts.conditions.extend(find_conditions(statement))
        facts.stretches.extend(find_stretches(statement))
        facts.arguments.extend(find_arguments(statement))
        if module.for_patching:
            facts.long_loops.extend(find_long_loops(statement, variables))
    facts.uses.extend(uses.found)
    facts.passages.extend(Passages(outline, names, uses, len(facts.passages)).found)
    facts.doubts.extend(find_doubts(outline, names))
    has_standard_name = module.name in sys.stdlib_module_names
    facts.modules.append(Module(module.name, module.path, module.exports, module.export_list, has_standard_name))
    for routine in outline.routines:
        facts.routines.append(Routine(
            module=module.name,
            line=routine.node.lineno,
            kind=routine.kind,
            name=getattr(routine.node, "name", ""),
            class_name=routine.class_name,
            parent=routine.parent and routine.parent.index,
            takes_class=takes_class(routine),
            is_setter=is_setter(routine),
            is_getter=implied.is_getter(routine),
            is_traced=implied.is_traced(routine),
            is_branch=isinstance(routine.node, branches.BRANCHES),
            never_returns=routine.never_returns,
            may_go_on=routine.may_go_on,
            has_yield=routine.has_yield,
        ))
