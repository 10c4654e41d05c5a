// Finds the modules that each reloaded module has to come after.
import graph
import ./exports { Exports }
import ./service { Loader, Reference, Service }
import ./staleness { Staleness, is_copy }

// Whether a module, as it loads, looks up a name of `source` that will have a new value. That
// leaves out a hint for which a class of the `running` version will do.
pub spec fn takes_changed_name(
  service: Service,
  running: Service,
  staleness: Staleness,
  module: Str,
  source: Str,
) -> Bool {
  any reference in service.references {
    reference.module == module
      and service.runs_at_load(reference)
      and not running.only_names_class(reference)
      and any name in reference.passed { name.module == source and staleness.is_replaced(name) }
  }
}

// Each pair is a module, and one that it gets a name from as it loads.
data Sources { changed: Set<(Text, Text)> = Set(), copied: Set<(Text, Text)> = Set() }

// Returns the suppliers of each of `modules` that has any among them.
pub fn find(
  running: Service,
  proposed: Service,
  staleness: Staleness,
  exports: Exports,
  modules: [Text],
) -> Map<Text, List<Text>> {
  claim every module in modules {
    every source in modules {
      if module != source
          and (takes_changed_name(running, running, staleness, module, source)
            or takes_changed_name(proposed, running, staleness, module, source)) {
        result.get(module) is some(found) and found.has(source)
      }
    }
  }

  now = proposed_sources(proposed, running, staleness, exports, modules)
  was = running_sources(running, staleness)
  both = Sources { changed: now.changed.union(was.changed), copied: now.copied.union(was.copied) }
  both.among(modules)
}

fn Sources.among(self, modules: [Text]) -> Map<Text, List<Text>> {
  claim every (module, source) in @changed {
    if module != source and modules.has(module) and modules.has(source) {
      result.get(module) is some(found) and found.has(source)
    }
  }

  reloaded = Set.of(modules)
  pairs = @changed.union(@copied).keys().filter(((module, source)) => {
    module != source and reloaded.has(module) and reloaded.has(source)
  })

  var cycles = Map<Text, Int>(), suppliers = Map<Text, List<Text>>()
  for cycle, members in graph.strongly_connected_components(modules, pairs) {
    for member in members { cycles[member] = cycle }
  }

  // An unchanged name is the same in either order, so it gives way in a cycle of imports. So does a
  // class that a hint only names.
  for at, (module, source) in pairs {
    invariant every pair in pairs[..at] {
      if @changed.has(pair) { suppliers.get(pair.0) is some(found) and found.has(pair.1) }
    }

    if @changed.has((module, source)) or cycles[module] != cycles[source] {
      suppliers.get_or_insert(module, []).push(source)
    }
  }

  suppliers
}

fn running_sources(running: Service, staleness: Staleness) -> Sources {
  claim every reference in running.references {
    if running.runs_at_load(reference) {
      has_changes(result, running, staleness, reference.module, reference)
    }
  }

  var sources = Sources {}
  for reference in running.references {
    if running.is_loading(reference) {
      sources.add(running, running, staleness, reference.module, reference)
    }
  }

  sources
}

// This also follows the functions that each module calls as it loads, and the new ones it imports.
fn proposed_sources(
  proposed: Service,
  running: Service,
  staleness: Staleness,
  exports: Exports,
  modules: [Text],
) -> Sources {
  claim every reference in proposed.references {
    if proposed.runs_at_load(reference) and modules.has(reference.module) {
      has_changes(result, running, staleness, reference.module, reference)
    }
  }

  loader = Loader(proposed, running.imported(at_start: true))
  var sources = Sources {}
  for at, module in modules {
    invariant every reference in proposed.references {
      if proposed.runs_at_load(reference) and modules[..at].has(reference.module) {
        has_changes(sources, running, staleness, reference.module, reference)
      }
    }

    spec before = sources.changed
    ids = loader.evaluated(module)
    for done, id in ids {
      invariant every pair in before { sources.changed.has(pair) }
      invariant every each in ids[..done] {
        0 <= each < proposed.references.size
          and has_changes(sources, running, staleness, module, proposed.references[each])
      }

      sources.add_exports(exports, module, proposed.references[id])
      sources.add(proposed, running, staleness, module, proposed.references[id])
    }
  }

  sources
}

spec fn has_changes(
  sources: Sources,
  running: Service,
  staleness: Staleness,
  module: Text,
  reference: Reference,
) -> Bool {
  running.only_names_class(reference) or every name in reference.passed {
    if staleness.is_replaced(name) { sources.changed.has((module, name.module)) }
  }
}

fn Sources.add(
  edit self,
  service: Service,
  running: Service,
  staleness: Staleness,
  module: Text,
  reference: Reference,
) {
  claim has_changes(self, running, staleness, module, reference)
  claim every pair in old @changed { @changed.has(pair) }

  for source in copied_modules(service, reference) { @copied.add((module, source)) }
  pairs =
    reference.passed.filter(name => staleness.is_replaced(name)).map(name => (module, name.module))
  if running.only_names_class(reference) { @copied.extend(pairs) } else { @changed.extend(pairs) }
}

// Adds the modules whose edited export lists may give this reference other names.
fn Sources.add_exports(edit self, exports: Exports, module: Text, reference: Reference) {
  claim every pair in old @changed { @changed.has(pair) }

  if reference.use.target is :star(source) and exports.changed.has(source) {
    @changed.add((module, source))
  }

  for name in reference.passed {
    if exports.unsure.has(name) { @changed.add((module, name.module)) }
  }
}

// The modules whose globals a reference copies as its own module loads.
fn copied_modules(service: Service, reference: Reference) -> List<Text> {
  if not service.is_loading(reference) or not is_copy(reference) { return [] }
  reference.passed.filter(name => service.names.definitions.has(name)).map(name => name.module)
}
