// Finds the modules that each reloaded module has to come after.
import graph
import ./exports { Exports }
import ./service { Loader, Reference, Service }
import ./staleness { Staleness, is_copy }

// Returns the suppliers of each of `modules` that has any among them.
pub fn find(
  running: Service,
  proposed: Service,
  staleness: Staleness,
  exports: Exports,
  modules: [Text],
) -> Map<Text, List<Text>> {
  loader = Loader(proposed, running.imported(at_start: true))
  var changed = Set<(Text, Text)>(), copied = Set<(Text, Text)>()
  for module in modules {
    for id in loader.evaluated(module) {
      reference = proposed.references[id]
      for source in copied_modules(proposed, reference) { copied.add((module, source)) }
      if reference.use.target is :star(source) and exports.changed.has(source) {
        changed.add((module, source))
      }

      for name in reference.passed {
        if staleness.is_replaced(name) or exports.unsure.has(name) {
          changed.add((module, name.module))
        }
      }
    }
  }

  for reference in running.references {
    for source in copied_modules(running, reference) { copied.add((reference.module, source)) }
  }

  reloaded = Set.of(modules)
  pairs = changed.union(copied).keys().filter(((module, source)) => {
    module != source and reloaded.has(module) and reloaded.has(source)
  })

  var cycles = Map<Text, Int>(), suppliers = Map<Text, List<Text>>()
  for cycle, members in graph.strongly_connected_components(modules, pairs) {
    for member in members { cycles[member] = cycle }
  }

  // An unchanged name is the same in either order, so it gives way in a cycle of imports.
  for (module, source) in pairs {
    if changed.has((module, source)) or cycles[module] != cycles[source] {
      suppliers.get_or_insert(module, []).push(source)
    }
  }

  suppliers
}

// The modules whose globals a reference copies as its own module loads.
fn copied_modules(service: Service, reference: Reference) -> List<Text> {
  if not service.is_loading(reference) or not is_copy(reference) { return [] }
  reference.passed.filter(name => service.names.definitions.has(name)).map(name => name.module)
}
