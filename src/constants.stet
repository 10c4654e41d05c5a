// Finds the names that look like constants in their own file, but that something else may bind too.
// A patch would overwrite what the service has put in one, or be overwritten itself.
import ./call_graph { CallGraph }
import ./links { Links }
import ./names { Name }
import ./python { Edit }
import ./service { Service }
import ./state
import ./verdict { Reason }

// Says why, for each module in `patchable` that has such a name among its edits.
pub fn unpatchable(
  running: Service,
  proposed: Service,
  patchable: Map<Text, List<Edit>>,
) -> List<Reason> {
  if not patchable.any((_, edits) => edits.any(each => each.is_constant)) { return [] }

  (writes, waiting) = (first_writes(running), waiting_statements(running))
  (old_stars, new_stars) = (unknown_stars(running), unknown_stars(proposed))
  var reasons = List<Reason>()
  for module, path in running.paths {
    for each in patchable.get(path) else [] {
      if not each.is_constant { continue }

      name = Name { module, name: each.name }
      trouble = if writes.get(name) is some(place) {
        "{place} changes it as the service runs"
      } else if running.names.bindings(name).size > 1 or proposed.modules.has(name.text()) {
        "is bound more than once"
      } else if is_above(running, name, old_stars) or is_above(proposed, name, new_stars) {
        "a star import below it may bind it again"
      } else if is_below(running, name, waiting) {
        "the service may not have got as far as assigning it"
      } else {
        continue
      }

      detail = "{each.name} is edited, and {trouble}"
      reasons.push(Reason { path, line: each.line, cause: :not_patchable, detail })
      break
    }
  }

  reasons
}

// For each global that's assigned or deleted as the service runs, one place that does it.
fn first_writes(service: Service) -> Map<Name, Text> {
  var places = Map<Name, Text>()
  for write in service.references {
    if write.use.action is not :write { continue }
    for name in state.assigned(service, write) {
      if not places.has(name) {
        places[name] = "{service.paths[write.module]}:{write.use.line}"
      }
    }
  }

  places
}

// The statements that are star imports of a library, or of a module that passes on a library's.
fn unknown_stars(service: Service) -> List<Int> {
  direct =
    service.names.definitions.filter((name, _) => name.name == "*").values().flat_map(each => each)
  stars =
    service.stars().filter(((_, source)) => service.modules[source].export_list is not :literal)
  var importers = Links<Text>()
  for (star, source) in stars { importers.add(source, star.module) }

  sources = importers.spread(direct.map(each => each.module))
  direct.map(each => Int(each.statement))
    + stars.filter(((_, source)) => sources.has(source)).map(((star, _)) => Int(star.use.routine))
}

// The statements that may still be running, since they're in a main loop or lead to one.
fn waiting_statements(service: Service) -> List<Int> {
  graph = CallGraph(service, :waiting_statements)
  serving = service.fresh.map(id => Int(service.references[id].use.routine))
  waiting = graph.leading_to_loops(:endless).union(graph.leading_to(serving))
  waiting.keys().filter(id => service.routines[id].kind is :statement)
}

// Whether a global is bound above one of these statements of its module.
fn is_above(service: Service, name: Name, statements: [Int]) -> Bool {
  statements.any(
    id => service.routines[id].module == name.module
      and service.names.bindings(name).any(each => each.statement < id)
  )
}

fn is_below(service: Service, name: Name, statements: [Int]) -> Bool {
  statements.any(
    id => service.routines[id].module == name.module
      and service.names.bindings(name).any(each => each.statement > id)
  )
}
