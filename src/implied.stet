// Finds the calls that the source doesn't spell out, so that a patched function's results can be
// followed from them.
import ./aliases { Aliases }
import ./dispatch { Routes, by_receivers }
import ./facts { Spot }
import ./nodes { Edge, Node, at_any_depth }
import ./service { Service }

// Each pair is a reference, and a routine that it may run.
type Runs = List<(Size, Int)>

pub fn resolve(edit service: Service) {
  aliases = Aliases(service)
  runs = properties(service) + special_methods(service, aliases)

  var references = replace(edit service.references, [])
  for (id, routine) in runs { references[id].implied.push(routine) }
  service.references = references
}

// Like a method, a property may be any of that name.
fn properties(service: Service) -> Runs {
  var getters = Map<Text, List<Int>>(), runs: Runs = []
  for id, routine in service.routines {
    if not routine.is_getter { continue }
    for name in [routine.name, "*"] { getters.get_or_insert(name, []).push(id) }
  }

  for id, reference in service.references {
    :implied(names, _) = reference.use.target else continue
    for getter in names.flat_map(name => getters.get(name) else []) { runs.push((id, getter)) }
  }

  runs
}

// A special method only runs where its class's objects get to.
fn special_methods(service: Service, aliases: Aliases) -> Runs {
  var wanted = Map<Size, List<Text>>(), runs: Runs = []
  for id, reference in service.references {
    if reference.use.target is :implied(names, _) { wanted[id] = names }
  }

  routes = Routes(aliases, ways(service, aliases), wanted.map((id, _) => (Spot.operand(id), id)))
  specials = wanted.values().flat_map(names => names.filter(name => name.ends_with("__")))
  for starts, methods in by_receivers(service, Set.of(specials)) {
    reached = routes.from_where(starts, (id, depth) => {
      depth is :itself or service.references[id].use.target is :implied(_, true)
    })

    for id in reached {
      for method in methods {
        if wanted[id].has(service.routines[method].name) { runs.push((id, method)) }
      }
    }
  }

  runs
}

// A record's text has its fields' texts in it, so what it's made from counts as inside it.
fn ways(service: Service, aliases: Aliases) -> List<Edge> {
  var edges = copy aliases.edges
  for step in service.steps {
    :argument(id, _) = step.end else continue
    call = service.references[id]
    if not service.keeps_arguments(call) and not call.last_word().ends_with("Namespace") {
      continue
    }

    for record in aliases.nodes.numbers([Node { spot: :use(id), depth: :inside }]) {
      for part in aliases.nodes.numbers(at_any_depth(step.end)) { edges.push((part, record)) }
    }
  }

  edges
}
