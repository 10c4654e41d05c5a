// Finds the calls that the source doesn't spell out, so that a patched function's results can be
// followed from them.
import ./aliases { Aliases }
import ./callees { is_call }
import ./dispatch { Routes, by_receivers }
import ./facts { Spot }
import ./nodes { Edge, Node, at_any_depth, forward }
import ./service { Reference, Service }

// Each pair is a reference, and a routine that it may run. None stands for any callback.
type Runs = List<(Size, Int?)>

// Following calls through libraries takes long, and only the running version has old results.
pub fn resolve(edit service: Service, with_libraries: Bool) {
  aliases = Aliases(service)
  var runs = properties(service) + special_methods(service, aliases)
  if with_libraries { runs.append(run_by_libraries(service, aliases)) }

  var references = replace(edit service.references, [])
  for (id, run) in runs {
    edit implied = references[id].implied
    if run is some(routine) { implied.routines.push(routine) } else { implied.is_indirect = true }
  }

  service.references = references
}

// Like a method, a property may be any of that name.
fn properties(service: Service) -> Runs {
  var getters = Map<Text, List<Int>>(), runs: Runs = []
  for id, routine in service.routines {
    if not routine.is_getter { continue }
    for name in [routine.name, "*"] { getters.get_or_insert(name, []).push(id) }
  }

  for id, reference in service.references {
    :implied(names, _) = reference.use.target else continue
    for getter in names.flat_map(name => getters.get(name) else []) { runs.push((id, getter)) }
  }

  runs
}

// A special method only runs where its class's objects get to.
fn special_methods(service: Service, aliases: Aliases) -> Runs {
  var wanted = Map<Size, List<Text>>(), runs: Runs = []
  for id, reference in service.references {
    if reference.use.target is :implied(names, _) { wanted[id] = names }
  }

  routes = Routes(aliases, ways(service, aliases), wanted.map((id, _) => (Spot.operand(id), id)))
  specials = wanted.values().flat_map(names => names.filter(name => name.ends_with("__")))
  for starts, methods in by_receivers(service, Set.of(specials)) {
    reached = routes.from_where(starts, (id, depth) => {
      depth is :itself or service.references[id].use.target is :implied(_, true)
    })

    for id in reached {
      for method in methods {
        if wanted[id].has(service.routines[method].name) { runs.push((id, method)) }
      }
    }
  }

  runs
}

// What a library returns may come from any function that it's given, or any method of an object.
fn run_by_libraries(service: Service, aliases: Aliases) -> Runs {
  edges = ways(service, aliases)
  ends = library_inputs(service, aliases)
  lent_methods(service, aliases, edges, ends)
    + lent_functions(service, aliases, edges, ends + calls_by_field_name(service))
}

// Each library call whose result may come from what's at a spot, after that spot.
fn library_inputs(service: Service, aliases: Aliases) -> List<(Spot, Size)> {
  var inputs = aliases.given_away.filter_map(spot => {
    :argument(id, _) | :operand(id) = spot else return none
    call = service.references[id]
    is_only_kept = call.use.role is :decorator
      or (spot is :argument(_, _) and (call.makes_handle() or makes_server(call)))
    if not is_only_kept and is_result_used(service, id) { (spot, id) } else { none }
  })

  for id, reference in service.references {
    if reference.use.target is :implied(names, _) and names.has("()") {
      inputs.push((:operand(id), id))
    }
  }

  inputs
}

fn makes_server(call: Reference) -> Bool {
  name = call.last_word().lower_ascii()
  name.ends_with("server") or name.ends_with("app") or name.ends_with("application")
}

// Neither `sys.exit(app.run())` nor `Server(api).run()` does anything with what a method returned.
fn is_result_used(service: Service, call: Size) -> Bool {
  service.references[call].flows.any(flow => match flow.sink {
    :tried(_) => false
    :argument(id) => service.references[id].last_word() != "exit"
    :receiver(id) => service.references[id].flows.any(each => each.sink is not :tried(_))
    else => true
  })
}

// The calls that seem to be of a library's method, though a function may be in a field of that
// name.
fn calls_by_field_name(service: Service) -> List<(Spot, Size)> {
  var calls = List<(Spot, Size)>()
  for id, call in service.references {
    if is_call(call.use.action) and not call.callees.is_indirect and call.member() is some(name) {
      calls.push((:field(name), id))
    }
  }

  calls
}

// A method that's named like a dict's or a text's may be inherited from a library too.
fn lent_methods(service: Service, aliases: Aliases, edges: [Edge], inputs: [(Spot, Size)]) -> Runs {
  var ends = copy inputs, runs: Runs = []
  for id, call in service.references {
    if call.use.action is :plain_method and call.callees.routines.is_empty() {
      ends.push((:operand(id), id))
    }
  }

  routes = Routes(aliases, edges, ends)
  names = service.routines.filter(each => each.kind is :method | :implicit).map(each => each.name)
  for starts, methods in by_receivers(service, Set.of(names)) {
    reached = routes.from_where(starts, (id, depth) => {
      depth is :itself or service.references[id].use.action is not :plain_method
    })

    for id in reached {
      for method in methods { runs.push((id, method)) }
    }
  }

  runs
}

// Following each function through the indirect calls would take too long, so those go together.
fn lent_functions(service: Service, aliases: Aliases, edges: [Edge], ends: [(Spot, Size)]) -> Runs {
  direct = edges.filter(edge => aliases.nodes.at(edge.1).spot is not :any_argument(_) | :any_result)
  routes = Routes(aliases, direct, ends)
  var taken = Map<List<Int>, List<Node>>(), runs: Runs = []
  for id, reference in service.references {
    if not reference.is_taken_as_value() or not reference.callees.classes.is_empty() { continue }
    routines = reference.callees.routines.filter(each => not service.routines[each].is_getter)
    if not routines.is_empty() {
      taken.get_or_insert(routines, []).push(Node { spot: :use(id) })
    }
  }

  for routines, starts in taken {
    for call in routes.from(starts) {
      for routine in routines { runs.push((call, routine)) }
    }
  }

  passed_on = aliases.nodes.spread(forward(edges), taken.values().flat_map(starts => starts))
    .keys()
    .filter(node => node.spot is :any_argument(_) | :any_result)
  for call in Routes(aliases, edges, ends).from(passed_on) { runs.push((call, none)) }
  runs
}

// A record's text has its fields' texts in it, so what it's made from counts as inside it.
fn ways(service: Service, aliases: Aliases) -> List<Edge> {
  var edges = copy aliases.edges
  for step in service.steps {
    :argument(id, _) = step.end else continue
    call = service.references[id]
    if not service.keeps_arguments(call) and not call.last_word().ends_with("Namespace") {
      continue
    }

    for record in aliases.nodes.numbers([Node { spot: :use(id), depth: :inside }]) {
      for part in aliases.nodes.numbers(at_any_depth(step.end)) { edges.push((part, record)) }
    }
  }

  edges
}
