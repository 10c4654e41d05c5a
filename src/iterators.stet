// Finds the globals that hold an iterator, which changes just by being read.
import ./aliases { Aliases }
import ./callees { is_call }
import ./names { Name }
import ./nodes { Node, forward }
import ./service { Reference, Service }

// Returns each such global, with a reference that may use it up. One that's only read as its own
// module loads is left out, since a reload does that again.
pub fn find(service: Service, aliases: Aliases) -> Map<Name, Size> {
  var made = List<Node>()
  for id, reference in service.references {
    if makes_iterator(service, reference) { made.push(Node { spot: :use(id) }) }
  }

  // What a special method returns counts as part of its object, but `__iter__` makes a new one each
  // time.
  edges = aliases.edges_where((from, to) => {
    :returned(id) = from.spot else return true
    service.routines[id].kind is not :implicit or to.spot is :field(_)
  })

  holders = Set.of(aliases.nodes.spread(forward(edges), made).filter_map((node, _) => {
    :global(module, name) | :part_of(module, name) = node.spot else return none
    Name { module, name }
  }))

  var found = Map<Name, Size>()
  for id, reference in service.references {
    if reference.use.role is :import | :alias | :own | :hint { continue }
    for name in reference.passed.filter(name => holders.has(name) and not found.has(name)) {
      is_repeated_by_reload = service.is_loading(reference)
        and reference.module == name.module
        and service.names.is_a(name, :value)
      if not is_repeated_by_reload { found[name] = id }
    }
  }

  found
}

pub fn makes_iterator(service: Service, reference: Reference) -> Bool {
  (use, callees) = (reference.use, reference.callees)
  calls_function = is_call(use.action) and callees.classes.is_empty()
  use.target is :object(:iterator)
    or (calls_function and callees.routines.any(id => service.routines[id].has_yield))
}
