// Finds the indirect calls whose callees are all known, since they come from tables that nothing
// unseen can add to. Such a call is never that of a loose function.
import ./aliases { Aliases }
import ./dispatch { is_followed }
import ./facts { Spot }
import ./names { Name }
import ./nodes { Node, at_any_depth, backward, forward }
import ./service { Service }

// Returns each such call's choices. `chosen` are the routines that any indirect call may run.
pub fn find(service: Service, aliases: Aliases, chosen: Set<Int>) -> Map<Size, List<Size>> {
  var calls = List<(Size, List<Int>)>()
  for id, call in service.references {
    if call.callees.is_indirect and call.member() is none {
      calls.push((id, aliases.nodes.numbers(at_any_depth(:operand(id)))))
    }
  }

  edges = aliases.edges_where((from, to) => {
    from.spot is not :any_argument(_) and not is_entry(service, to.spot)
  })

  sources = backward(edges)
  relevant = sources.spread(calls.flat_map(call => call.1))
  nodes =
    relevant.keys().map(number => aliases.nodes.at(number)).filter(node => node.depth is not :added)
  leaked = leaked_tables(service, aliases, nodes)
  unknown =
    nodes.filter(node => leaked.has(node.spot) or not is_explained(service, chosen, node.spot))
  open = forward(edges.filter(edge => relevant.has(edge.1))).spread(aliases.nodes.numbers(unknown))

  var found = Map<Size, List<Size>>()
  for (call, callees) in calls {
    if callees.any(number => open.has(number)) { continue }

    entries = sources.spread(callees).filter_map((number, _) => {
      Node { spot: :use(id), depth: :itself } = aliases.nodes.at(number) else return none
      if is_entry(service, :use(id)) { id } else { none }
    })

    if not entries.is_empty() { found[call] = entries }
  }

  found
}

// Whether it's a function or a class that's taken by its own name, or where it's written.
fn is_entry(service: Service, spot: Spot) -> Bool {
  :use(id) = spot else return false
  reference = service.references[id]
  reference.use.target is :closure(_) | :dotted(_)
    and reference.is_taken_as_value()
    and reference.ends.all(end => end is :global(name, []) and not service.names.is_a(name, :value))
}

// Whether the aliases are sure to show every way that a value gets to this spot.
fn is_explained(service: Service, chosen: Set<Int>, spot: Spot) -> Bool {
  match spot {
    :argument(_, _) | :captured(_) | :operand(_) | :returned(_) => true
    :parameter(id, _) => service.routines[id].kind is :function | :closure and not chosen.has(id)
    :global(module, name) =>
      service.names.is_a(Name { module, name }, :value) and is_followed(service, spot)
    :use(id) => is_entry(service, spot) or is_only_passed_on(service, id)
    else => false
  }
}

fn is_only_passed_on(service: Service, id: Size) -> Bool {
  reference = service.references[id]
  (use, callees) = (reference.use, reference.callees)
  match use.target {
    :parameter | :change(_, _) | :object(:container | :partial) => true
    :dotted(_) if use.action is :read | :write => reference.ends.all(end => end is :global(_, []))
    _ if callees.is_indirect or callees.is_library or not callees.classes.is_empty() => false
    _ if use.action is :plain_method =>
      reference.member() is some("copy" | "get" | "items" | "values")
    else => use.action is :call and not callees.routines.is_empty()
  }
}

// The globals and the new containers among these nodes that may get to code that could add to them
// unseen.
fn leaked_tables(service: Service, aliases: Aliases, nodes: [Node]) -> Set<Spot> {
  tables = nodes.filter_map(node => {
    is_made = node.spot is :use(id) and service.references[id].use.target is :object(_)
    if is_made or node.spot is :global(_, _) { Node { spot: node.spot } } else { none }
  })

  var handed_on = Set.of(aliases.given_away)
  for step in service.steps {
    if step.closeness is :attribute { handed_on.add(step.start) }
  }

  exits = aliases.nodes.spread(forward(aliases.edges), tables).keys().filter(node => {
    is_change = node.spot is :operand(id) and service.references[id].use.target is :change(_, _)
    handed_on.has(node.spot) or not (is_change or is_followed(service, node.spot))
  })

  leaking = aliases.leading_to(exits)
  Set.of(tables.filter(node => leaking.has(node)).map(node => node.spot))
}
