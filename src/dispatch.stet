// Works out the calls that depend on which value gets there: those of a function or a class from a
// table, of the service's own operators, and of its generators' `send`.
import ./aliases { Aliases }
import ./closed_calls
import ./facts { Spot }
import ./field_calls
import ./links { Links }
import ./names { Name }
import ./namesakes
import ./nodes { Depth, Edge, Node, at_any_depth, backward, forward }
import ./service { Reach, Service }

pub fn resolve(edit service: Service) {
  aliases = Aliases(service)
  reaches = find_reaches(service, aliases)
  choices = find_choices(service, aliases, reaches)
  closed = closed_calls.find(service, aliases, chosen_routines(service, reaches, choices))
  methods = find_methods(service, aliases)
  resumed = find_resumed(service, aliases)

  // The other operators are Python's own, and keep nothing.
  idle = operators(service).filter((call, _) => not methods.has(call))

  var references = replace(edit service.references, [])
  for id, edit reference in references {
    reference.reach = reaches.get(id) else :anywhere
    reference.choices = closed.get(id) else choices.get(id) else []
    reference.is_closed = closed.has(id)
    reference.callees.routines.extend(methods.get(id) else [])
    reference.resumed = resumed.get(id) else []
    reference.flows.retain(
      flow => not (flow.sink is :argument(call) | :receiver(call) and idle.has(call))
    )
  }

  service.references = references
  field_calls.resolve(edit service, aliases)
}

// For each indirect call, the functions and classes that get to it.
fn find_choices(
  service: Service,
  aliases: Aliases,
  reaches: Map<Size, Reach>,
) -> Map<Size, List<Size>> {
  edges = aliases.edges_where((_, to) => to.spot is not :any_argument(_) | :any_result)
  routes = Routes(aliases, edges, indirect_calls(service))
  var choices = Map<Size, List<Size>>()
  for id, reach in reaches {
    // Listing every call of a loose function would take too long, but main_loops.stet needs some.
    routines = service.references[id].callees.routines
    has_loop = routines is [only] and service.routines[only].never_returns
    if reach is :anywhere and not has_loop { continue }

    for call in routes.from([Node { spot: :use(id) }]) { choices.get_or_insert(call, []).push(id) }
  }

  choices
}

// The routines that may be called by way of a value.
fn chosen_routines(
  service: Service,
  reaches: Map<Size, Reach>,
  choices: Map<Size, List<Size>>,
) -> Set<Int> {
  var taken = Set.of(reaches.filter((_, reach) => reach is not :confined).keys())
  for _, ids in choices { taken.extend(ids) }
  Set.of(taken.keys().flat_map(id => service.references[id].callees.routines))
}

// The method that each operator may call.
fn operators(service: Service) -> Map<Size, Text> {
  var found = Map<Size, Text>()
  for id, reference in service.references {
    if reference.use.target is :operator(name) { found[id] = name }
  }

  found
}

// An operator calls the methods of the classes whose instances get to it, and so does `x()`.
fn find_methods(service: Service, aliases: Aliases) -> Map<Size, List<Int>> {
  var names = operators(service)
  ends = names.map((id, _) => (Spot.operand(id), id)) + indirect_calls(service)
  for (_, id) in ends { _ = names.get_or_insert(id, "__call__") }

  routes = Routes(aliases, aliases.edges, ends)
  var found = Map<Size, List<Int>>()
  for starts, methods in by_receivers(service, Set.of(names.values())) {
    for call in routes.from(starts) {
      for method in methods.filter(id => service.routines[id].name == names[call]) {
        found.get_or_insert(call, []).push(method)
      }
    }
  }

  found
}

// The methods with these names, by where their objects come from.
pub fn by_receivers(service: Service, names: Set<Text>) -> Map<List<Node>, List<Int>> {
  instances = namesakes.instances(service)
  var groups = Map<List<Node>, List<Int>>()
  for id, reference in service.references {
    :closure(method) = reference.use.target else continue
    routine = service.routines[method]
    if reference.use.action is not :read
        or routine.kind is :function
        or not names.has(routine.name) {
      continue
    }

    // An instance of a class that's defined in a function has its methods in it.
    starts: List<Node> = if routine.kind is :closure {
      [Node { spot: :use(id) }]
    } else {
      classes = service.owners(method).flat_map(class => service.names.descendants(class))
      classes.flat_map(class => instances.get(class) else [])
    }

    groups.get_or_insert(starts, []).push(method)
  }

  groups
}

// A generator is resumed by each `send` that it gets to, and by any call of a part of it.
fn find_resumed(service: Service, aliases: Aliases) -> Map<Size, List<Size>> {
  var pauses = Map<Size, List<Size>>(), sends = indirect_calls(service)
  for id, reference in service.references {
    if reference.use.target is :sent { pauses.get_or_insert(reference.use.routine, []).push(id) }
    if reference.member() is some("send" | "asend") { sends.push((:operand(id), id)) }
  }

  var found = Map<Size, List<Size>>()
  if pauses.is_empty() { return found }

  routes = Routes(aliases, aliases.edges + aliases.parts, sends)
  for routine, ids in pauses {
    for call in routes.from([Node { spot: :returned(routine) }]) {
      found.get_or_insert(call, []).extend(ids)
    }
  }

  found
}

// A function or a class that's taken as a value may usually be the callee of any indirect call. But
// one that stays in plain tables and variables is confined to the calls that it gets to.
fn find_reaches(service: Service, aliases: Aliases) -> Map<Size, Reach> {
  var taken = List<Size>()
  for id, reference in service.references {
    if reference.is_taken_as_value() { taken.push(id) }
  }

  given_away = Set.of(aliases.given_away)
  taken_apart = Set.of(aliases.parts.map(edge => aliases.nodes.at(edge.0)))
  starts = taken.map(id => Node { spot: :use(id) })
  exits = aliases.nodes.spread(forward(aliases.edges), starts).keys().filter(node => {
    not is_followed(service, node.spot) or given_away.has(node.spot) or taken_apart.has(node)
  })

  // A class that a library is given is trusted not to come back by a way that isn't followed.
  loose = aliases.leading_to(exits)
  lent = aliases.leading_to(
    exits.filter(node => node.spot is :argument(_, _) and given_away.has(node.spot))
  )

  Map.of(taken, id => {
    start = Node { spot: :use(id) }
    is_class = not service.references[id].callees.classes.is_empty()
    if is_class and lent.has(start) { return (id, Reach.lent) }
    (id, if loose.has(start) { Reach.anywhere } else { Reach.confined })
  })
}

// Whether the aliases are sure to show every way on from this spot.
pub fn is_followed(service: Service, spot: Spot) -> Bool {
  match spot {
    :parameter(_, _) | :receiver(_) | :returned(_) | :compared => true
    :use(id) => service.references[id].use.target is not :change(_, _)
    :global(module, name) =>
      service.names.bindings(Name { module, name }).all(each => each.kind is :value | :alias)
    :operand(id) => {
      call = service.references[id]
      call.use.action is :plain_method
        or call.use.target is :implied(_, _)
        or (call.use.action is :call and call.member() is none)
    }
    :argument(id, label) => {
      call = service.references[id]
      if call.use.action is :plain_method {
        call.member() is some("get") and label is :position(_)
      } else {
        call.callees.classes.is_empty() and not call.callees.routines.is_empty()
      }
    }
    else => false
  }
}

// Each call whose callee is only known at run time, after the spot where that is.
fn indirect_calls(service: Service) -> List<(Spot, Size)> {
  var calls = List<(Spot, Size)>()
  for id, call in service.references {
    if not call.callees.is_indirect { continue }
    calls.push((if call.member() is some(name) { :field(name) } else { :operand(id) }, id))
  }

  calls
}

// The ways to some calls.
pub type Routes { aliases: read Aliases, links: Links<Int>, calls: Map<Spot, List<Size>> }

pub fn Routes.new(aliases: Aliases, edges: [Edge], ends: [(Spot, Size)]) -> Routes {
  var calls = Map<Spot, List<Size>>()
  for (spot, call) in ends { calls.get_or_insert(spot, []).push(call) }

  last = aliases.nodes.numbers(calls.keys().flat_map(spot => at_any_depth(spot)))
  useful = backward(edges).spread(last)
  Routes { aliases, links: forward(edges.filter(edge => useful.has(edge.1))), calls }
}

// The calls that these objects get to, themselves or in a container.
pub fn Routes.from(self, starts: [Node]) -> Set<Size> { @from_where(starts, (_, _) => true) }

// Likewise, but it's asked about each call, and how deep in its spot's value the objects are.
pub fn Routes.from_where(self, starts: [Node], is_wanted: fn(Size, Depth) -> Bool) -> Set<Size> {
  var found = Set<Size>()
  for number, _ in @links.spread(@aliases.nodes.numbers(starts)) {
    node = @aliases.nodes.at(number)
    calls = @calls.get(node.spot) else continue
    found.extend(calls.filter(call => is_wanted(call, node.depth)))
  }

  found
}
