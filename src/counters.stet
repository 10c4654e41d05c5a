// Finds the methods that are taken as values, and change their objects when they're called, as
// `itertools.count(1).__next__` does. Nothing need ever name such an object again.
import ./aliases { Aliases }
import ./dispatch { Routes, by_receivers }
import ./facts { Spot }
import ./iterators { makes_iterator }
import ./links { Links }
import ./names { Name }
import ./nodes { Node, forward }
import ./service { Service }

pub data Counters {
  operands: List<Node> = [],         // where their objects are
  holders: Map<Name, Size> = Map(),  // the globals that keep one whose object has no other home
}

// These use up an iterator or a container. library.py has the same list.
const drainers: List<Text> = ["__anext__", "__next__", "asend", "pop", "popitem", "popleft", "send"]

// `changed` has the nodes that lead to a change of an object, or of one of its parts.
pub fn find(service: Service, aliases: Aliases, changed: Map<Node, Node>) -> Counters {
  var names = Map<Size, Text>()
  for id, reference in service.references {
    if reference.use.action is :read and reference.member() is some(name) { names[id] = name }
  }

  ends = names.map((id, _) => (Spot.operand(id), id))
  routes = Routes(aliases, aliases.edges, ends)
  var taken = Set<Size>(), makers = List<Node>()
  for (starts, methods) in changers(service, Set.of(names.values()), changed) {
    taken.add_all(
      routes.from_where(starts, (id, depth) => depth is :itself and methods.has(names[id]))
    )
    makers.extend(starts)
  }

  if taken.is_empty() { return Counters {} }

  // An object that comes out of a global or a field lasts as long as that does.
  links = forward(aliases.edges_where((from, _) => from.spot is not :global(_, _) | :field(_)))
  homeless = aliases.nodes.spread(links, makers)
  kept = taken.filter(id => {
    homeless.has(Node { spot: :operand(id) })
      and aliases.nodes.spread(links, [Node { spot: :use(id) }])
        .any((node, _) => is_home(service, node.spot))
  })

  Counters {
    operands: taken.map(id => Node { spot: :operand(id) }),
    holders: holders_of(service, kept),
  }
}

fn is_home(service: Service, spot: Spot) -> Bool {
  spot is :global(_, _) | :part_of(_, _) | :field(_)
    or (spot is :argument(call, _) and service.keeps_arguments(service.references[call]))
}

// A method that's kept as a module loads belongs to whatever that statement binds.
fn holders_of(service: Service, methods: Set<Size>) -> Map<Name, Size> {
  var callers = Links<Int>(), holders = Map<Name, Size>()
  for call in service.references {
    if call.use.action is not :call | :plain_method or call.use.is_repeated { continue }
    for callee in service.routines_of(call) { callers.add(callee, call.use.routine) }
  }

  for id in methods.filter(id => not service.references[id].use.is_repeated) {
    for routine, _ in callers.spread([service.references[id].use.routine]) {
      for name in service.bound_by[routine] { holders[name] = id }
    }
  }

  holders
}

// Where each kind of object is made, with the methods that change it. A class only has those that
// are among `names`.
fn changers(
  service: Service,
  names: Set<Text>,
  changed: Map<Node, Node>,
) -> List<(List<Node>, List<Text>)> {
  var plain = List<Node>()
  for id, reference in service.references {
    if makes_iterator(service, reference)
        or reference.use.target is :object(:container | :deep_copy) {
      plain.push(Node { spot: :use(id) })
    }
  }

  own = by_receivers(service, names).filter_map((starts, methods) => {
    changing = methods.filter(id => {
      not service.routines[id].is_getter
        and not service.routines[id].is_setter
        and changed.has(Node { spot: :receiver(id) })
    })

    if changing.is_empty() { none } else { (starts, changing.map(id => service.routines[id].name)) }
  })

  own + [(plain, drainers)]
}
