// Finds the methods that are taken as values, and change their objects when they're called, as
// `itertools.count(1).__next__` does. Nothing need ever name such an object again.
import ./aliases { Aliases }
import ./dispatch { Routes, by_receivers }
import ./facts { Spot }
import ./iterators { makes_iterator }
import ./links { path_to }
import ./names { Name }
import ./nodes { Node, forward }
import ./service { Service }

pub data Counters {
  operands: List<Node> = [],         // where their objects are
  holders: Map<Name, Size> = Map(),  // the globals that keep one whose object has no other home
}

// These use up an iterator or a container. library.py has the same list.
const drainers: List<Text> = ["__anext__", "__next__", "asend", "pop", "popitem", "popleft", "send"]

// `changed` has the nodes that lead to a change of an object, or of one of its parts.
pub fn find(service: Service, aliases: Aliases, changed: Map<Node, Node>) -> Counters {
  var names = Map<Size, Text>()
  for id, reference in service.references {
    if reference.use.action is :read and reference.member() is some(name) { names[id] = name }
  }

  ends = names.map((id, _) => (Spot.operand(id), id))
  routes = Routes(aliases, aliases.edges, ends)
  var taken = Set<Size>(), makers = List<Node>()
  for (starts, methods) in changers(service, Set.of(names.values()), changed) {
    taken.add_all(
      routes.from_where(starts, (id, depth) => depth is :itself and methods.has(names[id]))
    )
    makers.extend(starts)
  }

  if taken.is_empty() { return Counters {} }

  // An object or a method that comes out of a global or a field lasts as long as that does.
  links = forward(aliases.edges_where((from, _) => from.spot is not :global(_, _) | :field(_)))
  homeless = aliases.nodes.spread(links, makers)
  methods = taken.filter(id => homeless.has(Node { spot: :operand(id) }))
  previous = aliases.nodes.spread(links, methods.map(id => Node { spot: :use(id) }))
  var holders = Map<Name, Size>()
  for node, _ in previous {
    :global(module, name) | :part_of(module, name) = node.spot else continue
    some(:use(id)) = path_to(previous, node).last()?.spot else panic("the ways start there")
    holders[Name { module, name }] = id
  }

  Counters { operands: taken.map(id => Node { spot: :operand(id) }), holders }
}

// Where each kind of object is made, with the methods that change it. A class only has those that
// are among `names`.
fn changers(
  service: Service,
  names: Set<Text>,
  changed: Map<Node, Node>,
) -> List<(List<Node>, List<Text>)> {
  var plain = List<Node>()
  for id, reference in service.references {
    if makes_iterator(service, reference)
        or reference.use.target is :object(:container | :deep_copy) {
      plain.push(Node { spot: :use(id) })
    }
  }

  own = by_receivers(service, names).filter_map((starts, methods) => {
    changing = methods.filter(id => {
      not service.routines[id].is_getter
        and not service.routines[id].is_setter
        and changed.has(Node { spot: :receiver(id) })
    })

    if changing.is_empty() { none } else { (starts, changing.map(id => service.routines[id].name)) }
  })

  own + [(plain, drainers)]
}
