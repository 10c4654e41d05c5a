// Finds the methods that are taken as values, and change their objects when they're called, as
// `itertools.count(1).__next__` does. Nothing need ever name such an object again.
import ./aliases { Aliases }
import ./dispatch { Routes, by_receivers }
import ./facts { Spot }
import ./iterators { makes_iterator }
import ./links { Links, path_to }
import ./names { Name }
import ./nodes { Node, backward }
import ./service { Service }

pub data Counters {
  operands: List<Node> = [],         // where their objects are
  holders: Map<Name, Size> = Map(),  // the globals that keep one whose object has no other home
}

// `changed` has the nodes that lead to a change of an object, or of one of its parts.
pub fn find(service: Service, aliases: Aliases, changed: Map<Node, Node>) -> Counters {
  var names = Map<Size, Text>()
  for id, reference in service.references {
    if reference.use.action is :read and reference.member() is some(name) { names[id] = name }
  }

  kinds = [changers(service, Set.of(names.values()), changed), drainable(service)]
  names.retain((_, name) => kinds.any(kind => kind.methods.has(name)))
  if names.is_empty() { return Counters {} }

  routes = Routes(aliases, aliases.edges, names.map((id, _) => (Spot.operand(id), id)))
  taken = kinds.flat_map(kind => {
    routes
      .from_where(kind.makers, (id, depth) => depth is :itself and kind.methods.has(names[id]))
      .keys()
  })

  if taken.is_empty() { return Counters {} }

  // An object that comes out of a global or a field lasts as long as that does.
  edges = aliases.edges_where((from, _) => from.spot is not :global(_, _) | :field(_))
  homeless = Routes(aliases, edges, taken.map(id => (Spot.operand(id), id)))
    .from_where(kinds.flat_map(kind => kind.makers), (_, depth) => depth is :itself)
  homes = edges.map(edge => edge.1).filter(at => is_home(service, aliases.nodes.at(at).spot))
  put_away = backward(edges).spread(homes)
  kept = homeless.filter(
    id => aliases.nodes.numbers([Node { spot: :use(id) }]).any(at => put_away.has(at))
  )
  Counters {
    operands: taken.map(id => Node { spot: :operand(id) }),
    holders: holders_of(service, kept),
  }
}

// Where some objects are made, and the methods that change them.
data Kind { makers: List<Node> = [], methods: Set<Text> = Set() }

fn drainable(service: Service) -> Kind {
  var kind = Kind { methods: Set.of(service.drainers) }
  for id, reference in service.references {
    is_container = reference.use.target is :object(:container | :deep_copy)
    if is_container or makes_iterator(service, reference) {
      kind.makers.push(Node { spot: :use(id) })
    }
  }

  kind
}

// The service's own objects that one of these methods changes. Following each class by itself would
// take too long.
fn changers(service: Service, names: Set<Text>, changed: Map<Node, Node>) -> Kind {
  var kind = Kind {}
  for makers, methods in by_receivers(service, names) {
    changing = methods.filter(id => {
      not service.routines[id].is_getter
        and not service.routines[id].is_setter
        and changed.has(Node { spot: :receiver(id) })
    })

    if not changing.is_empty() { kind.makers.extend(makers) }
    kind.methods.extend(changing.map(id => service.routines[id].name))
  }

  kind
}

fn is_home(service: Service, spot: Spot) -> Bool {
  spot is :global(_, _) | :part_of(_, _) | :field(_)
    or (spot is :argument(call, _) and service.keeps_arguments(service.references[call]))
}

// A method that's kept as a module loads belongs to whatever that statement binds.
fn holders_of(service: Service, methods: Set<Size>) -> Map<Name, Size> {
  var callers = Links<Int>(), takers = Map<Int, Size>(), holders = Map<Name, Size>()
  for id, reference in service.references {
    use = reference.use
    if use.is_repeated { continue }
    if methods.has(id) { takers[use.routine] = id }
    if use.action is not :call | :plain_method { continue }
    for callee in service.routines_of(reference) { callers.add(callee, use.routine) }
  }

  previous = callers.spread(takers.keys())
  for routine, _ in previous {
    taker = path_to(previous, routine).last() else panic("it was reached")
    for name in service.bound_by[routine] { holders[name] = takers[taker] }
  }

  holders
}
