// Works out where a function or a class that's taken as a value may be called. Usually that's at
// any call whose callee is only known at run time. But one that stays in plain tables and variables
// is confined to the calls that it gets to.
import ./aliases { Aliases }
import ./facts { Spot }
import ./links { Links }
import ./names { Name }
import ./nodes { Node, at_any_depth, forward }
import ./service { Reach, Service }

pub fn resolve(edit service: Service) {
  aliases = Aliases(service)
  routes = Routes(aliases, indirect_calls(service))
  for (id, reach) in reaches(service, aliases) {
    service.references[id].reach = reach

    // Listing every call of a loose function would take too long, but main_loops.stet needs some.
    has_loop =
      service.references[id].callees.routines is [only] and service.routines[only].never_returns
    if reach is :anywhere and not has_loop { continue }

    for call in routes.from([Node { spot: :use(id) }]) { service.references[call].choices.push(id) }
  }
}

// Each function or class that's taken as a value, and where it may be called from.
fn reaches(service: Service, aliases: Aliases) -> List<(Size, Reach)> {
  var taken = List<Size>()
  for id, reference in service.references {
    if reference.is_taken_as_value() { taken.push(id) }
  }

  given_away = Set.of(aliases.given_away)
  taken_apart = Set.of(aliases.parts.map(edge => aliases.nodes.at(edge.0)))
  starts = taken.map(id => Node { spot: :use(id) })
  exits = aliases.nodes.spread(forward(aliases.edges), starts).keys().filter(node => {
    not is_followed(service, node.spot) or given_away.has(node.spot) or taken_apart.has(node)
  })

  // A class that a library is given is trusted not to come back by a way that isn't followed.
  loose = aliases.leading_to(exits)
  lent = aliases.leading_to(
    exits.filter(node => node.spot is :argument(_, _) and given_away.has(node.spot))
  )

  taken.map(id => {
    start = Node { spot: :use(id) }
    is_class = not service.references[id].callees.classes.is_empty()
    if is_class and lent.has(start) { return (id, Reach.lent) }
    (id, if loose.has(start) { Reach.anywhere } else { Reach.confined })
  })
}

// Whether the aliases are sure to show every way on from this spot.
fn is_followed(service: Service, spot: Spot) -> Bool {
  match spot {
    :parameter(_, _) | :receiver(_) | :returned(_) | :compared => true
    :use(id) => service.references[id].use.target is not :change(_, _)
    :global(module, name) =>
      service.names.bindings(Name { module, name }).all(each => each.kind is :value | :alias)
    :operand(id) => {
      call = service.references[id]
      call.use.action is :plain_method or (call.use.action is :call and call.member() is none)
    }
    :argument(id, _) => {
      call = service.references[id]
      call.callees.classes.is_empty()
        and (call.use.action is :plain_method or not call.callees.routines.is_empty())
    }
    else => false
  }
}

// Each call whose callee is only known at run time, after the spot where that is.
fn indirect_calls(service: Service) -> List<(Spot, Size)> {
  var calls = List<(Spot, Size)>()
  for id, call in service.references {
    if not call.callees.is_indirect { continue }
    calls.push((if call.member() is some(name) { :field(name) } else { :operand(id) }, id))
  }

  calls
}

// The ways to some calls, apart from those that lead through any indirect call at all.
type Routes { aliases: read Aliases, links: Links<Int>, calls: Map<Spot, List<Size>> }

fn Routes.new(aliases: Aliases, ends: [(Spot, Size)]) -> Routes {
  var calls = Map<Spot, List<Size>>()
  for (spot, call) in ends { calls.get_or_insert(spot, []).push(call) }

  useful = aliases.leading_to(calls.keys().flat_map(spot => at_any_depth(spot)))
  edges = aliases.edges_where((_, to) => {
    useful.has(to) and to.spot is not :any_argument(_) | :any_result
  })

  Routes { aliases, links: forward(edges), calls }
}

// The calls that these objects get to, themselves or in a container.
fn Routes.from(self, starts: [Node]) -> Set<Size> {
  reached = @links.spread(@aliases.nodes.numbers(starts)).keys()
  Set.of(reached.flat_map(number => @calls.get(@aliases.nodes.at(number).spot) else []))
}
