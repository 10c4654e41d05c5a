// Follows values from one routine to another, to find those that outlast the call that made them.
// This doesn't depend on the edit.
import ./aliases { Aliases }
import ./callees { is_call }
import ./exceptions
import ./moves { Move, Place, downstream, is_local, lent_places, moves_in, upstream }
import ./names { Name }
import ./nodes { Node, at_any_depth, backward }
import ./orders
import ./relays
import ./service { Reference, Service }

// Each of these has all the places that something is true of.
pub type Lifetimes {
  instances: Set<Place>,  // It has an instance of one of the service's classes.
  code: Set<Place>,  // It has a function or a class.
  lasting: Set<Place>,  // Its value is held, or is bound to a global as a module loads.
  held: Set<Place>,  // Its value is stored, or is given to a library.
  kept: Set<Place>,  // Something that's computed from its value is stored.
  steering: Set<Place>,  // Likewise, or it's a `choice`.
  only_keeping: Set<Place>,  // It's a library's call that keeps its arguments, but not its result.
  quoted: Set<Place>,  // Its value goes into the message of an exception, and that's stored.
  shared: Set<Place>,  // Its whole value is held or mutated.
  mutated: Set<Place>,  // Its whole value is mutated.
  mutated_inside: Set<Place>,  // Its value, or a part of it, is mutated.
  // The functions whose results may be stored by way of a library, each with the call that gets it.
  pub readonly relayed: Map<Size, Size>,
}

pub fn Lifetimes.new(service: Service, aliases: Aliases) -> Lifetimes {
  var moves = moves_in(service)
  moves.append(lent_places(service, aliases, moves).map(from => Move { from, to: :stored }))
  caught = exceptions.caught_in(service)
  if exceptions.are_stored(caught, moves) { moves.push(Move { from: :raised, to: :stored }) }

  var made = List<Place>(), taken = List<Place>(), deferred = List<Place>()
  for id, reference in service.references {
    if reference.makes_instance() { made.push(:reference(id)) }
    if defers_call(service, reference) { deferred.push(:reference(id)) }
    if reference.is_taken_as_value() and reference.use.target is not :any_method {
      taken.push(:reference(id))
    }
  }

  given_away = library_arguments(aliases)
  for from in made + taken + deferred {
    if from is :reference(id) and given_away.has(Node { spot: :use(id) }) {
      moves.push(Move { from, to: :library })
    }
  }

  globals = service.names.definitions.keys().map(name => Place.global(name))
  lasting = upstream(moves, :item, globals + [:stored, :library])
  stores = lasting.keys().filter(place => place is :later_fields(_) | :frame(_)) + [:stored]
  held = upstream(moves, :item, stores + [:library])

  // A callback or an object keeps what it was made with, and a library keeps the options that came
  // with one, such as a timer's interval.
  var keepers = (made + taken + deferred).filter(place => held.has(place))
  kept_orders = orders.of_kept_lists(service, aliases).map(id => Place.order(id))
  relayed = relays.find(service, aliases, moves, stores + globals + keepers + kept_orders)
  var only_keeping = Set<Place>()
  for place in taken {
    :reference(id) = place else panic("these are references")
    for flow in service.references[id].flows {
      if flow.closeness is :computed { continue }
      if flow.sink is :argument(call) and service.references[call].callees.is_library {
        keepers.push(:reference(call))
        if not defers_call(service, service.references[call]) { only_keeping.add(:reference(call)) }
      }
    }
  }

  local_moves = moves.filter(move => is_local(move))
  kept =
    upstream(local_moves.filter(move => move.from is not :callee(_)), :computed, stores + keepers)
  steering =
    upstream(local_moves, :computed, stores + keepers + kept_orders + chosen_classes(service, held))
  for move in local_moves {
    if only_keeping.has(move.from) and kept.has(move.to) { only_keeping.swap_remove(move.from) }
  }

  catches = caught.map(to => Move { from: :raised, to })
  Lifetimes {
    instances: downstream(moves, made),
    code: downstream(moves, taken),
    lasting,
    held,
    quoted: exceptions.message_inputs(
      service,
      local_moves,
      caught.filter(place => kept.has(place)),
    ),
    kept,
    steering,
    only_keeping,
    shared: upstream(moves, :whole, stores + [:library, :mutated]),
    mutated: upstream(moves, :whole, [:mutated]),
    mutated_inside: upstream(moves + catches, :attribute, [:mutated]),
    relayed,
  }
}

// The callees that may be classes whose objects are held.
fn chosen_classes(service: Service, held: Set<Place>) -> List<Place> {
  held.filter_map(place => {
    :reference(id) = place else return none
    classes =
      service.references[id].choices.flat_map(each => service.references[each].callees.classes)
    if classes.is_empty() { none } else { Place.callee(id) }
  })
}

// The moves don't say which of an object's fields a library gets, but the aliases do. This leaves
// out caught exceptions, which a library is trusted just to report.
fn library_arguments(aliases: Aliases) -> Map<Node, Node> {
  arguments = aliases.given_away.filter(spot => spot is :argument(_, _))
  edges = aliases.edges_where((from, _) => from.spot is not :raised)
  aliases.nodes.spread(backward(edges), arguments.flat_map(spot => at_any_depth(spot)))
}

// Whether it makes a partial, or a generator that may never finish. Both keep their arguments.
fn defers_call(service: Service, reference: Reference) -> Bool {
  calls_function = is_call(reference.use.action) and reference.callees.classes.is_empty()
  reference.use.target is :object(:partial)
    or (calls_function and reference.callees.routines.any(id => {
      service.routines[id].has_yield and service.routines[id].may_go_on
    }))
}

// How a reference's value, or something that was computed from it, outlasts its call. A `choice`
// only does so by going into what's called for a stored result, or into a long-lived list's order.
pub type Keeping = object | callback | data | choice | message

pub fn Lifetimes.keeping(self, id: Int) -> Keeping? {
  here = Place.reference(id)
  if @held.has(here) and @instances.has(here) { return :object }
  if @held.has(here) and @code.has(here) { return :callback }
  if @kept.has(here) { return :data }
  if @steering.has(here) { return :choice }
  if @quoted.has(here) { :message } else { none }
}

pub fn Lifetimes.is_lasting(self, id: Int) -> Bool { @lasting.has(:reference(id)) }

pub fn Lifetimes.only_keeps_arguments(self, id: Int) -> Bool { @only_keeping.has(:reference(id)) }

pub fn Lifetimes.is_held(self, id: Int) -> Bool { @held.has(:reference(id)) }

pub fn Lifetimes.has_instance(self, global: Name) -> Bool { @instances.has(:global(global)) }

pub fn Lifetimes.is_shared(self, id: Int) -> Bool { @shared.has(:reference(id)) }

pub fn Lifetimes.is_mutated(self, id: Int) -> Bool { @mutated.has(:reference(id)) }

pub fn Lifetimes.is_mutated_inside(self, id: Int) -> Bool { @mutated_inside.has(:reference(id)) }
