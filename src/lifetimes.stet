// Follows values from one routine to another, to find those that outlast the call that made them.
// This doesn't depend on the edit.
import ./aliases { Aliases }
import ./callees { is_call }
import ./exceptions
import ./moves { Move, Place, downstream, is_local, lent_places, moves_in, upstream }
import ./names { Name }
import ./nodes { Node, at_any_depth, backward }
import ./orders
import ./relays
import ./service { Reference, Service }

// How a reference's value, or something that was computed from it, outlasts its call. If several
// are true, it's the first.
pub type Keeping =
  | object    // It's an instance of one of the service's classes, and is stored or given away.
  | callback  // So is this function or class.
  | data      // It goes into a value that's stored.
  | choice    // It goes into what's called for a stored result, or into a long-lived list's order.
  | message   // It goes into the message of an exception that's stored.

// Each set has all the places whose values something is true of.
pub type Lifetimes {
  keepings: Map<Int, Keeping>,       // by reference
  stored_or_given_away: Set<Place>,  // A library is what it's given to.
  long_lived: Set<Place>,            // those, and what's bound to a global as its module loads
  instances: Set<Place>,             // of the service's own classes
  bare_registrations: Set<Place>,    // the registrations whose own results aren't stored
  mutations: Mutations,
  // The functions whose results may be stored by way of a library, each with the call that gets it.
  pub readonly relayed: Map<Size, Size>,
}

data Mutations {
  of_whole: Set<Place>,
  of_any_part: Set<Place>,
  by_anyone: Set<Place>,  // The whole is mutated, or is stored or given away, and so may be.
}

pub fn Lifetimes.new(service: Service, aliases: Aliases) -> Lifetimes {
  (holders, caught) = (Holders(service), exceptions.caught_in(service))
  moves = all_moves(service, aliases, holders, caught)
  globals = service.names.definitions.keys().map(name => Place.global(name))
  long_lived = upstream(moves, :item, globals + [:stored, :library])
  stores = long_lived.keys().filter(place => place is :later_fields(_) | :frame(_)) + [:stored]
  stored_or_given_away = upstream(moves, :item, stores + [:library])

  // Whatever goes into one of these is as good as stored.
  kept_holders = holders.all().filter(place => stored_or_given_away.has(place))
  kept_orders = orders.of_kept_lists(service, aliases).map(id => Place.order(id))
  registrations = registrations_of(service, holders.code)
  data_ends = stores + kept_holders + registrations.map(id => Place.reference(id))
  choice_ends = data_ends + kept_orders + chosen_classes(service, stored_or_given_away)
  relayed = relays.find(service, aliases, moves, stores + globals + kept_holders + kept_orders)

  local_moves = moves.filter(move => is_local(move))
  in_data = upstream(local_moves.filter(move => move.from is not :callee(_)), :computed, data_ends)
  in_choices = upstream(local_moves, :computed, choice_ends)
  in_messages =
    exceptions.message_inputs(service, local_moves, caught.filter(place => in_data.has(place)))
  (instances, code) = (downstream(moves, holders.instances), downstream(moves, holders.code))

  var keepings = Map<Int, Keeping>()
  for id, _ in service.references {
    here = Place.reference(id)
    keepings[id] = if stored_or_given_away.has(here) and instances.has(here) {
      :object
    } else if stored_or_given_away.has(here) and code.has(here) {
      :callback
    } else if in_data.has(here) {
      :data
    } else if in_choices.has(here) {
      :choice
    } else if in_messages.has(here) {
      :message
    } else {
      continue
    }
  }

  Lifetimes {
    keepings,
    stored_or_given_away,
    long_lived,
    instances,
    bare_registrations: with_unstored_results(service, registrations, local_moves, in_data),
    mutations: Mutations(moves, stores, caught),
    relayed,
  }
}

fn Mutations.new(moves: [Move], stores: [Place], caught: [Place]) -> Mutations {
  catches = caught.map(to => Move { from: :raised, to })
  Mutations {
    of_whole: upstream(moves, :whole, [:mutated]),
    of_any_part: upstream(moves + catches, :attribute, [:mutated]),
    by_anyone: upstream(moves, :whole, stores + [:library, :mutated]),
  }
}

// The references that give something which holds on to what it was made with.
data Holders {
  instances: List<Place> = [],
  code: List<Place> = [],  // the functions and classes that are taken as values
  deferred_calls: List<Place> = [],
}

fn Holders.new(service: Service) -> Holders {
  var holders = Holders {}
  for id, reference in service.references {
    if reference.makes_instance() { holders.instances.push(:reference(id)) }
    if defers_call(service, reference) { holders.deferred_calls.push(:reference(id)) }
    if reference.is_taken_as_value() and reference.use.target is not :any_method {
      holders.code.push(:reference(id))
    }
  }

  holders
}

fn Holders.all(self) -> List<Place> { @instances + @code + @deferred_calls }

// The moves that the source spells out, and those that depend on where an object gets to.
fn all_moves(service: Service, aliases: Aliases, holders: Holders, caught: [Place]) -> List<Move> {
  var all = moves_in(service)
  all.append(lent_places(service, aliases, all).map(from => Move { from, to: :stored }))
  if exceptions.are_stored(caught, all) { all.push(Move { from: :raised, to: :stored }) }

  given_away = library_arguments(aliases)
  for from in holders.all() {
    if from is :reference(id) and given_away.has(Node { spot: :use(id) }) {
      all.push(Move { from, to: :library })
    }
  }

  all
}

// A registration is a library's call that's given some of this code. The library keeps the options
// that came with it too, such as a timer's interval.
fn registrations_of(service: Service, code: [Place]) -> List<Size> {
  code.flat_map(place => {
    :reference(id) = place else panic("these are references")
    service.references[id].flows.filter_map(flow => {
      :argument(call) = flow.sink else return none
      is_given = flow.closeness is not :computed and service.references[call].callees.is_library
      if is_given { call } else { none }
    })
  })
}

fn with_unstored_results(
  service: Service,
  registrations: [Size],
  local_moves: [Move],
  in_data: Set<Place>,
) -> Set<Place> {
  calls = registrations.filter(id => not defers_call(service, service.references[id]))
  var found = Set.of(calls.map(id => Place.reference(id)))
  for move in local_moves {
    if found.has(move.from) and in_data.has(move.to) { found.swap_remove(move.from) }
  }

  found
}

// The callees that may be classes whose objects are at these places.
fn chosen_classes(service: Service, places: Set<Place>) -> List<Place> {
  places.filter_map(place => {
    :reference(id) = place else return none
    classes =
      service.references[id].choices.flat_map(each => service.references[each].callees.classes)
    if classes.is_empty() { none } else { Place.callee(id) }
  })
}

// The moves don't say which of an object's fields a library gets, but the aliases do. This leaves
// out caught exceptions, which a library is trusted just to report.
fn library_arguments(aliases: Aliases) -> Map<Node, Node> {
  arguments = aliases.given_away.filter(spot => spot is :argument(_, _))
  edges = aliases.edges_where((from, _) => from.spot is not :raised)
  aliases.nodes.spread(backward(edges), arguments.flat_map(spot => at_any_depth(spot)))
}

// Whether it makes a partial, or a generator that may never finish. Both keep their arguments.
fn defers_call(service: Service, reference: Reference) -> Bool {
  calls_function = is_call(reference.use.action) and reference.callees.classes.is_empty()
  reference.use.target is :object(:partial)
    or (calls_function and reference.callees.routines.any(id => {
      service.routines[id].has_yield and service.routines[id].may_go_on
    }))
}

pub fn Lifetimes.keeping(self, id: Int) -> Keeping? { @keepings.get(id) }

pub fn Lifetimes.is_long_lived(self, id: Int) -> Bool { @long_lived.has(:reference(id)) }

pub fn Lifetimes.is_stored_or_given_away(self, id: Int) -> Bool {
  @stored_or_given_away.has(:reference(id))
}

// Whether it's a library's call that keeps its arguments, though its own result isn't stored.
pub fn Lifetimes.only_keeps_arguments(self, id: Int) -> Bool {
  @bare_registrations.has(:reference(id))
}

pub fn Lifetimes.has_instance(self, global: Name) -> Bool { @instances.has(:global(global)) }

pub fn Lifetimes.is_shared(self, id: Int) -> Bool { @mutations.by_anyone.has(:reference(id)) }

pub fn Lifetimes.is_mutated(self, id: Int) -> Bool { @mutations.of_whole.has(:reference(id)) }

pub fn Lifetimes.is_mutated_inside(self, id: Int) -> Bool {
  @mutations.of_any_part.has(:reference(id))
}
