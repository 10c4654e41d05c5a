// Follows values from one routine to another, to find those that outlast the call that made them.
// This doesn't depend on the edit.
import ./aliases { Aliases }
import ./arguments { Passing }
import ./callees { is_call }
import ./facts { Closeness, Flow, Routine, Spot }
import ./links { Links, path_to }
import ./names { Name }
import ./nodes { Node, at_any_depth, backward }
import ./orders
import ./service { Reference, Service }

type Place =
  | reference(Int)
  | arguments(Int)   // of a call, on their way to all that it may run
  | operand(Int)     // likewise, the object whose method it calls
  | callee(Int)      // what a call runs, or the object of a method that's taken as a value
  | parameters(Int)  // All of a routine's are taken together.
  | receiver(Int)
  | result(Int)
  | any_parameters  // of a function that's been taken as a value
  | any_result
  | foreign_parameters  // of a class that may have come back from a library
  | global(Name)
  | first_fields(Name)  // what a class's constructor puts in an instance
  | later_fields(Name)  // what its other methods put there
  | frame(Int)          // what a generator keeps in its variables
  | inside_field(Text)  // the container or the object that a field of this name has
  | updated(Size)       // the operand of a `+=` or the like
  | order(Size)         // of the list that a call sorts
  | stored
  | library  // It may keep a function or an object, but is trusted not to keep plain data.
  | mutated
  | raised
  | errors(Int)   // what a routine raises, or lets through
  | any_errors    // those of a function that's been taken as a value
  | stray_errors  // those that may come out where the source shows no call

data Move { from: Place, to: Place, closeness: Closeness = :whole }

// Each of these has all the places that something is true of.
pub type Lifetimes {
  instances: Set<Place>,  // It has an instance of one of the service's classes.
  code: Set<Place>,  // It has a function or a class.
  lasting: Set<Place>,  // Its value is held, or is bound to a global as a module loads.
  held: Set<Place>,  // Its value is stored, or is given to a library.
  kept: Set<Place>,  // Something that's computed from its value is stored.
  steering: Set<Place>,  // Likewise, or it's a `choice`.
  only_keeping: Set<Place>,  // It's a library's call that keeps its arguments, but not its result.
  quoted: Set<Place>,  // Its value goes into the message of an exception, and that's stored.
  shared: Set<Place>,  // Its whole value is held or mutated.
  mutated: Set<Place>,  // Its whole value is mutated.
  mutated_inside: Set<Place>,  // Its value, or a part of it, is mutated.
  // The functions whose results may be stored by way of a library, each with the call that gets it.
  pub readonly relayed: Map<Size, Size>,
}

pub fn Lifetimes.new(service: Service, aliases: Aliases) -> Lifetimes {
  var moves = moves_in(service)
  moves.append(lent_places(service, aliases, moves).map(from => Move { from, to: :stored }))
  caught = caught_in(service)
  if stores_exceptions(caught, moves) { moves.push(Move { from: :raised, to: :stored }) }

  var made = List<Place>(), taken = List<Place>(), deferred = List<Place>()
  for id, reference in service.references {
    if reference.makes_instance() { made.push(:reference(id)) }
    if defers_call(service, reference) { deferred.push(:reference(id)) }
    if reference.is_taken_as_value() and reference.use.target is not :any_method {
      taken.push(:reference(id))
    }
  }

  given_away = library_arguments(aliases)
  for from in made + taken + deferred {
    if from is :reference(id) and given_away.has(Node { spot: :use(id) }) {
      moves.push(Move { from, to: :library })
    }
  }

  globals = service.names.definitions.keys().map(name => Place.global(name))
  lasting = upstream(moves, :item, globals + [:stored, :library])
  stores = lasting.keys().filter(place => place is :later_fields(_) | :frame(_)) + [:stored]
  held = upstream(moves, :item, stores + [:library])

  // A callback or an object keeps what it was made with, and a library keeps the options that came
  // with one, such as a timer's interval.
  var keepers = (made + taken + deferred).filter(place => held.has(place))
  kept_orders = orders.of_kept_lists(service, aliases).map(id => Place.order(id))
  relayed = relayed_functions(service, aliases, moves, stores + globals + keepers + kept_orders)
  var only_keeping = Set<Place>()
  for place in taken {
    :reference(id) = place else panic("these are references")
    for flow in service.references[id].flows {
      if flow.closeness is :computed { continue }
      if flow.sink is :argument(call) and service.references[call].callees.is_library {
        keepers.push(:reference(call))
        if not defers_call(service, service.references[call]) { only_keeping.add(:reference(call)) }
      }
    }
  }

  local_moves = moves.filter(move => is_local(move))
  kept =
    upstream(local_moves.filter(move => move.from is not :callee(_)), :computed, stores + keepers)
  steering =
    upstream(local_moves, :computed, stores + keepers + kept_orders + chosen_classes(service, held))
  for move in local_moves {
    if only_keeping.has(move.from) and kept.has(move.to) { only_keeping.swap_remove(move.from) }
  }

  catches = caught.map(to => Move { from: :raised, to })
  Lifetimes {
    instances: downstream(moves, made),
    code: downstream(moves, taken),
    lasting,
    held,
    quoted: quoted_places(service, local_moves, caught.filter(place => kept.has(place))),
    kept,
    steering,
    only_keeping,
    shared: upstream(moves, :whole, stores + [:library, :mutated]),
    mutated: upstream(moves, :whole, [:mutated]),
    mutated_inside: upstream(moves + catches, :attribute, [:mutated]),
    relayed,
  }
}

// The callees that may be classes whose objects are held.
fn chosen_classes(service: Service, held: Set<Place>) -> List<Place> {
  held.filter_map(place => {
    :reference(id) = place else return none
    classes =
      service.references[id].choices.flat_map(each => service.references[each].callees.classes)
    if classes.is_empty() { none } else { Place.callee(id) }
  })
}

// A call or a global is out of date whenever what's behind it is, so that needn't be followed.
fn is_local(move: Move) -> Bool {
  move.from is not :result(_) | :any_result | :global(_) | :raised
}

// These references and all those that are computed from them, each with one that it comes from.
// Unlike the lifetimes, this tells apart the parameters of the calls that `passings` has.
pub fn computed_from(service: Service, passings: [Passing], sources: [Int]) -> Map<Int, Int> {
  var links = Links<Place>(), origins = Map<Place, Int>(), found = Map<Int, Int>()
  spelled_out = Set.of(passings.map(each => Place.arguments(each.argument.call)))
  for move in moves_in(service) {
    is_merged = move.to is :parameters(_) and spelled_out.has(move.from)
    if is_local(move) and not is_merged { links.add(move.from, move.to) }
  }

  for each in passings {
    for input in each.argument.inputs {
      for parameter in each.parameters { links.add(:reference(input), :reference(parameter)) }
    }
  }

  for id in sources { origins[:reference(id)] = id }
  for place, previous in links.spread(origins.keys()) {
    origins[place] = origins[previous]
    if place is :reference(id) { found[id] = origins[place] }
  }

  found
}

// What a library returns, when it's given a function, is taken for that function's result.
fn relayed_functions(
  service: Service,
  aliases: Aliases,
  moves: [Move],
  stores: [Place],
) -> Map<Size, Size> {
  var sources = Links<Place>()
  for move in moves {
    is_decorated = move.to is :reference(id) and service.references[id].use.role is :decorator
    if not is_decorated { sources.add(move.to, move.from) }
  }

  for routine, conditions in service.conditions {
    for id in conditions.flat_map(each => each.inputs) {
      sources.add(:result(routine), :reference(id))
    }
  }

  arguments = relaying_arguments(service, aliases)
  var found = Map<Size, Size>(), ends = copy stores
  loop {
    stored = sources.spread(ends)
    given = arguments.filter(spot => spot is :argument(call, _) and stored.has(:reference(call)))
    ways = aliases.leading_to(given.flat_map(spot => at_any_depth(spot)))
    known = found.size
    for node, _ in ways {
      Node { spot: :use(id), depth: :itself } = node else continue
      if found.has(id) or not takes_function(service.references[id]) { continue }

      some(:argument(call, _)) = path_to(ways, node).last()?.spot else panic("the ways end there")
      found[id] = call
      ends.append(products(service.references[id], :reference(id)))
    }

    if found.size == known { return found }
  }
}

// The arguments of the library calls that may return what a function does.
fn relaying_arguments(service: Service, aliases: Aliases) -> List<Spot> {
  given_away = Set.of(aliases.given_away)
  service.steps.filter_map(step => {
    :argument(id, _) = step.end else return none
    callees = service.references[id].callees
    is_unknown = given_away.has(step.end) or (callees.is_library and callees.routines.is_empty())
    if is_unknown and not service.references[id].makes_handle() { step.end } else { none }
  })
}

fn takes_function(reference: Reference) -> Bool {
  reference.is_taken_as_value()
    and reference.callees.classes.is_empty()
    and reference.use.target is not :any_method
}

// The moves don't say which of an object's fields a library gets, but the aliases do. This leaves
// out caught exceptions, which a library is trusted just to report.
fn library_arguments(aliases: Aliases) -> Map<Node, Node> {
  arguments = aliases.given_away.filter(spot => spot is :argument(_, _))
  edges = aliases.edges_where((from, _) => from.spot is not :raised)
  aliases.nodes.spread(backward(edges), arguments.flat_map(spot => at_any_depth(spot)))
}

// Whether it makes a partial, or a generator that may never finish. Both keep their arguments.
fn defers_call(service: Service, reference: Reference) -> Bool {
  calls_function = is_call(reference.use.action) and reference.callees.classes.is_empty()
  reference.use.target is :object(:partial)
    or (calls_function and reference.callees.routines.any(id => {
      service.routines[id].has_yield and service.routines[id].may_go_on
    }))
}

// The places that may be inside a container that belongs to something else.
fn lent_places(service: Service, aliases: Aliases, moves: [Move]) -> Set<Place> {
  (own, updates) = (own_fields(service), aliases.updates_in_place(service))
  Set.of(moves.filter_map(move => match move.to {
    :inside_field(name) if not own.has(name) => move.to
    :updated(id) if updates.has(Node { spot: :operand(id) }) => move.to
    else => none
  }))
}

// The fields that are only given what's made for them, as in `self.lines = []`.
fn own_fields(service: Service) -> Set<Text> {
  var made = Set<Text>(), lent = Set<Text>()
  for step in service.steps {
    name = field_set_at(service, step.end) else continue
    is_made = step.start is :use(id) and step.closeness is :whole and is_made_anew(service, id)
    _ = if step.is_wrapped or is_made { made.add(name) } else { lent.add(name) }
  }

  made.difference(lent)
}

fn field_set_at(service: Service, spot: Spot) -> Text? {
  match spot {
    :use(id) if service.references[id].use.target is :change(:attribute(name), _) => name
    :argument(id, :keyword(name)) if service.keeps_arguments(service.references[id]) => name
    else => none
  }
}

fn is_made_anew(service: Service, id: Size) -> Bool {
  reference = service.references[id]
  not service.is_loading(reference)
    and (reference.use.target is :object(_) or reference.makes_instance())
}

fn caught_in(service: Service) -> List<Place> {
  var caught = List<Place>()
  for id, reference in service.references {
    if reference.use.target is :caught { caught.push(:reference(id)) }
  }

  caught
}

// What goes into the exceptions that are caught at these places.
fn quoted_places(service: Service, local_moves: [Move], caught: [Place]) -> Set<Place> {
  if caught.is_empty() { return Set() }

  // A class's wording has those of its first fields that matter.
  var sources = error_sources(service)
  for move in local_moves {
    if move.from is not :first_fields(_) { sources.add(move.to, move.from) }
  }

  Set.of(sources.spread(caught).keys())
}

// Leads from a handler to all that it may catch, whatever the class, and whoever may catch it
// first.
fn error_sources(service: Service) -> Links<Place> {
  var sources = Links<Place>(), bounded = Set<Place>()
  for id, reference in service.references {
    var exits = [Place.errors(reference.use.routine)] + reference.flows.filter_map(flow => {
      if flow.sink is :tried(caught) { Place.reference(caught) } else { none }
    })

    bounded.extend(exits)
    if reference.use.role is :task { exits.push(:stray_errors) }
    if reference.is_taken_as_value() and reference.reach is :anywhere { exits.push(:any_errors) }

    var errors = service.routines_of(reference).map(routine => Place.errors(routine))
    if reference.is_open() { errors.push(:any_errors) }
    if reference.flows.any(flow => flow.sink is :raised) { errors.push(:reference(id)) }
    for exit in exits {
      for error in errors { sources.add(exit, error) }
    }
  }

  for id, routine in service.routines {
    if routine.kind is :implicit or routine.has_yield { sources.add(:stray_errors, :errors(id)) }
  }

  for caught in caught_in(service) {
    sources.add(caught, if bounded.has(caught) { :stray_errors } else { :raised })
  }

  sources
}

// A library that gets an exception is trusted just to report it.
fn stores_exceptions(caught: [Place], moves: [Move]) -> Bool {
  not caught.is_empty()
    and downstream(moves, caught).any(place => place is :stored | :later_fields(_) | :global(_))
}

// The places whose values reach these ones, without getting further than `limit` from themselves.
fn upstream(moves: [Move], limit: Closeness, ends: [Place]) -> Set<Place> {
  var links = Links<Place>()
  for move in moves {
    if Int(move.closeness) <= Int(limit) { links.add(move.to, move.from) }
  }

  Set.of(links.spread(ends).keys())
}

fn downstream(moves: [Move], starts: [Place]) -> Set<Place> {
  var links = Links<Place>()
  for move in moves {
    if move.closeness is :whole | :item { links.add(move.from, move.to) }
  }

  Set.of(links.spread(starts).keys())
}

fn moves_in(service: Service) -> List<Move> {
  var moves = List<Move>(), calls = Set<Size>(), called = Set<Size>()
  for id, reference in service.references {
    here = Place.reference(id)
    add_arrivals(edit moves, service, here, reference)
    for flow in reference.flows {
      for to in destinations(service, reference, flow) {
        moves.push(Move { from: here, to, closeness: flow.closeness })
      }

      if flow.sink is :argument(call) | :receiver(call) {
        moves.push(Move { from: here, to: :reference(call), closeness: :computed })
        calls.add(call)
      }

      if flow.sink is :called(call) { called.add(call) }
    }
  }

  for id in called {
    moves.push(Move { from: :callee(id), to: :reference(id), closeness: :computed })
    if service.references[id].use.action is not :read { continue }
    for method in service.references[id].callees.routines {
      moves.push(Move { from: :callee(id), to: :receiver(method), closeness: :computed })
    }
  }

  for id in calls {
    for to in argument_destinations(service, id) { moves.push(Move { from: :arguments(id), to }) }
    for to in receiver_destinations(service.references[id]) {
      moves.push(Move { from: :operand(id), to })
    }
  }

  moves
}

// Adds the moves that give a reference its value, and those that come with making a call.
fn add_arrivals(edit moves: List<Move>, service: Service, here: Place, reference: Reference) {
  (use, callees) = (reference.use, reference.callees)
  if use.target is :parameter {
    moves.push(Move { from: :parameters(use.routine), to: here })
  }

  if use.target is :sent {
    moves.push(Move { from: :frame(use.routine), to: :result(use.routine) })
  }

  if use.target is :receiver { moves.push(Move { from: :receiver(use.routine), to: here }) }

  for end in reference.ends {
    if use.action is :read and end is :global(name, rest) {
      moves.push(Move {
        from: :global(name),
        to: here,
        closeness: if rest.is_empty() { :whole } else { :attribute },
      })
    }
  }

  for class in service.classes_made_by(reference).flat_map(each => service.names.ancestors(each)) {
    moves.push(Move { from: :first_fields(class), to: here })
    moves.push(Move { from: :later_fields(class), to: here })
  }

  if is_call(use.action) and reference.is_open() {
    moves.push(Move { from: :any_result, to: here })
  }

  for choice in reference.choices {
    for from in products(service.references[choice], :reference(choice)) {
      moves.push(Move { from, to: here })
    }
  }

  is_loose = reference.is_taken_as_value() and reference.reach is :anywhere
  if is_loose {
    moves.append(products(reference, here).map(from => Move { from, to: :any_result }))
  }

  for routine in callees.routines {
    if is_call(use.action) { moves.push(Move { from: :result(routine), to: here }) }
    if reference.makes_instance() { moves.push(Move { from: here, to: :receiver(routine) }) }
    if reference.makes_instance() and handles_assignment(service.routines[routine]) {
      moves.push(Move { from: here, to: :parameters(routine), closeness: :computed })
    }

    if is_loose {
      moves.push(Move { from: :any_parameters, to: :parameters(routine) })
    } else if reference.reach is :lent {
      moves.push(Move { from: :foreign_parameters, to: :parameters(routine) })
    }
  }
}

// What comes of calling the function or the class that's taken here. A class stands for its
// instances.
fn products(taken: Reference, here: Place) -> List<Place> {
  results = taken.callees.routines.map(id => Place.result(id))
  if taken.callees.classes.is_empty() { results } else { results + [here] }
}

// Such a method is given what's put in its object.
fn handles_assignment(routine: Routine) -> Bool {
  routine.is_setter or routine.name == "__setitem__" or routine.name == "__setattr__"
}

fn destinations(service: Service, reference: Reference, flow: Flow) -> List<Place> {
  match flow.sink {
    :stored => [:stored]
    :mutated => [:mutated]
    :raised => [:raised]
    :tried(_) => []
    :called(call) => [:callee(call)]
    :returned(routine) => [:result(routine)]
    :suspended(routine) => [:frame(routine)]
    :bound(name) => [:global(Name { module: reference.module, name })]
    :argument(call) => [:arguments(call)]
    :receiver(call) => [:operand(call)]
    :into(holder) => contents_of(service, holder)
    :into_field(name) => [:inside_field(name)]
  }
}

fn receiver_destinations(call: Reference) -> List<Place> {
  if not call.resumed.is_empty() { return [:mutated] }

  routines = call.callees.routines
  is_unknown = call.callees.is_library and routines.is_empty()
  if is_unknown { [:library, :mutated] } else { routines.map(id => Place.receiver(id)) }
}

fn argument_destinations(service: Service, call: Size) -> List<Place> {
  (callees, choices) = (service.references[call].callees, service.references[call].choices)
  var places = service.routines_of(service.references[call]).map(id => Place.parameters(id))
  places.append(service.references[call].resumed.map(id => Place.reference(id)))
  if callees.is_indirect { places.push(:any_parameters) }
  if callees.is_indirect and choices.is_empty() { places.push(:foreign_parameters) }
  if callees.is_indirect or callees.is_library { places.push(:library) }
  if service.references[call].is_bound_method() and callees.routines.is_empty() {
    places.push(:stored)
  }

  if service.keeps_arguments(service.references[call]) { places.push(:reference(call)) }
  places
}

// Where a value is, once it's been put in another reference's value.
fn contents_of(service: Service, id: Size) -> List<Place> {
  holder = service.references[id]
  if holder.use.target is :update { return [:updated(id)] }
  if holder.use.target is :order { return [:order(id)] }

  routine = service.routines[holder.use.routine]
  if holder.use.target is :receiver and routine.class_name is some(name) {
    class = Name { module: routine.module, name }
    return [if routine.kind is :constructor { :first_fields(class) } else { :later_fields(class) }]
  }

  // What a list's or a dict's method returns has been followed already.
  if holder.use.action is :plain_method and holder.callees.routines.is_empty() { return [] }

  is_new =
    holder.makes_instance() or (holder.use.target is :closure(_) and holder.use.action is :read)
  if is_new { [:reference(id)] } else { [:stored] }
}

// How a reference's value, or something that was computed from it, outlasts its call. A `choice`
// only does so by going into what's called for a stored result, or into a long-lived list's order.
pub type Keeping = object | callback | data | choice | message

pub fn Lifetimes.keeping(self, id: Int) -> Keeping? {
  here = Place.reference(id)
  if @held.has(here) and @instances.has(here) { return :object }
  if @held.has(here) and @code.has(here) { return :callback }
  if @kept.has(here) { return :data }
  if @steering.has(here) { return :choice }
  if @quoted.has(here) { :message } else { none }
}

pub fn Lifetimes.is_lasting(self, id: Int) -> Bool { @lasting.has(:reference(id)) }

pub fn Lifetimes.only_keeps_arguments(self, id: Int) -> Bool { @only_keeping.has(:reference(id)) }

pub fn Lifetimes.is_held(self, id: Int) -> Bool { @held.has(:reference(id)) }

pub fn Lifetimes.has_instance(self, global: Name) -> Bool { @instances.has(:global(global)) }

pub fn Lifetimes.is_shared(self, id: Int) -> Bool { @shared.has(:reference(id)) }

pub fn Lifetimes.is_mutated(self, id: Int) -> Bool { @mutated.has(:reference(id)) }

pub fn Lifetimes.is_mutated_inside(self, id: Int) -> Bool { @mutated_inside.has(:reference(id)) }
