// Lists the moves that take a value, or something that's made from it, from one place to another.
import ./aliases { Aliases }
import ./callees { is_call }
import ./facts { Closeness, Flow, Routine, Spot }
import ./links { Links }
import ./names { Name }
import ./nodes { Node }
import ./service { Reference, Service }

pub type Place =
  | reference(Int)
  | arguments(Int)   // of a call, on their way to all that it may run
  | operand(Int)     // likewise, the object whose method it calls
  | callee(Int)      // what a call runs, or the object of a method that's taken as a value
  | parameters(Int)  // All of a routine's are taken together.
  | receiver(Int)
  | result(Int)
  | any_parameters  // of a function that's been taken as a value
  | any_result
  | foreign_parameters  // of a class that may have come back from a library
  | global(Name)
  | first_fields(Name)  // what a class's constructor puts in an instance
  | later_fields(Name)  // what its other methods put there
  | frame(Int)          // what a generator keeps in its variables
  | inside_field(Text)  // the container or the object that a field of this name has
  | updated(Size)       // the operand of a `+=` or the like
  | order(Size)         // of the list that a call sorts
  | stored
  | library  // It may keep a function or an object, but is trusted not to keep plain data.
  | mutated
  | raised
  | errors(Int)   // what a routine raises, or lets through
  | any_errors    // those of a function that's been taken as a value
  | stray_errors  // those that may come out where the source shows no call

pub data Move { from: Place, to: Place, closeness: Closeness = :whole }

// A call or a global is out of date whenever what's behind it is, so that needn't be followed.
pub fn is_local(move: Move) -> Bool {
  move.from is not :result(_) | :any_result | :global(_) | :raised
}

// The places whose values reach these ones, without getting further than `limit` from themselves.
pub fn upstream(moves: [Move], limit: Closeness, ends: [Place]) -> Set<Place> {
  var links = Links<Place>()
  for move in moves {
    if Int(move.closeness) <= Int(limit) { links.add(move.to, move.from) }
  }

  Set.of(links.spread(ends).keys())
}

// The places that these ones' values get to, whole or as items.
pub fn downstream(moves: [Move], starts: [Place]) -> Set<Place> {
  var links = Links<Place>()
  for move in moves {
    if move.closeness is :whole | :item { links.add(move.from, move.to) }
  }

  Set.of(links.spread(starts).keys())
}

pub fn moves_in(service: Service) -> List<Move> {
  var moves = List<Move>(), calls = Set<Size>(), called = Set<Size>()
  for id, reference in service.references {
    here = Place.reference(id)
    add_arrivals(edit moves, service, here, reference)
    for flow in reference.flows {
      for to in destinations(service, reference, flow) {
        moves.push(Move { from: here, to, closeness: flow.closeness })
      }

      if flow.sink is :argument(call) | :receiver(call) {
        moves.push(Move { from: here, to: :reference(call), closeness: :computed })
        calls.add(call)
      }

      if flow.sink is :called(call) { called.add(call) }
    }
  }

  for id in called {
    moves.push(Move { from: :callee(id), to: :reference(id), closeness: :computed })
    if service.references[id].use.action is not :read { continue }
    for method in service.references[id].callees.routines {
      moves.push(Move { from: :callee(id), to: :receiver(method), closeness: :computed })
    }
  }

  for id in calls {
    for to in argument_destinations(service, id) { moves.push(Move { from: :arguments(id), to }) }
    for to in receiver_destinations(service.references[id]) {
      moves.push(Move { from: :operand(id), to })
    }
  }

  moves
}

// Adds the moves that give a reference its value, and those that come with making a call.
fn add_arrivals(edit moves: List<Move>, service: Service, here: Place, reference: Reference) {
  (use, callees) = (reference.use, reference.callees)
  if use.target is :parameter {
    moves.push(Move { from: :parameters(use.routine), to: here })
  }

  if use.target is :sent {
    moves.push(Move { from: :frame(use.routine), to: :result(use.routine) })
  }

  if use.target is :receiver { moves.push(Move { from: :receiver(use.routine), to: here }) }

  for end in reference.ends {
    if use.action is :read and end is :global(name, rest) {
      moves.push(Move {
        from: :global(name),
        to: here,
        closeness: if rest.is_empty() { :whole } else { :attribute },
      })
    }
  }

  for class in service.classes_made_by(reference).flat_map(each => service.names.ancestors(each)) {
    moves.push(Move { from: :first_fields(class), to: here })
    moves.push(Move { from: :later_fields(class), to: here })
  }

  if is_call(use.action) and reference.is_open() {
    moves.push(Move { from: :any_result, to: here })
  }

  for choice in reference.choices {
    for from in products(service.references[choice], :reference(choice)) {
      moves.push(Move { from, to: here })
    }
  }

  is_loose = reference.is_taken_as_value() and reference.reach is :anywhere
  if is_loose {
    moves.append(products(reference, here).map(from => Move { from, to: :any_result }))
  }

  for routine in callees.routines {
    if is_call(use.action) { moves.push(Move { from: :result(routine), to: here }) }
    if reference.makes_instance() { moves.push(Move { from: here, to: :receiver(routine) }) }
    if reference.makes_instance() and handles_assignment(service.routines[routine]) {
      moves.push(Move { from: here, to: :parameters(routine), closeness: :computed })
    }

    if is_loose {
      moves.push(Move { from: :any_parameters, to: :parameters(routine) })
    } else if reference.reach is :lent {
      moves.push(Move { from: :foreign_parameters, to: :parameters(routine) })
    }
  }
}

// What comes of calling the function or the class that's taken here. A class stands for its
// instances.
pub fn products(taken: Reference, here: Place) -> List<Place> {
  results = taken.callees.routines.map(id => Place.result(id))
  if taken.callees.classes.is_empty() { results } else { results + [here] }
}

// Such a method is given what's put in its object.
fn handles_assignment(routine: Routine) -> Bool {
  routine.is_setter or routine.name == "__setitem__" or routine.name == "__setattr__"
}

fn destinations(service: Service, reference: Reference, flow: Flow) -> List<Place> {
  match flow.sink {
    :stored => [:stored]
    :mutated => [:mutated]
    :raised => [:raised]
    :tried(_) => []
    :called(call) => [:callee(call)]
    :returned(routine) => [:result(routine)]
    :suspended(routine) => [:frame(routine)]
    :bound(name) => [:global(Name { module: reference.module, name })]
    :argument(call) => [:arguments(call)]
    :receiver(call) => [:operand(call)]
    :into(holder) => contents_of(service, holder)
    :into_field(name) => [:inside_field(name)]
  }
}

fn receiver_destinations(call: Reference) -> List<Place> {
  if not call.resumed.is_empty() { return [:mutated] }

  routines = call.callees.routines
  is_unknown = call.callees.is_library and routines.is_empty()
  if is_unknown { [:library, :mutated] } else { routines.map(id => Place.receiver(id)) }
}

fn argument_destinations(service: Service, call: Size) -> List<Place> {
  (callees, choices) = (service.references[call].callees, service.references[call].choices)
  var places = service.routines_of(service.references[call]).map(id => Place.parameters(id))
  places.append(service.references[call].resumed.map(id => Place.reference(id)))
  if callees.is_indirect { places.push(:any_parameters) }
  if callees.is_indirect and choices.is_empty() { places.push(:foreign_parameters) }
  if callees.is_indirect or callees.is_library { places.push(:library) }
  if service.references[call].is_bound_method() and callees.routines.is_empty() {
    places.push(:stored)
  }

  if service.keeps_arguments(service.references[call]) { places.push(:reference(call)) }
  places
}

// Where a value is, once it's been put in another reference's value.
fn contents_of(service: Service, id: Size) -> List<Place> {
  holder = service.references[id]
  if holder.use.target is :update { return [:updated(id)] }
  if holder.use.target is :order { return [:order(id)] }

  routine = service.routines[holder.use.routine]
  if holder.use.target is :receiver and routine.class_name is some(name) {
    class = Name { module: routine.module, name }
    return [if routine.kind is :constructor { :first_fields(class) } else { :later_fields(class) }]
  }

  // What a list's or a dict's method returns has been followed already.
  if holder.use.action is :plain_method and holder.callees.routines.is_empty() { return [] }

  is_new =
    holder.makes_instance() or (holder.use.target is :closure(_) and holder.use.action is :read)
  if is_new { [:reference(id)] } else { [:stored] }
}

// The places that may be inside a container that belongs to something else.
pub fn lent_places(service: Service, aliases: Aliases, moves: [Move]) -> Set<Place> {
  (own, updates) = (own_fields(service), aliases.updates_in_place(service))
  Set.of(moves.filter_map(move => match move.to {
    :inside_field(name) if not own.has(name) => move.to
    :updated(id) if updates.has(Node { spot: :operand(id) }) => move.to
    else => none
  }))
}

// The fields that are only given what's made for them, as in `self.lines = []`.
fn own_fields(service: Service) -> Set<Text> {
  var made = Set<Text>(), lent = Set<Text>()
  for step in service.steps {
    name = field_set_at(service, step.end) else continue
    is_made = step.start is :use(id) and step.closeness is :whole and is_made_anew(service, id)
    _ = if step.is_wrapped or is_made { made.add(name) } else { lent.add(name) }
  }

  made.difference(lent)
}

fn field_set_at(service: Service, spot: Spot) -> Text? {
  match spot {
    :use(id) if service.references[id].use.target is :change(:attribute(name), _) => name
    :argument(id, :keyword(name)) if service.keeps_arguments(service.references[id]) => name
    else => none
  }
}

fn is_made_anew(service: Service, id: Size) -> Bool {
  reference = service.references[id]
  not service.is_loading(reference)
    and (reference.use.target is :object(_) or reference.makes_instance())
}
