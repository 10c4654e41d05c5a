// Follows the exceptions that the service catches, and what goes into their messages.
import ./links { Links }
import ./moves { Move, Place, downstream }
import ./service { Service }

pub fn caught_in(service: Service) -> List<Place> {
  var caught = List<Place>()
  for id, reference in service.references {
    if reference.use.target is :caught { caught.push(:reference(id)) }
  }

  caught
}

// What goes into the exceptions that are caught at these places.
pub fn message_inputs(service: Service, local_moves: [Move], caught: [Place]) -> Set<Place> {
  if caught.is_empty() { return Set() }

  // A class's wording has those of its first fields that matter.
  var sources = error_sources(service)
  for move in local_moves {
    if move.from is not :first_fields(_) { sources.add(move.to, move.from) }
  }

  Set.of(sources.spread(caught).keys())
}

// Leads from a handler to all that it may catch, whatever the class, and whoever may catch it
// first.
fn error_sources(service: Service) -> Links<Place> {
  var sources = Links<Place>(), bounded = Set<Place>()
  for id, reference in service.references {
    var exits = [Place.errors(reference.use.routine)] + reference.flows.filter_map(flow => {
      if flow.sink is :tried(caught) { Place.reference(caught) } else { none }
    })

    bounded.extend(exits)
    if reference.use.role is :task { exits.push(:stray_errors) }
    if reference.is_taken_as_value() and reference.reach is :anywhere { exits.push(:any_errors) }

    var errors = service.routines_of(reference).map(routine => Place.errors(routine))
    if reference.is_open() { errors.push(:any_errors) }
    if reference.flows.any(flow => flow.sink is :raised) { errors.push(:reference(id)) }
    for exit in exits {
      for error in errors { sources.add(exit, error) }
    }
  }

  for id, routine in service.routines {
    if routine.kind is :implicit or routine.has_yield { sources.add(:stray_errors, :errors(id)) }
  }

  for caught in caught_in(service) {
    sources.add(caught, if bounded.has(caught) { :stray_errors } else { :raised })
  }

  sources
}

// A library that gets an exception is trusted just to report it.
pub fn are_stored(caught: [Place], moves: [Move]) -> Bool {
  not caught.is_empty()
    and downstream(moves, caught).any(place => place is :stored | :later_fields(_) | :global(_))
}
