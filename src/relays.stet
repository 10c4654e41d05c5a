// Finds the functions whose results are stored by way of a library, as by `retry(fee)`.
import ./aliases { Aliases }
import ./facts { Spot }
import ./links { Links, path_to }
import ./moves { Move, Place, products }
import ./nodes { Node, at_any_depth }
import ./service { Reference, Service }

// What a library returns, when it's given a function, is taken for that function's result. This
// returns each function for which that gets to one of `stores`, with the library's call.
pub fn find(service: Service, aliases: Aliases, moves: [Move], stores: [Place]) -> Map<Size, Size> {
  var sources = Links<Place>()
  for move in moves {
    is_decorated = move.to is :reference(id) and service.references[id].use.role is :decorator
    if not is_decorated { sources.add(move.to, move.from) }
  }

  for routine, conditions in service.conditions {
    for id in conditions.flat_map(each => each.inputs) {
      sources.add(:result(routine), :reference(id))
    }
  }

  arguments = relaying_arguments(service, aliases)
  var found = Map<Size, Size>(), ends = copy stores
  loop {
    stored = sources.spread(ends)
    given = arguments.filter(spot => spot is :argument(call, _) and stored.has(:reference(call)))
    ways = aliases.leading_to(given.flat_map(spot => at_any_depth(spot)))
    known = found.size
    for node, _ in ways {
      Node { spot: :use(id), depth: :itself } = node else continue
      if found.has(id) or not takes_function(service.references[id]) { continue }

      some(:argument(call, _)) = path_to(ways, node).last()?.spot else panic("the ways end there")
      found[id] = call
      ends.append(products(service.references[id], :reference(id)))
    }

    if found.size == known { return found }
  }
}

// The arguments of the library calls that may return what a function does.
fn relaying_arguments(service: Service, aliases: Aliases) -> List<Spot> {
  given_away = Set.of(aliases.given_away)
  service.steps.filter_map(step => {
    :argument(id, _) = step.end else return none
    callees = service.references[id].callees
    is_unknown = given_away.has(step.end) or (callees.is_library and callees.routines.is_empty())
    if is_unknown and not service.references[id].makes_handle() { step.end } else { none }
  })
}

fn takes_function(reference: Reference) -> Bool {
  reference.is_taken_as_value()
    and reference.callees.classes.is_empty()
    and reference.use.target is not :any_method
}
