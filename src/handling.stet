// Follows a library's object from the function that makes it, to the deeds that act on it.
import ./aliases { Aliases }
import ./callees { is_call }
import ./facts { Deed, Making, Spot, Stretch }
import ./links { Links }
import ./nodes { Edge, Node, forward }
import ./objects { Objects }
import ./service { Reference, Service }

pub type Handling {
  service: read Service,
  aliases: read Aliases,
  objects: read Objects,
  given_away: Set<Spot>,
  receivers: Map<Node, Node>,  // What's here has a library's method called, so it's no plain data.
  calls: Links<Int> = Links(),
  callers: Links<Int> = Links(),
  ways: Map<Int?, List<Edge>> = Map(),  // by routine. None has those between globals and fields.
  factories: Set<Int> = Set(),  // the routines that may return a new one of a library's objects
  sure_factories: Set<Int> = Set(),  // those that never return an old one
  openers: Map<Int, List<Size>> = Map(),  // those that always make and keep some, with their uses
  sure_calls: Links<Int> = Links(),  // from a routine to those that it always calls
}

pub fn Handling.new(service: Service, aliases: Aliases, objects: Objects) -> Handling {
  operands = aliases.given_away.filter(spot => spot is :operand(_))
  var handling = Handling {
    service,
    aliases,
    objects,
    given_away: Set.of(aliases.given_away),
    receivers: aliases.leading_to(operands.map(spot => Node { spot })),
  }

  for reference in service.references {
    if not is_call(reference.use.action) and not reference.is_taken_as_value() { continue }
    for callee in service.routines_of(reference) {
      handling.calls.add(reference.use.routine, callee)
      handling.callers.add(callee, reference.use.routine)
    }
  }

  for edge in aliases.edges + aliases.parts + handling.derivations() {
    (from, to) = (aliases.nodes.at(edge.0), aliases.nodes.at(edge.1))
    routine = routine_at(service, from.spot) else routine_at(service, to.spot)
    handling.ways.get_or_insert(routine, []).push(edge)
  }

  handling.find_makers()
  handling
}

fn Handling.find_makers(edit self) {
  service = @service
  all = service.stretches.flat_map(
    stretch => stretch.makings.map(making => (Int(stretch.routine), making))
  )
  sure = all.filter(each => each.1.is_sure)
  @factories = @returning_new(all)
  @sure_factories = @returning_new(sure)
  for (routine, making) in sure {
    if not @is_new(making) {
      for callee in @helpers_of(making) { @sure_calls.add(routine, callee) }
    } else if not making.is_returned {
      kept = making.objects.filter(id => @objects.outlasts(:use(id)))
      @openers.get_or_insert(routine, []).append(kept)
    }
  }
}

fn routine_at(service: Service, spot: Spot) -> Int? {
  match spot {
    :use(id) | :operand(id) | :made(id) | :argument(id, _) | :captured(id) =>
      service.references[id].use.routine
    :parameter(routine, _) | :receiver(routine) | :returned(routine) => routine
    else => none
  }
}

// What a library makes from an object, such as a cursor, is a way to act on that object.
fn Handling.derivations(self) -> List<Edge> {
  makers =
    Set.of(@service.stretches.flat_map(each => each.makings.flat_map(making => making.calls)))
  @aliases.given_away.filter_map(spot => {
    :operand(id) | :argument(id, _) = spot else return none
    [from, to] = @aliases.nodes.numbers([Node { spot }, Node { spot: :use(id) }]) else return none
    if makers.has(id) { (from, to) } else { none }
  })
}

// The routines that return a library's object by these makings.
fn Handling.returning_new(self, makings: [(Int, Making)]) -> Set<Int> {
  var found = Set<Int>(), known = -1
  while known < found.size {
    known = found.size
    for (routine, making) in makings {
      if making.is_returned and @calls_library_or(making, found) { found.add(routine) }
    }
  }

  found
}

// Whether it gives a new one of a library's objects. What a pool gives is only taken for new where
// it fills a gap.
fn Handling.is_new(self, making: Making) -> Bool {
  @calls_library_or(making, if making.fills_gap { @factories } else { @sure_factories })
}

fn Handling.calls_library_or(self, making: Making, routines: Set<Int>) -> Bool {
  making.calls.all(id => {
    call = @service.references[id]
    @given_away.has(:operand(id))
      or call.use.action is :plain_call
      or (not call.makes_instance() and @service.routines_of(call).any(each => routines.has(each)))
  })
}

// The service's functions that it calls by name, and the constructors of an instance that's kept.
fn Handling.helpers_of(self, making: Making) -> List<Int> {
  making.calls.flat_map(id => {
    call = @service.references[id]
    call.callees.routines.filter(each => {
      not call.makes_instance()
        or (@service.routines[each].kind is :constructor and @objects.outlasts(:use(id)))
    })
  })
}

// The uses that give the library's objects which it makes, and which are kept. If a helper both
// makes and keeps one, its caller is other code, unless it only calls that when something's
// missing.
fn Handling.kept_from(self, making: Making) -> List<Size> {
  if @is_new(making) {
    return making.objects.filter(id => @objects.outlasts(:use(id)))
  }

  if not making.is_lazy { return [] }
  @sure_calls.spread(@helpers_of(making)).keys().flat_map(id => @openers.get(id) else [])
}

// The makings whose objects are a library's and are kept, each with the code that acts on them. An
// object is kept too if a kept one is made from it, or is given it in its set-up.
pub fn Handling.kept_objects(self, stretch: Stretch) -> List<(Making, Touches)> {
  var pending = List<(Int, List<Size>)>()
  for at, making in stretch.makings {
    objects = @kept_from(making)
    if not objects.is_empty() { pending.push((at, objects)) }
  }

  if pending.is_empty() { return [] }

  // The aliases don't tell one call from another, so only go by the code that this can run.
  running = @calls.spread([stretch.routine])
  links = forward(running.keys().flat_map(id => @ways.get(id) else []) + (@ways.get(none) else []))
  var found = Map<Int, Touches>()
  while pending.pop() is some((at, objects)) {
    if found.has(at) { continue }

    making = stretch.makings[at]
    reached = @aliases.nodes.spread(links, objects.map(id => Node { spot: :use(id) }))
    touches = @touches(stretch.routine, reached)
    deeds =
      making.deeds.map(id => stretch.deeds[id]).filter(deed => touches.in_deed(deed) is not none)
    var parts = Set.of(deeds.flat_map(deed => deed.inputs))
    if making.objects.any(id => @receivers.has(Node { spot: :use(id) })) {
      parts.extend(making.parts)
    }

    for other, each in stretch.makings {
      if each.calls.any(id => parts.has(id)) and @is_new(each) {
        pending.push((other, each.objects))
      }
    }

    found[at] = touches
  }

  found.keys().sorted().map(at => (stretch.makings[at], found[at]))
}

// The code that acts on one object.
pub type Touches {
  service: read Service,
  maker: Size,                  // the routine that makes it
  on_it: Set<Size> = Set(),     // the references that call its methods or change it
  given_it: Set<Size> = Set(),  // the calls that give it to a library
  helpers: Set<Int> = Set(),    // the routines that lead to either
}

fn Handling.touches(self, maker: Size, reached: Map<Node, Node>) -> Touches {
  from self

  var touches = Touches { service: @service, maker }
  for node, _ in reached {
    :operand(id) | :argument(id, _) = node.spot else continue
    reference = @service.references[id]
    is_unknown = reference.use.action is :call
      and (@given_away.has(node.spot) or reference.callees.is_indirect)
    is_wrapper = reference.callees.is_indirect and reference.member() is none  // as a partial is
    if node.spot is :argument(_, _) or is_wrapper {
      if is_unknown { touches.given_it.add(id) }
    } else if node.depth is :itself {
      if is_unknown or may_change(reference) { touches.on_it.add(id) }
    }
  }

  acting = touches.on_it.union(touches.given_it).map(id => Int(@service.references[id].use.routine))
  touches.helpers = Set.of(@callers.spread(acting).keys())

  // If it calls itself again, that call finds the object there.
  touches.helpers.swap_remove(maker)
  touches
}

// A method that's named like a text's or a dict's is only trusted if it's called for its result,
// and isn't a `get`.
fn may_change(reference: Reference) -> Bool {
  if reference.use.action is not :plain_method { return reference.use.target is :change(_, _) }
  reference.member() is some("get") or reference.flows.all(flow => flow.sink is :tried(_))
}

// The service's code that a deed may run, by calls or as functions that it passes on.
pub data Work { calls: List<Size>, routines: List<Int> }

// A function that's a call's first argument may be run there, as by `retry(prepare, connection)`.
pub fn all_work(service: Service, deed: Deed) -> Work {
  taken = deed.first.map(id => service.references[id]).filter(each => each.use.action is :read)
  is_held = service.references[deed.uses[0]].makes_handle()
  routines = if is_held { List<Int>() } else { taken.flat_map(each => each.callees.routines) }
  Work { calls: deed.uses, routines }
}

// None unless the deed acts on the object. Otherwise it's the work that may do so. The object's own
// methods aren't the service's, whatever their names.
pub fn Touches.in_deed(self, deed: Deed) -> Work? {
  all = all_work(@service, deed)
  calls = all.calls.filter(id => {
    is_helper = @service.routines_of(@service.references[id]).any(each => @helpers.has(each))
    not @on_it.has(id) and (is_helper or @given_it.has(id))
  })

  routines = all.routines.filter(id => @helpers.has(id) or @given_it.has(deed.uses[0]))
  is_idle = calls.is_empty() and routines.is_empty() and not deed.uses.any(id => @on_it.has(id))
  if is_idle { none } else { Work { calls, routines } }
}
