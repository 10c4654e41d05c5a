// Finds the edits to the set-up of a library's object that's kept. That's whatever the function
// which makes it does with it only on the calls that make it, so no reload or patch does it again.
import ./arguments { Passing }
import ./facts { Deed, Making, Stretch }
import ./handling { Handling, Work, all_work }
import ./links { Links }
import ./moves { Place, is_local, moves_in }
import ./objects { Objects }
import ./service { FunctionKey, Service }
import ./staleness { Staleness }
import ./verdict { Reason }
import ./version { Version }

// One deed of a set-up. `inputs` are all the references that go into it, or decide whether it's
// done, and `routines` are the functions that it has other code run.
data Act { reference: Size, inputs: List<Size>, routines: List<Int>, wording: Wording }

// What's compared between the versions: its statement, the code behind its inputs, and its arms.
data Wording { digests: List<Text>, arms: List<(Int, Bool)> }

// Why a value may differ in the other version. A stale one says what it comes from.
type Edit = stale(subject: Text) | rewritten

// The values and the routines of one version that the edit goes into.
data EditTrace {
  service: read Service,
  stretches: Map<FunctionKey, List<Stretch>>,
  edits: Map<Int, Edit>,     // by reference
  outdated: Map<Int, Edit>,  // by routine
}

// Only the running version has anything stale.
fn EditTrace.new(service: Service, other: Service, staleness: read Staleness?) -> EditTrace {
  var sources = Map<Int, Edit>(), outdated = Map<Int, Edit>()
  if staleness is some(found) {
    for id, reference in service.references {
      if found.about_result(service, reference) is some(subject) { sources[id] = :stale(subject) }
    }

    for id, _ in service.routines {
      if found.about_routine(service, id) is some(subject) { outdated[id] = :stale(subject) }
    }
  }

  known = Set.of(statements(other).values())
  for id, statement in statements(service) {
    if not known.has(statement) { sources[id] = :rewritten }
  }

  var passings = arguments.passings(service)
  if staleness is none { arguments.ignore_new_calls(edit passings, service, other) }
  for id in arguments.given_otherwise(passings, service, other) { sources[id] = :rewritten }

  computed = computed_from(service, passings, sources.keys())
  EditTrace {
    service,
    stretches: service.stretches.group_by(stretch => service.function_key(stretch.routine)),
    edits: Map.of_pairs(computed.map((id, source) => (id, sources[source]))),
    outdated,
  }
}

// These references and all those that are computed from them, each with one that it comes from.
// Unlike the lifetimes, this tells apart the parameters of the calls that `passings` has.
fn computed_from(service: Service, passings: [Passing], sources: [Int]) -> Map<Int, Int> {
  var links = Links<Place>(), origins = Map<Place, Int>(), found = Map<Int, Int>()
  spelled_out = Set.of(passings.map(each => Place.arguments(each.argument.call)))
  for move in moves_in(service) {
    is_merged = move.to is :parameters(_) and spelled_out.has(move.from)
    if is_local(move) and not is_merged { links.add(move.from, move.to) }
  }

  for each in passings {
    for input in each.argument.inputs {
      for parameter in each.parameters { links.add(:reference(input), :reference(parameter)) }
    }
  }

  for id in sources { origins[:reference(id)] = id }
  for place, previous in links.spread(origins.keys()) {
    origins[place] = origins[previous]
    if place is :reference(id) { found[id] = origins[place] }
  }

  found
}

fn statements(service: Service) -> Map<Int, (FunctionKey, Text)> {
  var found = Map<Int, (FunctionKey, Text)>()
  for id, reference in service.references {
    :code(digest) = reference.use.target else continue
    found[id] = (service.function_key(reference.use.routine), digest)
  }

  found
}

pub fn changes(
  old_version: Version,
  new_version: Version,
  without_reloads: Staleness,
) -> List<Reason> {
  claim every reason in result { reason.cause is :stored_value }

  (running, proposed) = (old_version.service, new_version.service)
  if running.stretches.is_empty() { return [] }

  before = EditTrace(running, proposed, without_reloads)
  after = EditTrace(proposed, running, none)

  // Following the objects takes time, so it's only done where some deed may differ.
  suspects = before.stretches.keys().filter(function => {
    (was, now) = (before.all_acts(function), after.all_acts(function))
    wordings(was) != wordings(now)
      or (before.first_edit(was) else after.first_edit(now)) is not none
  })

  if suspects.is_empty() { return [] }

  (old_aliases, new_aliases) = (old_version.aliases, new_version.aliases)
  (old_objects, new_objects) = (Objects(running, old_aliases), Objects(proposed, new_aliases))
  old_handling = Handling(running, old_aliases, old_objects)
  new_handling = Handling(proposed, new_aliases, new_objects)
  suspects.filter_map(function => {
    (made, was) = before.set_up(old_handling, function)
    if made.is_empty() { return none }

    // A long loop that follows the making is the object's use, and gets a patch in its next round.
    is_made_in_loop = made.any(id => running.fresh.has(id))
    once = was.filter(act => is_made_in_loop or not running.fresh.has(act.reference))
    if before.first_edit(once) is some((at, why)) { return reason(running, at, why) }

    (_, now) = after.set_up(new_handling, function)
    if wordings(was) == wordings(now) and after.first_edit(now) is none { return none }

    gone = was.first_where(act => now.all(other => other.wording != act.wording))
    reason(running, gone?.reference else made[0], :rewritten)
  })
}

fn reason(running: Service, at: Size, why: Edit) -> Reason {
  claim result.cause is :stored_value

  reference = running.references[at]
  function = running.title(reference.use.routine)
  detail = match why {
    :stale(subject) => "the set-up of a library's object that's kept comes from {subject}"
    :rewritten => "the edit changes how {function} sets up a library's object that's kept"
  }

  running.reason(reference, :stored_value, detail)
}

fn wordings(acts: [Act]) -> List<Wording> { acts.map(act => act.wording) }

// The first act that an edit goes into, as its reference.
fn EditTrace.first_edit(self, acts: [Act]) -> (Size, Edit)? {
  for act in acts {
    edits =
      act.inputs.filter_map(id => @edits.get(id)) + act.routines.filter_map(id => @outdated.get(id))
    if edits.first() is some(why) { return (act.reference, why) }
  }

  none
}

// All that a function only does on the calls that make something, whatever it's done with.
fn EditTrace.all_acts(self, function: FunctionKey) -> List<Act> {
  (@stretches.get(function) else []).flat_map(stretch => stretch.makings.flat_map(making => {
    making.deeds.map(
      id => @act(stretch, making, stretch.deeds[id], all_work(@service, stretch.deeds[id]))
    )
  }))
}

// The calls by which a function makes a library's object that's kept, and the set-up of those.
fn EditTrace.set_up(self, handling: Handling, function: FunctionKey) -> (List<Size>, List<Act>) {
  var made = List<Size>(), acts = List<Act>()
  for stretch in @stretches.get(function) else [] {
    for (making, touches) in handling.kept_objects(stretch) {
      made.extend(making.calls)
      for id in making.deeds {
        work = touches.in_deed(stretch.deeds[id]) else continue
        acts.push(@act(stretch, making, stretch.deeds[id], work))
      }
    }
  }

  (made, acts)
}

// A test that decides whether the object is made is no part of its set-up.
fn EditTrace.act(self, stretch: Stretch, making: Making, deed: Deed, work: Work) -> Act {
  guards = deed.guards.filter(guard => not making.tests.has(guard.test))
  inputs = work.calls + deed.inputs + guards.flat_map(guard => stretch.tests[guard.test])
  digests: List<Text> = inputs.filter_map(id => {
    if @service.references[id].use.target is :code(digest) { digest } else { none }
  })

  arms = guards.map(guard => (guard.arm, guard.is_way_out))
  Act {
    reference: deed.uses[0],
    inputs,
    routines: work.routines,
    wording: Wording { digests: digests + [deed.digest], arms },
  }
}
