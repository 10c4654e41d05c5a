// Reasons to restart that come from what the service has made or started since it loaded.
import ./call_graph { CallGraph }
import ./callees { is_call }
import ./lifetimes { Keeping }
import ./names { Name }
import ./service { FunctionKey, Service }
import ./staleness { Staleness }
import ./verdict { Cause, Reason }
import ./version { Version }

table wording(keeping: Keeping) -> (Cause, Str) {
  :object   => (:long_lived_object, "an object that outlasts this line comes from")
  :callback => (:callback, "what's registered or stored here comes from")
  :data     => (:stored_value, "a value that outlasts this line comes from")
  :choice   => (:stored_value, "what made or ordered a value that outlasts this line comes from")
  :message  => (:stored_value, "the message of an exception that's stored comes from")
}

// Callbacks, objects and values that no reload would refresh.
pub fn stale_holdings(running: Version, staleness: Staleness) -> List<Reason> {
  Version { service, lifetimes, .. } = running
  var reasons = List<Reason>(), reported = Set<Size>()
  for id, reference in service.references {
    keeping = lifetimes.keeping(id) else continue
    if keeping is :choice | :message { continue }
    if keeping is :data and is_refreshed(service, id) { continue }

    owner = if keeping is :data { none } else { staleness.about_held_code(service, reference) }
    value = if keeping is :data and lifetimes.only_keeps_arguments(id) {
      staleness.about_unpatched_result(service, reference)
    } else {
      staleness.about_result(service, reference)
    }

    subject = value else owner else continue
    (cause, lead) = wording(keeping)
    reasons.push(service.reason(reference, cause, "{lead} {subject}"))
    reported.add(id)
  }

  for function, call in lifetimes.relayed {
    if reported.has(call) and not service.references[call].implied.routines.is_empty() { continue }

    routines = service.references[function].callees.routines
    subject = routines.filter_map(id => staleness.about_routine(service, id)).first() else continue
    detail = "what a library returns here is kept, and may come from {subject}"
    reasons.push(service.reason(service.references[call], :stored_value, detail))
  }

  reasons
}

// Data that a module got as it loaded is refreshed by its reload, or reported with it. But a
// default argument may have been stored by any call since, and a hint brings on no reload.
fn is_refreshed(service: Service, id: Size) -> Bool {
  reference = service.references[id]
  service.is_loading(reference)
    and reference.use.role is not :default | :hint
    and not service.fresh.has(id)
}

// The stored results for which something else would now be called, and the kept lists that would be
// in another order. A table's or a key's twin makes the same choice.
pub fn stale_choices(running: Version, staleness: Staleness) -> List<Reason> {
  Version { service, lifetimes, .. } = running
  (cause, lead) = wording(:choice)
  var reasons = List<Reason>()
  for id, reference in service.references {
    if lifetimes.keeping(id) is not some(:choice) or is_refreshed(service, id) { continue }
    subject = staleness.about_result(service, reference) else continue
    reasons.push(service.reason(reference, cause, "{lead} {subject}"))
  }

  reasons
}

// The stored messages that would now be worded differently. A class's twin words them the same.
pub fn stale_messages(version: Version, proposed: Service, edited: [Name]) -> List<Reason> {
  Version { service: running, lifetimes, .. } = version
  reworded = edited.filter(name => {
    (before, after) = (running.names.bindings(name), proposed.names.bindings(name))
    not running.names.is_a(name, :class) or before.first()?.wording != after.first()?.wording
  })

  staleness = Staleness.without_reloads(running, reworded)
  (cause, lead) = wording(:message)
  var reasons = List<Reason>()
  for id, reference in running.references {
    if lifetimes.keeping(id) is not some(:message) { continue }
    subject = staleness.about_result(running, reference) else continue
    reasons.push(running.reason(reference, cause, "{lead} {subject}"))
  }

  reasons
}

// Each function's statements that go into making a stored value, as digests and references.
fn storing_code(version: Version) -> Map<FunctionKey, List<(Text, Int)>> {
  Version { service, lifetimes, .. } = version
  var found = Map<FunctionKey, List<(Text, Int)>>()
  for id, reference in service.references {
    if reference.use.target is :code(digest) and lifetimes.keeping(id) is not none {
      found.get_or_insert(service.function_key(reference.use.routine), []).push((digest, id))
    }
  }

  found
}

// The functions that would now store something else, beside what they've stored already.
pub fn changed_stores(running: Version, proposed: Version) -> List<Reason> {
  service = running.service
  new_code = storing_code(proposed)
  storing_code(running).filter_map((function, statements) => {
    digests = (new_code.get(function) else []).map(statement => statement.0)
    if digests == statements.map(statement => statement.0) { return none }

    (_, id) = statements.first_where(statement => not digests.has(statement.0)) else statements[0]
    reference = service.references[id]
    detail = "the edit changes what {service.title(reference.use.routine)} stores, and its old values would stay"
    service.reason(reference, :stored_value, detail)
  })
}

// A function that's still running goes on with its old code, and so does the one that called it.
pub fn stale_frames(service: Service, staleness: Staleness) -> List<Reason> {
  graph = CallGraph(service, :stale_frames)
  waiting = graph.leading_to_loops(:endless)
  var reasons = stale_rounds(service, staleness, waiting)
  for id in Set.of(waiting.keys() + long_tasks(graph)) {
    if service.routines[id].kind is :statement { continue }  // It's reported with its module.

    subject = staleness.about_routine(service, id) else continue
    detail = "the service may never return from {subject}"
    reasons.push(service.reason_in(id, :running_code, detail))
  }

  reasons
}

// A task that loops may go on for days, even if its loop can end. These are the routines that it
// would then be in.
fn long_tasks(graph: CallGraph) -> List<Int> {
  leads_to_loop = graph.leading_to_loops(:long)
  graph.run_by(graph.tasks).keys().filter(id => leads_to_loop.has(id))
}

// A loop that calls one of the `waiting` routines may never go round to look anything up again.
fn stale_rounds(service: Service, staleness: Staleness, waiting: Set<Int>) -> List<Reason> {
  repeated = service.references.filter(reference => reference.use.is_repeated)
  stuck = Set.of(repeated.filter_map(call => {
    is_awaited = is_call(call.use.action) and call.use.role is not :task
    if is_awaited and call.callees.routines.any(id => waiting.has(id)) {
      call.use.routine
    } else {
      none
    }
  }))

  repeated.filter(reference => stuck.has(reference.use.routine)).filter_map(reference => {
    subject = try staleness.about_result(service, reference)
    service.reason(reference, :running_code, "a round that may never end has used {subject}")
  })
}
