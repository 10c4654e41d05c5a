// Reasons to restart that come from what the service has made or started since it loaded.
import ./call_graph { CallGraph }
import ./callees { is_call }
import ./lifetimes { Keeping }
import ./names { Name }
import ./service { FunctionKey, Service }
import ./staleness { Staleness }
import ./verdict { Cause, Reason }
import ./version { Version }

table wording(keeping: Keeping) -> (Cause, Str) {
  :object   => (:long_lived_object, "an object that outlasts this line comes from")
  :callback => (:callback, "what's registered or stored here comes from")
  :data     => (:stored_value, "a value that outlasts this line comes from")
  :choice   => (:stored_value, "what made or ordered a value that outlasts this line comes from")
  :message  => (:stored_value, "the message of an exception that's stored comes from")
}

// Callbacks, objects and values that no reload would refresh. A twin that a reload makes is no
// substitute for most of them, but it makes the same choices, and words its messages the same.
pub fn stale_holdings(
  running: Version,
  staleness: Staleness,
  without_reloads: Staleness,
  reworded: [Name],
) -> List<Reason> {
  values = stale_references(running, [:object, :callback, :data], staleness)
  choices = stale_references(running, [:choice], without_reloads)
  messages =
    stale_references(running, [:message], Staleness.without_reloads(running.service, reworded))
  values.values() + stale_relays(running, staleness, values) + choices.values() + messages.values()
}

// The edited names that may change an exception's message. Only some of a class's fields can.
pub fn reworded(running: Service, proposed: Service, edited: [Name]) -> List<Name> {
  edited.filter(name => {
    (before, after) = (running.names.bindings(name), proposed.names.bindings(name))
    not running.names.is_a(name, :class) or before.first()?.wording != after.first()?.wording
  })
}

// A reason for each stale reference that's kept in one of these ways.
fn stale_references(
  running: Version,
  keepings: [Keeping],
  staleness: Staleness,
) -> Map<Size, Reason> {
  Version { service, lifetimes, .. } = running
  var reasons = Map<Size, Reason>()
  for id, reference in service.references {
    keeping = lifetimes.keeping(id) else continue
    if not keepings.has(keeping) { continue }

    about = match keeping {
      :object | :callback => staleness.about_result(service, reference)
        else staleness.about_held_code(service, reference)
      :data | :choice if is_refreshed(service, id) => none
      :data if lifetimes.only_keeps_arguments(id) =>
        staleness.about_unpatched_result(service, reference)
      :data | :choice | :message => staleness.about_result(service, reference)
    }

    subject = about else continue
    (cause, lead) = wording(keeping)
    reasons[id] = service.reason(reference, cause, "{lead} {subject}")
  }

  reasons
}

// The stale functions whose results a library returns to be kept. A call that's already `reported`
// for the routines that it may run needs no second reason.
fn stale_relays(
  running: Version,
  staleness: Staleness,
  reported: Map<Size, Reason>,
) -> List<Reason> {
  service = running.service
  running.lifetimes.relayed.filter_map((function, call) => {
    if reported.has(call) and not service.references[call].implied.routines.is_empty() {
      return none
    }

    routines = service.references[function].callees.routines
    subject = try routines.filter_map(id => staleness.about_routine(service, id)).first()
    detail = "what a library returns here is kept, and may come from {subject}"
    service.reason(service.references[call], :stored_value, detail)
  })
}

// Data that a module got as it loaded is refreshed by its reload, or reported with it. But a
// default argument may have been stored by any call since, and a hint brings on no reload.
fn is_refreshed(service: Service, id: Size) -> Bool {
  reference = service.references[id]
  service.is_loading(reference)
    and reference.use.role is not :default | :hint
    and not service.fresh.has(id)
}

// Each function's statements that go into making a stored value, as digests and references.
fn storing_code(version: Version) -> Map<FunctionKey, List<(Text, Int)>> {
  Version { service, lifetimes, .. } = version
  var found = Map<FunctionKey, List<(Text, Int)>>()
  for id, reference in service.references {
    if reference.use.target is :code(digest) and lifetimes.keeping(id) is not none {
      found.get_or_insert(service.function_key(reference.use.routine), []).push((digest, id))
    }
  }

  found
}

// The functions that would now store something else, beside what they've stored already.
pub fn changed_stores(running: Version, proposed: Version) -> List<Reason> {
  service = running.service
  new_code = storing_code(proposed)
  storing_code(running).filter_map((function, statements) => {
    digests = (new_code.get(function) else []).map(statement => statement.0)
    if digests == statements.map(statement => statement.0) { return none }

    (_, id) = statements.first_where(statement => not digests.has(statement.0)) else statements[0]
    reference = service.references[id]
    detail = "the edit changes what {service.title(reference.use.routine)} stores, and its old values would stay"
    service.reason(reference, :stored_value, detail)
  })
}

// A function that's still running goes on with its old code, and so does the one that called it.
pub fn stale_frames(service: Service, staleness: Staleness) -> List<Reason> {
  graph = CallGraph(service, :stale_frames)
  waiting = graph.leading_to_loops(:endless)
  var reasons = stale_rounds(service, staleness, waiting)
  for id in Set.of(waiting.keys() + long_tasks(graph)) {
    if service.routines[id].kind is :statement { continue }  // It's reported with its module.

    subject = staleness.about_routine(service, id) else continue
    detail = "the service may never return from {subject}"
    reasons.push(service.reason_in(id, :running_code, detail))
  }

  reasons
}

// A task that loops may go on for days, even if its loop can end. These are the routines that it
// would then be in.
fn long_tasks(graph: CallGraph) -> List<Int> {
  leads_to_loop = graph.leading_to_loops(:long)
  graph.run_by(graph.tasks).keys().filter(id => leads_to_loop.has(id))
}

// A loop that calls one of the `waiting` routines may never go round to look anything up again.
fn stale_rounds(service: Service, staleness: Staleness, waiting: Set<Int>) -> List<Reason> {
  repeated = service.references.filter(reference => reference.use.is_repeated)
  stuck = Set.of(repeated.filter_map(call => {
    is_awaited = is_call(call.use.action) and call.use.role is not :task
    if is_awaited and call.callees.routines.any(id => waiting.has(id)) {
      call.use.routine
    } else {
      none
    }
  }))

  repeated.filter(reference => stuck.has(reference.use.routine)).filter_map(reference => {
    subject = try staleness.about_result(service, reference)
    service.reason(reference, :running_code, "a round that may never end has used {subject}")
  })
}
