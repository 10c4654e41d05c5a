// A task's loop may go on for days, even if it can end. Like a main loop, it gets a patch in its
// next round.
import ./callees { is_call }
import ./links { Links }
import ./service { Service }

// The references that such loops evaluate afresh. This leaves out a loop that start-up waits for,
// and one whose round may never end.
pub fn fresh_references(service: Service) -> Set<Size> {
  var awaited = Links<Int>(), callers = Links<Int>(), tasks = List<Int>()
  for call in service.references {
    if not is_call(call.use.action) { continue }
    for callee in service.routines_of(call) {
      if service.starts_task(call, callee) {
        tasks.push(callee)
      } else {
        callers.add(callee, call.use.routine)
        if not call.use.is_repeated { awaited.add(call.use.routine, callee) }
      }
    }
  }

  var statements = List<Int>(), looping = List<Int>()
  for id, routine in service.routines {
    if routine.kind is :statement { statements.push(id) }
    if routine.may_go_on or routine.never_returns { looping.push(id) }
  }

  leads_to_loop = callers.spread(looping)
  stuck = Set.of(service.round_uses.filter_map(id => {
    call = service.references[id]
    if service.routines_of(call).any(each => leads_to_loop.has(each)) {
      call.use.routine
    } else {
      none
    }
  }))

  (in_tasks, at_start) = (awaited.spread(tasks), awaited.spread(statements))
  Set.of(service.round_uses.filter(id => {
    routine = service.references[id].use.routine
    in_tasks.has(routine) and not at_start.has(routine) and not stuck.has(routine)
  }))
}
