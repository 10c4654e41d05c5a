// A task's loop may go on for days, even if it can end, and so may the program's last loop if it
// reads requests. Like a main loop, these get a patch in their next round.
import ./callees { is_call }
import ./facts { LongLoop }
import ./links { Links }
import ./main_loops
import ./service { Service }

// The references that such loops evaluate afresh. This leaves out one whose round may never end.
pub fn fresh_references(service: Service) -> Set<Size> {
  var awaited = Links<Int>(), callers = Links<Int>(), tasks = List<Int>()
  for call in service.references {
    if not is_call(call.use.action) { continue }
    for callee in service.routines_of(call) {
      if service.starts_task(call, callee) {
        tasks.push(callee)
      } else {
        callers.add(callee, call.use.routine)
        if not call.use.is_repeated { awaited.add(call.use.routine, callee) }
      }
    }
  }

  var statements = List<Int>(), looping = List<Int>()
  for id, routine in service.routines {
    if routine.kind is :statement { statements.push(id) }
    if routine.may_go_on or routine.never_returns { looping.push(id) }
  }

  leads_to_loop = callers.spread(looping)
  (in_tasks, at_start) = (awaited.spread(tasks), awaited.spread(statements))
  running = with_short_rounds(service, leads_to_loop).filter(each => {
    if not at_start.has(each.routine) { return in_tasks.has(each.routine) }
    each.reads_requests and main_loops.is_last(service, each.routine, each.line)
  })

  Set.of(running.flat_map(each => each.fresh))
}

// The loops that call none of these routines.
pub fn with_short_rounds(service: Service, leads_to_loop: Map<Int, Int>) -> List<LongLoop> {
  service.long_loops.filter(each => {
    callees = each.fresh.flat_map(id => service.routines_of(service.references[id]))
    not callees.any(id => leads_to_loop.has(id))
  })
}
