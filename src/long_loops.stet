// A task's loop may go on for days, even if it can end, and so may the program's last loop if it
// reads requests. Like a main loop, these get a patch in their next round.
import ./call_graph { CallGraph }
import ./facts { LongLoop }
import ./main_loops
import ./service { Service }

// The references that such loops evaluate afresh. This leaves out one whose round may never end.
pub fn fresh_references(service: Service) -> Set<Size> {
  var statements = List<Int>()
  for id, routine in service.routines {
    if routine.kind is :statement { statements.push(id) }
  }

  graph = CallGraph(service, :fresh_references)
  (in_tasks, at_start) = (graph.run_by(graph.tasks), graph.run_by(statements))
  running = with_short_rounds(service, graph.leading_to_loops(:long)).filter(each => {
    if not at_start.has(each.routine) { return in_tasks.has(each.routine) }
    each.reads_requests and main_loops.is_last(service, each.routine, each.line)
  })

  Set.of(running.flat_map(each => each.fresh))
}

// The loops that call none of these routines.
pub fn with_short_rounds(service: Service, leads_to_loop: Set<Int>) -> List<LongLoop> {
  service.long_loops.filter(each => {
    callees = each.fresh.flat_map(id => service.routines_of(service.references[id]))
    not callees.any(id => leads_to_loop.has(id))
  })
}
