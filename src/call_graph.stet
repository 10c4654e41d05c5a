// Follows calls to the loops that they lead to, to find the code that may still be running when an
// edit is loaded.
import ./callees { is_call }
import ./links { Links }
import ./service { Service }

// Each question is named after the function that asks it. They all follow a call by name, and
// differ in these. Each difference changes some answer, as call_graph.tests shows.
// - A chosen callee is one that gets to its call by a table or a variable.
// - A task's caller doesn't wait for it, though the task keeps what that caller gave it.
// - A harmless call, such as `x.get()`, may only share its name with the service's own method.
pub table Question   | follows_chosen: Bool | follows_tasks: Bool | follows_harmless: Bool {
  // Which calls would go on with old code after a reload or a patch? Leaving out the chosen ones
  // misses some, so README.md gives that as a limit.
  stale_frames       | false                | true                | true

  // Which calls, of those that a library started, would a patch never reach?
  started_loops      | true                 | true                | true

  // Which loops soon come round to a patch? Starting a task doesn't hold up a round.
  fresh_references   | true                 | false               | true

  // Where may start-up still be waiting? It goes on past a task, and past a harmless call.
  waiting_statements | true                 | false               | false
}

pub type CallGraph {
  service: read Service,
  callers: Links<Int> = Links(),
  callees: Links<Int> = Links(),  // apart from those that an endless loop looks up for each round
  pub readonly tasks: List<Int> = [],  // the routines that are run in a thread or a task
}

pub fn CallGraph.new(service: Service, question: Question) -> CallGraph {
  var graph = CallGraph { service }
  for call in service.references {
    action = call.use.action
    if not is_call(action) or (action is not :call and not question.follows_harmless) { continue }

    callees = if question.follows_chosen {
      service.routines_of(call)
    } else {
      call.callees.routines
    }

    for callee in callees {
      if service.starts_task(call, callee) {
        graph.tasks.push(callee)
        if not question.follows_tasks { continue }
      }

      graph.callers.add(callee, call.use.routine)
      if not call.use.is_repeated { graph.callees.add(call.use.routine, callee) }
    }
  }

  graph
}

// These routines, and all that they call outside their endless loops.
pub fn CallGraph.run_by(self, routines: [Int]) -> Set<Int> {
  Set.of(@callees.spread(routines).keys())
}

// These routines, and all that call them.
pub fn CallGraph.leading_to(self, routines: [Int]) -> Set<Int> {
  Set.of(@callers.spread(routines).keys())
}

// An endless loop goes round until the service ends. A long one may go on for days, whether or not
// it can end.
pub type Loop = endless | long

// The routines that have such a loop, or that call one which does.
pub fn CallGraph.leading_to_loops(self, kind: Loop) -> Set<Int> {
  var looping = List<Int>()
  for id, routine in @service.routines {
    if routine.never_returns or (kind is :long and routine.may_go_on) { looping.push(id) }
  }

  @leading_to(looping)
}
