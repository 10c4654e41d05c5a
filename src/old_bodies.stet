// Reasons to restart that come from code which a patch can't reach: what a function's old body has
// made, and a call of it that's still running. Those may hold a patched constant's old value too.
import ./aliases { Aliases }
import ./call_graph { CallGraph }
import ./long_loops
import ./names { Name }
import ./nodes { Node, at_any_depth }
import ./service { Service }
import ./verdict { Reason }
import ./version { Version }

pub fn still_in_use(running: Version) -> List<Reason> {
  if running.service.patched.is_empty() { return [] }
  kept_code(running) + started_loops(running.service, running.aliases)
}

fn kept_code(running: Version) -> List<Reason> {
  Version { service, aliases, lifetimes } = running
  put_away = aliases.leading_to(hiding_places(service, aliases))
  readers = constant_readers(service, except: Set())
  var reasons = List<Reason>()
  for id, reference in service.references {
    (function, old_part) = left_over(service, readers, reference.use.routine) else continue
    is_put_away = put_away.has(Node { spot: :use(id) })
    is_kept =
      lifetimes.is_stored_or_given_away(id) or (is_put_away and lifetimes.keeping(id) is not none)
    is_edited = service.patched_around(function) is not none  // A closure reads globals afresh.
    what = match reference.use.target {
      :closure(_) if is_kept and reference.use.action is :read and is_edited => "closure"
      :local_class if is_kept => "class"
      :object(:iterator) if is_put_away => "generator"
      else => continue
    }

    detail = "a {what} that {service.title(function)} made here may be kept, with {old_part}"
    reasons.push(service.reason(reference, :long_lived_object, detail))
  }

  // What a special method returns counts as part of its object, but each call makes a new one.
  for id, routine in service.routines {
    if not routine.has_yield or routine.kind is :implicit { continue }
    (_, old_part) = left_over(service, readers, id) else continue
    if put_away.has(Node { spot: :returned(id) }) {
      detail = "a generator that {service.title(id)} made may be kept, with {old_part}"
      reasons.push(service.reason_in(id, :long_lived_object, detail))
    }
  }

  reasons
}

// The routines that read a patched constant, apart from at these references, each with one of them.
fn constant_readers(service: Service, except: Set<Size>) -> Map<Int, Name> {
  var readers = Map<Int, Name>()
  for id, reference in service.references {
    [name, ..] = service.constants_read_by(reference) else continue
    is_in_function = service.routines[reference.use.routine].kind is not :statement
    if is_in_function and not except.has(id) { readers[reference.use.routine] = name }
  }

  readers
}

// The function to blame if what a routine has made is kept, and what would be old about that.
fn left_over(service: Service, readers: Map<Int, Name>, id: Int) -> (Int, Text)? {
  if service.patched_around(id) is some(function) { return (function, "its old code") }
  (id, "the old {(try readers.get(id)).text()}")
}

// The globals, the fields and the libraries' arguments.
fn hiding_places(service: Service, aliases: Aliases) -> List<Node> {
  var spots = aliases.given_away.filter(spot => spot is :argument(_, _)) + [:stored]
  for name, _ in service.names.definitions { spots.push(:global(name.module, name.name)) }
  for reference in service.references {
    if reference.use.target is :change(:attribute(name), _) { spots.push(:field(name)) }
  }

  spots.flat_map(spot => at_any_depth(spot))
}

// A library's call that has one of these in its name may run a function just once, and for good.
const starter_words: List<Text> = [
  "apply", "call_", "enter", "process", "run", "spawn", "start", "submit", "task", "thread",
  "timer",
]

// The patched functions that may be in a loop which a library started, and those that may have read
// a patched constant for the whole of such a loop.
fn started_loops(service: Service, aliases: Aliases) -> List<Reason> {
  graph = CallGraph(service, :started_loops)
  leads_to_loop = graph.leading_to_loops(:long)
  var afresh =
    Set.of(long_loops.with_short_rounds(service, leads_to_loop).flat_map(each => each.fresh))
  for id, reference in service.references {
    if reference.use.is_repeated { afresh.add(id) }
  }

  readers = constant_readers(service, except: afresh)
  graph.run_by(started_routines(service, aliases)).filter_map(id => {
    if not leads_to_loop.has(id) { return none }
    why = if service.patched_around(id) == id {
      "has changed"
    } else {
      "depends on the changed {(try readers.get(id)).text()}"
    }

    detail = "the service may never return from {service.title(id)}, which {why}"
    service.reason_in(id, :running_code, detail)
  })
}

// The functions that are given to a starter, and the methods that serve a whole connection.
fn started_routines(service: Service, aliases: Aliases) -> List<Int> {
  arguments = aliases.given_away.filter(spot => {
    :argument(call, _) = spot else return false
    name = service.references[call].last_word().lower_ascii()
    starter_words.any(word => name.contains(word))
  })

  var started = List<Int>()
  for node, _ in aliases.leading_to(arguments.flat_map(spot => at_any_depth(spot))) {
    Node { spot: :use(id), depth: :itself } = node else continue
    taken = service.references[id]
    if taken.is_taken_as_value() { started.extend(taken.callees.routines) }
  }

  lent =
    service.references.filter(each => each.reach is :lent).flat_map(each => each.callees.classes)
  handlers = Set.of(lent.flat_map(class => service.names.ancestors(class)))
  for id, routine in service.routines {
    if routine.name == "handle" and service.owners(id).any(class => handlers.has(class)) {
      started.push(id)
    }
  }

  started
}
