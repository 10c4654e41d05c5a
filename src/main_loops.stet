// Tells the main loop from a loop of start-up that looks like one, by what the program can go on
// to.
import ./facts { Passage }
import ./links { Links }
import ./service { Service }

type Body = function(Int) | module(Text)

// Somewhere that the program can get to.
type Point =
  | onward(Int)  // a passage that follows the loop, in its own body or in a caller's
  | inside(Int)  // a passage of something that's then called or imported
  | entered(Body)
  | returned(Body)
  | failed(Body)

// A loop from which the program can go on to a different main loop won't look anything up again.
pub fn demote_start_up_loops(edit service: Service) {
  loops = service.passages.filter(passage => passage.is_main_loop)
  if loops.size < 2 { return }

  links = ways_on(service)
  early =
    loops.filter(each => leads_to_another(service, links, each)).group_by(each => each.routine)
  var references = replace(edit service.references, [])
  for edit reference in references {
    (routine, line) = (reference.use.routine, reference.use.line)
    if (early.get(routine) else []).any(each => each.first_line <= line <= each.last_line) {
      reference.use.is_repeated = false
    }
  }

  service.references = references
}

fn leads_to_another(service: Service, links: Links<Point>, start: Passage) -> Bool {
  links.spread(after_success(service, start) + after_failure(service, start)).any((point, _) => {
    :onward(id) | :inside(id) = point else return false
    other = service.passages[id]
    other.is_main_loop and (other.routine, other.first_line) != (start.routine, start.first_line)
  })
}

// Whether the program does nothing more once the loop on this line has ended.
pub fn is_last(service: Service, routine: Size, line: Int) -> Bool {
  // A loop's passage comes after those of its body, which may be on the same line.
  start = service.passages.last_where(each => each.routine == routine and each.first_line == line)
    else panic("a loop is a passage")
  ways_on(service)
    .spread(after_success(service, start) + after_failure(service, start))
    .all((point, _) => {
      :onward(id) = point else return true
      other = service.passages[id]
      other.routine == routine and line <= other.first_line <= start.last_line
    })
}

fn ways_on(service: Service) -> Links<Point> {
  var links = Links<Point>()
  for id, passage in service.passages {
    (success, failure) = (after_success(service, passage), after_failure(service, passage))
    links.add(:entered(body_of(service, passage)), :inside(id))
    for point in success { links.add(:onward(id), point) }

    for (callee, is_awaited) in passage.calls.flat_map(call => bodies_run_by(service, call)) {
      links.add(:onward(id), :entered(callee))
      links.add(:inside(id), :entered(callee))
      if not is_awaited { continue }
      for point in success { links.add(:returned(callee), point) }
      for point in failure { links.add(:failed(callee), point) }
    }
  }

  links
}

// What a call or an import may run, and whether its routine waits for that to end.
fn bodies_run_by(service: Service, id: Size) -> List<(Body, Bool)> {
  call = service.references[id]
  call.loaded_modules().map(module => (Body.module(module), true)) + service.routines_of(call)
    .map(each => (Body.function(each), not service.starts_task(call, each)))
}

fn body_of(service: Service, passage: Passage) -> Body {
  routine = service.routines[passage.routine]
  if routine.kind is :statement { :module(routine.module) } else { :function(passage.routine) }
}

fn after_success(service: Service, passage: Passage) -> List<Point> {
  points(service, passage, passage.next)
}

// No handler need match, so the exception may always get to the caller too.
fn after_failure(service: Service, passage: Passage) -> List<Point> {
  points(service, passage, passage.rescues) + [:failed(body_of(service, passage))]
}

fn points(service: Service, from: Passage, passages: [Size?]) -> List<Point> {
  passages.map(next => {
    if next is some(id) { Point.onward(id) } else { Point.returned(body_of(service, from)) }
  })
}
