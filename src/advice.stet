// Compares two versions of a service, and says how to get from one to the other.
import ./comparison { Comparison }
import ./dispatch
import ./main_loops
import ./patcher { Edition }
import ./python { Invalid, Python, Source }
import ./service { Service }
import ./snapshot { File, Snapshot, changed_paths, has_same_code, has_same_file }
import ./verdict { Reason, Verdict, decide }
import ./version { Version }

// Neither a reload nor a restart would help with these.
pub type Refusal = broken(path: Text, problem: Invalid) | no_main

// The edit leaves a file that doesn't compile, and that wasn't already just so.
spec fn breaks_a_file(running: Snapshot, proposed: Snapshot) -> Bool {
  any path, file in proposed.files {
    file is :invalid(_, _) and not has_same_file(running, proposed, path)
  }
}

// It's a link, it's removed, it differs and isn't Python, or its running source doesn't compile.
spec fn is_beyond_reloading(running: Snapshot, proposed: Snapshot, path: Str) -> Bool {
  match (running.files.get(path), proposed.files.get(path)) {
    (none, none) | (none, some(:code(_, _))) | (some(:code(_, _)), some(:code(_, _))) => false
    (none | some(:code(_, _)), some(:invalid(_, _))) => false  // This is refused instead.
    (some(:other(a)), some(:other(b))) => a != b
    else => true
  }
}

spec fn names(reasons: [Reason], path: Str) -> Bool {
  any reason in reasons { reason.path == path }
}

// `main` is the path of the file that the service was started from.
pub fn advise(running: Snapshot, proposed: Snapshot, main: Str) -> Verdict {
  // Edits to comments alone require nothing.
  claim if succeeds and has_same_code(running, proposed) { result is :nothing }
  claim if has_same_code(running, proposed) { fails == not is_python_file(running, main) }

  // Nobody is told to load, or to restart into, source that doesn't compile. All else gets advice.
  claim fails == (not is_python_file(running, main) or breaks_a_file(running, proposed))

  // Each file that's beyond reloading is named as a reason to restart.
  claim if succeeds and not has_same_code(running, proposed) {
    every path: Text {
      if is_beyond_reloading(running, proposed, path) {
        result is :restart(reasons) and names(reasons, path)
      }
    }
  }

  // Every restart has a reason.
  claim if succeeds and result is :restart(reasons) { not reasons.is_empty() }

  // Changed code only avoids a restart by the verdict of a comparison that knew of every change.
  claim if succeeds and result is not :restart(_) and not has_same_code(running, proposed) {
    last Comparison.verdict returned given and given == result
  }

  // This advice never relies on a patch.
  claim if succeeds { result is not :patch(_, _) }
  claim before Comparison.new(version, _, _) { version.service.patched.is_empty() }

  claim before Comparison.new(_, _, paths) {
    every path, _ in proposed.files { paths.has(path) != has_same_file(running, proposed, path) }
  }

  if not is_python_file(running, main) { fail Refusal.no_main }

  changed = changed_paths(running, proposed)
  if changed.is_empty() { return :nothing }

  for path in changed {
    if proposed.files.get(path) is some(:invalid(_, problem)) { fail Refusal.broken(path, problem) }
  }

  reasons = file_reasons(running, proposed)
  if not reasons.is_empty() { return decide([], reasons) }

  (before, after) = describe_both(running, proposed, main, changed) catch e {
    detail = "it's nested too deeply to analyze"
    return decide([], [Reason { path: e.path, cause: :uncertain, detail }])
  }

  Comparison(Version(before), Version(after), changed).verdict()
}

fn is_python_file(snapshot: Snapshot, path: Str) -> Bool {
  snapshot.files.has(path) and path.ends_with(".py")
}

pub fn file_reasons(running: Snapshot, proposed: Snapshot) -> List<Reason> {
  claim every path: Text {
    names(result, path) == is_beyond_reloading(running, proposed, path)
  }

  paths = Set.of(running.files.keys() + proposed.files.keys()).keys().sorted()
  prove every path: Text {
    paths.has(path) == (running.files.has(path) or proposed.files.has(path))
  }

  var reasons = List<Reason>()
  for at, path in paths {
    invariant every reason in reasons { is_beyond_reloading(running, proposed, reason.path) }
    invariant every done in paths[..at] {
      if is_beyond_reloading(running, proposed, done) { names(reasons, done) }
    }

    detail = file_trouble(running.files.get(path), proposed.files.get(path)) else continue
    reasons.push(Reason { path, cause: :uncertain, detail })
  }

  reasons
}

// Why a file rules out a reload, whatever the rest of the code says.
fn file_trouble(before: read File?, after: read File?) -> Text? {
  match (before, after) {
    (some(:special), _) | (_, some(:special)) =>
      "it's a link or a special file, so it can't be compared"
    (some(:other(a)), some(:other(b))) if a == b => none
    (some(:other(_)), _) | (_, some(:other(_))) =>
      "it differs and isn't Python, so the service may hold its old contents"
    (some(:invalid(_, problem)), _) => "it doesn't compile (line {problem.line}: {problem.message})"
    (_, none) => "it's removed, but would stay loaded"
    else => none
  }
}

// Whether a changed file is new, and adds to what an import can find.
fn is_added_module(running: Snapshot, proposed: Snapshot, path: Str) -> Bool {
  if running.files.has(path) { return false }

  folder = path.strip_suffix("/__init__.py") else return true
  is_blank = proposed.files[path] is :code(text, _) and text.trim().is_empty()
  is_package =
    running.files.any((other, _) => other.starts_with("{folder}/") and other.ends_with(".py"))
  hides_module = running.files.has("{folder}.py")
  not (is_blank and is_package) and not hides_module
}

pub fn describe_both(
  running: Snapshot,
  proposed: Snapshot,
  main: Str,
  changed: [Text],
  for_patching: Bool = false,
) -> (Service, Service) {
  added = changed.filter(path => is_added_module(running, proposed, path))
  edition = patcher.edition(running, proposed)
  before = describe(running, main, edition, for_patching, added)
  (before, describe(proposed, main, edition, for_patching))
}

// Each of `added` is described as an empty file, so that its imports aren't taken for a library's.
fn describe(
  snapshot: Snapshot,
  main: Str,
  edition: Edition,
  for_patching: Bool,
  added: [Text] = [],
) -> Service {
  patchers = patcher.copies_in(snapshot, edition)
  sources = snapshot.files.filter_map((path, file) => {
    :code(text, _) = file else return none
    Source { path, text: if patchers.has(path) { patcher.stand_in.bytes } else { text } }
  })

  stand_ins = added.map(path => Source { path, text: [] })
  facts = if for_patching {
    Python.describe_for_patching(sources + stand_ins, main)
  } else {
    Python.describe(sources + stand_ins, main)
  }

  var service = Service(facts, main, added)
  service.patchers = patchers
  dispatch.resolve(edit service)
  main_loops.demote_start_up_loops(edit service)
  service
}
