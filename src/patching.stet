// Looks for a way around a restart, by giving the edited functions their new bodies in place, and
// the edited constants their new values.
import ./advice { describe_both, file_reasons }
import ./comparison { Comparison }
import ./constants
import ./implied
import ./long_loops
import ./patcher
import ./python { Difference, Edit, Python, TooComplex }
import ./snapshot { Snapshot, changed_paths, has_same_file }
import ./verdict { Reason, Verdict }
import ./version { Version }

// The edits to each module that's patchable, by path, and why each other one isn't.
data Differences { patchable: Map<Text, List<Edit>> = Map(), unpatchable: List<Reason> = [] }

// `plain` is the advice for these versions without patches.
pub fn reconsider(
  take plain: Verdict,
  running: Snapshot,
  proposed: Snapshot,
  main: Str,
) -> Verdict {
  // Only a restart is changed, and it only gives way to an answer with patches.
  claim if old plain is not :restart(_) { result == old plain }
  claim if old plain is :restart(_) and result is not :restart(_) {
    last Comparison.patching_verdict returned given and given == some(result)
  }

  // No patch gets around a file that's beyond reloading, and every restart still has a reason.
  claim if old plain is :restart(_) and not file_reasons(running, proposed).is_empty() {
    result is :restart(_)
  }

  claim if old plain != :restart([]) { result != :restart([]) }

  claim before Comparison.with_patches(_, _, paths, _) {
    every path, _ in proposed.files { paths.has(path) != has_same_file(running, proposed, path) }
  }

  if plain is not :restart(_) { return plain }

  changed = changed_paths(running, proposed)
  of_functions = differences(running, proposed, changed, with_constants: false)
  var Differences { patchable, unpatchable } = match patcher.edition(running, proposed) {
    :first => copy of_functions
    :present => differences(running, proposed, changed, with_constants: true)
  }

  if patchable.is_empty() or not file_reasons(running, proposed).is_empty() {
    return explain(plain, unpatchable)
  }

  var (before, after) = describe_both(
    running,
    proposed,
    main,
    changed,
    for_patching: true,
  ) catch TooComplex(_) {
    return explain(plain, unpatchable)
  }

  implied.resolve(edit before, with_libraries: true)
  implied.resolve(edit after, with_libraries: false)
  before.fresh = long_loops.fresh_references(before)
  for reason in constants.unpatchable(before, after, patchable) {
    patchable.swap_remove(reason.path)
    unpatchable.push(reason)
  }

  // Analyzing the versions takes time, so it waits until there's a module that could be patched.
  if not before.imported()
      .any(module => before.paths.get(module) is some(path) and patchable.has(path)) {
    return explain(plain, unpatchable)
  }

  var versions = (Version(before), Version(after))

  // Constants are only patched if patching functions isn't enough.
  if not of_functions.patchable.is_empty() and of_functions.patchable != patchable {
    (old_version, new_version) = take versions
    attempt = Comparison.with_patches(old_version, new_version, changed, of_functions.patchable)
    if attempt.patching_verdict(of_functions.patchable) is some(verdict)
        and verdict is :patch(_, _) {
      return verdict
    }

    versions = attempt.into_versions()
  }

  (old_version, new_version) = take versions
  comparison = Comparison.with_patches(old_version, new_version, changed, patchable)
  explain(comparison.patching_verdict(patchable) else plain, unpatchable)
}

fn differences(
  running: Snapshot,
  proposed: Snapshot,
  paths: [Text],
  with_constants: Bool,
) -> Differences {
  var found = Differences {}
  for path in paths {
    match difference(running, proposed, path, with_constants) {
      some(:patchable(edits)) => found.patchable[path] = edits
      some(:other(line, detail)) =>
        found.unpatchable.push(Reason { path, line, cause: :not_patchable, detail })
      none => {}
    }
  }

  found
}

// This is none unless the file is a module of both versions.
fn difference(
  running: Snapshot,
  proposed: Snapshot,
  path: Str,
  with_constants: Bool,
) -> Difference? {
  match (try running.files.get(path), try proposed.files.get(path)) {
    (:code(before, _), :code(after, _)) => Python.compare(before, after, with_constants)
    (:invalid(_, problem), :code(_, _)) =>
      Difference.other(problem.line, "its running source doesn't compile")
    else => none
  }
}

// Adds why each module that a restart's reasons are located in can't be patched.
fn explain(take verdict: Verdict, unpatchable: [Reason]) -> Verdict {
  :restart(reasons) = verdict else return verdict
  paths = Set.of(reasons.map(reason => reason.path))
  all = reasons + unpatchable.filter(reason => paths.has(reason.path))
  :restart(all.sorted_by(reason => (reason.path[..], reason.line else 0)))
}
