// Looks for a way around a restart, by giving the edited functions their new bodies in place.
import ./advice { describe_both, file_reasons }
import ./comparison { Comparison }
import ./implied
import ./long_loops
import ./python { Difference, Edit, Python, TooComplex }
import ./snapshot { Snapshot, changed_paths, has_same_file }
import ./verdict { Reason, Verdict }

// `plain` is the advice for these versions without patches.
pub fn reconsider(
  take plain: Verdict,
  running: Snapshot,
  proposed: Snapshot,
  main: Str,
) -> Verdict {
  // Only a restart is changed, and it only gives way to an answer with patches.
  claim if old plain is not :restart(_) { result == old plain }
  claim if old plain is :restart(_) and result is not :restart(_) {
    last Comparison.patching_verdict returned given and given == some(result)
  }

  // No patch gets around a file that's beyond reloading, and every restart still has a reason.
  claim if old plain is :restart(_) and not file_reasons(running, proposed).is_empty() {
    result is :restart(_)
  }

  claim if old plain != :restart([]) { result != :restart([]) }

  claim before Comparison.with_patches(_, _, paths, _) {
    every path, _ in proposed.files { paths.has(path) != has_same_file(running, proposed, path) }
  }

  if plain is not :restart(_) { return plain }

  changed = changed_paths(running, proposed)
  var patchable = Map<Text, List<Edit>>(), unpatchable = List<Reason>()
  for path in changed {
    match difference(running, proposed, path) {
      some(:patchable(edits)) => patchable[path] = edits
      some(:other(line, detail)) =>
        unpatchable.push(Reason { path, line, cause: :not_patchable, detail })
      none => {}
    }
  }

  if patchable.is_empty() or not file_reasons(running, proposed).is_empty() {
    return explain(plain, unpatchable)
  }

  var (before, after) = describe_both(
    running,
    proposed,
    main,
    changed,
    for_patching: true,
  ) catch TooComplex(_) {
    return explain(plain, unpatchable)
  }

  implied.resolve(edit before, with_libraries: true)
  implied.resolve(edit after, with_libraries: false)
  before.fresh = long_loops.fresh_references(before)
  comparison = Comparison.with_patches(before, after, changed, patchable)
  explain(comparison.patching_verdict(patchable) else plain, unpatchable)
}

// This is none unless the file is a module of both versions.
fn difference(running: Snapshot, proposed: Snapshot, path: Str) -> Difference? {
  match (try running.files.get(path), try proposed.files.get(path)) {
    (:code(before, _), :code(after, _)) => Python.compare(before, after, with_constants: false)
    (:invalid(_, problem), :code(_, _)) =>
      Difference.other(problem.line, "its running source doesn't compile")
    else => none
  }
}

// Adds why each module that a restart's reasons are located in can't be patched.
fn explain(take verdict: Verdict, unpatchable: [Reason]) -> Verdict {
  :restart(reasons) = verdict else return verdict
  paths = Set.of(reasons.map(reason => reason.path))
  all = reasons + unpatchable.filter(reason => paths.has(reason.path))
  :restart(all.sorted_by(reason => (reason.path[..], reason.line else 0)))
}
