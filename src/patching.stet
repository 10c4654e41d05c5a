// Looks for a way around a restart, by giving the edited functions their new bodies in place.
import ./advice { describe_both, file_reasons }
import ./comparison { Comparison }
import ./python { Function, Python, TooComplex }
import ./snapshot { Snapshot, changed_paths }
import ./verdict { Verdict }

// `plain` is the advice for these versions without patches.
pub fn reconsider(plain: Verdict, running: Snapshot, proposed: Snapshot, main: Str) -> Verdict {
  if plain is not :restart(_) or not file_reasons(running, proposed).is_empty() { return plain }

  changed = changed_paths(running, proposed)
  var patchable = Map<Text, List<Function>>()
  for path in changed {
    some(:code(before, _)) = running.files.get(path) else continue
    some(:code(after, _)) = proposed.files.get(path) else continue
    if Python.compare(before, after) is :bodies(functions) { patchable[path] = functions }
  }

  if patchable.is_empty() { return plain }

  (before, after) = describe_both(running, proposed, main, changed) catch TooComplex(_) {
    return plain
  }

  Comparison.with_patches(before, after, changed, patchable).patching_verdict()
}
