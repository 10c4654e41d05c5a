// Recognizes a service's copy of the file that makes patches. It needs `sys.modules` and the
// collector, which anywhere else are reasons to restart.
import ./python { Python }
import ./snapshot { Snapshot }

const source: [u8] = embed "../example/patcher.py"

// Services may still have this earlier one, which only takes functions.
const first_source: [u8] = embed "first_patcher.txt"

// This is analyzed in its place, since the real one keeps nothing and calls none of the service.
pub const stand_in = "class PatchError(Exception): pass\ndef patch(*names): pass\n"

// Both versions are taken to have the same patcher, since one stand-in does for either.
pub type Edition = first | present

pub fn edition(running: Snapshot, proposed: Snapshot) -> Edition {
  is_first = not copies_in(running, :first).is_empty() or not copies_in(proposed, :first).is_empty()
  if is_first { :first } else { :present }
}

// The paths of the files that differ from it only in comments and layout.
pub fn copies_in(snapshot: Snapshot, edition: Edition) -> List<Text> {
  known = Python.digest(if edition is :first { first_source } else { source }) catch _ {
    panic("the patcher compiles")
  }

  snapshot.files.filter_map((path, file) => {
    if file is :code(_, digest) and digest == known { path } else { none }
  })
}
