// Recognizes a service's copy of the file that makes patches. It needs `sys.modules` and the
// collector, which anywhere else are reasons to restart.
import ./python { Python }
import ./snapshot { Snapshot }

const source: [u8] = embed "../example/patcher.py"

// This is analyzed in its place, since the real one keeps nothing and calls none of the service.
pub const stand_in = "class PatchError(Exception): pass\ndef patch(*names): pass\n"

// The paths of the files that differ from it only in comments and layout.
pub fn copies_in(snapshot: Snapshot) -> List<Text> {
  known = Python.digest(source) catch _ { panic("the patcher compiles") }
  snapshot.files.filter_map((path, file) => {
    if file is :code(_, digest) and digest == known { path } else { none }
  })
}
