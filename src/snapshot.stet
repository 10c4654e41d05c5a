// One version of a service's files, and which of them differ from another version.
import codec
import glob
import io
import sha256
import ./python { Invalid, Python }

pub type File =
  | code(source: List<u8>, digest: Text)
  | invalid(source: List<u8>, problem: Invalid)  // Python that doesn't compile
  | other(digest: Text)
  | special  // a link, a pipe or a device, whose contents aren't read

// The files are listed by their paths below the service's folder.
pub data Snapshot { files: Map<Text, File> }

pub fn File.of_python(source: [u8]) -> File {
  digest = Python.digest(source) catch problem { return :invalid(source, problem) }
  :code(source, digest)
}

const always_ignored = "__pycache__\n.git\n.hg\n.svn\n"

// Each of `ignored` is a pattern as in a .gitignore file.
pub fn load(path: Path, ignored: [Text]) -> Snapshot {
  rules = glob.parse_gitignore("{always_ignored}{ignored.join("\n")}")
  folder = io.Folder.open_to_read(path)
  var files = Map<Text, File>()
  for entry in folder.walk(enter: below => not rules.ignores(below, true)) {
    if entry.stat.kind is :folder or rules.ignores(entry.name, false) { continue }

    files[entry.name] = if entry.stat.kind is not :file {
      :special
    } else if entry.name.ends_with(".py") {
      File.of_python(folder.read(entry.name))
    } else {
      var hash = sha256.Sha256.new()
      folder.open(entry.name).read_with(chunk => hash.add(chunk))
      :other(codec.hex(hash.digest()))
    }
  }

  Snapshot { files }
}

// Whether the two are known to mean the same to the service.
pub fn File.matches(self, other: File) -> Bool {
  match (self, other) {
    (:code(_, a), :code(_, b)) | (:other(a), :other(b)) => a == b
    (:invalid(a, _), :invalid(b, _)) => a == b
    else => false
  }
}

// Both have this file, with the same syntax tree, or the same bytes if it isn't Python.
pub spec fn has_same_file(running: Snapshot, proposed: Snapshot, path: Str) -> Bool {
  match (running.files.get(path), proposed.files.get(path)) {
    (some(:code(_, a)), some(:code(_, b))) | (some(:other(a)), some(:other(b))) => a == b
    (some(:invalid(a, _)), some(:invalid(b, _))) => a == b
    else => false
  }
}

pub spec fn has_same_code(running: Snapshot, proposed: Snapshot) -> Bool {
  (every path, _ in proposed.files { running.files.has(path) })
    and every path, _ in running.files { has_same_file(running, proposed, path) }
}

// The paths of the files that were added, removed or edited in more than comments and layout.
pub fn changed_paths(running: Snapshot, proposed: Snapshot) -> List<Text> {
  claim result.is_empty() == has_same_code(running, proposed)
  claim every path: Text {
    result.has(path)
      == ((running.files.has(path) or proposed.files.has(path))
        and not has_same_file(running, proposed, path))
  }

  var paths = proposed.files.keys().filter(path => not running.files.has(path))
  for path, file in running.files {
    if not (proposed.files.get(path) is some(other) and file.matches(other)) { paths.push(path) }
  }

  paths
}
