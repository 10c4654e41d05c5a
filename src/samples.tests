// Helpers for writing a whole service in a test. A line such as `# billing.py` begins each file.
import ./facts { Facts }
import ./python { Python, Source }

pub fn sources_in(text: Str) -> List<Source> {
  var sources = List<Source>()
  for line in text.lines() {
    if line.strip_prefix("# ") is some(path) and path.ends_with(".py") {
      sources.push(Source { path, text: [] })
    } else {
      edit source = sources.last() else panic("a sample begins with a file's name")
      source.text.extend("{line}\n")
    }
  }

  sources
}

pub fn facts_in(text: Str) -> Facts { Python.describe(sources_in(text), "app.py") }
