// Helpers for writing a whole service in a test. A line such as `# billing.py` begins each file.
import ./advice { advise }
import ./facts { Facts }
import ./patching
import ./python { Python, Source }
import ./snapshot { File, Snapshot }
import ./verdict { Verdict }

pub fn sources_in(text: Str) -> List<Source> {
  var sources = List<Source>()
  for line in text.lines() {
    if line.strip_prefix("# ") is some(path) and path.ends_with(".py") {
      sources.push(Source { path, text: [] })
    } else {
      edit source = sources.last() else panic("a sample begins with a file's name")
      source.text.extend("{line}\n")
    }
  }

  sources
}

pub fn facts_in(text: Str) -> Facts { Python.describe(sources_in(text), "app.py") }

pub fn snapshot_of(text: Str) -> Snapshot {
  Snapshot { files: Map.of(sources_in(text), source => (source.path, File.of_python(source.text))) }
}

// In `sample`, `«a|b»` is a in the running version and b in the proposed one.
pub fn versions_of(sample: Str) -> (Text, Text) {
  var running = "", proposed = ""
  for piece in sample.split_text("»") {
    (shared, edit_text) = piece.cut_text("«")
    (before, after) = (edit_text else "|").cut('|')
    running.add("{shared}{before}")
    proposed.add("{shared}{after else panic("an edit has two sides")}")
  }

  (running, proposed)
}

pub fn verdict_for(sample: Str) -> Verdict {
  (running, proposed) = versions_of(sample)
  advise(snapshot_of(running), snapshot_of(proposed), "app.py")
}

// Likewise, with `--patch`.
pub fn patching_verdict_for(sample: Str) -> Verdict {
  (before, after) = versions_of(sample)
  (running, proposed) = (snapshot_of(before), snapshot_of(after))
  patching.reconsider(advise(running, proposed, "app.py"), running, proposed, "app.py")
}

pub fn outcome(sample: Str) -> Text { in_short(verdict_for(sample)) }

pub fn patching_outcome(sample: Str) -> Text { in_short(patching_verdict_for(sample)) }

// As "reload a b", "patch a:f, reload b" or "restart: app.py:1 direct import, b.py uncertain".
fn in_short(verdict: Verdict) -> Text {
  match verdict {
    :nothing => "nothing"
    :reload(order) => "reload {order.map(step => step.module).join(" ")}"
    :patch(patches, order) => {
      names = patches.map(patch => "{patch.module}:{patch.name}").join(" ")
      if order.is_empty() { "patch {names}" } else { "patch {names}, {in_short(:reload(order))}" }
    }
    :restart(reasons) => {
      places = reasons.map(reason => {
        line = if reason.line is some(number) { ":{number}" } else { "" }
        "{reason.path}{line} {reason.cause.label}"
      })

      "restart: {places.join(", ")}"
    }
  }
}

pub const main_program = "# app.py\nimport api\nwhile True:\n  print(api.handle(input()))\n"

// The outcome for these modules, under a main program that calls `api.handle` again and again.
pub fn served(sample: Str) -> Text { outcome("{main_program}{sample}") }

// Likewise, with `--patch`.
pub fn patched(sample: Str) -> Text { patching_outcome("{main_program}{sample}") }

// The verdict without patches, as it's printed.
pub fn served_text(sample: Str) -> Text { verdict_for("{main_program}{sample}").text() }
