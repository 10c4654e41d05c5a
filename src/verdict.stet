// The answer, and how it's printed.
import printf

pub table Cause | label: Str {
  uncertain     | "uncertain"
}

// A reason to restart. The line is none if it's about the whole file.
pub data Reason { path: Text, line: Int? = none, cause: Cause, detail: Text }

pub type Verdict = nothing | restart(List<Reason>)

fn Reason.text(self) -> Text {
  place = if @line is some(line) { "{@path}:{line}" } else { @path }
  "{place}: {@cause.label}: {@detail}"
}

pub fn Verdict.text(self) -> Text {
  (heading, lines) = match self {
    :nothing => ("Nothing to do.", List<Text>())
    :restart(reasons) => ("Restart, because:", reasons.map(reason => reason.text()))
  }

  var text = "{heading}\n"
  for line in lines { text.add("  {printf.replace_control_chars(line)}\n") }
  text
}
