// The answer: how it follows from what was found, and how it's printed.
import graph
import printf

pub table Cause     | label: Str {
  direct_import     | "direct import"
  subclass          | "subclass"
  default_argument  | "default argument"
  decorator         | "decorator"
  annotation        | "annotation"
  copied_value      | "copied value"
  start_up          | "start-up"
  callback          | "registered callback"
  long_lived_object | "long-lived object"
  changed_fields    | "changed fields"
  stored_value      | "stored value"
  running_code      | "running code"
  main_program      | "main program"
  lost_state        | "lost state"
  side_effect       | "side effect"
  removed_name      | "removed name"
  cycle             | "import cycle"
  uncertain         | "uncertain"
}

// A reason to restart. The line is none if it's about the whole file.
pub data Reason { path: Text, line: Int? = none, cause: Cause, detail: Text }

// A module that has to be reloaded. Its suppliers are the other modules whose changed names it
// copies as it loads.
pub data Reload { module: Text, path: Text, why: Text, suppliers: List<Text> }

pub type Verdict = nothing | reload(List<Reload>) | restart(List<Reason>)

pub spec fn follows_suppliers(order: [Reload]) -> Bool {
  every at, step in order {
    every supplier in step.suppliers {
      any earlier in 0..at { order[earlier].module == supplier }
    }
  }
}

// Whether each of these is waiting for a module that isn't done.
spec fn are_all_waiting(pending: [Reload], done: [Reload]) -> Bool {
  every step in pending {
    any supplier in step.suppliers {
      every earlier in done { earlier.module != supplier }
    }
  }
}

// Returns the reloads that can be put in order, and those that are left waiting for each other.
fn arrange(reloads: [Reload]) -> (List<Reload>, List<Reload>) {
  claim follows_suppliers(result.0)
  claim is_permutation(result.0 + result.1, reloads)
  claim are_all_waiting(result.1, result.0)

  var order = List<Reload>(), pending = copy reloads, done = Set<Text>()
  while pending.find_where(step => step.suppliers.all(supplier => done.has(supplier))) is some(at) {
    invariant follows_suppliers(order)
    invariant every name: Text {
      done.has(name) == any earlier in order { earlier.module == name }
    }

    step = pending.remove(at)
    done.add(step.module)
    order.push(step)
  }

  (order, pending)
}

fn cycle_reasons(waiting: [Reload]) -> List<Reason> {
  edges = waiting.flat_map(step => step.suppliers.map(supplier => (step.module, supplier)))
  var reasons = List<Reason>()
  for group in graph.strongly_connected_components(waiting.map(step => step.module), edges) {
    for step in waiting.filter(step => group.has(step.module)) {
      supplier = step.suppliers.first_where(name => group.has(name)) else continue
      detail = "it has to be reloaded after {supplier}, which has to come after it"
      reasons.push(Reason { path: step.path, cause: :cycle, detail })
    }
  }

  reasons
}

pub fn decide(reloads: [Reload], reasons: [Reason]) -> Verdict {
  // No reason to restart is overruled or left unsaid.
  claim if not reasons.is_empty() { result is :restart(given) and given == reasons }

  // Each module that needs it is reloaded once, after all of its suppliers.
  claim if result is :reload(order) { is_permutation(order, reloads) and follows_suppliers(order) }
  claim (result is :nothing) == (reloads.is_empty() and reasons.is_empty())

  if not reasons.is_empty() { return :restart(reasons) }
  if reloads.is_empty() { return :nothing }

  (order, waiting) = arrange(reloads)
  if waiting.is_empty() { :reload(order) } else { :restart(cycle_reasons(waiting)) }
}

pub fn Reason.text(self) -> Text {
  place = if @line is some(line) { "{@path}:{line}" } else { @path }
  "{place}: {@cause.label}: {@detail}"
}

pub fn Verdict.text(self) -> Text {
  (heading, lines) = match self {
    :nothing => ("Nothing to do.", List<Text>())
    :reload(order) => ("Reload, in this order:", order.map(step => "{step.module}  ({step.why})"))
    :restart(reasons) => ("Restart, because:", reasons.map(reason => reason.text()))
  }

  var text = "{heading}\n"
  for line in lines { text.add("  {printf.replace_control_chars(line)}\n") }
  text
}
