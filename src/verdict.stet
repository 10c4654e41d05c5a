// The answer: how it follows from what was found, and how it's printed.
import graph
import printf

pub table Cause     | label: Str {
  direct_import     | "direct import"
  subclass          | "subclass"
  default_argument  | "default argument"
  decorator         | "decorator"
  annotation        | "annotation"
  copied_value      | "copied value"
  start_up          | "start-up"
  callback          | "registered callback"
  long_lived_object | "long-lived object"
  changed_fields    | "changed fields"
  stored_value      | "stored value"
  running_code      | "running code"
  main_program      | "main program"
  lost_state        | "lost state"
  side_effect       | "side effect"
  removed_name      | "removed name"
  cycle             | "import cycle"
  not_patchable     | "not patchable"
  uncertain         | "uncertain"
}

// A reason to restart. The line is none if it's about the whole file.
pub data Reason { path: Text, line: Int? = none, cause: Cause, detail: Text }

// A module that has to be reloaded. Its suppliers are the other modules whose changed names it
// copies as it loads.
pub data Reload { module: Text, path: Text, why: Text, suppliers: List<Text> }

// A function that's to be given its new body, or a constant its new value. The line is that of the
// running source's `def` or assignment.
pub data Patch { module: Text, name: Text, path: Text, line: Int }

pub type Verdict =
  | nothing
  | reload(List<Reload>)
  | patch(patches: List<Patch>, order: List<Reload>)
  | restart(List<Reason>)

pub spec fn Verdict.lists(self, module: Str) -> Bool {
  self is :reload(order) and any step in order { step.module == module }
}

pub spec fn follows_suppliers(order: [Reload]) -> Bool {
  every at, step in order {
    every supplier in step.suppliers {
      any earlier in 0..at { order[earlier].module == supplier }
    }
  }
}

pub spec fn has_no_order(reloads: [Reload]) -> Bool {
  every order: List<Reload> {
    not (is_permutation(order, reloads) and follows_suppliers(order))
  }
}

// Whether each of these is waiting for a module that isn't done.
spec fn are_all_waiting(pending: [Reload], done: [Reload]) -> Bool {
  every step in pending {
    any supplier in step.suppliers {
      every earlier in done { earlier.module != supplier }
    }
  }
}

// In any order, the first of the waiting modules would lack a supplier.
proof fn waiting_rules_out_any_order(reloads: [Reload], done: [Reload], waiting: [Reload]) {
  require is_permutation(done + waiting, reloads)
  require not waiting.is_empty(), are_all_waiting(waiting, done)
  claim has_no_order(reloads)

  prove every order: List<Reload> {
    if is_permutation(order, reloads) { not follows_suppliers(order) }
  } by {
    prove order.has(waiting[0])
    if order.find_where(step => waiting.has(step)) is some(first) {
      prove every at in 0..first { done.has(order[at]) }
    }
  }
}

// Returns the reloads that can be put in order, and those that are left waiting for each other.
fn arrange(reloads: [Reload]) -> (List<Reload>, List<Reload>) {
  claim follows_suppliers(result.0)
  claim is_permutation(result.0 + result.1, reloads)
  claim are_all_waiting(result.1, result.0)

  var order = List<Reload>(), pending = copy reloads, done = Set<Text>()
  while pending.find_where(step => step.suppliers.all(supplier => done.has(supplier))) is some(at) {
    invariant follows_suppliers(order)
    invariant every name: Text {
      done.has(name) == any earlier in order { earlier.module == name }
    }

    step = pending.remove(at)
    done.add(step.module)
    order.push(step)
  }

  (order, pending)
}

fn cycle_reasons(waiting: [Reload]) -> List<Reason> {
  edges = waiting.flat_map(step => step.suppliers.map(supplier => (step.module, supplier)))
  var reasons = List<Reason>()
  for group in graph.strongly_connected_components(waiting.map(step => step.module), edges) {
    for step in waiting.filter(step => group.has(step.module)) {
      supplier = step.suppliers.first_where(name => group.has(name)) else continue
      detail = "it has to be reloaded after {supplier}, which has to come after it"
      reasons.push(Reason { path: step.path, cause: :cycle, detail })
    }
  }

  reasons
}

// Modules that aren't waiting in a cycle are waiting for one that won't be reloaded.
fn waiting_reasons(waiting: [Reload]) -> List<Reason> {
  reasons = cycle_reasons(waiting)
  if not reasons.is_empty() { return reasons }

  waiting.map(step => {
    detail = "no order reloads it after {step.suppliers.join(" and ")}"
    Reason { path: step.path, cause: :uncertain, detail }
  })
}

pub fn decide(reloads: [Reload], reasons: [Reason]) -> Verdict {
  // No reason to restart is overruled or left unsaid.
  claim if not reasons.is_empty() { result is :restart(given) and given == reasons }

  // Every restart has a reason. If none was given, it's because no order would do.
  claim if result is :restart(given) { not given.is_empty() }
  claim if reasons.is_empty() and result is :restart(_) { has_no_order(reloads) }

  // Each module that needs it is reloaded once, after all of its suppliers.
  claim if result is :reload(order) { is_permutation(order, reloads) and follows_suppliers(order) }
  claim (result is :nothing) == (reloads.is_empty() and reasons.is_empty())

  if not reasons.is_empty() { return :restart(reasons) }
  if reloads.is_empty() { return :nothing }

  (order, waiting) = arrange(reloads)
  if waiting.is_empty() { return :reload(order) }

  proof waiting_rules_out_any_order(reloads, order, waiting)
  :restart(waiting_reasons(waiting))
}

pub fn Reason.text(self) -> Text {
  place = if @line is some(line) { "{@path}:{line}" } else { @path }
  "{place}: {@cause.label}: {@detail}"
}

pub fn Verdict.text(self) -> Text {
  match self {
    :nothing => "Nothing to do.\n"
    :reload(order) => reloads_text(order)
    :patch(patches, order) => {
      lines = patches.map(each => "{each.module}:{each.name}  ({each.path}:{each.line})")
      section("Patch:", lines) + reloads_text(order)
    }
    :restart(reasons) => section("Restart, because:", reasons.map(reason => reason.text()))
  }
}

fn reloads_text(order: [Reload]) -> Text {
  if order.is_empty() { return "" }
  section("Reload, in this order:", order.map(step => "{step.module}  ({step.why})"))
}

fn section(heading: Str, lines: [Text]) -> Text {
  var text = "{heading}\n"
  for line in lines { text.add("  {printf.replace_control_chars(line)}\n") }
  text
}
