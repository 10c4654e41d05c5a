// Follows an edit through the running service, to all that it would leave out of date.
//
// A reload runs a module's code again in its old namespace. So a lookup such as `billing.fee()`
// finds the new function, but anything that was copied or computed earlier stays as it was.
// A patch keeps the function itself, so that only leaves behind what was computed from it.
// Reading a patched constant is like calling a patched function.
import ./callees { is_call }
import ./links { Links }
import ./names { Name }
import ./service { Reference, Service }

type Fact =
  | stale(Name)           // The old value is no substitute for the new one.
  | replaced(Name)        // There will be a new value, though it may be just like the old.
  | outdated(Int)         // Running this routine again may give something else.
  | copies_replaced(Int)  // This statement keeps a value that will be replaced.
  | any_callback_outdated
  | patched_constant(Name)
  | patched(Int)  // This routine is in a patched function, runs one or reads a patched constant.
  | any_callback_patched
  | reloaded(Text)
  | added(Text)  // An import of this module will now succeed.

// Each fact that holds, with the one that it follows from.
pub type Staleness { causes: Map<Fact, Fact> }

// Whether a global was added or removed, or its own code differs.
pub spec fn is_edited(running: Service, proposed: Service, name: Name) -> Bool {
  match (running.names.definitions.get(name), proposed.names.definitions.get(name)) {
    (some(before), some(after)) => before.first()?.digest != after.first()?.digest
    (none, none) => false
    else => true
  }
}

pub fn edited_names(running: Service, proposed: Service) -> List<Name> {
  claim every name: Name {
    if is_edited(running, proposed, name) { result.has(name) }
  }

  var edited =
    proposed.names.definitions.keys().filter(name => not running.names.definitions.has(name))
  for name, definitions in running.names.definitions {
    if proposed.names.bindings(name).first()?.digest != definitions[0].digest { edited.push(name) }
  }

  edited
}

// Whether it looks up a name whose value will differ, or calls code that's out of date.
spec fn Staleness.affects(self, reference: Reference) -> Bool {
  (any name in reference.passed { @causes.has(:stale(name)) })
    or (reference.use.action is not :load | :read | :write
      and any id in reference.callees.routines { @causes.has(:outdated(id)) })
}

spec fn keeps_value(reference: Reference) -> Bool {
  reference.use.role is :import | :alias
    or any flow in reference.flows { flow.closeness is not :computed }
}

// Whether a module got something here as it loaded, and a fresh start would give it something else.
pub spec fn Staleness.is_stale_copy(self, service: Service, reference: Reference) -> Bool {
  service.runs_at_load(reference)
    and reference.use.role is not :own | :hint
    and (@affects(reference)
      or (keeps_value(reference) and any name in reference.passed { @causes.has(:replaced(name)) }))
}

// Each module with a stale copy is to be reloaded, and so is each that has a changed global.
pub spec fn Staleness.covers(self, service: Service) -> Bool {
  (every reference in service.references {
    if @is_stale_copy(service, reference) { @needs_reload(reference.module) }
  })
    and every name, _ in service.names.definitions {
      if @is_stale(name) or @is_replaced(name) { @is_replaced(name) and @needs_reload(name.module) }
    }
}

// Whether a module got a patched constant's old value here as it loaded, and won't read it again.
pub spec fn is_old_constant(service: Service, at: Int) -> Bool {
  service.references.get(at) is some(reference)
    and service.runs_at_load(reference)
    and not service.fresh.has(at)
    and reference.use.action is not :offer
    and reference.use.role is not :hint
    and any name in reference.passed { service.is_patched_constant(name) }
}

pub spec fn Staleness.covers_constants(self, service: Service) -> Bool {
  every at, reference in service.references {
    if is_old_constant(service, at) { @needs_reload(reference.module) }
  }
}

// `modules` are the edited ones. Only those in `reloadable` are followed through a reload.
pub fn Staleness.new(
  service: Service,
  names: [Name],
  modules: [Text],
  reloadable: Set<Text>,
  compared: [Name],
) -> Staleness {
  claim every module in modules { result.needs_reload(module) }
  claim every name in names {
    result.is_stale(name) and result.is_replaced(name) and result.needs_reload(name.module)
  }

  claim result.covers(service)
  claim result.covers_constants(service)

  // Code that uses something changed is out of date, and a copy is itself changed for whoever
  // copies it.
  claim every reference in service.references {
    if result.affects(reference)
        and not reference.use.is_repeated
        and reference.use.role is not :own | :hint {
      result.causes.has(:outdated(reference.use.routine))
    }
  }

  claim every reference in service.references {
    if result.is_stale_copy(service, reference) and reloadable.has(reference.module) {
      every name in service.bound_by[reference.use.routine] {
        if result.affects(reference) { result.is_stale(name) } else { result.is_replaced(name) }
      }
    }
  }

  var links = dependencies(service, reloadable)
  link_edits(edit links, names)
  link_reloads(edit links, service, reloadable)
  link_compared(edit links, compared)
  starts = edits(service, names) + modules.map(module => Fact.reloaded(module))
  Staleness { causes: links.spread(starts) }
}

fn link_edits(edit links: Links<Fact>, names: [Name]) {
  claim links.includes(old links)
  claim every name in names {
    links.has(:stale(name), :replaced(name)) and links.has(:replaced(name), :reloaded(name.module))
  }

  for name in names {
    links.add(:stale(name), :replaced(name))
    links.add(:replaced(name), :reloaded(name.module))
  }
}

fn link_reloads(edit links: Links<Fact>, service: Service, reloadable: Set<Text>) {
  claim links.includes(old links)
  claim every name, _ in service.names.definitions {
    links.has(:replaced(name), :reloaded(name.module))
  }

  for name, _ in service.names.definitions {
    links.add(:replaced(name), :reloaded(name.module))
    if not reloadable.has(name.module) { continue }

    // `isinstance`, `except` and `is` can tell a class or an object from its unchanged twin. An
    // unchanged function is as good as its twin, since they share their globals.
    if service.names.is_a(name, :class) or service.contents_of(name) is :nested {
      links.add(:reloaded(name.module), :stale(name))
    } else if service.contents_of(name) is :flat {
      links.add(:reloaded(name.module), :replaced(name))
    }
  }
}

// A function's twin won't do where it's compared, as when it's looked for among some callbacks.
fn link_compared(edit links: Links<Fact>, compared: [Name]) {
  claim links.includes(old links)

  for name in compared { links.add(:reloaded(name.module), :stale(name)) }
}

// Follows only what's computed from the edited names, and not what a reload replaces with its twin.
pub fn Staleness.without_reloads(service: Service, names: [Name]) -> Staleness {
  links = dependencies(service, Set.of(service.paths.keys()))
  Staleness { causes: links.spread(edits(service, names)) }
}

fn edits(service: Service, names: [Name]) -> List<Fact> {
  claim every name in names { result.has(:stale(name)) }
  claim every name: Name {
    if service.is_patched_constant(name) { result.has(:patched_constant(name)) }
  }

  var facts =
    names.map(name => Fact.stale(name)) + service.missing.map(module => Fact.added(module))
  for module, patched in service.patched {
    invariant every name: Name {
      if service.is_patched_constant(name) and not _rest.has(name.module) {
        facts.has(:patched_constant(name))
      }
    }

    facts.append(patched.functions.map(id => Fact.patched(id)))
    facts.append(patched.constants.map(name => Fact.patched_constant(Name { module, name })))
  }

  facts
}

fn dependencies(service: Service, reloadable: Set<Text>) -> Links<Fact> {
  claim every name, _ in service.names.definitions { result.has(:stale(name), :replaced(name)) }
  claim every id in 0..service.routines.size { is_routine_linked(result, service, reloadable, id) }
  claim every reference in service.references { is_reference_linked(result, service, reference) }
  claim are_constants_linked(result, service)

  var links = Links<Fact>()
  for name, _ in service.names.definitions { links.add(:stale(name), :replaced(name)) }
  for id, _ in service.routines { link_routine(edit links, service, reloadable, id) }
  for reference in service.references { link_reference(edit links, service, reference) }
  link_patches(edit links, service)
  links
}

spec fn is_read_linked(links: Links<Fact>, service: Service, reference: Reference) -> Bool {
  every name in reference.passed {
    if service.is_patched_constant(name) and reference.use.action is not :offer {
      links.has(:patched_constant(name), :patched(reference.use.routine))
    }
  }
}

spec fn are_constants_linked(links: Links<Fact>, service: Service) -> Bool {
  every at, reference in service.references {
    if is_old_constant(service, at) {
      is_read_linked(links, service, reference)
        and links.has(:patched(reference.use.routine), :outdated(reference.use.routine))
    }
  }
}

// A patch spreads by calls alone, until it gets to a statement, whose module has to be reloaded.
fn link_patches(edit links: Links<Fact>, service: Service) {
  claim links.includes(old links) and are_constants_linked(links, service)

  if service.patched.is_empty() { return }
  for id, _ in service.routines { link_patched_routine(edit links, service, id) }
  for at, _ in service.references { link_patched_reference(edit links, service, at) }
}

fn link_patched_routine(edit links: Links<Fact>, service: Service, id: Int) {
  claim links.includes(old links)
  claim if service.routines.get(id)?.kind is some(:statement) {
    links.has(:patched(id), :outdated(id))
  }

  routine = service.routines[id]
  if routine.kind is :statement { links.add(:patched(id), :outdated(id)) }
  if routine.name == "__call__" { links.add(:patched(id), :any_callback_patched) }
  if service.patched_around(id) is some(function) { links.add(:patched(function), :patched(id)) }
}

fn link_patched_reference(edit links: Links<Fact>, service: Service, at: Size) {
  claim links.includes(old links)
  claim if is_old_constant(service, at) { is_read_linked(links, service, service.references[at]) }

  reference = service.references[at]
  if is_loose(service, reference) {
    for id in run_by(service, reference) { links.add(:patched(id), :any_callback_patched) }
  }

  if reference.use.is_repeated or reference.use.role is :hint or service.fresh.has(at) { return }
  for fact in patch_inputs(service, reference) { links.add(fact, :patched(reference.use.routine)) }
}

// Whether any open call may run what's taken here. So it may if a class's body gives a method
// another name, or puts it in a table.
fn is_loose(service: Service, reference: Reference) -> Bool {
  is_method = reference.use.target is :closure(id) and service.routines[id].kind is :method
  (reference.is_taken_as_value() and reference.reach is :anywhere)
    or (is_method and reference.flows.any(flow => flow.sink is :bound(_)))
}

// The facts that would each mean that evaluating this runs a patched function, or reads a patched
// constant.
fn patch_inputs(service: Service, reference: Reference) -> List<Fact> {
  claim every name in reference.passed {
    if service.is_patched_constant(name) and reference.use.action is not :offer {
      result.has(:patched_constant(name))
    }
  }

  if service.patched.is_empty() { return [] }

  constants = service.constants_read_by(reference)
  var routines = List<Int>(), facts = constants.map(name => Fact.patched_constant(name))
  if is_call(reference.use.action) and not reference.use.is_only_held {
    routines = run_by(service, reference)
    for id in reference.choices { routines.append(run_by(service, service.references[id])) }
    if reference.is_open() { facts.push(:any_callback_patched) }
  }

  if reference.implied.is_indirect { facts.push(:any_callback_patched) }
  (routines + reference.implied.routines).map(id => Fact.patched(id)) + facts
}

// A traced method counts where it runs, and not where its object is made. But Python itself runs an
// exception's and a metaclass's.
fn run_by(service: Service, reference: Reference) -> List<Int> {
  is_followed = not reference.callees.classes.is_empty()
    and reference.use.role is not :base
    and not reference.flows.any(flow => flow.sink is :raised and flow.closeness is :whole)
  reference.callees.routines.filter(id => {
    not (is_followed and service.routines[id].is_traced)
      or (is_untraced(service, reference, id) and allows_for_untraced(service))
  })
}

// Whether it's a subclass's special method, which isn't traced from an object that its base's
// `cls()` makes. Such a method has to count where the object is made.
fn is_untraced(service: Service, making: Reference, method: Int) -> Bool {
  making.use.target is :any_subclass
    and not service.routines[method].is_getter
    and not service.names.ancestors(service.owners(making.use.routine)[0])
      .has(service.owners(method)[0])
}

// The gap that `is_untraced` closes is there for functions too. But it was found when patching was
// extended to constants, which wasn't to change any answer that patches only functions. So it stays
// open for those, and README.md gives it as a limit.
fn allows_for_untraced(service: Service) -> Bool {
  service.patched.any((_, each) => not each.constants.is_empty())
}

spec fn is_routine_linked(
  links: Links<Fact>,
  service: Service,
  reloadable: Set<Text>,
  id: Int,
) -> Bool {
  if service.routines.get(id) is some(routine) and routine.kind is :statement {
    links.has(:outdated(id), :reloaded(routine.module))
      and links.has(:copies_replaced(id), :reloaded(routine.module))
      and if reloadable.has(routine.module) {
        every name in service.bound_by[id] {
          links.has(:outdated(id), :stale(name))
            and links.has(:copies_replaced(id), :replaced(name))
        }
      }
  }
}

fn link_routine(edit links: Links<Fact>, service: Service, reloadable: Set<Text>, id: Int) {
  claim links.includes(old links) and is_routine_linked(links, service, reloadable, id)

  routine = service.routines[id]
  if routine.kind is not :statement {
    for owner in service.owners(id) { links.add(:stale(owner), :outdated(id)) }
    return
  }

  links.add(:outdated(id), :reloaded(routine.module))
  links.add(:copies_replaced(id), :reloaded(routine.module))
  if not reloadable.has(routine.module) { return }
  for name in service.bound_by[id] {
    links.add(:outdated(id), :stale(name))
    links.add(:copies_replaced(id), :replaced(name))
  }
}

spec fn is_reference_linked(links: Links<Fact>, service: Service, reference: Reference) -> Bool {
  use = reference.use
  if not use.is_repeated and use.role is not :own | :hint {
    (every name in reference.passed { links.has(:stale(name), :outdated(use.routine)) })
      and (use.action is :load | :read | :write or every id in reference.callees.routines {
        links.has(:outdated(id), :outdated(use.routine))
      })
      and if service.runs_at_load(reference) and keeps_value(reference) {
        every name in reference.passed { links.has(:replaced(name), :copies_replaced(use.routine)) }
      }
  }
}

fn link_reference(edit links: Links<Fact>, service: Service, reference: Reference) {
  claim links.includes(old links) and is_reference_linked(links, service, reference)

  if reference.is_taken_as_value() and reference.reach is :anywhere {
    for fact in code_inputs(reference) { links.add(fact, :any_callback_outdated) }
  }

  if reference.use.is_repeated or reference.use.role is :own | :hint { return }
  for fact in inputs(service, reference) { links.add(fact, :outdated(reference.use.routine)) }
  if service.is_loading(reference) and is_copy(reference) {
    for name in reference.passed {
      links.add(:replaced(name), :copies_replaced(reference.use.routine))
    }
  }
}

// Whether it keeps the very value that it names, and not just a number or a text made from it.
pub fn is_copy(reference: Reference) -> Bool {
  reference.use.role is :import | :alias
    or reference.flows.any(flow => flow.closeness is not :computed)
}

// The facts that would each mean that evaluating this again may give something else.
fn inputs(service: Service, reference: Reference) -> List<Fact> {
  claim every name in reference.passed { result.has(:stale(name)) }
  claim if is_call(reference.use.action) {
    every id in reference.callees.routines { result.has(:outdated(id)) }
  }

  var facts = reference.passed.reversed().map(name => Fact.stale(name))
  for end in reference.ends {
    if reference.use.action is :load and end is :module(module) { facts.push(:added(module)) }
  }

  if is_call(reference.use.action) {
    for id in reference.callees.routines { facts.push(:outdated(id)) }
    for id in reference.choices { facts.append(code_inputs(service.references[id])) }
    if reference.is_open() { facts.push(:any_callback_outdated) }
  }

  facts
}

// Likewise, for calling the function or the class that a reference takes.
fn code_inputs(taken: Reference) -> List<Fact> {
  taken.callees.routines.map(id => Fact.outdated(id))
    + taken.callees.classes.map(class => Fact.stale(class))
}

pub fn Staleness.needs_reload(self, module: Str) -> Bool { @causes.has(:reloaded(module)) }

pub fn Staleness.is_stale(self, name: Name) -> Bool { @causes.has(:stale(name)) }

pub fn Staleness.is_replaced(self, name: Name) -> Bool { @causes.has(:replaced(name)) }

// The `about` methods return none if their subject is up to date. Otherwise they name it and say
// why it isn't, as in "billing.fee, which depends on the changed rates.VAT".

// The value that evaluating a reference gave.
pub fn Staleness.about_result(self, service: Service, reference: Reference) -> Text? {
  @about_first(service, inputs(service, reference) + patch_inputs(service, reference))
}

// Likewise, but leaving out what patches do.
pub fn Staleness.about_unpatched_result(self, service: Service, reference: Reference) -> Text? {
  @about_first(service, inputs(service, reference))
}

// What a module got from a reference as it loaded.
pub fn Staleness.about_copy(self, service: Service, reference: Reference) -> Text? {
  if not service.is_loading(reference) or reference.use.role is :own | :hint { return none }
  if @about_result(service, reference) is some(text) { return text }
  if not is_copy(reference) { return none }
  @describe(service, :replaced(try reference.passed.last_where(name => @is_replaced(name))))
}

// The function or the bound method that a reference takes.
pub fn Staleness.about_held_code(self, service: Service, reference: Reference) -> Text? {
  if not reference.is_taken_as_value() or not reference.callees.classes.is_empty() { return none }

  owners = reference.callees.routines.flat_map(id => service.owners(id))
  @describe(service, :stale(try owners.first_where(name => @causes.has(:stale(name)))))
}

pub fn Staleness.about_name(self, service: Service, name: Name) -> Text? {
  if @causes.has(:stale(name)) { @describe(service, :stale(name)) } else { none }
}

pub fn Staleness.about_routine(self, service: Service, id: Int) -> Text? {
  @about_first(service, [:outdated(id), :patched(id)])
}

fn Staleness.about_first(self, service: Service, facts: [Fact]) -> Text? {
  @describe(service, try facts.first_where(fact => @causes.has(fact)))
}

fn Staleness.describe(self, service: Service, fact: Fact) -> Text {
  var root = fact
  while @causes[root] != root and @causes[root] is not :reloaded(_) { root = @causes[root] }

  subject = title(service, fact)
  origin = title(service, root)
  match @causes[root] {
    :reloaded(module) if origin == subject => "{subject}, which reloading {module} replaces"
    :reloaded(module) => "{subject}, which depends on {origin}, which reloading {module} replaces"
    :added(_) if origin == subject => "{subject}, which is new"
    :added(_) => "{subject}, which depends on the new {origin}"
    _ if origin == subject => "{subject}, which has changed"
    else => "{subject}, which depends on the changed {origin}"
  }
}

fn title(service: Service, fact: Fact) -> Text {
  match fact {
    :stale(name) | :replaced(name) | :patched_constant(name) => name.text()
    :outdated(id) | :copies_replaced(id) | :patched(id) => service.title(id)
    :any_callback_outdated | :any_callback_patched => "a function that's chosen at run time"
    :reloaded(module) | :added(module) => module
  }
}
