// Finds the modules that an edit would have to reload, and what stands in the way.
import ./callees { is_call }
import ./exports { Exports }
import ./facts { Dotted, Role }
import ./field_writes
import ./fields { Instance, layout }
import ./hazards
import ./leftovers
import ./load_order
import ./names { Name }
import ./old_bodies
import ./python { Edit }
import ./service { Loader, Patched, Service }
import ./set_up
import ./staleness { Staleness, edited_names, is_edited, is_old_constant }
import ./state { State }
import ./suppliers { takes_changed_name }
import ./verdict { Cause, Patch, Reason, Reload, Verdict, decide, follows_suppliers, has_no_order }
import ./version { Version }

pub type Comparison {
  running: Version,
  proposed: Version,
  changed_paths: Set<Text>,
  edited: List<Name>,
  exports: Exports,
  reloadable: Set<Text>,
  staleness: Staleness,
  // what the edit itself changes, leaving out the twins that reloads make
  without_reloads: Staleness,
  long_lived: List<Instance>,
}
  claim not @reloadable.has(@running.service.main)
  claim @staleness.covers(@running.service)
  claim @staleness.covers_constants(@running.service)
  claim every module, path in @running.service.paths {
    if @changed_paths.has(path) and not @running.service.patched.has(module) {
      @staleness.needs_reload(module)
    }
  }
  claim every name: Name {
    if is_edited(@running.service, @proposed.service, name)
        and not @running.service.patched.has(name.module) {
      @staleness.is_stale(name)
        and @staleness.is_replaced(name)
        and @staleness.needs_reload(name.module)
    }
  }

pub fn Comparison.new(
  take running: Version,
  take proposed: Version,
  changed_paths: [Text],
) -> Comparison {
  claim identical(result.running, old running) and identical(result.proposed, old proposed)
  claim every path in changed_paths { result.changed_paths.has(path) }

  (before, after) = (running.service, proposed.service)
  var reloadable = before.imported()
  reloadable.swap_remove(before.main)
  changed = Set.of(changed_paths)
  edited_modules = before.paths
    .filter((module, path) => changed.has(path) and not before.patched.has(module))
    .keys()
  var edited = edited_names(before, after)
  patched = edited.filter(name => is_patched(before, after, name) and reloadable.has(name.module))
  edited.retain(name => not is_patched(before, after, name))
  exports = Exports(before, after, edited)
  edited.append(exports.with_fallbacks(before))
  compared = running.aliases.compared_globals(before) + proposed.aliases.compared_globals(after)

  // Like a compared function, a patched one only goes stale if its module is reloaded after all.
  staleness = Staleness(before, edited, edited_modules, reloadable, compared + patched)
  without_reloads = Staleness.without_reloads(before, edited)
  long_lived = fields.long_lived_instances(running)
    .filter(each => not fields.is_patched_harmlessly(before, after, each.class))
  Comparison {
    running,
    proposed,
    changed_paths: changed,
    edited,
    exports,
    reloadable,
    staleness,
    without_reloads,
    long_lived,
  }
}

// Gives the versions back, so that they can be compared again without being analyzed again.
pub fn Comparison.into_versions(take self) -> (Version, Version) {
  Comparison { running, proposed, .. } = take self
  (running, proposed)
}

// Whether patches take care of an edited name. They don't if a star import binds it differently.
fn is_patched(running: Service, proposed: Service, name: Name) -> Bool {
  running.patched.has(name.module) and alias_targets(running, name) == alias_targets(proposed, name)
}

fn alias_targets(service: Service, name: Name) -> List<Dotted> {
  service.names.bindings(name).filter(each => each.kind is :alias).flat_map(each => each.dotted)
}

// Patches each module that needn't be reloaded anyway. `patchable` has their edits, by path.
pub fn Comparison.with_patches(
  take running: Version,
  take proposed: Version,
  changed_paths: [Text],
  patchable: Map<Text, List<Edit>>,
) -> Comparison {
  claim result.is_settled()
  claim every path in changed_paths { result.changed_paths.has(path) }

  running.service.patched = patched_modules(running.service, patchable)
  var comparison = Comparison(running, proposed, changed_paths)
  loop {
    reloaded = comparison.modules_to_reload()
    if not reloaded.any(module => comparison.running.service.patched.has(module)) {
      return comparison
    }

    var (before, after) = comparison.into_versions()
    before.service.patched.retain((module, _) => not reloaded.has(module))
    comparison = Comparison(before, after, changed_paths)
  }
}

// This leaves out a module that no import leads to, since it isn't known how that was loaded.
fn patched_modules(service: Service, patchable: Map<Text, List<Edit>>) -> Map<Text, Patched> {
  var routines = Map<(Text, Edit), Size>(), found = Map<Text, Patched>()
  for id, routine in service.routines {
    if routine.kind is :statement | :closure { continue }
    routines[(routine.module, Edit { name: service.function_name(id), line: routine.line })] = id
  }

  for module in service.imported() {
    path = service.paths.get(module) else continue
    edits = patchable.get(path) else continue
    found[module] = Patched {
      functions: edits.filter(each => not each.is_constant).map(each => routines[(module, each)]),
      constants: edits.filter(each => each.is_constant).map(each => each.name),
    }
  }

  found
}

// No module that's to be patched has to be reloaded.
pub spec fn Comparison.is_settled(self) -> Bool {
  every module, _ in @running.service.patched {
    not (@running.service.paths.has(module)
      and @reloadable.has(module)
      and @staleness.needs_reload(module))
  }
}

spec fn Comparison.has_all_patches(
  self,
  patches: [Patch],
  patchable: Map<Text, List<Edit>>,
) -> Bool {
  every module, path in @running.service.paths {
    if @running.service.patched.has(module) {
      patchable.get(path) is some(edits) and every each in edits {
        any patch in patches {
          patch.path == path and patch.name == each.name and patch.line == each.line
        }
      }
    }
  }
}

spec fn Comparison.has_no_other_patches(self, patches: [Patch]) -> Bool {
  every patch in patches {
    any module, path in @running.service.paths {
      path == patch.path and @running.service.patched.has(module)
    }
  }
}

// This is none if nothing is left to patch.
pub fn Comparison.patching_verdict(self, patchable: Map<Text, List<Edit>>) -> Verdict? {
  proved require @is_settled()

  // Unless it's a restart, each edited module is either reloaded or has all its edited functions
  // and constants patched, never both.
  claim result is none | some(:patch(_, _) | :restart(_))
  claim if result is some(:patch(patches, order)) {
    @has_all_patches(patches, patchable)
      and @has_no_other_patches(patches)
      and (every step in order { not @running.service.patched.has(step.module) })
      and every module, path in @running.service.paths {
        if @changed_paths.has(path) and @is_in_both(module) {
          @running.service.patched.has(module) or any step in order { step.module == module }
        }
      }
  }

  // The reloads and the reasons are the verdict's, so all that it claims holds with patches too.
  claim if result is some(:patch(_, order)) {
    @verdict() == :reload(order) or (@verdict() is :nothing and order.is_empty())
  }

  claim if result is some(:restart(reasons)) { @verdict() == :restart(reasons) }

  patches = @patches(patchable)
  if patches.is_empty() { return none }

  match @verdict() {
    :nothing => :patch(patches, [])
    :reload(order) => :patch(patches, order)
    other => other
  }
}

fn Comparison.patches(self, patchable: Map<Text, List<Edit>>) -> List<Patch> {
  claim @has_all_patches(result, patchable) and @has_no_other_patches(result)

  var patches = List<Patch>()
  for module, path in @running.service.paths {
    if not @running.service.patched.has(module) { continue }

    name = if module == @running.service.main { "__main__" } else { module }
    patches.append(patchable[path].map(each => Patch {
      module: name,
      name: each.name,
      path,
      line: each.line,
    }))
  }

  patches.sorted_by(patch => (patch.path[..], patch.line))
}

// A module that's only in one version is either new, or removed, which `advise` restarts for.
spec fn Comparison.is_in_both(self, module: Str) -> Bool {
  @running.service.paths.has(module) and @proposed.service.paths.has(module)
}

spec fn Comparison.supplies(self, source: Str, module: Str) -> Bool {
  source != module
    and (takes_changed_name(@running.service, @running.service, @staleness, module, source)
      or takes_changed_name(@proposed.service, @running.service, @staleness, module, source))
}

pub fn Comparison.verdict(self) -> Verdict {
  // Unless it's a restart, each edited module is listed or patched, and each stale copy's is
  // listed.
  claim if result is not :restart(_) {
    every module, path in @running.service.paths {
      if @changed_paths.has(path) and @is_in_both(module) {
        result.lists(module) or @running.service.patched.has(module)
      }
    }
  }

  claim if result is not :restart(_) {
    every reference in @running.service.references {
      if @staleness.is_stale_copy(@running.service, reference) and @is_in_both(reference.module) {
        result.lists(reference.module)
      }
    }
  }

  // So is each that used a patched constant as it loaded.
  claim if result is not :restart(_) {
    every at, reference in @running.service.references {
      if is_old_constant(@running.service, at) and @is_in_both(reference.module) {
        result.lists(reference.module)
      }
    }
  }

  // So is each that supplies a changed name.
  claim if result is not :restart(_) {
    every name, _ in @running.service.names.definitions {
      if @staleness.is_replaced(name) and @is_in_both(name.module) { result.lists(name.module) }
    }
  }

  // A module that copied a changed name, or will, is reloaded after the module supplying it.
  claim if result is :reload(order) {
    every at, step in order {
      every source in order {
        if @supplies(source.module, step.module) {
          any earlier in 0..at { order[earlier].module == source.module }
        }
      }
    }
  }

  // A change to the fields of a long-lived object always requires a restart.
  claim every each in @long_lived {
    if layout(@running.service, each.class) != layout(@proposed.service, each.class) {
      result is :restart(_)
    }
  }

  // There's only nothing to do if nothing is in the way, and no module has to be reloaded.
  claim if result is :nothing { @obstacles().is_empty() and @reloads().is_empty() }

  claim result is not :patch(_, _)

  // Every restart has a reason, and is for something that was found.
  claim if result is :restart(reasons) { not reasons.is_empty() }
  claim if result is :restart(_) {
    not @changed_fields().is_empty()
      or not @obstacles().is_empty()
      or not @changed_field_writes().is_empty()
      or not @changed_set_ups().is_empty()
      or has_no_order(@reloads())
  }

  // A list is only given if nothing stands in its way. It's complete, and in order.
  claim if result is :reload(order) {
    @obstacles().is_empty() and is_permutation(order, @reloads()) and follows_suppliers(order)
  }

  // It's a restart if a long-lived object would be made from other values, or given other fields.
  claim if result is not :restart(_) {
    @changed_fields().is_empty() and @changed_field_writes().is_empty()
  }

  // So it is if a library's object would keep an old set-up, and then a stored value is a reason.
  claim if not @changed_set_ups().is_empty() {
    result is :restart(reasons) and has_stored_value(reasons)
  }

  // Following the list never starts the service a second time.
  claim if result is :reload(order) {
    every step in order { step.module != @running.service.main }
  }

  var reasons = @changed_fields()
  reasons.append(@obstacles())

  // These follow each object separately, which isn't worth the time if a restart is certain. But
  // set-up always has a stored value among its reasons.
  if reasons.is_empty() { reasons = @changed_field_writes() }
  if not has_stored_value(reasons) { reasons = @changed_set_ups() + reasons }
  prove if not @changed_set_ups().is_empty() { has_stored_value(reasons) }

  reasons.sort_by(reason => (reason.path[..], reason.line else 0))
  prove if not @changed_set_ups().is_empty() { has_stored_value(reasons) }

  reloads = @reloads()
  verdict = decide(reloads, reasons)
  prove if verdict is :reload(order) {
    every step in order { reloads.has(step) }
  }

  verdict
}

fn has_stored_value(reasons: [Reason]) -> Bool {
  reasons.any(reason => reason.cause is :stored_value)
}

fn Comparison.changed_fields(self) -> List<Reason> {
  reasons = fields.changed_classes(@running.service, @proposed.service, @long_lived)
  if not reasons.is_empty() { return reasons }
  fields.changed_globals(@running, @proposed.service, @edited)
}

fn Comparison.changed_field_writes(self) -> List<Reason> {
  field_writes.changed_objects(@running, @proposed, @changed_paths, @without_reloads)
}

fn Comparison.changed_set_ups(self) -> List<Reason> {
  claim every reason in result { reason.cause is :stored_value }

  set_up.changes(@running, @proposed, @without_reloads)
}

fn Comparison.modules_to_reload(self) -> List<Text> {
  claim every module: Text {
    result.has(module)
      == (@running.service.paths.has(module)
        and @reloadable.has(module)
        and @staleness.needs_reload(module))
  }

  @running.service.paths.keys()
    .filter(module => @reloadable.has(module) and @staleness.needs_reload(module))
}

table cause_of(role: Role) -> Cause {
  :import              => :direct_import
  :base                => :subclass
  :default             => :default_argument
  :decorator           => :decorator
  :annotation or :hint => :annotation
  :alias or :receiver or :own or :task or :text or :other => :copied_value
}

// For each module, the places where it keeps something from when it loaded that's now out of date.
// Those that would differ come before those that would only be replaced by a twin.
fn Comparison.stale_copies(self) -> Map<Text, List<Reason>> {
  claim every _, reasons in result { not reasons.is_empty() }

  var found = List<(Bool, Text, Reason)>()
  for reference in @running.service.references {
    subject = @staleness.about_copy(@running.service, reference) else continue
    has_run = (is_call(reference.use.action) and reference.use.role is :task | :other)
      or reference.use.target is :implied(_, _)
    cause = if has_run { Cause.start_up } else { cause_of(reference.use.role) }
    is_missing =
      reference.ends.any(end => end is :module(name) and @running.service.missing.has(name))
    verb = if has_run { "has already run" } else if is_missing { "didn't find" } else { "keeps" }
    detail = "it {verb} {subject}"
    is_twin = @staleness.about_result(@running.service, reference) is none
    found.push((is_twin, reference.module, @running.service.reason(reference, cause, detail)))
  }

  var copies = Map<Text, List<Reason>>()
  for (_, module, reason) in found.sorted_by(each => each.0) {
    copies.get_or_insert(module, []).push(reason)
  }

  copies
}

fn Comparison.reloads(self) -> List<Reload> {
  claim every step in result { @reloadable.has(step.module) }
  claim every step in result {
    every source in result {
      if @supplies(source.module, step.module) { step.suppliers.has(source.module) }
    }
  }

  claim every module, _ in @running.service.paths {
    if @reloadable.has(module) and @staleness.needs_reload(module) {
      any step in result { step.module == module }
    }
  }

  copies = @stale_copies()
  modules = @modules_to_reload()
  found = suppliers.find(@running.service, @proposed.service, @staleness, @exports, modules)
  modules.map(module => {
    path = @running.service.paths[module]
    why = if @changed_paths.has(path) {
      "edited"
    } else if (copies.get(module) else []).first() is some(first) {
      first.text()
    } else {
      "a star import gives it other names"
    }

    Reload { module, path, why, suppliers: found.get(module) else [] }
  })
}

spec fn Comparison.can_reload_all(self) -> Bool {
  every module, _ in @proposed.service.paths {
    if @running.service.paths.has(module) and @staleness.needs_reload(module) {
      @reloadable.has(module)
    }
  }
}

fn Comparison.obstacles(self) -> List<Reason> {
  claim if result.is_empty() { @can_reload_all() }

  // Nothing old that's held or running is overlooked, nor any lost state or doubt.
  claim if result.is_empty() {
    leftovers.stale_holdings(@running, @staleness, @without_reloads, @reworded()).is_empty()
      and leftovers.stale_frames(@running.service, @staleness).is_empty()
      and old_bodies.still_in_use(@running).is_empty()
      and State(@running).losses(@running.service, Set.of(@modules_to_reload())).is_empty()
      and @running.service.doubts.is_empty()
      and @proposed.service.doubts.is_empty()
  }

  state = State(@running)
  var reasons = @unreloadable_modules()
  reasons.append(leftovers.changed_stores(@running, @proposed))
  reasons.append(leftovers.stale_holdings(@running, @staleness, @without_reloads, @reworded()))
  reasons.append(leftovers.stale_frames(@running.service, @staleness))
  reasons.append(old_bodies.still_in_use(@running))
  reasons.append(state.losses(@running.service, Set.of(@modules_to_reload())))
  new_state = State(@proposed)
  reasons.append(@effects(state, new_state))
  reasons.append(load_order.swaps(@running.service, state, @proposed.service, new_state))
  reasons.append(hazards.hidden_builtins(@running.service, @proposed.service, @modules_to_reload()))
  reasons.append(hazards.lingering_names(@running.service, @proposed.service, @edited, @exports))
  reasons.append(hazards.hidden_libraries(@running.service, @proposed.service))

  // Most doubts are in both versions, on different lines.
  doubts = hazards.doubts(@running.service)
  reasons.append(if doubts.is_empty() { hazards.doubts(@proposed.service) } else { doubts })
  Set.of(reasons).keys()
}

fn Comparison.reworded(self) -> List<Name> {
  leftovers.reworded(@running.service, @proposed.service, @edited)
}

// The main program can't be reloaded. Nor can a module that only something unseen could have
// loaded.
fn Comparison.unreloadable_modules(self) -> List<Reason> {
  claim if result.is_empty() { @can_reload_all() }

  copies = @stale_copies()
  imported = @proposed.service.imported()
  var reasons = List<Reason>()
  for module, path in @proposed.service.paths {
    is_new = not @running.service.paths.has(module)
    can_load = if is_new {
      imported.has(module) or @proposed.service.patchers.has(path)
    } else {
      @reloadable.has(module)
    }

    if can_load or not (is_new or @staleness.needs_reload(module)) { continue }

    has_other_code = @changed_paths.has(path) and not @running.service.patched.has(module)
    if module != @running.service.main {
      detail = "the edit affects it, and no import leads to it from the main program"
      hint = "if it isn't part of the service, use --ignore"
      reasons.push(Reason { path, cause: :uncertain, detail: "{detail} ({hint})" })
    } else if not has_other_code and copies.get(module) is some(found) {
      for reason in found {
        detail = "{reason.detail}, and the main program can't be reloaded"
        reasons.push(Reason { ..reason, detail })
      }
    } else {
      detail = "its code or the names it imports have changed, and it can't be reloaded"
      reasons.push(Reason { path, cause: :main_program, detail })
    }
  }

  reasons
}

// The modules that may have been loaded, and that a fresh start may not load.
fn Comparison.dropped_modules(self) -> List<Text> {
  still_loaded = @proposed.service.imported_by(reference => {
    statement = reference.use.routine
    may_skip = @proposed.service.routines[statement].is_branch
      and @proposed.service.bound_by[statement].any(name => @without_reloads.is_stale(name))
    @proposed.service.is_loading(reference) and not may_skip
  })

  unreached = @running.service.imported().difference(@proposed.service.imported())
  unreached.union(@running.service.imported(at_start: true).difference(still_loaded)).keys()
}

fn Comparison.effects(self, state: State, new_state: State) -> List<Reason> {
  loaded = @running.service.imported(at_start: true)
  reloaded = @modules_to_reload()
  old_effects = hazards.effects(
    @running.service,
    Loader(@running.service, loaded),
    state,
    reloaded + @dropped_modules(),
    "which a reload can't undo or safely repeat",
  )
  if not old_effects.is_empty() { return old_effects }

  added = @proposed.service.imported(at_start: true).intersection(@running.service.missing).keys()
  hazards.effects(
    @proposed.service,
    Loader(@proposed.service, loaded),
    new_state,
    reloaded + added,
    "in the proposed code, which may only be safe at start-up",
  )
}
