// Finds the modules that an edit would have to reload, and what stands in the way.
import ./callees { is_call }
import ./facts { Role }
import ./service { Loader, Reference, Service }
import ./staleness { Staleness, edited_names }
import ./verdict { Cause, Reason, Reload }

pub type Comparison {
  running: Service,
  proposed: Service,
  changed_paths: Set<Text>,
  reloadable: Set<Text>,
  staleness: Staleness,
}

pub fn Comparison.new(
  take running: Service,
  take proposed: Service,
  changed_paths: [Text],
) -> Comparison {
  var reloadable = running.imported()
  reloadable.swap_remove(running.main)
  changed = Set.of(changed_paths)
  edited_modules = running.paths.filter((_, path) => changed.has(path)).keys()
  staleness = Staleness(running, edited_names(running, proposed), edited_modules, reloadable)
  Comparison { running, proposed, changed_paths: changed, reloadable, staleness }
}

fn Comparison.modules_to_reload(self) -> List<Text> {
  @running.paths.keys()
    .filter(module => @reloadable.has(module) and @staleness.needs_reload(module))
}

table cause_of(role: Role) -> Cause {
  :import                     => :direct_import
  :base                       => :subclass
  :default                    => :default_argument
  :decorator                  => :decorator
  :annotation                 => :annotation
  :alias                      => :copied_value
  :receiver or :own or :other => :copied_value
}

// For each module, the places where it keeps something from when it loaded that's now out of date.
fn Comparison.stale_copies(self) -> Map<Text, List<Reason>> {
  var copies = Map<Text, List<Reason>>()
  for reference in @running.references {
    subject = @staleness.about_copy(@running, reference) else continue
    has_run = is_call(reference.use.action) and reference.use.role is :other
    cause = if has_run { Cause.start_up } else { cause_of(reference.use.role) }
    detail = if has_run { "it has already run {subject}" } else { "it keeps {subject}" }
    copies.get_or_insert(reference.module, []).push(reason_at(@running, reference, cause, detail))
  }

  copies
}

fn reason_at(service: Service, reference: Reference, cause: Cause, take detail: Text) -> Reason {
  Reason { path: service.paths[reference.module], line: reference.use.line, cause, detail }
}

pub fn Comparison.reloads(self) -> List<Reload> {
  copies = @stale_copies()
  loader = Loader(@proposed, @running.imported(at_start: true))
  modules = @modules_to_reload()
  reloaded = Set.of(modules)
  modules.map(module => {
    var suppliers = List<Text>()
    for id in loader.evaluated(module) {
      for name in @proposed.references[id].passed {
        if name.module != module and reloaded.has(name.module) and @staleness.is_replaced(name) {
          suppliers.push_unique(name.module)
        }
      }
    }

    path = @running.paths[module]
    why = if @changed_paths.has(path) {
      "edited"
    } else if (copies.get(module) else []).min_by(reason => reason.line else 0) is some(first) {
      first.text()
    } else {
      "a star import gives it other names"
    }

    Reload { module, path, why, suppliers }
  })
}

pub fn Comparison.obstacles(self) -> List<Reason> {
  reasons = @unreloadable_modules()
  Set.of(reasons).keys().sorted_by(reason => (reason.path[..], reason.line else 0))
}

// The main program can't be reloaded. Nor can a module that only something unseen could have
// loaded.
fn Comparison.unreloadable_modules(self) -> List<Reason> {
  copies = @stale_copies()
  imported = @proposed.imported()
  var reasons = List<Reason>()
  for module, path in @proposed.paths {
    is_new = not @running.paths.has(module)
    if if is_new {
      imported.has(module)
    } else {
      @reloadable.has(module) or not @staleness.needs_reload(module)
    } {
      continue
    }

    if module != @running.main {
      detail = "the edit affects it, and no import leads to it from the main program (if it isn't part of the service, use --ignore)"
      reasons.push(Reason { path, cause: :uncertain, detail })
    } else if not @changed_paths.has(path) and copies.get(module) is some(found) {
      reasons.extend(found.map(reason => Reason {
        ..reason,
        detail: "{reason.detail}, and the main program can't be reloaded",
      }))
    } else {
      reasons.push(Reason {
        path,
        cause: :main_program,
        detail: "its code or the names it imports have changed, and it can't be reloaded",
      })
    }
  }

  reasons
}
