// Reasons to restart that come from reloading a module at all, or from code that can't be followed.
import ./callees { is_call }
import ./exports { Exports }
import ./facts { Use }
import ./names { Name }
import ./service { Loader, Reference, Service }
import ./state { State }
import ./verdict { Reason }

// What a reference does that lasts beyond the module that's loading, if anything.
pub fn effect_of(service: Service, reference: Reference, module: Str, state: State) -> Text? {
  if reference.use.target is :unbound(name) and reference.use.role is not :hint {
    return "looks for {name} before defining it"
  }

  is_library_mutated =
    reference.ends.has(:library) and reference.flows.any(flow => flow.sink is :mutated)
  if reference.use.action is :write or is_library_mutated {
    return "changes {reference.spelling()}"
  }

  if state.read_by(service, reference).first_where(name => name.module != module) is some(name) {
    return "uses the changing {name.text()}"
  }

  is_unknown = reference.callees.is_library or reference.callees.is_indirect
  if not is_call(reference.use.action) or not is_unknown { return none }
  "{if reference.use.action is :subclass { "subclasses" } else { "calls" }} {reference.spelling()}"
}

// The effects of loading each module. `consequence` ends the message.
pub fn effects(
  service: Service,
  loader: Loader,
  state: State,
  modules: [Text],
  consequence: Str,
) -> List<Reason> {
  var reasons = List<Reason>(), seen = Set<Int>()
  for module in modules {
    for id in loader.evaluated(module) {
      reference = service.references[id]
      effect = effect_of(service, reference, module, state) else continue
      if seen.add(id) {
        reasons.push(
          service.reason(reference, :side_effect, "loading {module} {effect}, {consequence}")
        )
      }
    }
  }

  reasons
}

// A reload leaves a module's old globals in place, so they may hide a builtin from an annotation.
pub fn hidden_builtins(running: Service, proposed: Service, reloaded: [Text]) -> List<Reason> {
  loader = Loader(proposed, running.imported(at_start: true))
  reloaded.flat_map(module => loader.evaluated(module).filter_map(id => {
    reference = proposed.references[id]
    Use { target: :unbound(name), role: :hint, .. } = reference.use else return none
    if reference.module != module or not running.names.definitions.has(Name { module, name }) {
      return none
    }

    detail = "an annotation in the proposed code needs the builtin {name}, but reloading {module} would find its own"
    proposed.reason(reference, :side_effect, detail)
  }))
}

pub fn doubts(service: Service) -> List<Reason> {
  claim result.size >= service.doubts.size

  consequence = "so some references can't be followed"
  var reasons = service.doubts.map(doubt => {
    Reason {
      path: service.paths[doubt.module],
      line: doubt.line,
      cause: :uncertain,
      detail: "{doubt.what}, {consequence}",
    }
  })

  for reference in service.references {
    is_value =
      reference.use.action is :read and reference.use.role is not :alias | :hint | :receiver | :text
    is_module = is_value and reference.ends.any(end => end is :module(_))
    if is_module or reference.passed.any(name => name.name == "__dict__") {
      detail = "it uses a module as a value ({reference.spelling()}), {consequence}"
      reasons.push(service.reason(reference, :uncertain, detail))
    }
  }

  reasons
}

// If an import of a missing module may have found a library, Python would go on using that one.
pub fn hidden_libraries(running: Service, proposed: Service) -> List<Reason> {
  detail = "it's new, but a library of the same name may be loaded already"
  imports = running.references.filter(each => each.use.action is :load and not each.use.is_optional)
  required = Set.of(imports.flat_map(reference => reference.loaded_modules()))
  running.missing.filter_map(name => {
    module = try proposed.modules.get(name)
    if name.contains(".") or not (module.has_standard_name or required.has(name)) { return none }
    Reason { path: module.path, cause: :uncertain, detail }
  })
}

// A reload removes nothing from a module, so code that still uses a removed name finds the old one.
pub fn lingering_names(
  running: Service,
  proposed: Service,
  edited: [Name],
  exports: Exports,
) -> List<Reason> {
  removed = Set.of(edited).filter(name => not proposed.names.definitions.has(name))
  miscopied = exports.miscopied(running, proposed, removed)
  var reasons = List<Reason>()
  for reference in proposed.references {
    for name in reference.passed {
      trouble = if removed.has(name) {
        "is removed, and would find the old one"
      } else if reference.use.is_optional and exports.maybe_gone.has(name) {
        "may be removed, and would find the old one"
      } else {
        leftover = miscopied.get(name) else continue
        "a star import would get wrong, since a reload leaves the old {leftover.text()}"
      }

      detail = "the proposed code uses {name.text()}, which {trouble}"
      reasons.push(proposed.reason(reference, :removed_name, detail))
      break
    }
  }

  for name in edited {
    if name.name != "*" { continue }
    detail = "its star import of a library has changed, and the names that it brings aren't known"
    reasons.push(Reason { path: proposed.paths[name.module], cause: :uncertain, detail })
  }

  reasons
}
