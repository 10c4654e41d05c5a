// Works out how an edit changes the names that star imports copy.
import ./facts { Dotted }
import ./links { Links }
import ./names { Name }
import ./service { Service }
import ./staleness { Staleness }

pub type Exports {
  pub readonly changed: Set<Text>,  // the modules that may now give a star import other names
  pub readonly unsure: Set<Name>,   // what a changed computed list may start or stop copying
  // what a fresh start may now leave undefined, despite an import
  pub readonly maybe_gone: Set<Name>,
}

pub fn Exports.new(running: Service, proposed: Service, edited: [Name]) -> Exports {
  var changed = Set<Text>(), computed = List<Text>()
  for source in Set.of(running.stars().map(star => star.1) + proposed.stars().map(star => star.1)) {
    before = running.modules.get(source) else continue
    after = proposed.modules[source]
    if Set.of(before.exports) != Set.of(after.exports) { changed.add(source) }
    if before.export_list is :computed or after.export_list is :computed { computed.push(source) }
  }

  conditional = proposed.names.definitions.filter_map((name, bindings) => {
    if bindings[0].is_conditional and running.names.definitions.has(name) { name } else { none }
  })

  var recomputed = List<Text>(), retested = List<Name>()
  if not computed.is_empty() or not conditional.is_empty() {
    staleness = Staleness.without_reloads(running, edited)
    recomputed = computed.filter(module => staleness.is_stale(Name { module, name: "__all__" }))
    retested = conditional.filter(name => staleness.is_stale(name))
  }

  changed.extend(recomputed)
  unsure = with_copies(running, copied_from(running, recomputed))

  // An edit may also leave a name with just an import that might not bring it.
  doubtful = with_copies(proposed, copied_from(proposed, computed))
  dropped = edited.filter(name => {
    running.names.definitions.has(name)
      and is_only_imported(proposed, name)
      and (doubtful.has(name) or leads_nowhere(proposed, name))
  })

  gone = with_copies(proposed, dropped + retested).union(unsure)
  var maybe_gone = gone.filter(name => is_only_imported(proposed, name))
  maybe_gone.extend(retested)
  Exports { changed, unsure, maybe_gone }
}

// The globals that star imports of these modules bind.
fn copied_from(service: Service, sources: [Text]) -> List<Name> {
  service.stars().filter(star => sources.has(star.1)).flat_map(((star, source)) => {
    service.modules[source].exports.map(name => Name { module: star.module, name })
  })
}

// Adds the copies that star imports make of these names, directly or not.
fn with_copies(service: Service, names: [Name]) -> Set<Name> {
  var copies = Links<Name>()
  for (star, source) in service.stars() {
    for name in service.modules[source].exports {
      copies.add(Name { module: source, name }, Name { module: star.module, name })
    }
  }

  Set.of(copies.spread(names).keys())
}

fn is_only_imported(service: Service, name: Name) -> Bool {
  service.names.bindings(name).all(binding => binding.kind is :alias)
}

fn leads_nowhere(service: Service, name: Name) -> Bool {
  found = service.names.resolve(Dotted { module: name.module, attributes: [name.name] })
  found.ends.all(end => end is :global(last, _) and service.names.bindings(last).is_empty())
}

// The unsure names that something else would stand in for, so that their values may change. Any
// other is there in each version that uses it.
pub fn Exports.with_fallbacks(self, running: Service) -> List<Name> {
  var found = @unsure.filter(name => running.names.bindings(name).size > 1)
  for reference in running.references {
    if reference.use.is_optional {
      found.extend(reference.passed.filter(name => @unsure.has(name)))
    }
  }

  found.keys()
}

// A reload removes nothing from a module, not even its `__all__`. These are the names that a star
// import would then get wrong, each with the leftover that's to blame.
pub fn Exports.miscopied(
  self,
  running: Service,
  proposed: Service,
  removed: Set<Name>,
) -> Map<Name, Name> {
  var found = Map<Name, Name>()
  for (star, source) in proposed.stars() {
    before = running.modules.get(source) else continue
    after = proposed.modules[source]
    if after.export_list is :literal { continue }

    is_list_removed = after.export_list is :absent and before.export_list is not :absent
    unmoved = Set.of(before.exports).intersection(Set.of(after.exports))
    for name in before.exports + after.exports {
      (original, copied) = (Name { module: source, name }, Name { module: star.module, name })
      has_default = proposed.names.bindings(copied).any(each => each.line < star.use.line)
      if has_default and (removed.has(original) or @maybe_gone.has(original)) {
        found[copied] = original
      } else if is_list_removed and (before.export_list is :computed or not unmoved.has(name)) {
        found[copied] = Name { module: source, name: "__all__" }
      }
    }
  }

  found
}
