// Finds the globals that change while the service runs. A reload would set them back.
import ./callees { is_call }
import ./facts { Dotted }
import ./iterators
import ./keepers
import ./lifetimes { Lifetimes }
import ./names { Name }
import ./service { Reference, Service }
import ./verdict { Reason }
import ./version { Version }

// `reference` is one place that changes the global, or that lets something else change it.
pub data Change { reference: Int, how: How }

// A global is changed indirectly if that happens by way of an instance, a default or a closure.
pub type How = assigned | mutated | indirectly

pub type State { pub readonly changes: Map<Name, Change> }

pub fn State.new(version: Version) -> State {
  Version { service, aliases, lifetimes } = version
  var changes = Map<Name, Change>()
  for id, reference in service.references {
    if reference.use.action is :write {
      for name in assigned(service, reference) {
        changes[name] = Change { reference: id, how: :assigned }
      }
    } else {
      for name in mutated(service, lifetimes, id) {
        if not changes.has(name) { changes[name] = Change { reference: id, how: :mutated } }
      }
    }
  }

  for name, reference in keepers.find(version) {
    if not changes.has(name) { changes[name] = Change { reference, how: :indirectly } }
  }

  for name, reference in iterators.find(service, aliases) {
    if not changes.has(name) { changes[name] = Change { reference, how: :mutated } }
  }

  State { changes }
}

// Assigning to an imported name changes the importer's global, and not the one that it came from.
pub fn assigned(service: Service, write: Reference) -> List<Name> {
  :dotted(dotted) = write.use.target else panic("an assignment has a name")
  last = dotted.attributes.size - 1
  holder =
    service.names.resolve(Dotted { module: dotted.module, attributes: dotted.attributes[..last] })
  holder.ends.filter_map(end => match end {
    :module(module) => Name { module, name: dotted.attributes[last] }
    :global(name, _) => name
    :library => none
  })
}

fn mutated(service: Service, lifetimes: Lifetimes, id: Int) -> List<Name> {
  reference = service.references[id]

  // What's changed through `self` may be a list or a dict that belongs to the class.
  if reference.use.target is :receiver and lifetimes.is_mutated_inside(id) {
    return service.names.family(service.owners(reference.use.routine)[0])
      .filter(class => service.contents_of(class) is not :immutable)
  }

  reference.ends.filter_map(end => {
    :global(name, rest) = end else return none
    contents = service.contents_of(name)
    is_class = service.names.is_a(name, :class)
    is_changed = if reference.use.role is :own {
      false
    } else if is_call(reference.use.action) {
      // An object or a closure that's called may count or remember.
      reference.use.action is :call
        and rest.is_empty()
        and contents is :nested
        and service.names.is_a(name, :value)
        and not is_class
    } else if not rest.is_empty() {
      contents is not :immutable and lifetimes.is_mutated_inside(id)
    } else if is_class {
      lifetimes.is_mutated(id) or (contents is not :immutable and lifetimes.is_mutated_inside(id))
    } else if service.names.is_a(name, :value) {
      match contents {
        :immutable =>
          reference.flows.any(flow => flow.sink is :mutated and flow.closeness is :whole)
        :flat => lifetimes.is_shared(id)
        :nested => lifetimes.is_shared(id) or lifetimes.is_mutated_inside(id)
      }
    } else {
      false
    }

    if is_changed { name } else { none }
  })
}

// The state in the modules that would be reloaded.
pub fn State.losses(self, service: Service, reloaded: Set<Text>) -> List<Reason> {
  @changes.filter_map((name, change) => {
    if not reloaded.has(name.module) { return none }

    site = service.references[change.reference]
    how = if change.how is :mutated { "changes or shares" } else { "changes" }
    Reason {
      path: service.paths[name.module],
      line: service.names.bindings(name).first()?.line,
      cause: :lost_state,
      detail: "reloading {name.module} would reset {name.name}, which {service.paths[site.module]}:{site.use.line} {how}",
    }
  })
}

// The state whose present value a reference depends on.
pub fn State.read_by(self, service: Service, reference: Reference) -> List<Name> {
  if service.only_names_class(reference) { return [] }
  reference.passed.filter(name => match @changes.get(name)?.how {
    none => false
    some(:assigned) => true
    some(:mutated) => not is_only_shared(reference)
    some(:indirectly) =>
      reference.use.action is :call | :plain_method and not is_only_fetched(service, reference)
  })
}

// Importing a list or an object only shares it, but `START = METER.total` reads it.
fn is_only_shared(reference: Reference) -> Bool {
  is_whole = reference.ends.all(end => end is not :global(_, [_, ..]))
  reference.use.role is :import or (reference.use.role is :alias and is_whole)
}

// As in `STORE = Sessions()`, which only shares a class's one instance, if there's no __init__ to
// set it up again.
fn is_only_fetched(service: Service, call: Reference) -> Bool {
  service.keeps_arguments(call)
    and call.flows.all(flow => flow.sink is :bound(_) and flow.closeness is :whole)
}
