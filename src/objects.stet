// Finds the objects that outlast a request, whoever makes them, and the code that sets their
// fields.
import ./aliases { Aliases }
import ./callees { is_call }
import ./facts { Condition, Slot, Spot, Step }
import ./links { Links, path_to }
import ./names { Name }
import ./nodes { Node, at_any_depth, forward }
import ./service { Service }

// A place where objects are made, or come in from a library. `class` is none unless it's one of the
// service's own.
pub data Site { reference: Size, start: Node, class: Name? = none }

fn sites_in(service: Service, aliases: Aliases) -> List<Site> {
  var sites = List<Site>(), called = Set<Int>()
  for reference in service.references {
    if is_call(reference.use.action) { called.extend(reference.callees.routines) }
  }

  for id, reference in service.references {
    (use, callees) = (reference.use, reference.callees)
    if reference.makes_instance() or reference.is_taken_as_value() {
      start = Node { spot: :made(id) }
      sites.append(callees.classes.map(class => Site { reference: id, start, class }))
      continue
    }

    is_outside = if use.target is :parameter {
      not called.has(use.routine) and not aliases.is_own(:use(id))
    } else {
      use.action is :call and callees.is_library and callees.routines.is_empty()
    }

    if is_outside or use.target is :object(:deep_copy) {
      sites.append(at_any_depth(:use(id)).map(start => Site { reference: id, start }))
    } else if use.target is :object(_) {
      sites.push(Site { reference: id, start: Node { spot: :use(id) } })
    }
  }

  sites
}

// Each is about the node with this number.
type Fact =
  | kept(Int)     // What's here goes on to be put in something long-lived.
  | lasting(Int)  // What's here may be long-lived, or may be a library's.

// Each value that's put in an object, after the spot where that object is.
fn holdings(service: Service, aliases: Aliases) -> List<(Spot, Node)> {
  own_changes = changes_of_self(service)
  var found = List<(Spot, Node)>(), parameters = List<Node>()
  for edge in aliases.edges {
    (from, to) = (aliases.nodes.at(edge.0), aliases.nodes.at(edge.1))
    :use(id) = to.spot else continue
    use = service.references[id].use
    if use.target is not :change(_, _) { continue }

    is_first = own_changes.has(id) and service.routines[use.routine].kind is :constructor
    if is_first
        and from.spot is :use(value)
        and service.references[value].use.target is :parameter {
      parameters.push(from)
    } else {
      found.push((:operand(id), from))
    }
  }

  // What a constructor keeps of its arguments is only in the instance that they were given for.
  retained = aliases.leading_to(parameters)
  for step in service.steps {
    :argument(id, _) = step.end else continue
    call = service.references[id]
    may_make = call.makes_instance() or call.callees.is_indirect
    for node in at_any_depth(step.end) {
      if call.is_bound_method() and call.callees.routines.is_empty() {
        found.push((:operand(id), node))
      } else if service.keeps_arguments(call) or (may_make and retained.has(node)) {
        found.push((:use(id), node))
      }
    }
  }

  found
}

// Where an object goes on to be stored. `holders` are the nodes that are known to be lasting.
fn kept_nodes(service: Service, aliases: Aliases, sites: [Site], holders: [Node]) -> Set<Node> {
  var links = Links<Fact>()
  for (from, to) in aliases.edges {
    links.add(:kept(to), :kept(from))
    links.add(:lasting(from), :lasting(to))
  }

  for (whole, part) in aliases.parts { links.add(:lasting(whole), :lasting(part)) }
  nodes = aliases.nodes
  for start in nodes.numbers(sites.map(site => site.start)) {
    links.add(:kept(start), :lasting(start))
  }

  for (spot, node) in holdings(service, aliases) {
    if nodes.numbers([Node { spot }, node]) is [holder, value] {
      links.add(:lasting(holder), :kept(value))
    }
  }

  stored = nodes.numbers(at_any_depth(:stored)).map(node => Fact.kept(node))
  facts = links.spread(stored + nodes.numbers(holders).map(node => Fact.lasting(node)))
  Set.of(facts.filter_map((fact, _) => if fact is :kept(node) { nodes.at(node) } else { none }))
}

pub type Objects {
  service: read Service,
  aliases: read Aliases,
  pub readonly long_lived: List<Site>,
  kept: Set<Node>,
  bound: Map<Node, Node>,  // the nodes that lead to a global
  leads_to_change: Map<Node, Node>,
  class_fields: Map<Name, List<Slot>>,
  changes_of_self: Map<Size, Name>,  // with the class that each is written in
  paths: Links<Int>,  // just those that lead to a change
  handovers: Links<Int>,  // those of them that don't put it in a global or add it to a container
  returns: Links<Int>,  // from a function to its callers
  calls: Links<Int?>,  // None stands for a function that's chosen at run time.
}

pub fn Objects.new(service: Service, aliases: Aliases) -> Objects {
  var globals = List<Node>(), libraries = List<Node>(), changed = List<Node>()
  for name, _ in service.names.definitions {
    globals.append(at_any_depth(:global(name.module, name.name)))
    globals.append(at_any_depth(:part_of(name.module, name.name)))
  }

  for id, reference in service.references {
    if reference.use.target is :change(_, _) { changed.push(Node { spot: :operand(id) }) }
    if reference.use.action is :read and reference.ends.has(:library) {
      libraries.push(Node { spot: :use(id) })
    }
  }

  bound = aliases.leading_to(globals)
  given_away = aliases.leading_to(aliases.given_away.flat_map(spot => at_any_depth(spot)))
  leads_to_change = aliases.leading_to(changed)

  // A library is trusted not to keep plain data, or a reply that it made itself.
  sites = sites_in(service, aliases)
  held = Set.of(sites.filter(site => {
    site.class is not none and given_away.has(Node { spot: :use(site.reference) })
  }))

  holders = sites.filter(site => {
    is_plain = service.references[site.reference].use.target is :object(_)
    not is_plain and (site.class is none or held.has(site) or bound.has(site.start))
  })

  kept = kept_nodes(service, aliases, sites, globals + libraries + holders.map(site => site.start))
  Objects {
    service,
    aliases,
    long_lived: sites.filter(
      site => kept.has(site.start) or bound.has(site.start) or held.has(site)
    ),
    kept,
    bound,
    class_fields: class_fields(service),
    changes_of_self: changes_of_self(service),
    paths: forward(aliases.edges_where((_, to) => leads_to_change.has(to))),
    handovers: forward(aliases.edges_where((_, to) => {
      leads_to_change.has(to) and to.spot is not :global(_, _) and to.depth is not :added
    })),
    returns: forward(aliases.edges_where((from, to) => is_result(from.spot) or is_result(to.spot))),
    leads_to_change,
    calls: call_graph(service),
  }
}

// Whether the very object at this spot may go on to be stored.
pub fn Objects.outlasts(self, spot: Spot) -> Bool {
  @kept.has(Node { spot }) or @bound.has(Node { spot })
}

// Likewise, but leaving out one that's only bound to a global as its module loads.
pub fn Objects.is_stored(self, node: Node) -> Bool { @kept.has(node) }

fn is_result(spot: Spot) -> Bool { spot is :made(_) | :returned(_) | :any_result }

fn class_fields(service: Service) -> Map<Name, List<Slot>> {
  var fields = Map<Name, List<Slot>>()
  for reference in service.references {
    :change(slot, _) = reference.use.target else continue
    for class in service.bound_by[reference.use.routine] {
      fields.get_or_insert(class, []).push(slot)
    }
  }

  fields
}

fn changes_of_self(service: Service) -> Map<Size, Name> {
  var classes = Map<Size, Name>()
  for step in service.steps {
    Step { start: :use(holder), end: :operand(change), closeness: :whole, .. } = step else continue
    use = service.references[holder].use
    if use.target is :receiver { classes[change] = service.owners(use.routine)[0] }
  }

  classes
}

fn call_graph(service: Service) -> Links<Int?> {
  var calls = Links<Int?>()
  for reference in service.references {
    (caller, callees) = (reference.use.routine, reference.callees)
    if callees.is_indirect { calls.add(caller, none) }
    for callee in callees.routines {
      if is_call(reference.use.action) { calls.add(caller, callee) }
      if reference.is_taken_as_value() { calls.add(none, callee) }
    }
  }

  calls
}

// A reference that may set, add or remove one of an object's fields or items.
pub data FieldWrite { reference: Size, slot: Slot, digest: Text }

// The sites all have the same class.
pub fn Objects.writes(self, sites: [Site]) -> List<FieldWrite> {
  @paths.spread(@aliases.nodes.numbers(sites.map(site => site.start))).filter_map((number, _) => {
    Node { spot: :operand(id), depth: :itself } = @aliases.nodes.at(number) else return none
    :change(slot, digest) = @service.references[id].use.target else return none
    is_possible =
      sites.any(site => @can_have(site, slot)) and not @is_for_another_class(sites[0], id)
    if is_possible { FieldWrite { reference: id, slot, digest } } else { none }
  })
}

// The long-lived objects that pass through these references, or the routines that have them or that
// they lead to, on the way to a change.
pub fn Objects.passing(self, references: Set<Size>) -> List<Site> {
  var routines = Set<Int>()
  for id in references {
    routines.add(@service.references[id].use.routine)
    routines.extend(@service.references[id].callees.routines)
  }

  passed = @leads_to_change.keys().filter(node => match node.spot {
    :use(id) | :operand(id) | :made(id) | :argument(id, _) => references.has(id)
    :parameter(id, _) | :receiver(id) | :returned(id) => routines.has(id)
    else => false
  })

  sources = @aliases.leading_to(passed)
  @long_lived.filter(site => sources.has(site.start))
}

// Methods are matched by their names, so an object seems to reach those of other classes too.
fn Objects.is_for_another_class(self, site: Site, change: Size) -> Bool {
  owner = @changes_of_self.get(change) else return false
  site.class is some(class) and not @service.names.ancestors(class).has(owner)
}

// The fields that an object has from the body of its class.
pub fn Objects.declared(self, site: Site) -> List<Slot> {
  class = site.class else return []
  @service.names.ancestors(class).flat_map(each => @class_fields.get(each) else [])
}

// A table that's only built as a module loads has entries, and not fields.
fn Objects.can_have(self, site: Site, slot: Slot) -> Bool {
  if site.class is not none { return slot is not :item }
  is_record = @kept.has(site.start) and not @service.is_loading(@service.references[site.reference])
  is_record or slot is :attribute(_)
}

// Those of the writes that may be made while the objects are new. Whatever comes from a library
// may be a request, which is never old, so there it's those made before the object is put away.
pub fn Objects.first_writes(self, sites: [Site], writes: [FieldWrite]) -> List<FieldWrite> {
  made_here = sites.filter(site => {
    site.class is not none or @service.references[site.reference].use.target is :object(_)
  })

  early = @routines_while_new(made_here)
  handed = @aliases.nodes.spread(
    @handovers,
    sites.filter(site => not made_here.has(site)).map(site => site.start),
  )
  writes.filter(write => {
    early.has(@service.references[write.reference].use.routine)
      or handed.has(Node { spot: :operand(write.reference) })
  })
}

// The conditions that decide whether a new object gets a field at all, each with the write to it.
pub fn Objects.conditions(
  self,
  sites: [Site],
  writes: [FieldWrite],
) -> List<(FieldWrite, Condition)> {
  always = @declared(sites[0]) + writes.filter_map(write => {
    routine = @service.routines[@service.references[write.reference].use.routine]
    if routine.kind is :constructor { write.slot } else { none }
  })

  optional = writes.filter(write => write.slot is not :item and not always.has(write.slot))
  if optional.is_empty() { return [] }

  previous = @aliases.nodes.spread(@handovers, sites.map(site => site.start))
  optional.flat_map(write => {
    // A condition on the object's arrival isn't one on its field.
    var on_field = Set<Condition>(), on_arrival = Set<Condition>()
    for node in path_to(previous, Node { spot: :operand(write.reference) }) {
      if node.spot is :operand(id) | :argument(id, _) {
        on_field.extend(@service.conditions_on(id))
      }

      if node.spot is :use(id) | :made(id) { on_arrival.extend(@service.conditions_on(id)) }
    }

    on_field.difference(on_arrival).map(condition => (write, condition))
  })
}

// The routines that may run while an object is new: the one that makes it, those that it's returned
// to, and all that they call. One that a constructor makes is new for as long as its owner is.
fn Objects.routines_while_new(self, sites: [Site]) -> Set<Int> {
  makers = sites.map(site => Int(@service.references[site.reference].use.routine))
  owners = @long_lived.filter(site => {
    @service.references[site.reference].callees.routines.any(id => makers.has(id))
  })

  var starts = List<Int?>()
  for node, _ in @aliases.nodes.spread(@returns, (owners + sites).map(site => site.start)) {
    if node.spot is :use(id) | :made(id) { starts.push(@service.references[id].use.routine) }
  }

  Set.of(@calls.spread(starts).filter_map((routine, _) => routine))
}
