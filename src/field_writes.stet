// Compares what the two versions do to each long-lived object, in any code that gets hold of it.
import ./facts { Condition, Slot }
import ./names { Name }
import ./objects { Objects, FieldWrite, Site }
import ./service { Service }
import ./staleness { Staleness }
import ./verdict { Reason }
import ./version { Version }

// Identifies objects in both versions, by the code that makes them and by their class.
data Origin { module: Text, owners: List<Name>, routine: Text, class: Name? }

fn Origin.subject(self) -> Text {
  if @class is some(class) { return class.text() }
  if @routine == "__new__" and @owners is [owner] { owner.text() } else { "it" }
}

fn by_origin(service: Service, sites: [Site]) -> Map<Origin, List<Site>> {
  sites.group_by(site => {
    id = service.references[site.reference].use.routine
    routine = service.routines[id]
    Origin {
      module: routine.module,
      owners: service.owners(id),
      routine: routine.name,
      class: site.class,
    }
  })
}

// What one version does to the objects of one origin, and the other doesn't.
data Surplus { origin: Origin, writes: List<FieldWrite>, other_fields: Set<Slot> }

// One version's long-lived objects.
data Census { service: read Service, objects: Objects, sites: Map<Origin, List<Site>> }

fn Census.new(version: Version) -> Census {
  service = version.service
  objects = Objects(service, version.aliases)
  sites = by_origin(service, objects.long_lived)
  Census { service, objects, sites }
}

// The long-lived objects that would get other fields, or other first values for them.
pub fn changed_objects(
  running: Version,
  proposed: Version,
  changed_paths: Set<Text>,
  staleness: Staleness,  // without reloads
) -> List<Reason> {
  service = running.service
  (before, after) = (Census(running), Census(proposed))
  var added = List<Surplus>(), removed = List<Surplus>(), changes = Map<Origin, Text>()
  affected = before.affected(changed_paths, staleness)
    .union(after.affected(changed_paths, staleness))
    .union(before.retested(staleness))
  for origin, sites in before.sites {
    if not affected.has(origin) { continue }

    new_sites = after.sites.get(origin) else continue
    (was, now) = (before.objects.writes(sites), after.objects.writes(new_sites))
    if before.lacks(origin, was, now) is some(surplus) { added.push(surplus) }
    if after.lacks(origin, now, was) is some(surplus) { removed.push(surplus) }

    tests = (before.objects.conditions(sites, was), after.objects.conditions(new_sites, now))
    if retested_field(service, staleness, tests.0, tests.1) is some(slot) {
      changes[origin] = "gets {field_name(slot)} under other conditions"
    }
  }

  for origin, change in before.field_changes(removed, "loses", "in") { changes[origin] = change }
  for origin, change in after.field_changes(added, "gains", "in the proposed") {
    changes[origin] = change
  }

  changes.map((origin, change) => {
    detail = "a long-lived object is made here, and {origin.subject()} {change}"
    service.reason(service.references[before.sites[origin][0].reference], :changed_fields, detail)
  })
}

// Following an object takes time, so it's only done for those that get to code that may differ.
fn Census.affected(self, changed_paths: Set<Text>, staleness: Staleness) -> Set<Origin> {
  var references = Set<Size>()
  for id, reference in @service.references {
    if changed_paths.has(@service.paths[reference.module])
        or reference.passed.any(name => staleness.is_stale(name)) {
      references.add(id)
    }
  }

  @origins_passing(references)
}

// Likewise, those that get to code of the running version whose condition may now go the other way.
fn Census.retested(self, staleness: Staleness) -> Set<Origin> {
  var references = Set<Size>()
  for id, _ in @service.references {
    if @service.conditions_on(id).any(condition => is_stale(@service, staleness, condition)) {
      references.add(id)
    }
  }

  @origins_passing(references)
}

fn Census.origins_passing(self, references: Set<Size>) -> Set<Origin> {
  Set.of(by_origin(@service, @objects.passing(references)).keys())
}

fn is_stale(running: Service, staleness: Staleness, condition: Condition) -> Bool {
  condition.inputs.any(id => staleness.about_result(running, running.references[id]) is not none)
}

// A field that's set under another test, or under one that may now go the other way.
fn retested_field(
  running: Service,
  staleness: Staleness,
  before: [(FieldWrite, Condition)],
  after: [(FieldWrite, Condition)],
) -> Slot? {
  for (write, condition) in before {
    if is_stale(running, staleness, condition) { return write.slot }
  }

  was = Set.of(before.map(((write, condition)) => (write.slot, condition.digest)))
  now = Set.of(after.map(((write, condition)) => (write.slot, condition.digest)))
  (slot, _) = try was.difference(now).union(now.difference(was)).keys().first()
  slot
}

fn Census.lacks(self, origin: Origin, own: [FieldWrite], others: [FieldWrite]) -> Surplus? {
  known = Set.of(own.map(each => (each.slot, each.digest)))
  writes = others.filter(each => not known.has((each.slot, each.digest)))
  if writes.is_empty() { return none }

  fields = own.map(each => each.slot) + @objects.declared(@sites[origin][0])
  Surplus { origin, writes, other_fields: Set.of(fields) }
}

// Says how each object's fields or their first values differ, if they do. Changing a field later on
// is just the service's work.
fn Census.field_changes(self, surpluses: [Surplus], verb: Str, lead: Str) -> Map<Origin, Text> {
  // A value of no known class may only be a neighbor of the object that a write is meant for.
  explained = Set.of(surpluses.flat_map(surplus => {
    surplus.writes.filter(each => surplus.other_fields.has(each.slot))
  }))

  var changes = Map<Origin, Text>()
  for Surplus { origin, writes, other_fields } in surpluses {
    first = Set.of(@objects.first_writes(@sites[origin], writes))
    for write in writes {
      reference = @service.references[write.reference]
      is_extra = write.slot is not :item and not other_fields.has(write.slot)
      is_meant = origin.class is not none or not explained.has(write)
      if not first.has(write) and not (is_extra and is_meant) { continue }

      field = field_name(write.slot)
      change = if is_extra { "{verb} {field}" } else { "starts with other values for {field}" }
      place = "{@service.paths[reference.module]}:{reference.use.line}"
      changes[origin] = "{change}, {lead} {@service.title(reference.use.routine)} ({place})"
      break
    }
  }

  changes
}

table field_name(slot: Slot) -> Text {
  :attribute("")                 => "a field whose name is computed"
  :attribute(name) or :key(name) => name
  :item                          => "items"
}
