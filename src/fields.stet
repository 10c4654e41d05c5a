// Finds the changes to the fields of long-lived objects. Each needs a restart, even where a reload
// could make the object again.
import ./names { Name }
import ./service { Service }
import ./staleness { Staleness }
import ./verdict { Reason }
import ./version { Version }

// A class, or a base of one, that has a long-lived instance. `reference` is where that's made.
pub data Instance { class: Name, reference: Size }

pub fn long_lived_instances(version: Version) -> List<Instance> {
  service = version.service
  var instances = List<Instance>(), seen = Set<Name>()
  for id, reference in service.references {
    if not version.lifetimes.is_long_lived(id) { continue }

    for class in service.classes_made_by(reference)
        .flat_map(class => service.names.ancestors(class)) {
      if seen.add(class) { instances.push(Instance { class, reference: id }) }
    }
  }

  instances
}

// The digests of a class's fields and their first values. There are none if it isn't defined.
pub fn layout(service: Service, class: Name) -> List<Text> {
  service.names.bindings(class).map(definition => definition.layout)
}

// A layout has each method that a constructor mentions, but one that it only registers can be
// patched.
pub fn is_patched_harmlessly(running: Service, proposed: Service, class: Name) -> Bool {
  running.patched.has(class.module)
    and running.names.bindings(class).map(each => each.core_layout)
      == proposed.names.bindings(class).map(each => each.core_layout)
}

pub fn changed_classes(running: Service, proposed: Service, instances: [Instance]) -> List<Reason> {
  claim result.is_empty()
    == every each in instances { layout(running, each.class) == layout(proposed, each.class) }

  var reasons = List<Reason>()
  for each in instances {
    if layout(running, each.class) != layout(proposed, each.class) {
      reasons.push(class_reason(running, proposed, each))
    }
  }

  reasons
}

fn class_reason(running: Service, proposed: Service, instance: Instance) -> Reason {
  before = running.names.fields(instance.class)
  after = proposed.names.fields(instance.class)
  var changes = after.filter(field => not before.has(field)).map(field => "gains {field}")
  changes.append(before.filter(field => not after.has(field)).map(field => "loses {field}"))
  change = if changes.is_empty() { "sets up its fields differently" } else { changes.join(", ") }
  detail = "a long-lived object is made here, and {instance.class.text()} {change}"
  running.reason(running.references[instance.reference], :changed_fields, detail)
}

// The global objects that would be made from other values, as in `PLAN = Plan(rates.BASIC)`.
pub fn changed_globals(version: Version, proposed: Service, edited: [Name]) -> List<Reason> {
  running = version.service
  inputs = edited.filter(name => {
    not running.names.is_a(name, :class) or layout(running, name) != layout(proposed, name)
  })

  staleness = Staleness.without_reloads(running, inputs)
  running.names.definitions.filter_map((name, definitions) => {
    is_object = running.names.is_a(name, :value) and version.lifetimes.has_instance(name)
    if not is_object or not proposed.names.definitions.has(name) { return none }

    detail =
      "other values would go into the long-lived object {try staleness.about_name(running, name)}"
    Reason {
      path: running.paths[name.module],
      line: definitions[0].line,
      cause: :changed_fields,
      detail,
    }
  })
}
