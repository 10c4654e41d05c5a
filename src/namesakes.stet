// Fields are matched by name, so a class's list seems to be changed wherever another class's field
// of that name is. This tells them apart, by whether the class or an instance can get there too.
import ./aliases { Aliases }
import ./facts { Spot }
import ./links { Links }
import ./names { Name }
import ./nodes { Node, at_any_depth, forward }
import ./service { Service }

pub type Namesakes {
  service: read Service,
  aliases: read Aliases,
  ways: Links<Int>,                  // where an object or a part of it may go
  classes: Map<Text, List<Name>>,    // those that have each field
  instances: Map<Name, List<Node>>,  // where each class and its instances come from
  given_away: Map<Node, Node>,
  passed_on: Set<Spot>,  // the values that go anywhere but into a class's own attributes
}

pub fn Namesakes.new(service: Service, aliases: Aliases) -> Namesakes {
  var classes = Map<Text, List<Name>>(), passed_on = Set<Spot>()
  for name, _ in service.names.definitions {
    for field in service.names.fields(name) { classes.get_or_insert(field, []).push(name) }
  }

  for step in service.steps {
    is_attribute = step.end is :use(id) and service.is_loading(service.references[id])
    if not is_attribute and step.end is not :part_of(_, _) { passed_on.add(step.start) }
  }

  Namesakes {
    service,
    aliases,
    ways: forward(aliases.edges + aliases.parts),
    classes,
    instances: instances(service),
    given_away: aliases.leading_to(aliases.given_away.flat_map(spot => at_any_depth(spot))),
    passed_on,
  }
}

// Where each class and its instances come from.
pub fn instances(service: Service) -> Map<Name, List<Node>> {
  var found = Map<Name, List<Node>>()
  for name, _ in service.names.definitions {
    found[name] = [Node { spot: :global(name.module, name.name) }]
  }

  for id, reference in service.references {
    for class in reference.callees.classes { found[class].push(Node { spot: :made(id) }) }
  }

  for id, routine in service.routines {
    if routine.class_name is some(name) {
      found[Name { module: routine.module, name }].push(Node { spot: :receiver(id) })
    }
  }

  found
}

// `path` leads from a value in the class's body to a change. This says whether that, and any other
// change that the value seems to get to, is only of another class's field.
pub fn Namesakes.explain(self, class: Name, path: [Node]) -> Bool {
  family = @service.names.family(class)
  has_namesake = path.any(
    node => node.spot is :field(field)
      and (@classes.get(field) else []).any(other => not family.has(other))
  )
  if not has_namesake or @passed_on.has(path[0].spot) { return false }

  // A library may hand an instance to any code, and `type(x)` may be any class.
  owners = family.flat_map(each => @instances.get(each) else [])
  if owners.any(node => @is_known_to_library(node)) { return false }

  from_class = @changes_reached(owners + [Node { spot: :field("__class__") }])
  not from_class.has_any(@changes_reached([path[0]]))
}

fn Namesakes.is_known_to_library(self, node: Node) -> Bool {
  @given_away.has(node) or (node.spot is :made(id) and @service.references[id].callees.is_library)
}

// The changes, and the calls of unknown methods, that these objects or their parts may get to.
fn Namesakes.changes_reached(self, starts: [Node]) -> Set<Size> {
  Set.of(@ways.spread(@aliases.nodes.numbers(starts)).filter_map((number, _) => {
    Node { spot: :operand(id), depth: :itself } = @aliases.nodes.at(number) else return none
    reference = @service.references[id]
    is_unknown = reference.callees.is_library or reference.callees.is_indirect
    if is_unknown or reference.use.target is :change(_, _) { id } else { none }
  }))
}
