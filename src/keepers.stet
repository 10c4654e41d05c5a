// Finds the globals that change by way of something other than their names, such as a class that
// keeps its only instance, a default argument that's handed out, or a closure's variables.
import ./aliases { Aliases }
import ./callees { is_call }
import ./counters
import ./facts { Spot, Step }
import ./lifetimes { Lifetimes }
import ./links { path_to }
import ./names { Name }
import ./namesakes { Namesakes }
import ./nodes { Node, backward, forward }
import ./service { Service }
import ./version { Version }

// Each map has the nodes that lead to a change, with the next node on the way.
type Search {
  service: read Service,
  aliases: read Aliases,
  assigned: Map<Node, Node>,  // One of its attributes is set.
  changed: Map<Node, Node>,
  changed_inside: Map<Node, Node>,
  found: Map<Name, Size> = Map(),
}

// Returns each such global, with a reference that changes it.
pub fn find(version: Version) -> Map<Name, Size> {
  Version { service, aliases, lifetimes } = version
  var assignments = List<Node>(), changes = List<Node>()
  for id, reference in service.references {
    :change(slot, _) = reference.use.target else continue
    is_definition = not service.bound_by[reference.use.routine].is_empty()
    if is_definition and service.is_loading(reference) { continue }

    changes.push(Node { spot: :operand(id) })
    if slot is :attribute(_) { assignments.push(Node { spot: :operand(id) }) }
  }

  updates = aliases.updates_in_place(service)
  changes.extend(updates.keys())
  changed_inside = aliases.nodes.spread(backward(aliases.with_parts()), changes)
  counters.Counters { operands, holders } = counters.find(service, aliases, changed_inside)
  unknown_methods =
    aliases.given_away.filter(spot => spot is :operand(_)).map(spot => Node { spot })
  uncontained = aliases.edges_where((from, to) => from.depth is :itself and to.depth is :itself)
  var search = Search {
    service,
    aliases,
    assigned: aliases.nodes.spread(backward(uncontained), assignments),
    changed: aliases.leading_to(changes + unknown_methods + operands),
    changed_inside,
  }

  search.add_definitions(touched_names(service, lifetimes), updates.union(Set.of(operands)))
  search.add_unnamed_classes()
  search.add_holders()
  search.add_metaclass_users()
  for name, method in holders { search.add(name, [Node { spot: :use(method) }]) }
  search.found
}

// The globals whose values, or whose instances, may be changed or put away.
fn touched_names(service: Service, lifetimes: Lifetimes) -> Set<Name> {
  var names = Set<Name>()
  for id, reference in service.references {
    is_touched = lifetimes.is_mutated_inside(id) or lifetimes.is_long_lived(id)
    if not is_touched or (reference.use.role is :own and not reference.is_taken_as_value()) {
      continue
    }

    for end in reference.ends {
      if end is :global(name, _) { names.extend(service.names.ancestors(name)) }
    }
  }

  names
}

// `path` ends where the change is made, and is empty if there's none.
fn Search.add(edit self, name: Name, path: [Node]) {
  if path.last()?.spot is some(:operand(id) | :use(id)) and not @found.has(name) {
    @found[name] = id
  }
}

// The globals that are changed themselves, or in a default argument or a class attribute.
// `touched` doesn't allow for the changes that are `unseen`.
fn Search.add_definitions(edit self, touched: Set<Name>, unseen: Set<Node>) {
  var paths = List<(Name, List<Node>)>()
  for name, _ in @service.names.definitions {
    global = Node { spot: :global(name.module, name.name) }
    if @service.names.is_a(name, :class) or @service.names.is_a(name, :function) {
      @add(name, path_to(@assigned, global))
    } else if @service.contents_of(name) is not :immutable {
      paths.push((name, path_to(@changed, global)))
    }
  }

  for step in @service.steps {
    :part_of(module, name) = step.end else continue
    owner = Name { module, name }
    if not @is_made_there(step.start) { continue }

    start = Node { spot: step.start }
    paths.push((owner, path_to(@changed, start)))
    if @service.contents_of(owner) is not :flat {
      paths.push((owner, path_to(@changed_inside, start)))
    }
  }

  // If nothing touches the global or its instances, a field on the way is another of that name.
  var doubtful = List<(Name, List<Node>)>()
  for (name, path) in paths {
    has_field = path.any(node => node.spot is :field(_))
    if not has_field or @service.names.is_a(name, :function) {
      @add(name, path)
    } else if touched.has(name) or unseen.has(path[path.size - 1]) {
      if @service.names.is_a(name, :class) { doubtful.push((name, path)) } else { @add(name, path) }
    }
  }

  if doubtful.is_empty() { return }

  namesakes = Namesakes(@service, @aliases)
  for (class, path) in doubtful.filter(((class, path)) => not namesakes.explain(class, path)) {
    @add(class, path)
  }
}

fn Search.is_made_there(self, spot: Spot) -> Bool {
  :use(id) = spot else return spot is :receiver(_)
  use = @service.references[id].use
  use.target is :object(_) or is_call(use.action)
}

// `type(x).count += 1` may change any class that has a count, or any at all if none has.
fn Search.add_unnamed_classes(edit self) {
  classes = @service.names.definitions.keys().filter(name => @service.names.is_a(name, :class))
  for step in @service.steps {
    Step { start: :field("__class__"), end: :operand(id), closeness: :whole, .. } =
      step else continue
    :change(:attribute(field), _) = @service.references[id].use.target else continue
    owners = classes.filter(class => @service.names.fields(class).has(field))
    for class in if owners.is_empty() { classes } else { owners } {
      for each in @service.names.descendants(class) { @add(each, [Node { spot: step.end }]) }
    }
  }
}

// The globals that hold a closure that changes its variables, or an object that changes itself
// when it's only read or called.
fn Search.add_holders(edit self) {
  var restless = Map<Node, List<Node>>()
  for id, reference in @service.references {
    var paths = List<List<Node>>()
    if reference.use.target is :closure(_) {
      paths.push(path_to(@changed_inside, Node { spot: :captured(id) }))
    } else if reference.makes_instance() {
      paths = reference.callees.routines.filter_map(routine => @unasked_change(routine))
    }

    if paths.first_where(path => not path.is_empty()) is some(path) {
      restless[Node { spot: :use(id) }] = path
    }
  }

  if restless.is_empty() { return }

  previous = @aliases.nodes.spread(forward(@aliases.edges), restless.keys())
  for node, _ in previous {
    :global(module, name) | :part_of(module, name) = node.spot else continue
    start = path_to(previous, node).last() else panic("it was reached")
    @add(Name { module, name }, restless[start])
  }
}

// These only run as a class is defined, or for an assignment, which counts as a change itself.
const asked_for: List<Text> = [
  "__delattr__", "__delitem__", "__iadd__", "__init_subclass__", "__set_name__", "__setattr__",
  "__setitem__", "__setstate__",
]

// How a property's getter or a special method changes its object.
fn Search.unasked_change(self, id: Size) -> List<Node>? {
  routine = @service.routines[id]
  if routine.kind is not :implicit or routine.is_setter or asked_for.has(routine.name) {
    return none
  }

  path = path_to(@changed_inside, Node { spot: :receiver(id) })
  if path.has(Node { spot: :returned(id) }) { none } else { path }
}

// The classes whose metaclass changes them, or files something under them.
fn Search.add_metaclass_users(edit self) {
  var users = Map<Name, List<Name>>()
  for reference in @service.references {
    if reference.use.role is not :base or reference.use.action is not :call { continue }
    for metaclass in reference.callees.classes.flat_map(class => @service.names.ancestors(class)) {
      users.get_or_insert(metaclass, []).append(@service.owners(reference.use.routine))
    }
  }

  if users.is_empty() { return }

  links = forward(@aliases.with_parts())
  for id, routine in @service.routines {
    if routine.kind is not :implicit | :method { continue }
    classes = @service.owners(id).flat_map(owner => users.get(owner) else [])
    if classes.is_empty() { continue }

    change = @aliases.nodes.spread(links, [Node { spot: :receiver(id) }])
        .keys()
        .first_where(node => {
          node.spot is :operand(at) | :use(at)
            and @service.references[at].use.target is :change(_, _)
        })
      else continue

    for class in classes.flat_map(each => @service.names.descendants(each)) {
      @add(class, [change])
    }
  }
}
