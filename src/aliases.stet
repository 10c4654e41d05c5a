// Follows an object itself to all the code that may get hold of it. Unlike lifetimes.stet, which
// follows whatever is made from a value, this tells apart a function's parameters, fields of
// different names, and a container and its items.
import ./callees { is_call }
import ./facts { Label, Spot, Step }
import ./links { Links }
import ./names { Name }
import ./nodes { Edge, Node, Nodes, at_any_depth, backward, forward }
import ./service { Reference, Service }

pub type Aliases {
  pub readonly nodes: Nodes = Nodes(),
  pub readonly edges: List<Edge> = [],  // An object at the first node may get to the second.
  pub readonly parts: List<Edge> = [],  // One of its fields or items may.
  sources: Links<Int> = Links(),  // the edges, backward
  pub readonly given_away: List<Spot> = [],  // what a library is given
  own: Set<Node> = Set(),  // where an object or a function that the service made may be
  inlets: Set<Spot> = Set(),  // the parameters and receivers that routines have
}

pub fn Aliases.new(service: Service) -> Aliases {
  var aliases = Aliases {}, arguments = Set<(Size, Label)>(), labels = Set<Label>()
  for step in service.steps {
    aliases.add(step)
    if step.start is :parameter(_, _) | :receiver(_) { aliases.inlets.add(step.start) }
    if step.end is :argument(call, label) { arguments.add((call, label)) }
    if step.end is :any_argument(label) { labels.add(label) }
  }

  for (call, label) in arguments {
    aliases.pass_argument(service, call, label)
    if service.references[call].callees.is_indirect { labels.add(label) }
  }

  var taken = Set<Int>(), made = List<Node>()
  for id, reference in service.references {
    aliases.add_name(id, reference)
    aliases.add_call(service, id, reference)
    aliases.add_change(id, reference)
    if reference.is_taken_as_value() { taken.extend(reference.callees.routines) }
    if reference.is_taken_as_value()
        or reference.makes_instance()
        or reference.use.target is :object(_) {
      made.push(Node { spot: :use(id) })
    }

    if not reference.callees.classes.is_empty() { made.push(Node { spot: :made(id) }) }
  }

  for label in labels {
    aliases.move(:any_argument(label), :every_argument)
    for routine in taken { aliases.pass(:any_argument(label), routine, label) }
  }

  for id, routine in service.routines {
    if routine.kind is :implicit { aliases.move(:returned(id), :field(routine.name)) }
  }

  for name, _ in service.names.definitions {
    if not service.names.is_a(name, :class) { continue }
    for base in service.names.ancestors(name) {
      aliases.move(:global(name.module, name.name), :subclass(base.module, base.name))
    }
  }

  aliases.own = Set.of(aliases.nodes.spread(forward(aliases.edges), made).keys())
  for (call, label) in arguments { aliases.offer(service, call, :argument(call, label)) }
  for call, _ in service.references { aliases.offer(service, call, :operand(call)) }
  aliases.sources = backward(aliases.edges)
  aliases
}

// Whether something that the service made may be this spot's value.
pub fn Aliases.is_own(self, spot: Spot) -> Bool { @own.has(Node { spot }) }

// The nodes from which an object may get to these, each with the next node on its way.
pub fn Aliases.leading_to(self, ends: [Node]) -> Map<Node, Node> { @nodes.spread(@sources, ends) }

pub fn Aliases.edges_where(self, is_wanted: fn(Node, Node) -> Bool) -> List<Edge> {
  @edges.filter(((from, to)) => is_wanted(@nodes.at(from), @nodes.at(to)))
}

// The ways that an object or any part of it may go. A part is often a number or a text, so it isn't
// followed into the containers that it's added to.
pub fn Aliases.with_parts(self) -> List<Edge> {
  @edges_where((_, to) => to.depth is not :added) + @parts
}

// The operands of `+=` and the like that may be containers, as in `items = ITEMS; items += more`.
pub fn Aliases.updates_in_place(self, service: Service) -> Set<Node> {
  var containers = service.contents.filter_map((name, contents) => {
    if contents is :flat { Node { spot: :global(name.module, name.name) } } else { none }
  })

  var operands = List<Node>()
  for id, reference in service.references {
    if reference.use.target is :object(:container | :deep_copy) {
      containers.push(Node { spot: :use(id) })
    }

    if reference.use.target is :update and not service.is_loading(reference) {
      operands.push(Node { spot: :operand(id) })
    }
  }

  updated = @leading_to(operands)
  reached = @nodes.spread(forward(@edges), containers.filter(node => updated.has(node)))
  Set.of(operands.filter(node => reached.has(node)))
}

// The global functions and objects that may be compared, or used as keys.
pub fn Aliases.compared_globals(self, service: Service) -> List<Name> {
  @leading_to([Node { spot: :compared }]).filter_map((node, _) => {
    Node { spot: :global(module, name), depth: :itself } = node else return none
    global = Name { module, name }
    if service.names.is_a(global, :function) or @is_own(node.spot) { global } else { none }
  })
}

fn Aliases.link(edit self, from: Node, to: Node) { @edges.push((@nodes.add(from), @nodes.add(to))) }

fn Aliases.link_part(edit self, whole: Node, to: Node) {
  @parts.push((@nodes.add(whole), @nodes.add(to)))
}

fn Aliases.add(edit self, step: Step) {
  (whole, inner) = (Node { spot: step.start }, Node { spot: step.start, depth: :inside })
  end = Node { spot: step.end, depth: if step.is_wrapped { :inside } else { :itself } }
  match step.closeness {
    :whole => @link(whole, end)
    :item => {
      @link_part(whole, end)
      @link(inner, end)
    }
    :attribute | :computed => {
      @link_part(whole, end)
      @link_part(inner, end)
      return  // The field's own value has a step from its name.
    }
  }

  @link(inner, Node { spot: step.end, depth: :inside })
  if not step.is_wrapped {
    added = Node { spot: step.end, depth: :added }
    @link(added, Node { spot: step.start, depth: :added })
    @link(added, inner)
  }
}

fn Aliases.move(edit self, start: Spot, end: Spot, is_wrapped: Bool = false) {
  @add(Step { start, end, closeness: :whole, is_wrapped })
}

fn Aliases.put(edit self, item: Spot, container: Spot) {
  for node in at_any_depth(item) { @link(node, Node { spot: container, depth: :added }) }
}

fn Aliases.pass(edit self, argument: Spot, routine: Size, label: Label) {
  choices = [Spot.parameter(routine, label), Spot.parameter(routine, :rest)]
  if choices.first_where(spot => @inlets.has(spot)) is some(spot) { @move(argument, spot) }
}

fn Aliases.pass_argument(edit self, service: Service, call: Size, label: Label) {
  (reference, argument) = (service.references[call], Spot.argument(call, label))
  if reference.callees.is_indirect { @move(argument, :any_argument(label)) }
  for id in reference.resumed { @move(argument, :use(id)) }
  if reference.is_bound_method() and reference.callees.routines.is_empty() {
    @put(argument, :operand(call))
  }

  for routine in reference.callees.routines {
    // In `Plan.price(plan)`, the first argument is the receiver.
    is_unbound = service.names_class_member(reference)
      and @inlets.has(:receiver(routine))
      and not service.routines[routine].takes_class
    match label {
      :position(0) if is_unbound => @move(argument, :receiver(routine))
      :position(at) if is_unbound => @pass(argument, routine, :position(at - 1))
      else => @pass(argument, routine, label)
    }
  }

  if not service.keeps_arguments(reference) { return }

  classes = reference.callees.classes.flat_map(class => service.names.ancestors(class))
  for field in classes.flat_map(class => service.names.fields(class)) {
    if label is not :keyword(_) or label == :keyword(field) { @move(argument, :field(field)) }
  }
}

// If a call may be a library's, that gets the spot's value, and may return one of its items.
fn Aliases.offer(edit self, service: Service, call: Size, spot: Spot) {
  callees = service.references[call].callees
  may_be_own = callees.is_indirect or not callees.routines.is_empty()
  is_unknown = callees.is_indirect or callees.is_library
  if is_unknown and not (may_be_own and @is_own(:operand(call))) {
    @given_away.push(spot)
    for node in at_any_depth(:use(call)) { @link(Node { spot, depth: :inside }, node) }
  }
}

fn Aliases.add_name(edit self, id: Size, reference: Reference) {
  for end in reference.ends {
    :global(name, rest) = end else continue
    global = Spot.global(name.module, name.name)
    if rest.size == 1 { @move(global, :operand(id)) }
    if rest.size > 1 { @move(:field(rest[rest.size - 2]), :operand(id)) }

    match (reference.use.action, rest.last()) {
      (:write, none) => @move(:use(id), global)
      (:call, none) if reference.callees.is_indirect => @move(global, :operand(id))
      (:read, none) if reference.use.role is not :own => @move(global, :use(id))
      (:read, some(field)) => {
        @move(:field(field), :use(id))
        @link_part(Node { spot: global }, Node { spot: :use(id) })
      }
      else => {}
    }
  }
}

fn Aliases.add_call(edit self, service: Service, id: Size, reference: Reference) {
  is_called = is_call(reference.use.action)
  if not is_called and not reference.is_taken_as_value() { return }

  for routine in reference.callees.routines {
    for spot in receivers(service, id, routine) { @move(spot, :receiver(routine)) }
  }

  if reference.is_open() { @move(:any_result, :use(id)) }
  for choice in reference.choices { @add_results(service, choice, :use(id)) }
  if reference.reach is :anywhere {
    @add_results(service, id, if is_called { :use(id) } else { :any_result })
  }
}

// Sends what a reference's function or class gives, when it's called, to `result`.
fn Aliases.add_results(edit self, service: Service, id: Size, result: Spot) {
  callees = service.references[id].callees
  if not callees.classes.is_empty() { @move(:made(id), result) }

  for routine in callees.routines {
    if callees.classes.is_empty() {
      @move(:returned(routine), result)
    } else if service.routines[routine].kind is :constructor {
      @move(:returned(routine), :made(id))
    } else {  // What a method such as `__getitem__` returns counts as one of the instance's items.
      @move(:returned(routine), result, is_wrapped: true)
    }
  }
}

// Where a routine's `self` or `cls` comes from, when this reference leads to it.
fn receivers(service: Service, id: Size, routine: Size) -> List<Spot> {
  (reference, takes_class) = (service.references[id], service.routines[routine].takes_class)
  classes = reference.callees.classes
  if not classes.is_empty() {
    return if takes_class {
      classes.map(class => Spot.global(class.module, class.name))
    } else {
      [:made(id)]
    }
  }

  // Reading a property doesn't run its setter, though the two share a name.
  if service.routines[routine].is_setter { return [] }

  is_on_class = service.names_class_member(reference)
    or (reference.use.target is :own_method(_)
      and service.routines[reference.use.routine].takes_class)
  if takes_class == is_on_class { return [:operand(id)] }
  if is_on_class {
    []
  } else {
    service.owners(routine).map(class => Spot.subclass(class.module, class.name))
  }
}

fn Aliases.add_change(edit self, id: Size, reference: Reference) {
  :change(slot, _) = reference.use.target else return
  if slot is :attribute(field) {
    @move(:use(id), :field(field))
  } else {
    @put(:use(id), :operand(id))
  }
}
