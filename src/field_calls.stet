// Finds the calls that look like a method's, but run a function which was put in a field that no
// class declares, as `charge.work_out()` does for a named tuple or a namespace.
import ./aliases { Aliases }
import ./callees { is_call }
import ./dispatch { Routes }
import ./facts { Label, Spot }
import ./nodes { Node, forward }
import ./service { Reference, Service }

// Gives each such call the functions and classes that get to its field, as its choices.
pub fn resolve(edit service: Service, aliases: Aliases) {
  (named, unnamed) = ends(service, aliases)
  direct = aliases.edges_where((from, _) => not is_crowded(service, from.spot))
  routes = Routes(aliases, direct, named + unnamed)
  var choices = List<(Size, Size)>(), taken = List<Node>()
  for id, reference in service.references {
    if not reference.is_taken_as_value() or reference.use.target is :any_method { continue }
    taken.push(Node { spot: :use(id) })
    for call in routes.from([Node { spot: :use(id) }]) { choices.push((call, id)) }
  }

  // Following each function through those spots would take too long, so the call may run any.
  reached = forward(aliases.edges).spread(aliases.nodes.numbers(taken))
  passed_on = aliases.edges
    .filter(((from, _)) => reached.has(from) and is_crowded(service, aliases.nodes.at(from).spot))
    .map(edge => aliases.nodes.at(edge.1))
  open = Routes(aliases, aliases.edges, named)
    .from_where(passed_on, (call, _) => may_call_any_field(service, aliases, call))

  var references = replace(edit service.references, [])
  for (call, choice) in choices { references[call].choices.push(choice) }
  for call in open { references[call].callees.is_indirect = true }
  service.references = references
}

// Whether the values of unrelated code meet here, by way of a shared name or an indirect call.
fn is_crowded(service: Service, spot: Spot) -> Bool {
  match spot {
    :parameter(id, _) | :returned(id) => service.routines[id].kind is :method | :implicit
    :any_argument(_) | :any_result | :every_argument | :field(_) | :receiver(_) => true
    else => false
  }
}

// Each call, after a spot whose value may be in its field. The second list is for the fields whose
// names aren't spelled out.
fn ends(service: Service, aliases: Aliases) -> (List<(Spot, Size)>, List<(Spot, Size)>) {
  arguments = tuple_arguments(service)
  var named = List<(Spot, Size)>(), unnamed = List<(Spot, Size)>()
  for id, call in service.references {
    if not is_call(call.use.action) or call.callees.is_indirect { continue }
    name = call.member() else continue
    if name == "__call__" { named.push((:operand(id), id)) }
    named.append(holders(arguments, name).map(spot => (spot, id)))
    if may_call_any_field(service, aliases, id) {
      unnamed.append(holders(arguments, "").map(spot => (spot, id)))
    }
  }

  (named, unnamed)
}

fn holders(arguments: Map<Text, Set<Spot>>, field: Text) -> List<Spot> {
  (arguments.get(field)?.keys() else []) + [:field(field)]
}

// Whether the service made its object, and yet no method of that name is known.
fn may_call_any_field(service: Service, aliases: Aliases, id: Size) -> Bool {
  call = service.references[id]
  call.use.action is :call and call.callees.routines.is_empty() and aliases.is_own(:operand(id))
}

// The arguments that named tuples are made from, by their fields.
fn tuple_arguments(service: Service) -> Map<Text, Set<Spot>> {
  var found = Map<Text, Set<Spot>>()
  for step in service.steps {
    :argument(id, label) = step.end else continue
    for field in fields_given(service, service.references[id], label) {
      found.get_or_insert(field, Set()).add(step.end)
    }
  }

  found
}

fn fields_given(service: Service, call: Reference, label: Label) -> List<Text> {
  // `_make` and a subclass's `__new__` needn't take the fields in order.
  is_in_order = call.member() is none
    and not call.callees.routines.any(id => service.routines[id].kind is :constructor)
  classes = service.classes_made_by(call).flat_map(class => service.names.ancestors(class))
  classes.flat_map(class => service.names.bindings(class).flat_map(definition => {
    fields = definition.tuple_fields
    match label {
      :keyword(name) if not fields.is_empty() => [name]
      :position(at) if is_in_order and fields.get(at) is some(field) => [field]
      else => fields
    }
  }))
}
