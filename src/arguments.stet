// Says which parameters each argument goes to, where a call spells that out, and which of them
// differ between two versions.
import ./facts { Argument, Label, Spot }
import ./service { FunctionKey, Reference, Service }

// An argument, with the references that stand for the parameters which get it.
pub data Passing { argument: read Argument, parameters: List<Size> }

pub fn passings(service: Service) -> List<Passing> {
  var parameters = Map<Spot, List<Size>>(), wrapped = Set<Size>(), has_self = Set<Size>()
  for step in service.steps {
    if step.start is :receiver(routine) and not service.routines[routine].takes_class {
      has_self.add(routine)
    }

    :parameter(routine, _) = step.start else continue
    if step.end is :use(id) { parameters.get_or_insert(step.start, []).push(id) }
    if step.end is :any_argument(_) { wrapped.add(routine) }
  }

  service.arguments.map(argument => {
    call = service.references[argument.call]
    found = service.routines_of(call).flat_map(routine => {
      // A decorator's wrapper may shift the arguments, and so does `Plan.price(plan)`.
      is_shifted =
        wrapped.has(routine) or (service.names_class_member(call) and has_self.has(routine))
      label = if is_shifted { Label.any } else { argument.label }
      parameters.get(:parameter(routine, label))
        else parameters.get(:parameter(routine, :rest))
        else []
    })

    Passing { argument, parameters: found }
  })
}

// These identify a call and an argument in both versions.
type CallSite = (FunctionKey, Text)

fn call_site(service: Service, call: Reference) -> CallSite {
  (service.function_key(call.use.routine), call.last_word())
}

fn spelling(service: Service, argument: Argument) -> (CallSite, Label, Text) {
  (call_site(service, service.references[argument.call]), argument.label, argument.digest)
}

// The parameters that get an argument which the other version doesn't pass.
pub fn given_otherwise(passings: [Passing], service: Service, other: Service) -> List<Size> {
  passed = Set.of(other.arguments.map(argument => spelling(other, argument)))
  passings
    .filter(each => not passed.has(spelling(service, each.argument)))
    .flat_map(each => each.parameters)
}

// A call that only the proposed version makes hasn't given anything to the running one.
pub fn ignore_new_calls(edit passings: List<Passing>, proposed: Service, running: Service) {
  calls = Set.of(running.references.map(call => call_site(running, call)))
  for edit each in passings {
    site = call_site(proposed, proposed.references[each.argument.call])
    if not calls.has(site) { each.parameters.clear() }
  }
}
