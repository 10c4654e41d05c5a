// Finds an edit that would have start-up run two modules' effects the other way round.
import ./callees { is_call }
import ./hazards { effect_of }
import ./names { with_packages }
import ./service { Loader, Service }
import ./state { State }
import ./verdict { Reason }

// A top-level statement that start-up runs, with the import that first loads its module.
data Turn { module: Text, statement: Int, importer: Int? }

// `is_sure` leaves out the imports that are in a branch or a function, and so may be skipped.
type Walk {
  service: read Service,
  loader: read Loader,
  is_sure: Bool,
  loaded: Set<Text> = Set(),
  entered: Set<Int> = Set(),
  turns: List<Turn> = [],
}

fn Walk.load(edit self, module: Text, importer: Int?) {
  if not @loaded.add(module) { return }
  for statement in @loader.statements.get(module) else [] {
    if not (@is_sure and @service.routines[statement].is_branch) { @enter(statement) }
    @turns.push(Turn { module, statement, importer })
  }
}

fn Walk.enter(edit self, routine: Int) {
  if not @entered.add(routine) { return }
  for id in @loader.references.get(routine) else [] {
    reference = @service.references[id]
    for module in reference.loaded_modules() { @load(module, id) }
    if is_call(reference.use.action) and not @is_sure {
      for callee in @service.routines_of(reference) { @enter(callee) }
    }
  }
}

// What one version runs as it starts.
type StartUp { service: read Service, state: read State, loader: Loader }

fn StartUp.turns(self, is_sure: Bool) -> List<Turn> {
  var walk = Walk { service: @service, loader: @loader, is_sure }
  for module in with_packages(@service.main) { walk.load(module, none) }
  walk.turns
}

fn StartUp.with_effects(self, turns: [Turn]) -> List<Turn> {
  turns.filter(turn => {
    @loader.evaluated_by([turn.statement])
      .any(id => effect_of(@service, @service.references[id], turn.module, @state) is not none)
  })
}

pub fn swaps(running: Service, state: State, proposed: Service, new_state: State) -> List<Reason> {
  // Each statement's effects are its own, and not those of the modules that it imports.
  modules = Set.of(running.modules.keys() + proposed.modules.keys())
  before = StartUp { service: running, state, loader: Loader(running, modules) }
  after = StartUp { service: proposed, state: new_state, loader: Loader(proposed, modules) }
  for is_sure in [false, true] {
    // Looking for effects takes time, so it waits until some modules have been found to move.
    (was, now) = (before.turns(is_sure), after.turns(is_sure))
    if first_swap(was, now) is none { continue }

    (first, second) = first_swap(before.with_effects(was), after.with_effects(now)) else continue
    order = "start-up ran {first.module} before {second.module}, but the proposed code wouldn't"
    detail = "{order}, and both have effects"
    if first.importer is some(id) {
      return [running.reason(running.references[id], :side_effect, detail)]
    }

    (path, line) = (running.paths[first.module], running.routines[first.statement].line)
    return [Reason { path, line, cause: :side_effect, detail }]
  }

  []
}

// Where the two versions first come to different modules, of those that both load.
fn first_swap(before: [Turn], after: [Turn]) -> (Turn, Turn)? {
  (was, now) = (visits(before, after), visits(after, before))
  for at, turn in was {
    other = try now.get(at)
    if other.module != turn.module { return (turn, other) }
  }

  none
}

// The first of each run of statements in a module that the other version has too.
fn visits(turns: [Turn], others: [Turn]) -> List<Turn> {
  shared = Set.of(others.map(turn => turn.module))
  var found = turns.filter(turn => shared.has(turn.module))
  found.dedup_by(turn => turn.module)
  found
}
