// One version of a service, with each use resolved.
import ./callees { Callees, Directory, is_call }
import ./facts {
  Argument, Condition, Contents, Dotted, Doubt, Facts, Flow, LongLoop, Module, Passage, Routine,
  Step, Stretch, Use,
}
import ./links { Links }
import ./names { End, Name, Names, Resolution, importable, name_of, with_packages }
import ./verdict { Cause, Reason }

// Which indirect calls may call a function or a class that's taken as a value.
pub type Reach =
  | anywhere
  | confined  // only those that have it as a choice
  | lent      // It's a class that a library is given, so that may call it too.

// A use, with where it is and what it refers to.
pub data Reference {
  use: Use,
  module: Text,
  passed: List<Name>,
  ends: List<End>,
  callees: Callees,
  flows: List<Flow> = [],
  reach: Reach = :anywhere,
  choices: List<Size> = [],  // the functions and classes that are seen to get to an indirect call
  is_closed: Bool = false,  // Its choices are all that it may call.
  resumed: List<Size> = [],  // the `yield`s that a call may send its argument to
  implied: Callees = Callees {},  // what it may run unseen, if patches are wanted
}

// What's edited in one module: the routines of its functions, and the names of its constants.
pub data Patched { functions: List<Size>, constants: List<Text> }

pub data Service {
  main: Text,
  modules: Map<Text, Module>,
  missing: Set<Text>,      // the modules and packages that only the other version has
  paths: Map<Text, Text>,  // by module, for those that aren't missing
  names: Names,
  routines: List<Routine>,
  references: List<Reference>,    // in the order of the facts' uses
  bound_by: List<List<Name>>,     // for each routine that's a statement, the globals that it binds
  contents: Map<Name, Contents>,  // for the globals that may be mutable
  steps: List<Step>,
  conditions: Map<Size, List<Condition>>,  // by routine
  passages: List<Passage>,
  stretches: List<Stretch>,
  arguments: List<Argument>,
  doubts: List<Doubt>,
  long_loops: List<LongLoop>,
  drainers: List<Text>,
  fresh: Set<Size> = Set(),  // the references in those that get a patch in the next round
  patchers: List<Text> = [],  // the paths of its copies of the patcher
  patched: Map<Text, Patched> = Map(),  // for each module that's to be patched and not reloaded
}
  where bound_by.size == routines.size and every each in references {
    each.use.routine < routines.size and routines[each.use.routine].module == each.module
  }

// `added` are the paths of the empty files that stand in for those that the other version adds.
pub fn Service.new(facts: Facts, main_path: Str, added: [Text] = []) -> Service {
  names = Names(facts)
  directory = Directory(facts, names)
  var references = facts.uses.map(use => {
    found = if use.target is :dotted(dotted) { names.resolve(dotted) } else { Resolution {} }
    callees = directory.callees(use, found.ends)
    Reference {
      use,
      module: facts.routines[use.routine].module,
      passed: found.passed,
      ends: found.ends,
      callees,
    }
  })

  for flow in facts.flows { references[flow.use].flows.push(flow) }

  var bound_by = List.filled(facts.routines.size, List<Name>())
  for definition in facts.definitions {
    bound_by[definition.statement].push_unique(name_of(definition))
  }

  main =
    facts.modules.first_where(module => module.path == main_path) else panic("main was checked")
  present = facts.modules.filter(module => not added.has(module.path))
  missing = importable(facts.modules).difference(importable(present))
  paths = Map.of(facts.modules, module => (module.name, module.path))
  Service {
    main: main.name,
    modules: Map.of(facts.modules, module => (module.name, module)),
    missing,
    paths: paths.filter((module, _) => not missing.has(module)),
    names,
    routines: facts.routines,
    references,
    bound_by,
    contents: mutable_globals(facts, references),
    steps: facts.steps,
    conditions: facts.conditions.group_by(condition => condition.routine),
    passages: facts.passages,
    stretches: facts.stretches,
    arguments: facts.arguments,
    doubts: facts.doubts,
    long_loops: facts.long_loops,
    drainers: facts.drainers,
  }
}

// A global that's built from a mutable one may have a mutable part, however it's written.
fn mutable_globals(facts: Facts, references: [Reference]) -> Map<Name, Contents> {
  var contents = Map<Name, Contents>(), built_from = Links<Name>(), parts = List<(Name, Name)>()
  for definition in facts.definitions {
    name = name_of(definition)
    if definition.contents is :nested or (definition.contents is :flat and not contents.has(name)) {
      contents[name] = definition.contents
    }
  }

  for reference in references {
    for flow in reference.flows {
      :bound(name) = flow.sink else continue
      if flow.closeness is :computed or reference.use.action is not :read { continue }
      whole = Name { module: reference.module, name }
      for end in reference.ends {
        if end is :global(part, _) and part != whole {
          built_from.add(part, whole)
          parts.push((part, whole))
        }
      }
    }
  }

  mutable = built_from.spread(contents.keys())
  for (part, whole) in parts {
    if mutable.has(part) { contents[whole] = :nested }
  }

  contents
}

pub fn Service.contents_of(self, name: Name) -> Contents { @contents.get(name) else :immutable }

// Whether it's in a statement at the top of its module, and not in the main loop.
pub spec fn Service.runs_at_load(self, reference: Reference) -> Bool {
  @routines.get(reference.use.routine)?.kind is some(:statement) and not reference.use.is_repeated
}

// Whether it runs once, as its module loads.
pub fn Service.is_loading(self, reference: Reference) -> Bool {
  @routines[reference.use.routine].kind is :statement and not reference.use.is_repeated
}

// The conditions in its own routine that decide whether a reference is evaluated.
pub fn Service.conditions_on(self, id: Size) -> List<Condition> {
  use = @references[id].use
  all = @conditions.get(use.routine) else return []
  all.filter(condition => condition.first_line <= use.line <= condition.last_line)
}

// The globals whose source a routine is part of.
pub fn Service.owners(self, id: Int) -> List<Name> {
  routine = @routines[id]
  if routine.class_name is some(name) { return [Name { module: routine.module, name }] }
  if routine.kind is :function { return [Name { module: routine.module, name: routine.name }] }
  if routine.parent is some(parent) { @owners(parent) } else { @bound_by[id] }
}

// A function's name within its module, as in "Session.is_live".
pub fn Service.function_name(self, id: Int) -> Text {
  routine = @routines[id]
  if routine.class_name is some(name) { "{name}.{routine.name}" } else { routine.name }
}

// A function's module, class and name, which identify it in both versions.
pub type FunctionKey = (Text, Text?, Text)

pub fn Service.function_key(self, id: Int) -> FunctionKey {
  routine = @routines[id]
  (routine.module, routine.class_name, routine.name)
}

// The patched function that a routine is, or is nested in.
pub fn Service.patched_around(self, id: Int) -> Int? {
  routine = @routines[id]
  patched = try @patched.get(routine.module)
  if patched.functions.has(id) { id } else { @patched_around(try routine.parent) }
}

pub fn Service.is_patched_constant(self, name: Name) -> Bool {
  @patched.get(name.module) is some(patched) and patched.constants.has(name.name)
}

// The patched constants that a reference reads. An argument's offer only repeats its read.
pub fn Service.constants_read_by(self, reference: Reference) -> List<Name> {
  if reference.use.action is :offer { return [] }
  reference.passed.filter(name => @is_patched_constant(name))
}

// A routine's name, for a message.
pub fn Service.title(self, id: Int) -> Text {
  routine = @routines[id]
  if routine.kind is :statement { return "line {routine.line} of {@paths[routine.module]}" }
  if routine.name.is_empty() {
    return "the lambda on line {routine.line} of {@paths[routine.module]}"
  }

  "{routine.module}.{@function_name(id)}"
}

// The modules that an import may load.
pub fn Reference.loaded_modules(self) -> List<Text> {
  if @use.action is not :load { return [] }
  if @use.target is :star(source) { return with_packages(source) }

  :dotted(dotted) = @use.target else panic("an import has a name")
  with_packages(dotted.module)
    + @ends.filter_map(end => if end is :module(name) { name } else { none })
}

// Each star import of one of the service's modules, with that module.
pub fn Service.stars(self) -> List<(Reference, Text)> {
  @references.filter_map(reference => {
    :star(source) = reference.use.target else return none
    (reference, source)
  })
}

// The modules that the main program imports, directly or not. With `at_start`, this leaves out
// imports that are in functions.
pub fn Service.imported(self, at_start: Bool = false) -> Set<Text> {
  @imported_by(reference => not at_start or @is_loading(reference))
}

pub fn Service.imported_by(self, is_counted: fn(Reference) -> Bool) -> Set<Text> {
  var imports = Links<Text>()
  for reference in @references {
    if reference.use.action is not :load or not is_counted(reference) { continue }
    for module in reference.loaded_modules() { imports.add(reference.module, module) }
  }

  Set.of(imports.spread(with_packages(@main)).keys()).difference(@missing)
}

// Finds the code that runs when a module is reloaded.
pub type Loader {
  service: read Service,
  pub readonly statements: Map<Text, List<Int>>,
  calls: Links<Int>,
  pub readonly references: Map<Int, List<Int>>,
}

pub spec fn Loader.has_statement(self, module: Str, routine: Int) -> Bool {
  @statements.get(module) is some(ids) and ids.has(routine)
}

pub spec fn Loader.has_reference(self, routine: Int, reference: Int) -> Bool {
  @references.get(routine) is some(ids) and ids.has(reference)
}

// `loaded` is the modules that are sure to be loaded already, so that importing them runs nothing.
pub fn Loader.new(service: Service, loaded: Set<Text>) -> Loader {
  claim every id, reference in service.references {
    if service.runs_at_load(reference) {
      result.has_statement(reference.module, reference.use.routine)
        and result.has_reference(reference.use.routine, id)
    }
  }

  var loader = Loader { service, statements: Map(), calls: Links(), references: Map() }
  for id, routine in service.routines {
    invariant every done in 0..id {
      if service.routines[done].kind is :statement {
        loader.has_statement(service.routines[done].module, done)
      }
    }

    if routine.kind is :statement { loader.statements.get_or_insert(routine.module, []).push(id) }
  }

  for id, reference in service.references {
    invariant every done in 0..id {
      loader.has_reference(service.references[done].use.routine, done)
    }

    from = reference.use.routine
    loader.references.get_or_insert(from, []).push(id)
    if is_call(reference.use.action) {
      for callee in reference.callees.routines { loader.calls.add(from, callee) }
    }

    // A library's call is an effect in itself, whatever it goes on to run.
    if reference.use.target is :implied(_, _) {
      for callee in reference.implied.routines { loader.calls.add(from, callee) }
    }

    for module in reference.loaded_modules() {
      if loaded.has(module) { continue }
      for statement in loader.statements.get(module) else [] { loader.calls.add(from, statement) }
    }
  }

  loader
}

// The positions of the references that loading the module may evaluate.
pub fn Loader.evaluated(self, module: Str) -> List<Int> {
  claim every routine: Int {
    every id: Int {
      if @has_statement(module, routine) and @has_reference(routine, id) { result.has(id) }
    }
  }

  @evaluated_by(@statements.get(module) else [])
}

// Likewise, for running these routines.
pub fn Loader.evaluated_by(self, routines: [Int]) -> List<Int> {
  claim every routine in routines {
    every id: Int {
      if @has_reference(routine, id) { result.has(id) }
    }
  }

  @calls.spread(routines).keys().flat_map(id => @references.get(id) else [])
}

// Whether it takes a function or a class that may then be called from somewhere else.
pub fn Reference.is_taken_as_value(self) -> Bool {
  is_code = not @callees.routines.is_empty() or not @callees.classes.is_empty()
  is_code and @use.action is :read and @flows.any(flow => {
    flow.closeness is :whole | :item and (@use.role is not :own or flow.sink is :argument(_))
  })
}

// Whether it may call any function or class whose reach is `anywhere`.
pub fn Reference.is_open(self) -> Bool { @callees.is_indirect and not @is_closed }

pub fn Reference.makes_instance(self) -> Bool {
  is_call(@use.action) and @use.action is not :offer and not @callees.classes.is_empty()
}

// Whether its result only holds or wraps a function that it's given.
pub fn Reference.makes_handle(self) -> Bool {
  @use.gives_handle or @use.role is :task | :decorator or not @callees.classes.is_empty()
}

// The routines that it's known to lead to, by their names or as its choices.
pub fn Service.routines_of(self, reference: Reference) -> List<Int> {
  reference.callees.routines + reference.choices.flat_map(id => @references[id].callees.routines)
}

// Whether a call runs this routine in a thread or a task of its own.
pub fn Service.starts_task(self, call: Reference, routine: Int) -> Bool {
  call.use.role is :task
    or (@routines[routine].name == "run" and call.spelling().ends_with("start"))
}

// The classes that it may make an instance of, or may let unseen code make one of.
pub fn Service.classes_made_by(self, reference: Reference) -> List<Name> {
  chosen = reference.choices.flat_map(id => @references[id].callees.classes)
  is_handed_on = reference.is_taken_as_value() and reference.reach is not :confined
  if reference.makes_instance() or is_handed_on {
    reference.callees.classes + chosen
  } else {
    chosen
  }
}

// A class with no __init__, such as a dataclass, keeps all that it's given.
pub fn Service.keeps_arguments(self, call: Reference) -> Bool {
  has_init = call.callees.routines.any(id => @routines[id].name == "__init__")
  not call.callees.classes.is_empty() and not has_init
}

// Whether it calls a method by a name of its own, as after `keep = ACTIVE.append`.
pub fn Reference.is_bound_method(self) -> Bool {
  :dotted(dotted) = @use.target else return false
  @use.action is :call
    and @ends.any(end => end is :global(_, rest) and not rest.is_empty())
    and @passed.any(name => dotted.attributes.last() == name.name)
}

// The method or the field that it looks up on an object, if it does.
pub fn Reference.member(self) -> Text? {
  if @use.target is :method(name) | :own_method(name) { return name }
  for end in @ends {
    if end is :global(_, [.., name]) { return name }
  }

  none
}

// Whether it's written as `Class.member`.
pub fn Service.names_class_member(self, reference: Reference) -> Bool {
  reference.ends.any(end => end is :global(name, [_]) and @names.is_a(name, :class))
}

// Whether it's a hint that just names what's a class in this version, as in `-> models.Member`.
// Any version of the class will do for that.
pub fn Service.only_names_class(self, reference: Reference) -> Bool {
  Use { target: :dotted(dotted), action: :read, role: :hint, .. } = reference.use else return false
  @names.resolve(dotted).ends.all(end => end is :global(name, []) and @names.is_a(name, :class))
}

// How the source spells its target, for a message.
pub fn Reference.spelling(self) -> Text {
  match @use.target {
    :dotted(dotted) if dotted.module == @module => dotted.attributes.join(".")
    :dotted(dotted) => ([dotted.module] + dotted.attributes).join(".")
    :method(name) | :own_method(name) => "the method {name}"
    :operator(name) => "the operator {name}"
    :star(source) => "{source}.*"
    :unbound(name) => name
    :returned_by(_) => "a decorator"
    :any_method
      | :any_subclass
      | :closure(_)
      | :implied(_, _)
      | :local_class
      | :code(_)
      | :piece
      | :object(_)
      | :change(_, _)
      | :update
      | :order
      | :sent
      | :caught
      | :parameter
      | :receiver
      | :unknown => "something that's only known at run time"
  }
}

// The `c` of a target such as `a.b.c`.
pub fn Reference.last_word(self) -> Text {
  if @use.target is :dotted(Dotted { attributes: [.., word], .. }) {
    word
  } else {
    @member() else ""
  }
}

pub fn Service.reason_in(self, id: Int, cause: Cause, take detail: Text) -> Reason {
  Reason { path: @paths[@routines[id].module], line: @routines[id].line, cause, detail }
}

pub fn Service.reason(self, reference: Reference, cause: Cause, take detail: Text) -> Reason {
  Reason { path: @paths[reference.module], line: reference.use.line, cause, detail }
}
