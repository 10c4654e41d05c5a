// Works out which of the service's routines a use may call or hold. Where it can't tell between
// several, it gives them all.
import ./facts { Action, Facts, Use }
import ./names { End, Name, Names }

pub data Callees {
  routines: List<Int> = [],
  classes: List<Name> = [],   // Their routines are those that come with making an instance.
  is_indirect: Bool = false,  // It may be any function that's been used as a value.
  is_library: Bool = false,   // It may be library code that nothing is known about.
}

fn Callees.add(edit self, take other: Callees) {
  @routines.extend(other.routines)
  @classes.extend(other.classes)
  @is_indirect = @is_indirect or other.is_indirect
  @is_library = @is_library or other.is_library
}

pub type Directory {
  facts: read Facts,
  names: read Names,
  functions: Map<Name, List<Int>> = Map(),
  members: Map<Name, List<Int>> = Map(),  // by class
  methods: Map<Text, List<Int>> = Map(),
  closures: Map<Int, List<Int>> = Map(),  // by the routine that defines them
  fields: Set<Text> = Set(),
  library_subclasses: Set<Name> = Set(),
}

pub fn Directory.new(facts: Facts, names: Names) -> Directory {
  var directory = Directory { facts, names }
  for id, routine in facts.routines {
    parent = routine.parent else continue
    if routine.kind is :function {
      directory.functions.get_or_insert(Name { module: routine.module, name: routine.name }, [])
        .push(id)
      continue
    }

    // A closure may be a method too, of a class that's defined in a function.
    directory.methods.get_or_insert(routine.name, []).push(id)
    if routine.kind is :closure {
      directory.closures.get_or_insert(parent, []).push(id)
    } else if routine.class_name is some(name) {
      directory.members.get_or_insert(Name { module: routine.module, name }, []).push(id)
    }
  }

  for definition in facts.definitions { directory.fields.extend(definition.fields) }
  for use in facts.uses {
    routine = facts.routines[use.routine]
    if use.action is :subclass and not directory.is_own_class(use) {
      directory.library_subclasses.add(Name { module: routine.module, name: routine.name })
    }
  }

  directory
}

fn Directory.is_own_class(self, use: Use) -> Bool {
  :dotted(dotted) = use.target else return false
  @names.resolve(dotted).ends.all(end => end is :global(name, _) and @names.is_a(name, :class))
}

pub fn is_call(action: Action) -> Bool { action is not :load | :read | :write }

// `ends` is where the use's name leads, if it has one.
pub fn Directory.callees(self, use: Use, ends: [End]) -> Callees {
  var callees = Callees {}
  match use.target {
    :dotted(_) => for end in ends { callees.add(@at_end(end, use.action)) }
    :method(name) => callees = @any_method_named(name, use.action)
    :own_method(name) => callees = @method_of(@class_around(use), name, use.action)
    :any_subclass => for class in @names.descendants(@class_around(use)) {
      callees.add(@constructor(class))
    }
    :any_method => callees.routines = @members.values().flat_map(members => members)
    :closure(routine) => callees.routines.push(routine)
    :returned_by(call) => callees = @decorator_from(@facts.uses[call])
    :star(_)
      | :implied(_, _)
      | :local_class
      | :code(_)
      | :piece
      | :object(_)
      | :change(_, _)
      | :operator(_)  // dispatch.stet finds its methods.
      | :update
      | :order
      | :sent
      | :unbound(_)
      | :caught
      | :parameter
      | :receiver => {}
    :unknown => callees.is_indirect = true
  }

  if use.action is :read | :offer {
    Callees { ..callees, is_indirect: false, is_library: false }
  } else {
    callees
  }
}

fn Directory.class_around(self, use: Use) -> Name {
  routine = @facts.routines[use.routine]
  name = routine.class_name else panic("only a class's code has a self")
  Name { module: routine.module, name }
}

fn Directory.at_end(self, end: End, action: Action) -> Callees {
  if action is :load | :write { return Callees {} }

  :global(name, rest) = end else return Callees { is_library: action is not :plain_call }
  if rest == ["__call__"] and @names.is_a(name, :function) {
    return @at_end(:global(name, []), action)
  }

  if rest.last() is some(method) {
    if rest.size > 1 or not @names.is_a(name, :class) { return @any_method_named(method, action) }

    var callees = @method_of(name, method, action)
    if callees.routines.is_empty() and action is :call {  // It may be a nested class.
      callees.add(Callees { ..@constructor(name), is_indirect: true })
    }

    return callees
  }

  var callees = Callees {
    routines: @functions.get(name) else [],
    is_indirect: @names.is_a(name, :value),
  }

  if @names.is_a(name, :class) {
    callees.add(if action is :subclass { @subclassing(name) } else { @constructor(name) })
  } else if callees.routines.is_empty() and not callees.is_indirect {
    callees.is_library = action is not :plain_call  // It's a builtin, or came with a star.
  }

  callees
}

fn Directory.members_of(self, classes: [Name]) -> List<Int> {
  classes.flat_map(class => @members.get(class) else [])
}

fn Directory.has_library_base(self, classes: [Name]) -> Bool {
  classes.any(class => @library_subclasses.has(class))
}

// Properties and special methods count as part of making an instance, since they have no calls.
fn Directory.constructor(self, class: Name) -> Callees {
  ancestors = @names.ancestors(class)
  Callees {
    routines: @members_of(ancestors).filter(id => @facts.routines[id].kind is not :method),
    classes: [class],
    is_library: @has_library_base(ancestors),
  }
}

// A base's own statement stands for its metaclass and its bases, which act on a subclass too.
fn Directory.subclassing(self, class: Name) -> Callees {
  hooks = @members_of([class]).filter(id => @facts.routines[id].name == "__init_subclass__")
  Callees { routines: hooks + @names.bindings(class).map(definition => Int(definition.statement)) }
}

fn Directory.any_method_named(self, name: Str, action: Action) -> Callees {
  var routines: List<Int> = @methods.get(name) else []
  if name == "start" { routines.extend(@methods.get("run") else []) }  // as a Thread's does
  Callees { routines, is_indirect: @fields.has(name), is_library: action is :call }
}

fn Directory.method_of(self, class: Name, name: Str, action: Action) -> Callees {
  family = @names.family(class)
  routines = @members_of(family).filter(id => @facts.routines[id].name == name)
  is_inherited = routines.is_empty() or name == "__init__"
  Callees {
    routines,
    is_indirect: family.any(
      each => @names.bindings(each).any(definition => definition.fields.has(name))
    ),
    is_library: is_inherited and (action is :call or @has_library_base(family)),
  }
}

// In `@route("/")`, the decorator is taken to be a function that's defined in `route`.
fn Directory.decorator_from(self, call: Use) -> Callees {
  factory =
    @callees(call, if call.target is :dotted(dotted) { @names.resolve(dotted).ends } else { [] })
  routines = factory.routines.flat_map(id => @closures.get(id) else [])
  Callees {
    routines,
    is_indirect: factory.is_indirect or (routines.is_empty() and not factory.routines.is_empty()),
    is_library: factory.is_library or factory.routines.is_empty(),
  }
}
