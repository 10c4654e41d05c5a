// What Python's ast and symtable modules say about one version of a service. The lists cover all of
// its modules, and their records refer to each other by position.

pub data Facts {
  modules: List<Module>,
  routines: List<Routine>,
  definitions: List<Definition>,
  uses: List<Use>,
  flows: List<Flow>,
  steps: List<Step>,
  conditions: List<Condition>,
  passages: List<Passage>,
  stretches: List<Stretch>,
  arguments: List<Argument>,
  doubts: List<Doubt>,
  long_loops: List<LongLoop>,  // These are only found for patching.
  drainers: List<Text>,        // the names of the methods that use up an iterator or a container
}

pub data Module {
  name: Text,
  path: Text,
  exports: List<Text>,  // what a star import copies, or all that it might if the list is computed
  export_list: ExportList,
  has_standard_name: Bool,  // Python's standard library has a module of this name too.
}

// How a module's `__all__` is written.
pub type ExportList = absent | literal | computed

// A piece of code that runs as a whole. Each statement at the top of a module is one, and so is
// the body of each function, apart from the functions that are nested in it.
pub data Routine {
  module: Text,
  line: Int,
  kind: RoutineKind,
  name: Text,
  class_name: Text?,  // the top-level class that it's written in
  parent: Size?,      // the routine that defines it
  takes_class: Bool,  // Its receiver is a class, as for `__new__` or a class method.
  is_setter: Bool,    // It's a property's setter or deleter.
  is_getter: Bool,    // Reading the attribute of its name runs it.
  is_traced: Bool,    // It's implicit, but there's an implied use wherever it may run.
  is_branch: Bool,    // It's a statement such as an `if`, which may skip some of its code.
  never_returns: Bool,
  may_go_on: Bool,  // It has a loop that may last for days, though it can end.
  has_yield: Bool,
}

pub type RoutineKind =
  | statement
  | function
  | constructor
  | implicit  // a property or a special method, which runs with no call in the source
  | method
  | closure

// A module, and the attributes that are looked up in turn, starting from it. A global `a.b` in the
// module m is m with the attributes a and b.
pub data Dotted { module: Text, attributes: List<Text> }

// One binding of a global. A name that's bound in several places has a Definition for each.
pub data Definition {
  module: Text,
  name: Text,
  line: Int,
  statement: Size,  // the routine that binds it
  kind: Kind,
  digest: Text,          // covers all of the name's bindings
  is_conditional: Bool,  // Its module may finish loading without any of them.
  contents: Contents,    // of a value, of a function's defaults or of a class's attributes
  dotted: List<Dotted>,  // what an alias stands for, or a class's bases
  fields: List<Text>,
  tuple_fields: List<Text>,  // a named tuple's, in order. It's [""] if they aren't spelled out.
  layout: Text,  // a digest of a class's fields, and of the code that gives them their first values
  core_layout: Text,  // likewise, without the methods that a constructor mentions but doesn't call
  // a digest of a class, without the fields that can't go into an exception's message
  wording: Text,
}

// An alias is an import, or a line such as `charge = billing.charge`.
pub type Kind = function | class | value | alias

// A flat value is a list, set or dict whose items are immutable. Anything else that may be mutable
// is nested.
pub type Contents = immutable | flat | nested

// A place where a routine does something with a name, a method or a value.
pub data Use {
  routine: Size,
  line: Int,
  target: Target,
  action: Action,
  role: Role,
  is_repeated: Bool,   // It's in the routine's endless loop, so it looks its target up again.
  is_optional: Bool,   // If its name is missing, that's caught, or a builtin stands in.
  gives_handle: Bool,  // It's a call that gives a thread, a timer, a task, a server or a wrapper.
  is_only_held: Bool,  // It's an offer that's never taken up, as in `dict(a=f)`.
}

pub type Target =
  | dotted(Dotted)
  | star(source: Text)  // a star import of one of the service's modules. Each name has its own use.
  | method(Text)  // of an object whose class isn't known
  | own_method(Text)  // of `self` or `super()`
  | operator(method: Text)  // which is only called if one of the service's objects gets there
  // The properties that are read here, with "*" for any, and the special methods that are run on
  // its operand, with "()" for any code that it has. If it's deep, that goes for the operand's
  // items too. It's only found for patching.
  | implied(methods: List<Text>, is_deep: Bool)
  | any_method  // as in `getattr(x, name)`
  | any_subclass  // of the class that it's in, as for `cls()`
  | closure(Size)  // the function or lambda with this routine
  | local_class  // one that a function defines here. It's only found for patching.
  | returned_by(Size)  // the decorator that this use returned
  | code(digest: Text)  // not a name, but a function's statement, with its literals and operators
  | unbound(name: Text)  // a global that its module looks for before it's sure to have defined it
  | caught  // the exception that's being handled, as when an `except` gives it a name
  | parameter  // what the routine is given
  | sent  // what a generator's `yield` is given
  | receiver  // its `self` or `cls`
  | piece  // of what a call returned, as in `client, address = server.accept()`
  | object(ObjectKind)  // a list, a dict or the like that's made here
  | change(slot: Slot, digest: Text)  // sets, adds or removes a part of its operand
  | update  // a variable's `+=` or the like, which only changes its operand if that's a container
  | order  // that a call such as `sort` leaves its operand in
  | unknown

// A container is known to be mutable, as a list is. A deep copy is one whose items are new too.
// Anything that changes by being read counts as an iterator.
pub type ObjectKind = container | deep_copy | iterator | partial | other

// An attribute's name is empty if it's computed. A key is a text that the source spells out.
pub type Slot = attribute(Text) | key(Text) | item

pub type Action =
  | load  // an import
  | read
  | write
  | call
  | plain_call    // of a library function that's known to be harmless
  | plain_method  // of a method that's harmless unless it's one of the service's own
  | offer         // an argument of a plain call, which may be called if it's a function
  | subclass

// Where a use stands in its statement. `own` is a function or a class in its own definition,
// `task` is a call that runs in a thread or a task of its own, and `text` is a name in a string.
// A `hint` is in an annotation that Python evaluates, but that nothing reads afterwards.
pub type Role =
  | import
  | alias
  | base
  | default
  | decorator
  | annotation
  | hint
  | receiver
  | own
  | task
  | text
  | other

// The test of an `if`, with the uses that go into it and the lines that it may skip.
pub data Condition {
  routine: Size,
  first_line: Int,
  last_line: Int,
  digest: Text,
  inputs: List<Size>,
}

// A statement that branches, calls or imports, without the blocks below it. In `next` and
// `rescues`, none stands for the end of its function or its module.
pub data Passage {
  routine: Size,
  first_line: Int,
  last_line: Int,
  calls: List<Size>,     // its uses that call or import
  next: List<Size?>,     // the passages that may follow it, short of going round a loop again
  rescues: List<Size?>,  // those that may follow if it raises an exception
  is_main_loop: Bool,    // It looks like one, or is a call such as `serve_forever`.
}

// A loop that may last for days, with the uses that each of its rounds makes afresh.
pub data LongLoop { routine: Size, line: Int, reads_requests: Bool, fresh: List<Size> }

// The body of a function or of an endless loop, if it may make a library's object. Each test is the
// uses that decide one of its branches.
pub data Stretch {
  routine: Size,
  makings: List<Making>,
  deeds: List<Deed>,
  tests: List<List<Size>>,
}

// A call that may make such an object, or several whose results go to one place.
pub data Making {
  calls: List<Size>,
  objects: List<Size>,  // the uses that have what they return, or its pieces
  parts: List<Size>,    // those whose values they're given, or are called on
  deeds: List<Size>,    // those of its stretch that follow, and only run if the object is made
  tests: List<Size>,    // those that decide whether it's made
  is_sure: Bool,        // Its function makes the object on every call that gives anything back.
  is_returned: Bool,
  is_lazy: Bool,    // It's only made where something was found to be missing.
  fills_gap: Bool,  // What's missing is the very place that it's then put in.
}

// A call, or an assignment to a field or an entry. The digest is its statement's, and the inputs go
// into its arguments or its value.
pub data Deed {
  uses: List<Size>,
  digest: Text,
  inputs: List<Size>,
  guards: List<Guard>,
  first: List<Size>,  // the uses whose value is its first argument, which may be a function to run
}

// The arm of a branch that a deed is in, or that has a way out which skips the deed.
pub data Guard { test: Size, arm: Int, is_way_out: Bool }

// One argument of a call that may be of the service's own code, with the uses that go into it.
pub data Argument { call: Size, label: Label, digest: Text, inputs: List<Size> }

// Code whose references can't be followed, such as a call of `exec`.
pub data Doubt { module: Text, line: Int, what: Text }

// Says that a use's value, or something that came from it, goes to a sink.
pub data Flow { use: Size, sink: Sink, closeness: Closeness }

pub type Sink =
  | stored  // in something that outlasts the call, such as a global
  | mutated
  | raised
  | tried(caught: Size)  // It's used in the `try` that this exception is caught from.
  | called(use: Size)    // It's what this use calls, or is the object of the method that it takes.
  | returned(routine: Size)
  | suspended(routine: Size)  // It's in a generator's variable while that waits at a `yield`.
  | bound(global: Text)       // as its module loads
  | argument(call: Size)
  | receiver(call: Size)
  | into(holder: Size)      // It's put in the value of another use.
  | into_field(name: Text)  // It's put in the container or the object that such a field has.

// These go from near to far. A container that has the value in it counts as the whole.
pub type Closeness = whole | item | attribute | computed

// Says that the very object at one spot, or a part of it, may get to another. If it's wrapped, it's
// then in a container there.
pub data Step { start: Spot, end: Spot, closeness: Closeness, is_wrapped: Bool }

pub type Spot =
  | use(Size)           // its value, or what it assigns
  | operand(use: Size)  // what it changes or calls, or the object whose method it calls
  | made(use: Size)     // a new instance of its class, before the constructor has run
  | argument(use: Size, label: Label)
  | captured(use: Size)  // the variables that this closure shares with the code around it
  | parameter(routine: Size, label: Label)
  | receiver(routine: Size)
  | returned(routine: Size)
  | field(name: Text)  // of any object
  | global(module: Text, name: Text)
  | subclass(module: Text, name: Text)  // this class, or any that's below it
  | part_of(module: Text, name: Text)   // a function's defaults, or a class's attributes
  | stored
  | raised
  | compared             // as by `in`, as a key, or by a call such as `unsubscribe`
  | any_argument(Label)  // of a function that's been taken as a value
  | every_argument       // those, under any label
  | any_result

// How an argument is passed. `rest` is for those that go to `*args` or `**kwargs`.
pub type Label = position(Int) | keyword(Text) | rest | any
