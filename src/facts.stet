// What Python's ast and symtable modules say about one version of a service. The lists cover all of
// its modules, and their records refer to each other by position.

pub data Facts { modules: List<Module>, routines: List<Routine> }

pub data Module { name: Text, path: Text }

// A piece of code that runs as a whole. Each statement at the top of a module is one, and so is
// the body of each function, apart from the functions that are nested in it.
pub data Routine {
  module: Text,
  line: Int,
  kind: RoutineKind,
  name: Text,
  class_name: Text?,  // the top-level class that it's written in
  parent: Size?,      // the routine that defines it
  never_returns: Bool,
}

pub type RoutineKind =
  | statement
  | function
  | constructor
  | implicit  // a property or a special method, which runs with no call in the source
  | method
  | closure
