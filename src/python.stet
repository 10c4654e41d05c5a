// Asks Python's own parser about source files. python.py answers the port, and never runs them.
import ./facts { Facts }

pub data Invalid { line: Int, message: Text }
pub data Source { path: Text, text: List<u8> }

// Python couldn't analyze a file that compiles.
pub data TooComplex { path: Text }

// A function's body or a constant's value that's edited. A method's name has its class in front, as
// in "Session.is_live". The line is that of the `def` or the assignment.
pub data Edit { name: Text, line: Int, is_constant: Bool = false }

pub type Difference =
  | patchable(List<Edit>)
  | other(line: Int, what: Text)  // the first difference that no patch can make

pub port Python {
  // Returns a digest of the file's syntax tree, which leaves out comments and layout.
  digest(source: [u8]) readonly -> Text fails Invalid

  // Both versions of the module have to compile. Without `with_constants`, only functions can be
  // patched.
  compare(running: [u8], proposed: [u8], with_constants: Bool) readonly -> Difference

  // Every source has to compile. `main` is the path of the one that runs as the program.
  describe(sources: [Source], main: Str) readonly -> Facts fails TooComplex

  // Likewise, with the further uses that only matter to a patch.
  describe_for_patching(sources: [Source], main: Str) readonly -> Facts fails TooComplex
}
