// Asks Python's own parser about source files. python.py answers the port, and never runs them.
import ./facts { Facts }

pub data Invalid { line: Int, message: Text }
pub data Source { path: Text, text: List<u8> }

// Python couldn't analyze a file that compiles.
pub data TooComplex { path: Text }

pub port Python {
  // Returns a digest of the file's syntax tree, which leaves out comments and layout.
  digest(source: [u8]) readonly -> Text fails Invalid

  // Every source has to compile. `main` is the path of the one that runs as the program.
  describe(sources: [Source], main: Str) readonly -> Facts fails TooComplex
}
