// Asks Python's own parser about source files. python.py answers the port, and never runs them.

pub data Invalid { line: Int, message: Text }

pub port Python {
  // Returns a digest of the file's syntax tree, which leaves out comments and layout.
  digest(source: [u8]) readonly -> Text fails Invalid
}
