"""Reads Python source with ast and symtable. Nothing here runs the source that it reads."""
