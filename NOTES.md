# Notes

## Open questions about the spec
- **What is a change to an object's fields?** It's read broadly: a field is added or removed, or would start with another value.
- **Is a docstring a comment?** It's taken to be code, since a program can read it.
- **What if the proposed source doesn't compile?** A restart would take the service down, so the command recommends nothing, and fails.

## Rules that must always hold
1. If I'm told to reload, no old function, class, object or value that the edit affects stays in use afterwards.
2. A module that copied a changed name is always reloaded, and after the module that supplies the name.
3. A change to the fields of a long-lived object always requires a restart.
4. If I only edit comments, I'm told that there's nothing to do.
5. When the command isn't sure, it tells me to restart, and every restart comes with a specific reason.
6. Asking never runs or changes my service's code.
