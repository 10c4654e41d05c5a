import ./samples { main_program, patched, patching_verdict_for, served, sources_in, snapshot_of }
import ./advice { advise }

fn shipped() -> Text { source.utf8_lossy() }

fn first() -> Text { first_source.utf8_lossy() }

// The outcome of editing billing.fee, in a service that has this file and patches by this code.
fn beside(path: Str, text: Str, call: Str = "import patcher; patcher.patch(*x)") -> Text {
  served("""
    # api.py
    import billing
    def handle(x):
      {call}
      return billing.fee()
    # billing.py
    def fee(): return «1|2»
    # {path}
    {text}
    """)
}

test "having and calling the patcher causes no restart" {
  expect beside("patcher.py", shipped()) == "reload billing"
  expect beside("patcher.py", shipped(), "import patcher; patcher.patch('billing:fee')")
    == "reload billing"
  expect beside("tools/fix.py", "# Ours.\n{shipped()}", "from tools import fix; fix.patch(*x)")
    == "reload billing"
}

test "the same tricks count in a changed copy, and beside a true one" {
  expect beside("patcher.py", "{shipped()}\nEXTRA = 1").starts_with("restart: patcher.py")
  expect beside("patcher.py", shipped(), "import gc, patcher; gc.get_objects()")
    == "restart: api.py:3 uncertain"
}

test "copying it in needs nothing, even before it's imported" {
  service = "# app.py\nwhile True: input()\n"
  expect advise(snapshot_of(service), snapshot_of("{service}# patcher.py\n{shipped()}"), "app.py")
    is :nothing
}

test "the first patcher is still known" {
  expect beside("patcher.py", "# Ours.\n{first()}") == "reload billing"
}

test "replacing one patcher with the other needs a restart" {
  (before, after) = each((first(), shipped()), (shipped(), first()))
  service = "# app.py\nimport patcher\nwhile True: input()\n# patcher.py\n"
  expect advise(snapshot_of("{service}{before}"), snapshot_of("{service}{after}"), "app.py")
    is :restart(_)
}

test "constants aren't patched in a service that has the first patcher, but functions are" {
  api = "# api.py\nimport patcher\nSEEN = []\ndef handle(x): SEEN.append(x); return «1|2»\n"
  expect patched("{api}N = «1|2»\n# patcher.py\n{shipped()}") == "patch api:handle api:N"
  expect patched("{api}# patcher.py\n{first()}") == "patch api:handle"
  expect patched("{api}N = «1|2»\n# patcher.py\n{first()}")
    == "restart: api.py:2 lost state, api.py:4 not patchable"
}

test "a timeout beside the sessions is patched, unless the patcher is the first" {
  sample = main_program + """
    # api.py
    import patcher, sessions
    def handle(x):
      sessions.log_in(x)
      return sessions.is_live(x, 5000)
    def fix(names): patcher.patch(*names)
    # sessions.py
    TIMEOUT = «3600|7200»
    ACTIVE = \{}
    def log_in(member):
      ACTIVE[member] = True
    def is_live(member, idle): return member in ACTIVE and idle < TIMEOUT
    # patcher.py

    """
  expect patching_verdict_for(sample + shipped()).text()
    == "Patch:\n  sessions:TIMEOUT  (sessions.py:1)\n"
  expect patching_verdict_for(sample + first()).text() == """
    Restart, because:
      sessions.py:1: not patchable: the edit changes the assignment to TIMEOUT
      sessions.py:2: lost state: reloading sessions would reset ACTIVE, which sessions.py:4 changes or shares

    """
}
