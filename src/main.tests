// These tests run the real main on a simulated machine, with the real Python.
import server/scenarios { CommandResult, run_command, write_file }

const usual = "old new --main app.py"

fn with_service(scene: fn()) {
  app = "import billing\nwhile True:\n  print(billing.fee())\n"
  billing = "def fee():\n  return 500\n"
  scenarios.run(
    main,
    autostart: false,
    files: [
      ("old/app.py", app),
      ("old/billing.py", billing),
      ("new/app.py", app),
      ("new/billing.py", billing),
    ],
    scene,
  )
}

fn restart(reason: Str) -> CommandResult {
  CommandResult { exit_code: 1, stdout: "Restart, because:\n  {reason}\n" }
}

fn refusal(message: Str) -> CommandResult {
  CommandResult { exit_code: 2, stderr: "reload-or-restart: {message}\n" }
}

test "comments and layout require nothing" with scenarios {
  with_service(() => {
    write_file("new/billing.py", "# शुल्क\r\n\r\ndef fee( ):  # in rupees\r\n\treturn (500)\r\n")
    expect run_command(usual) == CommandResult { stdout: "Nothing to do.\n" }
  })
}

test "a file that isn't Python requires a restart, unless it's ignored" with scenarios {
  with_service(() => {
    write_file("old/rates.ini", "1")
    write_file("new/rates.ini", "2")
    write_file("new/__pycache__/billing.pyc", "")
    write_file("new/.git/HEAD", "")
    expect run_command(usual) == restart(
      "rates.ini: uncertain: it differs and isn't Python, so the service may hold its old contents"
    )
    expect run_command("{usual} --ignore '*.ini'") == CommandResult { stdout: "Nothing to do.\n" }
  })
}

test "so does one that's only in one version" with scenarios {
  path = each("old/rates.ini", "new/rates.ini")
  with_service(() => {
    write_file(path, "1")
    expect run_command(usual) == restart(
      "rates.ini: uncertain: it differs and isn't Python, so the service may hold its old contents"
    )
  })
}

test "an edit is reloaded beside one that's unchanged" with scenarios {
  with_service(() => {
    write_file("old/rates.ini", "1")
    write_file("new/rates.ini", "1")
    write_file("new/billing.py", "def fee():\n  return 600\n")
    expect run_command("old new --main ./app.py")
      == CommandResult { stdout: "Reload, in this order:\n  billing  (edited)\n" }
  })
}

test "a subclass and a default argument are reloaded beside an ignored log" with scenarios {
  with_service(() => {
    for (folder, vat) in [("old", 13), ("new", 15)] {
      write_file(
        "{folder}/billing.py",
        """
          import gold, notices
          def fee(): return gold.Gold().price(), notices.footer()
          """,
      )
      write_file("{folder}/gold.py", "import plans\nclass Gold(plans.Plan): pass")
      write_file("{folder}/notices.py", "import plans\ndef footer(vat=plans.VAT): return vat")
      write_file("{folder}/plans.py", "VAT = {vat}\nclass Plan:\n  def price(self): return VAT")
      write_file("{folder}/service.log", "started in {folder}")
    }

    expect run_command("{usual} --ignore '*.log'") == CommandResult {
      stdout: """
        Reload, in this order:
          plans  (edited)
          gold  (gold.py:2: subclass: it keeps plans.Plan, which reloading plans replaces)
          notices  (notices.py:2: default argument: it keeps plans.VAT, which has changed)

        """,
    }
  })
}

test "an ignored name is hidden at any depth, unless it begins with a slash" with scenarios {
  with_service(() => {
    write_file("old/net/logs/__init__.py", "LEVEL = 1")
    write_file("new/net/logs/__init__.py", "LEVEL = 2")
    expect run_command("{usual} --ignore logs") == CommandResult { stdout: "Nothing to do.\n" }
    expect run_command("{usual} --ignore /logs").exit_code == 1
  })
}

test "a file's name can't add a line to the advice" with scenarios {
  with_service(() => {
    write_file("old/a\nb.py", "")
    expect run_command(usual) == restart("a�b.py: uncertain: it's removed, but would stay loaded")
  })
}

test "a removed module requires a restart" with scenarios {
  with_service(() => {
    write_file("old/sms.py", "")
    expect run_command(usual) == restart("sms.py: uncertain: it's removed, but would stay loaded")
  })
}

test "running source that doesn't compile requires a restart" with scenarios {
  with_service(() => {
    write_file("old/billing.py", "\nreturn 1\n")
    expect run_command(usual)
      == restart("billing.py: uncertain: it doesn't compile (line 2: 'return' outside function)")
    expect run_command("{usual} --patch").stdout
      .ends_with("  billing.py:2: not patchable: its running source doesn't compile\n")
  })
}

test "proposed source that doesn't compile is refused" with scenarios {
  with_service(() => {
    write_file("new/billing.py", "def fee()\n")
    expect run_command(usual + each("", " --patch"))
      == refusal("the proposed billing.py doesn't compile (line 1: expected ':')")
  })
}

test "a wrong command line is refused" with scenarios {
  with_service(() => {
    expect run_command("old new --main x.py") == refusal("--main: old has no Python file x.py")
    expect run_command("old x --main app.py") == refusal("\"x\": no such file or folder")
    expect run_command("old new").exit_code == 2
  })
}

test "a patch is only advised if it's asked for" with scenarios {
  with_service(() => {
    write_file("old/billing.py", "import lib\nlib.connect()\ndef fee():\n  return 500\n")
    write_file("new/billing.py", "import lib\nlib.connect()\ndef fee():\n  return 600\n")
    expect run_command(usual).exit_code == 1
    expect run_command("{usual} --patch")
      == CommandResult { stdout: "Patch:\n  billing:fee  (billing.py:3)\n" }

    write_file("old/sms.py", "")
    expect run_command("{usual} --patch")
      == restart("sms.py: uncertain: it's removed, but would stay loaded")
  })
}
