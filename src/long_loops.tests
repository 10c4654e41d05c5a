import ./samples { patching_outcome, patching_verdict_for }

// The outcome when `fee` is edited, and start-up runs a function with this body.
fn working(body: Str, start: Str = "threading.Thread(target=work).start()") -> Text {
  patching_outcome("""
    # app.py
    import lib, threading; from boxes import Box
    def fee(): return «1|2»
    def serve(n):
      while lib.wait(): print(n)
    def start(): {start}
    def work():
      {body.replace("\n", "\n  ")}
    start()
    while True: input()
    # boxes.py
    class Box:
      def hold(self, n): self.n += n
    """)
}

test "a task's loop gets a patch, if it only calls the function afresh" {
  expect working(
    each(
      "while lib.wait(): print(fee())",
      "for job in iter(lib.get, None): n = fee(); print(job, n)",
      "while True:\n  if not lib.get(): return\n  print(fee())",
    )
  ) == "patch __main__:fee"
}

test "it doesn't if it may go on with an old result" {
  expect working(
    each(
      "n = fee()\nwhile lib.wait(): print(n)",
      "for job in iter(lib.get, fee()): print(job)",
      "while lib.wait():\n  if lib.is_first(): n = fee()\n  print(n)",
      "ns = []\nwhile lib.wait(): ns.append(fee()); print(ns)",
      "while lib.wait():\n  n = fee()\n  while lib.more(): print(n)",
      "while lib.wait(): serve(fee())",
      "box = Box()\nwhile lib.wait(): box.hold(fee()); print(box.n)",
    )
  ).starts_with("restart: app.py:6 running code")
}

test "a loop that start-up waits for has already done its work" {
  expect working("while lib.wait(): lib.add_plan(fee())", start: "work()")
    == "restart: app.py:8 start-up"
}

// The outcomes when `fee` is edited, with this code at the top of the main program and in its
// `main`.
fn serving(code: Str) -> List<Text> {
  ["{code}", "def main():\n  {code.replace("\n", "\n  ")}\nmain()"].map(program => {
    patching_outcome(
      "# store.py\nROWS = []\n# app.py\nimport lib, store, sys\ndef fee(): return «1|2»\n{program}"
    )
  })
}

test "the program's last loop gets a patch too, if it reads requests" {
  code = each(
    "for line in sys.stdin:\n  if line == 'quit': break\n  print(fee())",
    "while line := input(): print(fee())",
  )
  expect serving(code).all(outcome => outcome == "patch __main__:fee")
}

test "it doesn't if more work follows it, or if it keeps a result" {
  code = each(
    "while input(): lib.add_plan(fee())\nlib.run()",
    "while input(): store.ROWS.append(fee())",
    "while input(): n = fee(); store.ROWS.append(n)",
    "while input():\n  if lib.is_first(): n = fee()\n  print(n)",
    "while input():\n  m = fee()\n  if lib.is_first(): n = m\n  print(n)",
    "while input():\n  if lib.is_first(): n = lib.double(fee())\n  print(n)",
    "ns = []\nwhile input(): ns.append(fee()); print(ns)",
  )
  expect serving(code).all(outcome => outcome.starts_with("restart"))
}

const monitored = """
  # app.py
  import sys, threading
  import monitor
  threading.Thread(target=monitor.watch, daemon=True).start()
  for line in sys.stdin: print(len(monitor.SEEN))
  # monitor.py
  import time
  SEEN = []
  STOP = []
  def warning():
    return "Link down"
  def watch():
    while not STOP:
      time.sleep(60)
      SEEN.append(0)
      print(warning())
  """

test "what a thread's loop calls can be patched, but the loop itself can't" {
  expect patching_verdict_for(monitored.replace("down", "«down|is down»")).text()
    == "Patch:\n  monitor:warning  (monitor.py:4)\n"
  expect patching_verdict_for(monitored.replace("60", "«60|30»")).text() == """
    Restart, because:
      app.py:3: start-up: it has already run monitor.watch, which has changed, and the main program can't be reloaded
      monitor.py:6: running code: the service may never return from monitor.watch, which has changed

    """
}
