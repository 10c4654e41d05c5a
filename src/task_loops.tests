import ./samples { patching_outcome }

// The outcome when `fee` is edited, and start-up runs a function with this body.
fn working(body: Str, start: Str = "threading.Thread(target=work).start()") -> Text {
  patching_outcome("""
    # app.py
    import lib, threading
    def fee(): return «1|2»
    def serve(n):
      while lib.wait(): print(n)
    def start(): {start}
    def work():
      {body.replace("\n", "\n  ")}
    start()
    while True: input()
    """)
}

test "a task's loop gets a patch, if it only calls the function afresh" {
  expect working(
    each(
      "while lib.wait(): print(fee())",
      "for job in iter(lib.get, None): n = fee(); print(job, n)",
      "while True:\n  if not lib.get(): return\n  print(fee())",
    )
  ) == "patch __main__:fee"
}

test "it doesn't if it may go on with an old result" {
  expect working(
    each(
      "n = fee()\nwhile lib.wait(): print(n)",
      "for job in iter(lib.get, fee()): print(job)",
      "while lib.wait():\n  if lib.is_first(): n = fee()\n  print(n)",
      "ns = []\nwhile lib.wait(): ns.append(fee()); print(ns)",
      "while lib.wait():\n  n = fee()\n  while lib.more(): print(n)",
      "while lib.wait(): serve(fee())",
    )
  ).starts_with("restart: app.py:6 running code")
}

test "a loop that start-up waits for has already done its work" {
  expect working("while lib.wait(): lib.add_plan(fee())", start: "work()")
    == "restart: app.py:8 start-up"
}
