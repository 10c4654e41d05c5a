// Each test has an answer that would change if its question followed other calls.
import ./samples { patched, patching_outcome, served }

// The outcome when `handle` has this body, and the limit that `watch` may be given is edited.
fn with_watcher(body: Str) -> Text {
  served("""
    # api.py
    import lib, rates, threading
    def watch(limit):
      while lib.usage() < limit: pass
    def serve():
      while True: lib.wait()
    JOBS = \{'watch': watch}
    def by_name(): watch(rates.LIMIT)
    def by_table(): JOBS['watch'](rates.LIMIT)
    def handle(x): {body}
    # rates.py
    LIMIT = «1|2»
    """)
}

test "a stale frame is found by a call's name, and not through a table" {
  expect with_watcher("threading.Thread(target=by_name).start()")
    == "restart: api.py:7 running code"
  expect with_watcher("threading.Thread(target=by_table).start()") == "reload rates"
}

test "a function that starts an endless task counts as a stale frame" {
  expect with_watcher("print(rates.LIMIT); threading.Thread(target=serve).start()")
    == "restart: api.py:9 running code, app.py:3 running code"
}

// The outcome when `work` has this body, is started by this call, and the constant N is edited.
fn with_started_work(body: Str, start: Str) -> Text {
  patched("""
    # api.py
    import lib, threading
    SAVED = lib.connect()
    N = «1|2»
    def drain():
      while lib.more(): pass
    JOBS = \{'drain': drain}
    def work():
      {body}
    def handle(x): {start}
    """)
}

test "a loop that a library started is followed through a table and into a task" {
  call = each("JOBS['drain']()", "lib.executor.submit(drain)")
  expect with_started_work("print(N); {call}", "lib.spawn(work)").contains("api.py:7 running code")
}

// The outcome when each round of a thread's loop uses the edited `fee`, and runs this code.
fn after_round(code: Str) -> Text {
  patching_outcome("""
    # app.py
    import lib, threading
    def fee(): return «1|2»
    def drain():
      while lib.more(): pass
    JOBS = \{'drain': drain}
    def step(): {code}
    def work():
      while lib.wait(): print(fee()); step()
    threading.Thread(target=work).start()
    while True: input()
    """)
}

test "a round is held up by a loop from a table, but not by a task's" {
  expect after_round("JOBS['drain']()").contains("app.py:7 running code")
  expect after_round("threading.Thread(target=drain).start()") == "patch __main__:fee"
}

// The outcome when the constant N is edited, below this line of the main program.
fn below(line: Str) -> Text {
  patching_outcome("""
    # app.py
    import lib, threading
    def serve():
      while True: lib.wait()
    class Feed:
      def get(self): serve()
    JOBS = \{'serve': serve}
    {line}
    N = «1|2»
    while True: print(input(), N)
    """)
}

test "start-up waits for a loop from a table, but not for a task or a harmless call" {
  expect below(each("serve()", "JOBS['serve']()")).contains("app.py:8 not patchable")
  expect below(each("threading.Thread(target=serve).start()", "lib.plans().get()"))
    == "patch __main__:N"
}
