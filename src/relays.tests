import ./samples { served }

// The outcome when `handle` does this with a function, and the rate that it reads is edited.
fn after_rate_edit(body: Str) -> Text {
  served("""
    # api.py
    import lib, rates, threading
    FEES = \{}
    def fee(): return rates.LATE
    def handle(x):
      {body}
    # rates.py
    LATE = «50|60»
    """)
}

test "what a library returns, when it's given a function, may be that function's result" {
  expect after_rate_edit("if 'late' not in FEES: FEES['late'] = lib.retry(fee)")
    == "restart: api.py:5 stored value"
}

test "that's no matter if it isn't stored, or is only a timer" {
  expect after_rate_edit(each("return lib.retry(fee)", "FEES[x] = threading.Timer(5, fee)"))
    == "reload rates"
}
