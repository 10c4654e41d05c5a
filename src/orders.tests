import ./samples { patched, served }

// A service whose `handle` has this body, in which `rank` is edited.
fn with_ranking(body: Str) -> Text {
  """
    # api.py
    import bisect, state
    def rank(job): return «job|-job»
    def handle(x):
      {body}
    # state.py
    QUEUE = []
    """
}

test "a kept list's order is a stored value" {
  body = each("bisect.insort(state.QUEUE, x, key=rank)", "state.QUEUE.sort(key=rank)")
  expect patched(with_ranking(body)) == "restart: api.py:4 stored value"
}

test "a copy's isn't" {
  expect served(with_ranking("jobs = list(state.QUEUE); jobs.sort(key=rank); return jobs"))
    == "reload api"
}
