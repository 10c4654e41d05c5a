import ./samples { facts_in }

const sample = """
  # app.py
  import plans
  def later():
    import reports
  # plans.py
  import requests
  class Plan:
    def __init__(self): self.hook = None
    def price(self): return 1
  class Gold(Plan):
    @property
    def speed(self): return 2
    def price(self): return 3
  def route(path):
    def register(f): return f
    return register
  TABLE = \{}
  # reports.py
  import plans
  # unused.py
  """

// What the last call in this line of app.py may run.
fn runs(line: Str) -> List<Text> {
  service = Service(facts_in(sample.replace("def later():", "{line}\ndef later():")), "app.py")
  call = service.references.last_where(
    each => each.module == "app" and service.is_loading(each) and is_call(each.use.action)
  ) else panic("no call")
  var titles = call.callees.routines.map(id => service.title(id))
  if call.callees.is_indirect { titles.push("anything") }
  if call.callees.is_library { titles.push("library") }
  titles
}

expect runs("plans.Gold()") == ["plans.Gold.speed", "plans.Plan.__init__"]
expect runs("x.price()") == ["plans.Plan.price", "plans.Gold.price", "library"]
expect runs("x.hook()") == ["anything", "library"]
expect runs("found = plans.TABLE.get(1)").is_empty() and runs("len([])").is_empty()
expect runs("plans.TABLE.get(1)") == ["library"]
expect runs("plans.requests.get(1)") == ["library"] and runs("open(1)") == ["library"]
expect runs("plans.TABLE[1]()") == ["anything"]
expect runs("@plans.route(1)\ndef f(): pass") == ["plans.register"]

test "an import in a function may not have run yet" {
  service = Service(facts_in(sample), "app.py")
  expect service.imported().has("reports") and not service.imported().has("unused")
  expect service.imported(at_start: true).has("plans")
    and not service.imported(at_start: true).has("reports")
}
