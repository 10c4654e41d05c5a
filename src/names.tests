import ./samples { facts_in }

const sample = """
  # app.py
  import os, net.radio
  from net import link, radio as r
  from loop import again
  # net/__init__.py
  from . import radio
  from .link import link
  # net/link.py
  def link(): pass
  # net/radio.py
  class Base: pass
  class Left(Base): pass
  class Right(Base): pass
  Same = Left
  # loop.py
  from app import again
  """

fn ends_of(path: Str) -> List<End> {
  Names(facts_in(sample))
    .resolve(Dotted { module: "app", attributes: path.split('.').map(part => copy part) }).ends
}

fn radio(name: Str) -> Name { Name { module: "net.radio", name } }

expect ends_of("os.path") == [:library]
expect ends_of("r") == [:module("net.radio")]
expect ends_of("net.radio.Same.x") == [:global(radio("Left"), ["x"])]
expect ends_of("link") == [:global(Name { module: "net.link", name: "link" }, [])]
expect ends_of("again") == [:global(Name { module: "app", name: "again" }, [])]

test "a class's family leaves out its siblings" {
  names = Names(facts_in(sample))
  expect names.family(radio("Left")) == [radio("Left"), radio("Base")]
  expect names.family(radio("Base")).size == 3
}

test "a name that comes by very many chains of imports is followed once" {
  var source = "# m0.py\nRATE = 1\n"
  for n in 1..40 {
    source.add("# m{n}.py\n")
    for earlier in 0..n { source.add("from m{earlier} import *\n") }
  }

  found = Names(facts_in(source)).resolve(Dotted { module: "m39", attributes: ["RATE"] })
  expect found.ends == [End.global(Name { module: "m0", name: "RATE" }, [])]
  expect found.passed.size == 40
}
