// A directed graph, for following a fact from the places where it starts.

pub type Links<N: Key + Copy + Owned> { targets: Map<N, List<N>> }

pub fn Links.new<N: Key + Copy + Owned>() -> Links<N> { Links { targets: Map() } }

pub spec fn Links.has(self, from: N, to: N) -> Bool {
  @targets.get(from) is some(targets) and targets.has(to)
}

pub spec fn Links.includes(self, other: Links<N>) -> Bool {
  every from: N {
    every to: N {
      if other.has(from, to) { @has(from, to) }
    }
  }
}

pub fn Links.add(edit self, from: N, take to: N) {
  claim @has(from, to) and @includes(old self)

  @targets.get_or_insert(from, []).push(to)
}

// Returns `starts` and all that they lead to. Each node has the one that it was first reached from,
// and a start has itself.
pub fn Links.spread(self, starts: [N]) -> Map<N, N> {
  // Nothing is missed.
  claim every start in starts { result.has(start) }
  claim every from: N {
    every to: N {
      if result.has(from) and @has(from, to) { result.has(to) }
    }
  }

  var reached = Map<N, N>(), queue = List<N>()
  for at, start in starts {
    invariant every earlier in starts[..at] { reached.has(earlier) }

    reached[start] = start
    queue.push(start)
  }

  var next = 0
  while next < queue.size {
    invariant every node, _ in reached { queue.has(node) }
    invariant every at in 0..next { @is_followed(queue[at], reached) }

    node = queue[next]
    if @targets.get(node) is some(targets) { reach_all(targets, node, edit reached, edit queue) }
    next += 1
  }

  reached
}

// The way that a spread got to a node, from there back to its start. It's empty if it didn't.
pub fn path_to<N: Key + Copy + Owned>(reached: Map<N, N>, end: N) -> List<N> {
  var path = List<N>(), node = end
  while reached.get(node) is some(previous) {
    path.push(node)
    if previous == node { break }
    node = previous
  }

  path
}

spec fn Links.is_followed(self, node: N, reached: Map<N, N>) -> Bool {
  if @targets.get(node) is some(targets) {
    every target in targets { reached.has(target) }
  }
}

fn reach_all<N: Key + Copy + Owned>(
  targets: [N],
  from: N,
  edit reached: Map<N, N>,
  edit queue: List<N>,
) {
  claim every target in targets { reached.has(target) }
  claim every node, _ in old reached { reached.has(node) }
  claim every node, _ in reached { (old reached).has(node) or queue.has(node) }
  claim queue.size >= (old queue).size and every at, node in old queue { queue[at] == node }

  for target in targets {
    if not reached.has(target) {
      reached[target] = from
      queue.push(target)
    }
  }
}

test "it reaches what's linked, by the shortest way" {
  var links = Links<Int>()
  for (from, to) in [(1, 2), (2, 3), (3, 1), (1, 3), (4, 1)] { links.add(from, to) }
  expect links.spread([1]) == Map.of_pairs([(1, 1), (2, 1), (3, 1)])
}
