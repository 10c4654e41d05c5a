// A directed graph, for following a fact from the places where it starts.

pub type Links<N: Key + Copy + Owned> { targets: Map<N, List<N>> }

pub fn Links.new<N: Key + Copy + Owned>() -> Links<N> { Links { targets: Map() } }

pub fn Links.add(edit self, from: N, take to: N) { @targets.get_or_insert(from, []).push(to) }

// Returns `starts` and all that they lead to. Each node has the one that it was first reached from,
// and a start has itself.
pub fn Links.spread(self, starts: [N]) -> Map<N, N> {
  // Nothing is missed.
  claim every start in starts { result.has(start) }
  claim every node, targets in @targets {
    if result.has(node) {
      every target in targets { result.has(target) }
    }
  }

  var reached = Map<N, N>(), pending = Deque<N>()
  for start in starts {
    reached[start] = start
    pending.push_back(start)
  }

  while pending.pop_front() is some(node) {
    targets = @targets.get(node) else continue
    for target in targets {
      if not reached.has(target) {
        reached[target] = node
        pending.push_back(target)
      }
    }
  }

  reached
}

test "it reaches what's linked, by the shortest way" {
  var links = Links<Int>()
  for (from, to) in [(1, 2), (2, 3), (3, 1), (1, 3), (4, 1)] { links.add(from, to) }
  expect links.spread([1]) == Map.of_pairs([(1, 1), (2, 1), (3, 1)])
}
