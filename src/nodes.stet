// The places where an object may be. A service has very many, so graphs refer to them by number.
import ./facts { Spot }
import ./links { Links }

// An object is a spot's value, or is in a container there. One that's just been added to a
// container is traced back to where that came from, since it's then inside that too.
pub type Depth = itself | inside | added

pub data Node { spot: Spot, depth: Depth = :itself }

pub type Edge = (Int, Int)

pub fn at_any_depth(spot: Spot) -> List<Node> { [Node { spot }, Node { spot, depth: :inside }] }

pub fn forward(edges: [Edge]) -> Links<Int> {
  var links = Links<Int>()
  for (from, to) in edges { links.add(from, to) }
  links
}

pub fn backward(edges: [Edge]) -> Links<Int> {
  var links = Links<Int>()
  for (from, to) in edges { links.add(to, from) }
  links
}

pub type Nodes { spots: List<Spot>, positions: Map<Spot, Int> }

pub fn Nodes.new() -> Nodes { Nodes { spots: [], positions: Map() } }

// Returns the node's number, and gives it one if it's new.
pub fn Nodes.add(edit self, node: Node) -> Int {
  if not @positions.has(node.spot) {
    @positions[node.spot] = @spots.size
    @spots.push(node.spot)
  }

  @number(node)
}

fn Nodes.number(self, node: Node) -> Int {
  @positions[node.spot] * Depth.all.size + Int(node.depth)
}

// This leaves out a node that has no number, since no edge leads to it or from it.
pub fn Nodes.numbers(self, nodes: [Node]) -> List<Int> {
  nodes.filter(node => @positions.has(node.spot)).map(node => @number(node))
}

pub fn Nodes.at(self, number: Int) -> Node {
  Node { spot: @spots[number / Depth.all.size], depth: Depth.all[number % Depth.all.size] }
}

// Returns the nodes that `starts` lead to, each with the one that it was first reached from.
pub fn Nodes.spread(self, links: Links<Int>, starts: [Node]) -> Map<Node, Node> {
  var reached = Map<Node, Node>()
  for number, previous in links.spread(@numbers(starts)) { reached[@at(number)] = @at(previous) }

  reached
}
