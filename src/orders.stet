// Finds the uses that stand for a long-lived list's order. Unlike an `append`, a `sort` is
// often of a copy, so this follows the list itself back to where it's kept.
import ./aliases { Aliases }
import ./facts { Spot }
import ./nodes { Node, at_any_depth, forward }
import ./objects { Objects }
import ./service { Service }

pub fn of_kept_lists(service: Service, aliases: Aliases) -> Set<Size> {
  var orders = Set<Size>()
  for id, reference in service.references {
    if reference.use.target is :order { orders.add(id) }
  }

  if orders.is_empty() { return orders }

  // What a library returns, such as a query's rows, is taken to be new. So is a table that a value
  // is only added to, whose lists aren't told from their items.
  edges = aliases.edges_where((from, to) => {
    to.depth is not :added
      and not (from.spot is :operand(call) | :argument(call, _) and to.spot == :use(call))
  })

  parts = aliases.parts.filter(edge => aliases.nodes.at(edge.0).depth is :itself)
  kept = forward(edges + parts).spread(aliases.nodes.numbers(homes(service, aliases)))
  orders.filter(id => aliases.nodes.numbers([Node { spot: :operand(id) }]).any(at => kept.has(at)))
}

// Where long-lived values come from. One that's only bound to a global is long-lived from there on,
// since a reload does again whatever was done to build it.
fn homes(service: Service, aliases: Aliases) -> List<Node> {
  objects = Objects(service, aliases)
  var spots = service.names.definitions.keys().map(name => Spot.global(name.module, name.name))
  for step in service.steps {
    if step.end is :part_of(_, _) and step.closeness is :whole { spots.push(step.start) }
  }

  for id, reference in service.references {
    if reference.use.target is :closure(_) and objects.outlasts(:use(id)) {
      spots.push(:captured(id))
    }

    if reference.use.action is :plain_method and objects.is_stored(Node { spot: :use(id) }) {
      spots.push(:use(id))
    }
  }

  sites = objects.long_lived.filter(site => site.class is not none or objects.is_stored(site.start))
  spots.flat_map(spot => at_any_depth(spot)) + sites.map(site => site.start)
}
