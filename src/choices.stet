// All the ways that one deal could take units from a basket, as a graph.
//
// The deal goes down the basket from its dearest line, and decides how many units of each line to
// put in each part. All that it has to remember is how full its unfinished sets are, so ways that
// agree on that share a node. That's why 100 different shirts make 300 nodes, and not 2^100.
import ./deals { Deal, free_units }
import ./money { Amount }
import ./order { Count, Line }

// Each path from the first node to the last is one way to form whole sets. Choices only lead to
// later nodes. The last node has none, and its line is the one after the basket's end.
pub data ChoiceGraph { nodes: List<Node> }

// A decision: how many units of this line go in this part.
pub data Node { line: Size, part: Size, choices: List<Choice> }

// Savings are in cents. One may be negative, as a bundle's price is charged when a set is finished.
pub data Choice { count: Count, saving: i128, next: Size }

// A deal that the basket could earn.
pub data Contender { deal: Size, graph: ChoiceGraph }

// A line that a part can take units from.
data Slot { line: Size, part: Size }

// The graph, or none if the basket is too small for even one set.
pub fn choice_graph(deal: Deal, basket: [Line]) -> ChoiceGraph? {
  require is_dearest_first(basket)

  slots = slots_of(deal, basket)
  var to_come = List.filled(deal.parts.size, 0)  // the units that later slots offer each part
  for slot in slots { to_come[slot.part] += basket[slot.line].quantity }
  for at, part in deal.parts {
    if to_come[at] < part.quantity { return none }
  }

  // A layer has a slot's nodes. Each is named by the units that each part holds in unfinished sets.
  var nodes = List<Node>(), layer: List<List<Int>> = [List.filled(deal.parts.size, 0)]
  for slot in slots {
    line = basket[slot.line]
    to_come[slot.part] -= line.quantity
    next_start = nodes.size + layer.size
    var next_layer = Map<List<Int>, Bool>()
    for held in layer {
      var choices = List<Choice>()
      for count in possible_counts(deal, slot.part, line.quantity, held, to_come) {
        var after = copy held
        after[slot.part] += count
        finished = remove_whole_sets(deal, edit after)
        choices.push(Choice {
          count,
          saving: saving(deal, line.price, held[slot.part], count, finished),
          next: next_start + next_layer.position_or_insert(after, true),
        })
      }

      nodes.push(Node { line: slot.line, part: slot.part, choices })
    }

    layer = next_layer.keys()
  }

  nodes.push(Node { line: basket.size, part: 0, choices: [] })
  ChoiceGraph { nodes }
}

// For each node, the most that can be saved on the way from it to the end, less a toll on each
// unit that's taken. `tolls` has one for each line.
pub fn ChoiceGraph.best_ahead(self, tolls: [Size]) -> List<i128> {
  var best = List.filled(@nodes.size, i128(0))
  for at, node in reverse @nodes {
    for position, choice in node.choices {
      saved = choice.worth(tolls[node.line], best)
      if position == 0 or saved > best[at] { best[at] = saved }
    }
  }

  best
}

// The most that can be saved by making this choice and the best ones after it, less tolls.
pub fn Choice.worth(self, toll: Size, best_ahead: [i128]) -> i128 {
  @saving - i128(toll) * @count + best_ahead[@next]
}

pub fn is_dearest_first(basket: [Line]) -> Bool { basket.map(line => -line.price).is_sorted() }

fn slots_of(deal: Deal, basket: [Line]) -> List<Slot> {
  var slots = List<Slot>()
  for at, line in basket {
    for position, part in deal.parts {
      if line.quantity > 0 and part.skus.has(line.sku) {
        slots.push(Slot { line: at, part: position })
      }
    }
  }

  slots
}

// The numbers of units, up to `offered`, that a part can take so that every set that's begun can
// still be finished. Leaving out the others keeps the graph small, and free of dead ends.
fn possible_counts(
  deal: Deal,
  part: Size,
  offered: Count,
  held: [Int],
  to_come: [Int],
) -> List<Count> {
  per_set = deal.parts[part].quantity
  var fewest_sets = 0, most_sets = (held[part] + offered + to_come[part]) / per_set
  for at, each in deal.parts {
    fewest_sets = max(fewest_sets, held[at].ceil_div(each.quantity))
    if at != part {
      most_sets = min(most_sets, (held[at] + to_come[at]) / each.quantity)
    }
  }

  // The part has to end with the units for some number of sets, and what's to come can make up
  // any shortfall.
  var counts = List<Count>(), untried = 0
  for sets in fewest_sets..=most_sets {
    needed = sets * per_set - held[part]
    for count in max(needed - to_come[part], untried)..=min(needed, offered) { counts.push(count) }
    if needed >= offered { break }
    untried = needed + 1
  }

  counts
}

// Returns how many it removed.
fn remove_whole_sets(deal: Deal, edit held: [Int]) -> Int {
  var sets = Int.max_value()
  for at, part in deal.parts { sets = min(sets, held[at] / part.quantity) }
  for at, part in deal.parts { held[at] -= sets * part.quantity }
  sets
}

// What's saved by adding `count` units to a part that holds `held`, which finishes some sets.
fn saving(deal: Deal, price: Amount, held: Int, count: Count, finished_sets: Int) -> i128 {
  match deal.charge {
    :fixed(set_price) => i128(price.units) * count - i128(set_price.units) * finished_sets
    :dearest(pay_for) => price.units * free_units(held, count, deal.parts[0].quantity, pay_for)
  }
}
