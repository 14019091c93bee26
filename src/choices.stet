// All the ways that one deal could take units from a basket, as a graph.
//
// The deal goes down the basket from its dearest line, and decides how many units of each line to
// put in each part. All that it has to remember is how full its unfinished sets are, so ways that
// agree on that share a node. That's why 100 different shirts make 300 nodes, and not 2^100.
//
// A deal with one part has few nodes, so they're all laid out at the start. With several parts,
// each can be ahead of the others by any amount, and the nodes multiply. So those are only laid out
// as the search reaches them, and supply.stet says what lies ahead of one.
import ./budget { Budget, allocated, halvings }
import ./contenders { Contender }
import ./deals { free_units }
import ./money { Amount }
import ./order { Count, Line }
import ./supply { Offer, Supply }

// Each path from the first node to the one with no slot left is one way to form whole sets.
pub type ChoiceGraph {
  pub readonly deal: Contender,
  line_count: Size,
  slots: List<Slot>,
  pub readonly nodes: List<Node>,
  places: Map<Place, Bool>,  // in the same order as the nodes
}

// A decision: how many units of this line go in this part. Its choices run from the fewest units to
// the most, and it has none until it's opened. The node at the end never has any, and its line is
// the one after the basket's last. Choices of more than `most` units aren't worth trying.
pub data Node { line: Size, part: Size, most: Count, choices: List<Choice> }

// Savings are in cents. One may be negative, as a bundle's price is charged when a set is finished.
pub data Choice { count: Count, saving: i128, next: Size }

// A line that a part can take units from, and the units that later slots offer each part.
data Slot { line: Size, part: Size, price: Amount, units: Count, most: Count, to_come: List<Int> }

// What tells nodes apart: the slot, and the units that each part holds in unfinished sets.
data Place { slot: Size, held: List<Int> }

// The basket has to be large enough for a set.
pub fn choice_graph(deal: Contender, basket: [Line], edit budget: Budget) -> ChoiceGraph {
  budget.hold(deal.lines().size * (100 + allocated(8 * deal.parts.size)))
  slots = slots_of(deal, basket)
  var graph = ChoiceGraph { deal, line_count: basket.size, slots, nodes: [], places: Map() }
  var next = graph.node_at(Place { slot: 0, held: List.filled(deal.parts.size, 0) })
  while graph.lazy_price() is none and next < graph.nodes.size {
    graph.open(next, edit budget)
    next += 1
  }

  graph
}

// The price of a set, if this is a bundle whose nodes are only laid out as they're reached.
fn ChoiceGraph.lazy_price(self) -> Amount? {
  if @deal.parts.size > 1 and @deal.charge is :fixed(price) { price } else { none }
}

// Adds the node if it's new.
fn ChoiceGraph.node_at(edit self, place: Place) -> Size {
  at = @places.position_or_insert(place, true)
  if at == @nodes.size {
    slot = @slots.get(place.slot)
    @nodes.push(Node {
      line: slot?.line else @line_count,
      part: slot?.part else 0,
      most: slot?.most else 0,
      choices: [],
    })
  }

  at
}

// Lays out a node's choices, and the nodes that they lead to, unless that's been done.
pub fn ChoiceGraph.open(edit self, at: Size, edit budget: Budget) {
  if not @nodes[at].choices.is_empty() { return }
  place = copy @places.key_at(at)
  slot = @slots.get(place.slot) else return
  counts = possible_counts(@deal, slot.part, slot.units, place.held, slot.to_come)
  budget.spend((counts.size + 1) * (20 + 6 * halvings(@nodes.size) + 12 * place.held.size))
  budget.hold(allocated(32 * counts.size))
  @nodes[at].choices.reserve(counts.size)
  for count in counts {
    var held = copy place.held
    held[slot.part] += count
    finished = remove_whole_sets(@deal, edit held)
    saved = saving(@deal, slot.price, place.held[slot.part], count, finished)
    known_nodes = @nodes.size
    next = @node_at(Place { slot: place.slot + 1, held })
    if next == known_nodes { budget.hold(170 + allocated(8 * place.held.size)) }
    @nodes[at].choices.push(Choice { count, saving: saved, next })
  }
}

// Extends `best` to cover every node so far. It holds the most that can be saved on the way from
// each node to the end, less a toll on each unit that's taken. `tolls` has one for each line.
pub fn ChoiceGraph.look_ahead(self, tolls: [Size], edit best: List<i128>, edit budget: Budget) {
  if best.size == @nodes.size { return }
  if @lazy_price() is some(price) {
    while best.size < @nodes.size {
      slot = @places.key_at(best.size).slot
      supply = @supply_from(slot, price, tolls, edit budget)
      while best.size < @nodes.size and @places.key_at(best.size).slot == slot {
        budget.spend(supply.steps_to_solve)
        best.push(supply.best_saving(@places.key_at(best.size).held))
      }
    }

    return
  }

  // These nodes were opened in order, so each choice leads to a later one.
  best.grow_to(@nodes.size, 0)
  for at, node in reverse @nodes {
    budget.spend(15 + 10 * node.choices.size)
    for position, choice in node.choices {
      saved = choice.worth(tolls[node.line], best)
      if position == 0 or saved > best[at] { best[at] = saved }
    }
  }
}

// Follows the path that saves most after tolls, adds the units that it takes of each line to
// `demand`, and returns that saving.
pub fn ChoiceGraph.follow_best_path(
  self,
  tolls: [Size],
  edit demand: [Int],
  edit budget: Budget,
) -> i128 {
  if @lazy_price() is some(price) {
    supply = @supply_from(0, price, tolls, edit budget)
    budget.spend(supply.steps_to_solve)
    return supply.take_best(edit demand)
  }

  var best_ahead = List<i128>(), at = 0
  @look_ahead(tolls, edit best_ahead, edit budget)
  loop {
    node = @nodes[at]
    best = node.choices.max_by(choice => choice.worth(tolls[node.line], best_ahead)) else break
    demand[node.line] += best.count
    at = best.next
  }

  best_ahead[0]
}

fn ChoiceGraph.supply_from(
  self,
  first_slot: Size,
  price: Amount,
  tolls: [Size],
  edit budget: Budget,
) -> Supply {
  budget.spend(500 + 35 * (@slots.size - first_slot + @deal.parts.size))
  offers = @slots[first_slot..].map(slot => Offer {
    line: slot.line,
    part: slot.part,
    units: slot.units,
    worth: slot.price.units - tolls[slot.line],
  })

  Supply(@deal.parts.map(part => part.quantity), price, offers)
}

// The most that can be saved by making this choice and the best ones after it, less tolls.
pub fn Choice.worth(self, toll: Size, best_ahead: [i128]) -> i128 {
  @saving - i128(toll) * @count + best_ahead[@next]
}

fn slots_of(deal: Contender, basket: [Line]) -> List<Slot> {
  var slots = List<Slot>(), to_come = List.filled(deal.parts.size, 0)
  for at, part in deal.parts {
    for source in part.sources {
      slots.push(Slot {
        line: source.line,
        part: at,
        price: basket[source.line].price,
        units: basket[source.line].quantity,
        most: source.most,
        to_come: [],
      })
    }
  }

  slots.sort_by(slot => slot.line)
  for at in reverse 0..slots.size {
    slots[at].to_come = to_come
    to_come[slots[at].part] += slots[at].units
  }

  slots
}

// The numbers of units, up to `offered`, that a part can take so that every set that's begun can
// still be finished. Leaving out the others keeps the graph small, and free of dead ends.
fn possible_counts(
  deal: Contender,
  part: Size,
  offered: Count,
  held: [Int],
  to_come: [Int],
) -> List<Count> {
  per_set = deal.parts[part].quantity
  var fewest_sets = 0, most_sets = (held[part] + offered + to_come[part]) / per_set
  for at, each in deal.parts {
    fewest_sets = max(fewest_sets, held[at].ceil_div(each.quantity))
    if at != part {
      most_sets = min(most_sets, (held[at] + to_come[at]) / each.quantity)
    }
  }

  // The part has to end with the units for some number of sets, and what's to come can make up
  // any shortfall.
  var counts = List<Count>(), untried = 0
  for sets in fewest_sets..=most_sets {
    needed = sets * per_set - held[part]
    for count in max(needed - to_come[part], untried)..=min(needed, offered) { counts.push(count) }
    if needed >= offered { break }
    untried = needed + 1
  }

  counts
}

// Returns how many it removed.
fn remove_whole_sets(deal: Contender, edit held: [Int]) -> Int {
  var sets = Int.max_value()
  for at, part in deal.parts { sets = min(sets, held[at] / part.quantity) }
  for at, part in deal.parts { held[at] -= sets * part.quantity }
  sets
}

// What's saved by adding `count` units to a part that holds `held`, which finishes some sets.
fn saving(deal: Contender, price: Amount, held: Int, count: Count, finished_sets: Int) -> i128 {
  match deal.charge {
    :fixed(set_price) => i128(price.units) * count - i128(set_price.units) * finished_sets
    :dearest(pay_for) => price.units * free_units(held, count, deal.parts[0].quantity, pay_for)
  }
}
