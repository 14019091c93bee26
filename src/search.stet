// Finds the plan that saves the most.
//
// Every deal follows a path through its own graph, and they move together, a line at a time, so
// that no line gives more units than it has. A choice's regret is how much it lowers the best that
// its deal could still reach alone, after tolls, and each unit that no deal takes adds its toll as
// regret too. Whatever the tolls are, a plan's saving and its regret then add up to the same
// ceiling (see tolls.stet). So the plan with the least regret saves the most, and since no regret
// is negative, Dijkstra's algorithm finds it.
import graph { UnionFind }
import ./choices { Contender, choice_graph, is_dearest_first }
import ./deals { Deal, Pick }
import ./merging { Merged }
import ./order { Count, Line }
import ./tiers { Leaders }
import ./tolls { choose_tolls }

// Each contender's node, and the units that are left of the line that they've come to.
data State { nodes: List<Size>, left: Count }

// The last step on the way to a state. `from` is a position among the settled states.
data Step { from: Size, pick: Pick? }

data Candidate { state: State, regret: i128, depth: Int, step: Step? }

pub fn best_plan(basket: [Line], deals: [Deal]) -> List<Pick> {
  require is_dearest_first(basket)

  merged = deals.map(deal => Merged(deal, basket))
  groups = rival_groups(contenders_among(merged.map(each => each.deal), basket))
  var found = List<Pick>(), plan = List<Pick>()
  for rivals in take groups {
    tolls = choose_tolls(rivals, basket)
    found.append(search(rivals, basket, tolls))
  }

  for at, each in merged {
    plan.append(each.split(found.filter(pick => pick.deal == at)))
  }

  plan
}

fn contenders_among(deals: [Deal], basket: [Line]) -> List<Contender> {
  leaders = Leaders(deals, basket)
  var contenders = List<Contender>()
  for at, deal in deals {
    graph = choice_graph(deal, basket) else continue
    contenders.push(Contender { deal: at, graph, limits: leaders.limits_for(at, deal) })
  }

  contenders
}

// Splits the deals into groups that have no line in common, as each can then be searched alone.
fn rival_groups(take contenders: List<Contender>) -> List<List<Contender>> {
  var linked_lines = UnionFind.new()
  for contender in contenders {
    for slot in contender.graph.slots {
      _ = linked_lines.union(contender.graph.slots[0].line, slot.line)
    }
  }

  var groups = Map<Size, List<Contender>>()
  for contender in take contenders {
    group = linked_lines.find(contender.graph.slots[0].line)
    groups.get_or_insert(group, []).push(contender)
  }

  groups.into_list().map(((_, rivals)) => rivals)
}

fn search(take rivals: List<Contender>, basket: [Line], tolls: [Size]) -> List<Pick> {
  var best_ahead = List.filled(rivals.size, List<i128>())
  start = List.filled(rivals.size, Size(0))
  var settled = Map<State, Step?>(), queue = Heap<Candidate>()
  state = State { nodes: start, left: basket[next_turn(rivals, start).line].quantity }
  queue.push(Candidate { state, regret: 0, depth: 0, step: none }, is_ahead_of)
  loop {
    here = queue.pop(is_ahead_of) else panic("the plan that takes nothing is always open")
    if settled.has(here.state) { continue }
    from = settled.position_or_insert(here.state, here.step)
    Turn { rival, line } = next_turn(rivals, here.state.nodes)
    if line == basket.size { return picks_on_the_way(settled, here.step) }

    at = here.state.nodes[rival]
    rivals[rival].graph.open(at)
    rivals[rival].graph.look_ahead(tolls, edit best_ahead[rival])
    node = rivals[rival].graph.nodes[at]
    most = min(here.state.left, rivals[rival].limits[line])
    for choice in node.choices {
      if choice.count > most { break }
      var next = State { nodes: here.state.nodes, left: here.state.left - choice.count }
      next.nodes[rival] = choice.next
      next_line = next_turn(rivals, next.nodes).line
      var regret =
        here.regret + best_ahead[rival][at] - choice.worth(tolls[line], best_ahead[rival])
      if next_line != line {
        regret += i128(tolls[line]) * next.left
        next.left = basket.get(next_line)?.quantity else 0
      }

      pick = if choice.count == 0 {
        none
      } else {
        Pick { deal: rivals[rival].deal, part: node.part, line, count: choice.count }
      }

      step = Step { from, pick }
      queue.push(Candidate { state: next, regret, depth: here.depth + 1, step }, is_ahead_of)
    }
  }
}

data Turn { rival: Size, line: Size }

// The turn goes to the first of the deals that are at the dearest line.
fn next_turn(rivals: [Contender], nodes: [Size]) -> Turn {
  var turn = Turn { rival: 0, line: rivals[0].graph.nodes[nodes[0]].line }
  for at, rival in rivals {
    line = rival.graph.nodes[nodes[at]].line
    if line < turn.line { turn = Turn { rival: at, line } }
  }

  turn
}

// Many plans tie, so going deepest first finishes one of them without trying the rest.
fn is_ahead_of(a: Candidate, b: Candidate) -> Bool { (a.regret, b.depth) < (b.regret, a.depth) }

fn picks_on_the_way(settled: Map<State, Step?>, last: Step?) -> List<Pick> {
  var picks = List<Pick>(), previous = last
  while previous is some(step) {
    if step.pick is some(pick) { picks.push(pick) }
    previous = settled.value_at(step.from)
  }

  picks.reversed()
}
