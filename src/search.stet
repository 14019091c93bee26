// Finds the plan that saves the most for a group of rival deals.
//
// Every deal follows a path through its own graph, and they move together, a line at a time, so
// that no line gives more units than it has. A choice's regret is how much it lowers the best that
// its deal could still reach alone, after tolls, and each unit that no deal takes adds its toll as
// regret too. Whatever the tolls are, a plan's saving and its regret then add up to the same
// ceiling (see tolls.stet). So the plan with the least regret saves the most, and since no regret
// is negative, Dijkstra's algorithm finds it.
import ./budget { Budget, allocated, halvings }
import ./choices { ChoiceGraph, choice_graph }
import ./deals { Pick }
import ./groups { Group }
import ./order { Count, Line }
import ./tolls { choose_tolls }

// Each rival's node, and the units that are left of the line that they've come to.
data State { nodes: List<Size>, left: Count }

// The last step on the way to a state. `from` is a position among the settled states.
data Step { from: Size, pick: Pick? }

data Candidate { state: State, regret: i128, depth: Int, step: Step? }

pub fn searched_plan(group: Group, edit budget: Budget) -> List<Pick> {
  rivals = group.rivals.map(rival => choice_graph(rival, group.basket, edit budget))
  tolls = choose_tolls(rivals, group.basket, edit budget)
  search(rivals, group.basket, tolls, edit budget)
}

fn search(
  take rivals: List<ChoiceGraph>,
  basket: [Line],
  tolls: [Size],
  edit budget: Budget,
) -> List<Pick> {
  state_bytes = 130 + allocated(8 * rivals.size)
  var best_ahead = List.filled(rivals.size, List<i128>())
  start = List.filled(rivals.size, Size(0))
  var settled = Map<State, Step?>(), queue = Heap<Candidate>()
  state = State { nodes: start, left: basket[next_turn(rivals, start).line].quantity }
  queue.push(Candidate { state, regret: 0, depth: 0, step: none }, is_ahead_of)
  loop {
    budget.spend(40 * halvings(queue.size) + 10 * halvings(settled.size) + 5 * rivals.size)
    here = queue.pop(is_ahead_of) else panic("the plan that takes nothing is always open")
    if settled.has(here.state) {
      budget.release(state_bytes)
      continue
    }

    from = settled.position_or_insert(here.state, here.step)
    Turn { rival, line } = next_turn(rivals, here.state.nodes)
    if line == basket.size { return picks_on_the_way(settled, here.step) }

    at = here.state.nodes[rival]
    rivals[rival].open(at, edit budget)
    rivals[rival].look_ahead(tolls, edit best_ahead[rival], edit budget)
    node = rivals[rival].nodes[at]
    most = min(here.state.left, node.most)
    for choice in node.choices {
      if choice.count > most { break }
      budget.spend(30 + 2 * rivals.size)
      budget.hold(state_bytes)
      var next = State { nodes: here.state.nodes, left: here.state.left - choice.count }
      next.nodes[rival] = choice.next
      next_line = next_turn(rivals, next.nodes).line
      var regret =
        here.regret + best_ahead[rival][at] - choice.worth(tolls[line], best_ahead[rival])
      if next_line != line {
        regret += i128(tolls[line]) * next.left
        next.left = basket.get(next_line)?.quantity else 0
      }

      pick = if choice.count == 0 {
        none
      } else {
        Pick { deal: rivals[rival].deal.deal, part: node.part, line, count: choice.count }
      }

      step = Step { from, pick }
      queue.push(Candidate { state: next, regret, depth: here.depth + 1, step }, is_ahead_of)
    }
  }
}

data Turn { rival: Size, line: Size }

// The turn goes to the first of the deals that are at the dearest line.
fn next_turn(rivals: [ChoiceGraph], nodes: [Size]) -> Turn {
  var turn = Turn { rival: 0, line: rivals[0].nodes[nodes[0]].line }
  for at, rival in rivals {
    line = rival.nodes[nodes[at]].line
    if line < turn.line { turn = Turn { rival: at, line } }
  }

  turn
}

// Many plans tie, so going deepest first finishes one of them without trying the rest.
fn is_ahead_of(a: Candidate, b: Candidate) -> Bool { (a.regret, b.depth) < (b.regret, a.depth) }

fn picks_on_the_way(settled: Map<State, Step?>, last: Step?) -> List<Pick> {
  var picks = List<Pick>(), previous = last
  while previous is some(step) {
    if step.pick is some(pick) { picks.push(pick) }
    previous = settled.value_at(step.from)
  }

  picks.reversed()
}
