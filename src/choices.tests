import random
import ./budget { max_steps }
import ./contenders { contenders_among }
import ./deals { deals_among }
import ./model
import ./promotions { Promotion }
import ./samples { any_of, bundle, line, multi_buy }

fn graph_of(take promotion: Promotion, basket: [Line]) -> ChoiceGraph? {
  deal = contenders_among(deals_among([promotion]), basket).first() else return none
  var budget = Budget(max_steps)
  if deal.most_sets(basket) > 0 { choice_graph(deal, basket, edit budget) } else { none }
}

// Each path from a node to the end, as its counts and its saving.
fn paths_from(edit graph: ChoiceGraph, node: Size) -> List<(List<Int>, i128)> {
  if graph.nodes[node].line == graph.line_count { return [([], 0)] }
  var budget = Budget(max_steps)
  graph.open(node, edit budget)
  expect not graph.nodes[node].choices.is_empty()
  var paths = List<(List<Int>, i128)>()
  for choice in copy graph.nodes[node].choices {
    for (counts, saved) in paths_from(edit graph, choice.next) {
      first: List<Int> = [choice.count]
      paths.push((first + counts, choice.saving + saved))
    }
  }

  paths
}

fn paths(take promotion: Promotion, basket: [Line]) -> List<(List<Int>, i128)> {
  var graph = graph_of(promotion, basket) else panic("the deal should fit")
  paths_from(edit graph, 0)
}

test "a multi-buy's paths are its ways to form whole sets" {
  expect paths(multi_buy(["a", "b"], 3, pay_for: 2), [line("a", 5, 3), line("b", 1, 2)])
    == [([0, 0], 0), ([1, 2], 100), ([2, 1], 100), ([3, 0], 500)]
}

test "a bundle's paths fill each part equally often" {
  outfit = bundle(6, [any_of(["a"]), any_of(["b"], 2)])
  expect paths(outfit, [line("a", 5, 9), line("b", 1, 5)])
    == [([0, 0], 0), ([1, 2], 100), ([2, 4], 200)]
}

test "a deal that can't be earned has no graph" {
  expect graph_of(multi_buy(["a"], 3, pay_for: 2), [line("a", 5, 2)]) is none
  expect graph_of(bundle(1, [any_of(["a"]), any_of(["b"])]), [line("a", 5), line("b", 1, 0)])
    is none
}

test "the graph grows in step with the number of products" {
  basket = List.filled_by(100, at => line("shirt {at}", 200 - Amount(at)))
  graph = graph_of(multi_buy(basket.map(shirt => shirt.sku), 3, pay_for: 2), basket)
  expect graph is some(found) and found.nodes.size <= 300
}

// The search relies on this: a figure that's too low could make it pass over the cheapest plan.
test "what lies ahead of each node is the worth of its best choice" (seed: u64) {
  var rng = random.new(seed)
  basket = model.random_order(edit rng).sorted_by(each => -each.price)
  tolls = basket.map(_ => Size(rng.between(0, 500)))
  for promotion in model.random_promotions(edit rng) {
    var graph = graph_of(promotion, basket) else continue
    var best = List<i128>(), at = 0, budget = Budget(max_steps)
    while at < graph.nodes.size {
      graph.open(at, edit budget)
      graph.look_ahead(tolls, edit best, edit budget)
      node = graph.nodes[at]
      expect best[at] == (node.choices.map(each => each.worth(tolls[node.line], best)).max() else 0)
      at += 1
    }

    var demand = List.filled(basket.size, 0)
    expect graph.follow_best_path(tolls, edit demand, edit budget) == best[0]
  }
}

// The tolls are tuned by this, so a wrong count would slow the search and leave the prices right.
test "a bundle's best path asks for the units that are worth most after tolls" {
  basket = [line("a", 9, 2), line("b", 8, 5), line("c", 4, 3), line("d", 1, 9)]
  outfit = bundle(10, [any_of(["a", "b"]), any_of(["c", "d"])])
  graph = graph_of(outfit, basket) else panic("the deal should fit")
  var demand = List.filled(basket.size, 0), budget = Budget(max_steps)
  expect graph.follow_best_path([200, 0, 0, 0], edit demand, edit budget) == 3 * 200
  expect demand == [0, 3, 3, 0]
}
