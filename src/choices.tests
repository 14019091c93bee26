import ./deals { deals_among }
import ./promotions { Promotion }
import ./samples { any_of, bundle, line, multi_buy }

fn graph_of(take promotion: Promotion, basket: [Line]) -> ChoiceGraph? {
  choice_graph(deals_among([promotion])[0], basket)
}

// Each path from a node to the end, as its counts and its saving.
fn paths_from(graph: ChoiceGraph, node: Size) -> List<(List<Int>, i128)> {
  if node == graph.nodes.size - 1 { return [([], 0)] }
  expect not graph.nodes[node].choices.is_empty()
  var paths = List<(List<Int>, i128)>()
  for choice in graph.nodes[node].choices {
    for (counts, saved) in paths_from(graph, choice.next) {
      first: List<Int> = [choice.count]
      paths.push((first + counts, choice.saving + saved))
    }
  }

  paths
}

fn paths(take promotion: Promotion, basket: [Line]) -> List<(List<Int>, i128)> {
  paths_from(graph_of(promotion, basket) else panic("the deal should fit"), 0)
}

test "a multi-buy's paths are its ways to form whole sets" {
  expect paths(multi_buy(["a", "b"], 3, pay_for: 2), [line("a", 5, 3), line("b", 1, 2)])
    == [([0, 0], 0), ([1, 2], 100), ([2, 1], 100), ([3, 0], 500)]
}

test "a bundle's paths fill each part equally often" {
  outfit = bundle(6, [any_of(["a"]), any_of(["b"], 2)])
  expect paths(outfit, [line("a", 5, 9), line("b", 1, 5)])
    == [([0, 0], 0), ([1, 2], 100), ([2, 4], 200)]
}

test "a deal that can't be earned has no graph" {
  expect graph_of(multi_buy(["a"], 3, pay_for: 2), [line("a", 5, 2)]) is none
  expect graph_of(bundle(1, [any_of(["a"]), any_of(["b"])]), [line("a", 5), line("b", 1, 0)])
    is none
}

test "the graph grows in step with the number of products" {
  basket = List.filled_by(100, at => line("shirt {at}", 200 - Amount(at)))
  graph = graph_of(multi_buy(basket.map(shirt => shirt.sku), 3, pay_for: 2), basket)
  expect graph is some(found) and found.nodes.size <= 300
}
