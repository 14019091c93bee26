import ./deals { deals_among }
import ./samples { line, multi_buy }

test "a sku is one source however often it's listed, and none if the basket hasn't any" {
  basket = [line("a", 9), line("b", 5, 0), line("c", 1, 4)]
  deals = deals_among([multi_buy(["c", "z", "a", "b", "c"], 2, pay_for: 1)])
  contender = contenders_among(deals, basket)[0]
  expect contender.parts[0].sources == [Source { line: 0, most: 1 }, Source { line: 2, most: 4 }]
  expect contender.most_sets(basket) == 2
}
