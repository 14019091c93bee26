import ./deals { deals_among }
import ./samples { any_of, bundle, line, multi_buy }

test "deals link products through others, even ones that have all come back" {
  basket = [line("a", 5), line("x", 4), line("b", 3, 0), line("loose", 2), line("c", 1)]
  deals = deals_among([
    multi_buy(["a", "b"], 9, pay_for: 8),
    multi_buy(["x"], 2, pay_for: 1),
    bundle(1, [any_of(["c"]), any_of(["b"])]),
  ])

  expect sections_of(basket, deals)
    == [Section { lines: [0, 2, 4], deals: [0, 2] }, Section { lines: [1], deals: [1] }]
}

test "a sku that isn't in the order links nothing" {
  deals = deals_among([
    multi_buy(["unsold"], 2, pay_for: 1),
    multi_buy(["a", "unsold"], 2, pay_for: 1),
    multi_buy(["unsold", "b"], 2, pay_for: 1),
  ])

  expect sections_of([line("a", 5), line("b", 5)], deals)
    == [Section { lines: [0], deals: [1] }, Section { lines: [1], deals: [2] }]
}
