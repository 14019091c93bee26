// The attempts decide the tax on ties, so each kind of group has its own pinned here.
import ./contenders { contenders_among }
import ./deals { deals_among }
import ./groups { rival_groups }
import ./order { Count }
import ./samples { line, multi_buy, skus_of }

// A group with a line for each quantity, and this many deals on all of them.
fn group_with(quantities: [Count], deals: Int) -> Group {
  basket = List.filled_by(quantities.size, at => line("p{at}", 1, quantities[at]))
  promotions = List.filled(deals, multi_buy(skus_of(basket), 2, pay_for: 1))
  rival_groups(contenders_among(deals_among(promotions), basket), basket)[0]
}

// Each attempt's method, and its steps in thousands.
fn tried(quantities: [Count], deals: Int = 1) -> Text {
  attempts(group_with(quantities, deals))
    .map(attempt => "{attempt.method.name} {attempt.most_steps / 1000}")
    .join(", ")
}

const solve_then_search = "solve 2016000, search 4221000"
const search_then_solve = "search 4221000, solve 2016000"

test "a group is small with up to 40 units, or up to 10 of each product" {
  expect tried([40], deals: 200) == "search 63000, {solve_then_search}"
  expect tried(List.filled(200, 10)) == "search 63000, {solve_then_search}"
  expect tried([40], deals: 201) == search_then_solve
  expect tried(List.filled(201, 10)) == search_then_solve
}

test "a group of up to 100 units begins with a brief search" {
  few: List<Count> = [each(41, 100)]
  expect tried(few) == "search 6300, solve 3150, search 63000, {solve_then_search}"
  expect tried(few, deals: 201) == "search 6300, search 63000, {search_then_solve}"

  many: List<Count> = List.filled(10, Count(3)) + [Count(11)]
  expect tried(many)
    == "search 6300, solve 3150, search 63000, solve 63000, search 189000, {solve_then_search}"
  expect tried(many, deals: 19) == "search 6300, search 63000, solve 63000, {search_then_solve}"
}

test "a bulk group only gets second attempts if it has more than 10 products" {
  expect tried([101]) == "solve 3150, search 63000, {solve_then_search}"
  expect tried(List.filled(10, 11)) == "solve 3150, search 63000, {solve_then_search}"
  expect tried(List.filled(10, 11), deals: 21) == "search 63000, {search_then_solve}"
  expect tried(List.filled(11, 11))
    == "solve 3150, search 63000, solve 63000, search 189000, {solve_then_search}"
  expect tried(List.filled(11, 11), deals: 19) == "search 63000, solve 63000, {search_then_solve}"
}
