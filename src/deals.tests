import ./samples { amount_off, any_of, bundle, line, multi_buy }

const shirts = 0
const polos = 1
const ties = 2
const three_for_two = 0
const outfit = 1

fn sample_basket() -> List<Line> {
  [line("shirt", 20, 3), line("polo", 30, 4), line("tie", 15, 2)]
}

fn sample_deals() -> List<Deal> {
  deals_among([
    amount_off(5, above: 50),
    multi_buy(["shirt", "polo"], 3, pay_for: 2),
    bundle(28, [any_of(["shirt"]), any_of(["tie"])]),
  ])
}

fn picked(deal: Size, line: Size, count: Quantity, part: Size = 0) -> Pick {
  Pick { deal, part, line, count }
}

fn allows(plan: [Pick]) -> Bool { is_allowed(plan, sample_basket(), sample_deals()) }

test "a plan of whole sets is allowed" {
  expect allows([])
  expect allows([
    picked(three_for_two, shirts, 2),
    picked(three_for_two, polos, 1),
    picked(outfit, shirts, 1),
    picked(outfit, ties, 1, part: 1),
  ])
}

test "a plan can't use a unit twice" {
  expect not allows([
    picked(three_for_two, shirts, 3),
    picked(outfit, shirts, 1),
    picked(outfit, ties, 1, part: 1),
  ])
}

test "a plan can't leave a set unfinished" {
  expect not allows([picked(three_for_two, polos, each(2, 4))])
  expect not allows([picked(outfit, shirts, 1)])
  expect not allows([picked(outfit, ties, 1, part: 1)])
  expect not allows([picked(outfit, shirts, 2), picked(outfit, ties, 1, part: 1)])
}

test "a plan can't use a product that the part doesn't list, or what doesn't exist" {
  expect not allows([picked(outfit, polos, 1), picked(outfit, ties, 1, part: 1)])
  expect not allows([picked(2, shirts, 3)])
  expect not allows([picked(three_for_two, 3, 3)])
  expect not allows([picked(three_for_two, shirts, 3, part: 1)])
}

test "the cheapest unit of each set is the free one" {
  picks = [picked(three_for_two, shirts, 2), picked(three_for_two, polos, 4)]
  expect sample_deals()[three_for_two].sets(picks) == 2
  expect sample_deals()[three_for_two].saving(picks, sample_basket()) == 30 + 20
}

test "a bundle saves the difference from the shelf price" {
  picks = [picked(outfit, shirts, 2), picked(outfit, ties, 2, part: 1)]
  expect sample_deals()[outfit].saving(picks, sample_basket()) == 14
}
