// Small orders never reach this module through `price`, so these tests call it directly.
import random
import ./budget { max_steps }
import ./bulk_model { PriceList }
import ./contenders { contenders_among }
import ./deals { deals_among, is_allowed }
import ./groups { rival_groups }
import ./model
import ./money { Money }
import ./promotions { Promotion }
import ./tiers { limit_weaker_tiers }

fn solved_price(order: [Line], promotions: [Promotion]) -> Money {
  basket = order.sorted_by(line => -line.price)
  deals = deals_among(promotions)
  var contenders = contenders_among(deals, basket), plan = List<Pick>(), budget = Budget(max_steps)
  limit_weaker_tiers(edit contenders, basket)
  for group in rival_groups(contenders, basket) {
    picks = solved_plan(group, edit budget)
    plan.append(picks.map(pick => Pick { ..pick, line: group.origins[pick.line] }))
  }

  expect is_allowed(plan, basket, deals)
  shelf = basket.sum(line => line.price * line.quantity)
  var subtotal = shelf
  for at, deal in deals {
    subtotal -= deal.saving(plan.filter(pick => pick.deal == at), basket)
  }

  model.after_best_discount(subtotal.units, shelf, promotions)
}

test "the linear program's price is the cheapest for up to nine units" (seed: u64) {
  var rng = random.new(seed)
  for _ in 0..10 {
    order = model.random_order(edit rng)
    promotions = model.random_promotions(edit rng)
    expect solved_price(order, promotions) == model.cheapest_price(order, promotions)
  }
}

test "the linear program's price is the cheapest for many units" (seed: u64) {
  var rng = random.new(seed)
  (products, most_each) = [(1, 500), (2, 100), (3, 20), (4, 8), (6, 3)][rng.below(5)]
  var kept = bulk_model.random_order(edit rng, products, most_each)
  promotions = bulk_model.random_rivals(edit rng, kept)
  prices = PriceList(kept, promotions)
  for _ in 0..10 {
    expect solved_price(kept, promotions) == prices.cheapest_price(kept)
    for edit each in kept { each.quantity -= rng.between(0, each.quantity.ceil_div(8)) }
  }
}
