import random
import ./budget { max_steps }
import ./bulk_model { PriceList }
import ./contenders { contenders_among }
import ./deals { Deal, deals_among, is_allowed }
import ./model
import ./money { Money }
import ./plans { best_plan }
import ./tiers { limit_weaker_tiers }

fn saving_of(plan: [Pick], basket: [Line], deals: [Deal]) -> Money {
  expect is_allowed(plan, basket, deals)
  var saving: Money = 0
  for at, deal in deals {
    saving += deal.saving(plan.filter(pick => pick.deal == at), basket)
  }

  saving
}

// Searches for all the deals together, with these tolls.
fn plan_with(tolls: [Size], basket: [Line], deals: [Deal]) -> List<Pick> {
  var contenders = contenders_among(deals, basket), budget = Budget(max_steps)
  limit_weaker_tiers(edit contenders, basket)
  contenders.retain(deal => deal.most_sets(basket) > 0)
  rivals = contenders.map(deal => choice_graph(deal, basket, edit budget))
  if rivals.is_empty() { [] } else { search(rivals, basket, tolls, edit budget) }
}

// These baskets are up to three times the size that the brute-force model can price.
test "neither the tolls nor the split into groups changes the saving" (seed: u64) {
  var rng = random.new(seed)
  var basket = model.random_order(edit rng).sorted_by(line => -line.price)
  for edit line in basket { line.quantity *= rng.between(1, 3) }
  deals = deals_among(model.random_promotions(edit rng))
  best = saving_of(best_plan(basket, deals, max_steps).picks, basket, deals)
  for most_cents in [0, 1000] {
    tolls = List.filled_by(basket.size, _ => Size(rng.between(0, most_cents)))
    expect saving_of(plan_with(tolls, basket, deals), basket, deals) == best
  }
}

// Well-chosen tolls seldom leave many units unused, so they can hide a slip in the regret.
test "the search finds the best plan for many units, whatever the tolls" (seed: u64) {
  var rng = random.new(seed)
  basket = bulk_model.random_order(edit rng, products: 1, most_each: 100)
  promotions = bulk_model.random_rivals(edit rng, basket)
    .filter(promotion => promotion is :multi_buy(_) | :bundle(_))
  deals = deals_among(promotions)
  plan = plan_with([Size(rng.between(0, 2000))], basket, deals)
  expect basket[0].price * basket[0].quantity - saving_of(plan, basket, deals)
    == PriceList(basket, promotions).cheapest_price(basket)
}
