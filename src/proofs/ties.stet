part of ties

// Whether these losses show that the purchase's promotions are enough.
spec fn is_witness(losses: Losses, purchase: Purchase, cheapest: Pricing, goal: Goal) -> Bool {
  purchase.is_priced and are_losses(losses, purchase, cheapest) and reaches(goal, losses.subtotal)
}

proof fn sum_of_first(cents: [Size], at: Int) {
  require 0 <= at < cents.size
  claim cents[..at + 1].sum() == cents[..at].sum() + cents[at] <= cents.sum()
}

spec fn are_grouped_by_deal(picks_by_deal: [List<Pick>]) -> Bool {
  every at, picks in picks_by_deal {
    every pick in picks { pick.deal == at }
  }
}

spec fn has_no_new_deal(
  picks_by_deal: [List<Pick>],
  purchase: Purchase,
  cheapest: Pricing,
) -> Bool {
  picks_by_deal.size == cheapest.deals.size and every at, deal in cheapest.deals {
    purchase.used.has(deal.promotion) or cents_saved(picks_by_deal[at], deal, cheapest.lines) <= 0
  }
}

spec fn saves_by_no_new_deal(plan: [Pick], purchase: Purchase, cheapest: Pricing) -> Bool {
  every at, deal in cheapest.deals {
    purchase.used.has(deal.promotion) or cents_saved(picks_of(plan, at), deal, cheapest.lines) <= 0
  }
}

// Whether the section loses no more than this under the purchase's deals, and the purchase's
// discount would still reach the goal.
spec fn can_afford(
  loss: Int,
  subtotal: Amount,
  section: Section,
  purchase: Purchase,
  cheapest: Pricing,
  goal: Goal,
) -> Bool {
  purchase.is_priced and loses_at_most(loss, section, purchase, cheapest) and every lower: Amount {
    if lower.units <= subtotal.units + loss { reaches(goal, lower) }
  }
}

proof fn no_picks_save_nothing(deals: [Deal], lines: [Line]) {
  claim every deal in deals { cents_saved([], deal, lines) == 0 }
}

// Joining the deals' picks into one plan gives each deal just its own.
proof fn joined_picks(picks_by_deal: [List<Pick>], deal: Int) {
  require are_grouped_by_deal(picks_by_deal)

  claim picks_of(picks_by_deal.flat_map(picks => picks), deal)
    == if 0 <= deal < picks_by_deal.size { picks_by_deal[deal] } else { [] }

  if picks_by_deal.size > 0 { joined_picks(picks_by_deal[..picks_by_deal.size - 1], deal) }
}
