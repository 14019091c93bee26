// When several combinations tie for cheapest, the one to show is the one that keeps to the
// purchase.
//
// Ties go by the final price, since a threshold discount can hide a difference between deals.
import ./order { Line }
import ./pricing { Pricing, dearest_first, price }
import ./promotions { AmountOff, Promotion }

// Returns a pricing of the kept items that's as cheap as `cheapest`, and would cost more without
// any one of its promotions that didn't apply at purchase. If that takes more than `limit` steps to
// decide, it returns the nearest that it has found.
pub fn favor_purchase(
  cheapest: Pricing,
  at_purchase: Pricing,
  kept: [Line],
  promotions: [Promotion],
  limit: Int,
) -> Pricing {
  proved require cheapest.lists_each_once(), cheapest.adds_up()
  proved require cheapest.lines == dearest_first(kept)

  // The price before tax doesn't change.
  claim result.total == cheapest.total

  // What's shown is a real pricing of the kept items, under some of the promotions.
  claim result.lists_each_once() and result.adds_up() and result.lines == cheapest.lines
  claim result == cheapest or is_priced_under_some(result, kept, promotions)

  // If the purchase's promotions are enough by themselves, nothing else is shown.
  claim if price(kept, only(promotions, used_in(at_purchase)), limit) returns alone
      and alone.total == cheapest.total {
    every applied in result.applied { used_in(at_purchase).has(applied.promotion) }
  }

  purchased = used_in(at_purchase)
  newcomers = cheapest.applied.filter(applied => not purchased.has(applied.promotion))
  if newcomers.is_empty() { return cheapest }
  alone = price(kept, only(promotions, purchased), limit) catch _ { return cheapest }
  if alone.total == cheapest.total { return alone }
  if newcomers.size == 1 { return cheapest }

  // The choice only narrows, so a newcomer that's needed once stays needed.
  var shown = cheapest, steps_left = limit - alone.steps
  for doubted in newcomers {
    var offered = purchased.union(used_in(shown))
    if not offered.has(doubted.promotion) { continue }
    offered.swap_remove(doubted.promotion)
    without = price(kept, only(promotions, offered), steps_left) catch _ { break }
    steps_left -= without.steps
    if without.total == cheapest.total { shown = without }
  }

  shown
}

pub spec fn is_priced_under_some(pricing: Pricing, kept: [Line], promotions: [Promotion]) -> Bool {
  any offered: Set<Size> {
    any limit: Int {
      price(kept, only(promotions, offered), limit) returns found and found == pricing
    }
  }
}

// The positions of the promotions that applied.
fn used_in(pricing: Pricing) -> Set<Size> {
  claim every at: Size {
    result.has(at) == pricing.applied.any(applied => applied.promotion == at)
  }

  Set.of(pricing.applied.map(applied => applied.promotion))
}

// A discount of nothing stands in for each of the others, so that these keep their positions.
fn only(promotions: [Promotion], offered: Set<Size>) -> List<Promotion> {
  claim result.size == promotions.size and every at, promotion in promotions {
    if offered.has(at) {
      result[at] == promotion
    } else {
      result[at] is :amount_off(stand_in) and stand_in.amount == 0
    }
  }

  List.filled_by(promotions.size, at => {
    if offered.has(at) {
      promotions[at]
    } else {
      :amount_off(AmountOff { name: "", above: 0, amount: 0 })
    }
  })
}
