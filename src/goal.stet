// The final price that a combination has to reach to tie, and the threshold discount to show.
import ./money { Amount }
import ./pricing { Pricing }
import ./promotions { Promotion, Selection }
import ./purchase { Purchase }

// The cheapest total, and the threshold discounts that a tie may use to reach it: the purchase's,
// and the one in the cheapest pricing. Each list has at most one, since they don't stack.
pub data Goal {
  shelf: Amount,
  total: Amount,
  at_purchase: List<Discount>,
  in_cheapest: List<Discount>,
}

pub data Discount { promotion: Size, terms: Promotion }

pub fn Goal.new(cheapest: Pricing, purchase: Purchase, promotions: [Promotion]) -> Goal {
  claim every discount in result.at_purchase { purchase.used.has(discount.promotion) }

  Goal {
    shelf: cheapest.shelf,
    total: cheapest.total,
    at_purchase: discounts_among(purchase.used.keys(), promotions),
    in_cheapest: discounts_among(cheapest.applied.map(applied => applied.promotion), promotions),
  }
}

fn discounts_among(used: [Size], promotions: [Promotion]) -> List<Discount> {
  claim every discount in result { used.has(discount.promotion) }
  claim every at, terms in promotions {
    if used.has(at) and terms is :amount_off(_) | :percent_off(_) {
      result.any(discount => discount.terms == terms)
    }
  }

  used
    .filter(at => promotions[at] is :amount_off(_) | :percent_off(_))
    .map(at => Discount { promotion: at, terms: promotions[at] })
}

// Whether a plan that leaves this subtotal ties.
pub fn Goal.is_met(self, subtotal: Amount) -> Bool {
  claim if reaches(self, subtotal) { result }

  @is_met_with(@at_purchase, subtotal) or @is_met_with(@in_cheapest, subtotal)
}

fn Goal.is_met_with(self, discounts: [Discount], subtotal: Amount) -> Bool {
  subtotal <= @total
    or discounts.any(discount => subtotal - discount.terms.discount(@shelf, subtotal) <= @total)
}

// The purchase's discount, or its lack of one, if that's enough.
pub fn Goal.discount_to_show(self, subtotal: Amount) -> Selection {
  claim if reaches(self, subtotal) {
    every at: Size {
      if result.has(at) { @at_purchase.any(discount => discount.promotion == at) }
    }
  }

  shown = if @is_met_with(@at_purchase, subtotal) { @at_purchase } else { @in_cheapest }
  :only(Set.of(shown.map(discount => discount.promotion)))
}

// Whether the purchase's discount brings this subtotal down to the goal.
pub spec fn reaches(goal: Goal, subtotal: Amount) -> Bool {
  subtotal <= goal.total or any discount in goal.at_purchase {
    subtotal - discount.terms.discount(goal.shelf, subtotal) <= goal.total
  }
}

pub proof fn lower_subtotals_reach(goal: Goal, most: Amount) {
  require reaches(goal, most)
  claim every lower: Amount {
    if lower <= most { reaches(goal, lower) }
  }
}
