// The cheapest price of a basket of items: deals first, and then one threshold discount. A lower
// subtotal never ends in a higher price, so the two can be chosen one after the other.
import ./deals { deals_among, is_allowed }
import ./money { Amount }
import ./order { Line, shelf_total }
import ./promotions { Promotion }
import ./search { best_plan }

pub data Pricing { shelf: Amount, applied: List<Applied>, total: Amount }

// A promotion that lowered the price.
pub data Applied {
  promotion: Size,  // its position among the promotions
  times: Int,
  saving: Amount,
}

// The basket has to be an order, or what's kept of one.
pub fn price(basket: [Line], promotions: [Promotion]) -> Pricing {
  // Nothing costs more than it does on the shelf, so an empty basket is free.
  claim result.total <= result.shelf
  claim result.shelf == basket.sum(line => line.price * line.quantity)

  // The savings that are shown account for every cent of the difference.
  claim result.shelf - result.applied.sum(applied => applied.saving) == result.total

  shelf = shelf_total(basket) else panic("an order's total is checked when it's read")
  var applied = best_deals(basket, promotions)
  var total: Amount = shelf - applied.sum(deal => deal.saving)
  if best_discount(promotions, shelf, total) is some(discount) {
    total -= discount.saving
    applied.push(discount)
  }

  Pricing { shelf, applied, total }
}

fn best_deals(basket: [Line], promotions: [Promotion]) -> List<Applied> {
  lines = basket.sorted_by(line => -line.price)
  deals = deals_among(promotions)

  // The search only proposes a plan. It's checked and priced here, by the deals' own rules.
  plan = best_plan(lines, deals)
  if not is_allowed(plan, lines, deals) { panic("the search should only find allowed plans") }

  var applied = List<Applied>()
  for at, deal in deals {
    picks = plan.filter(pick => pick.deal == at)
    saving: Amount = deal.saving(picks, lines)
    if saving > 0 {
      applied.push(Applied { promotion: deal.promotion, times: deal.sets(picks), saving })
    }
  }

  applied
}

// Threshold discounts don't stack. The largest applies, or the first of those that tie.
fn best_discount(promotions: [Promotion], shelf: Amount, subtotal: Amount) -> Applied? {
  claim (result?.saving else 0) <= subtotal
  claim every promotion in promotions {
    promotion.discount(shelf, subtotal) <= (result?.saving else 0)
  }

  var best: Applied? = none
  for at, promotion in promotions {
    saving = promotion.discount(shelf, subtotal)
    if saving > (best?.saving else 0) { best = Applied { promotion: at, times: 1, saving } }
  }

  best
}
