// Settles a visit. The total refund is worked out afresh from what's kept, and never from earlier
// refunds, which is why the order of the returns can't matter.
import ./budget { TooComplex, max_steps }
import ./money { Amount, Money, Refund }
import ./order { Item, Line, ReturnError, can_return, kept_lines, units_of }
import ./pricing { Pricing, dearest_first, price }
import ./sale { Sale, Visit, net_refund, net_tax }
import ./tax { Levy, levies_on, total_tax }
import ./ties { favor_purchase, is_priced_under_some }

pub type Settlement {
  pub readonly kept: List<Line>,
  pub readonly pricing: Pricing,       // of what's kept
  pub readonly at_purchase: Pricing?,  // of the whole order, unless that's too complex to price
  pub readonly delivery: Amount?,      // that's charged, if the sale has one
  pub readonly total_refund: Amount,   // over all visits, including this one
  pub readonly refunded_earlier: Amount,
  pub readonly refund_now: Refund,  // negative if the customer owes money back
  pub readonly tax: TaxPart?,       // if the sale is taxed
}
  claim @refunded_earlier + @refund_now == @total_refund
  claim @pricing.lists_each_once() and @pricing.adds_up()
  claim if @at_purchase is some(whole) { whole.lists_each_once() }

// The part of each of a settlement's figures that's tax. The pricings are before tax.
pub type TaxPart {
  pub readonly paid: Amount,
  pub readonly levies: List<Levy>,   // on what's kept
  pub readonly at_purchase: Money?,  // on the whole order, unless that's too complex to price
  pub readonly total_refund: Amount,
  pub readonly refunded_earlier: Amount,
  pub readonly refund_now: Refund,  // It can go the other way from the whole refund.
}
  claim @refunded_earlier + @refund_now == @total_refund

// The price of what's kept, with any tax.
pub fn Settlement.kept_price(self) -> Money {
  @pricing.total + (@tax.map(tax => total_tax(tax.levies)) else 0)
}

// All that has come back, on earlier visits and on this one.
fn all_returned(sale: Sale, returning: [Item]) -> List<Item> {
  claim every sku: Text {
    units_of(result, sku)
      == sale.returns.sum(visit => units_of(visit.items, sku)) + units_of(returning, sku)
  }

  sale.returned_earlier() + returning
}

// `limit` is the most steps that pricing one basket may take.
pub fn settle(sale: Sale, returning: [Item], limit: Int = max_steps) -> Settlement {
  spec returned = all_returned(sale, returning)
  spec is_possible = can_return(sale.order, returned)
  spec is_full_return = is_all_back(sale.order, returned)
  spec earlier_refunds = sale.returns.sum(visit => visit.refunded)
  spec earlier_tax = sale.returns.sum(visit => visit.tax else 0)

  // A return is refused if, and only if, it has items that the customer doesn't hold.
  claim (fails ReturnError(_)) == not is_possible

  // Otherwise only the kept items can stop a visit, and never the whole order.
  claim if is_possible {
    succeeds == (price(kept_lines(sale.order, returned), sale.promotions, limit) returns _)
  }

  // The total refund is the payment less the price of what's kept and the delivery that's charged,
  // or nothing if those cost more.
  claim if succeeds {
    result.kept == kept_lines(sale.order, returned)
      and price(result.kept, sale.promotions, limit) returns cheapest
      and result.pricing.total == cheapest.total
      and (result.pricing == cheapest
        or is_priced_under_some(result.pricing, result.kept, sale.promotions))
      and result.total_refund == max(sale.paid - result.kept_price() - (result.delivery else 0), 0)
  }

  // The whole delivery is charged until everything is back, and then none of it is.
  claim if succeeds {
    if sale.delivery is some(delivery) {
      result.delivery is some(charged) and charged == if is_full_return { 0 } else { delivery }
    } else {
      result.delivery is none
    }
  }

  // Its tax part is the tax that was paid less the tax on what's kept, as far as the refund goes.
  claim if succeeds {
    if sale.tax_paid is some(tax_paid) {
      result.tax is some(tax)
        and tax.paid == tax_paid
        and result.pricing.lines == dearest_first(result.kept)
        and tax.levies == levies_on(result.pricing)
        and tax.levies.sum(levy => levy.taxable) == result.pricing.total
        and result.kept_price() == result.pricing.total + total_tax(tax.levies)
        and tax.total_refund == min(max(tax_paid - total_tax(tax.levies), 0), result.total_refund)
        and tax.refunded_earlier == earlier_tax
    } else {
      result.tax is none and result.kept_price() == result.pricing.total
    }
  }

  // The deals are compared with those of the whole order, under the same promotions.
  claim if succeeds {
    if price(sale.order, sale.promotions, limit) returns whole {
      result.at_purchase == whole
    } else {
      result.at_purchase is none
    }
  }

  // Ties go to the purchase.
  claim if succeeds and price(result.kept, sale.promotions, limit) returns cheapest {
    result.pricing == favor_purchase(
      cheapest,
      result.at_purchase,
      sale.order,
      result.kept,
      sale.promotions,
      limit_for_ties(limit, cheapest, result.at_purchase),
    )
  }

  // This visit makes up the difference from what has changed hands, in either direction.
  claim if succeeds {
    result.refunded_earlier == earlier_refunds
      and result.refunded_earlier + result.refund_now == result.total_refund
  }

  // Whatever happened on earlier visits, the store never ends up giving back more than it took,
  // and the customer never ends up paying more than they first did.
  claim if succeeds {
    0 <= earlier_refunds + result.refund_now <= sale.paid and result.refund_now <= sale.paid
  }

  // A customer who has brought everything back gets every cent back, however hard the order is.
  claim if is_possible and is_full_return {
    succeeds and earlier_refunds + result.refund_now == sale.paid
  }

  // A customer who still holds something never ends up with their delivery money back.
  claim if succeeds and not is_full_return {
    earlier_refunds + result.refund_now <= sale.paid - (sale.delivery else 0)
  }

  // Nobody ends up with more tax back than they paid, and a full return gives back all of it.
  claim if succeeds and sale.tax_paid is some(tax_paid) {
    result.tax is some(tax)
      and 0 <= earlier_tax + tax.refund_now <= tax_paid
      and if is_full_return { earlier_tax + tax.refund_now == tax_paid }
  }

  kept = kept_lines(sale.order, all_returned(sale, returning))
  cheapest = price(kept, sale.promotions, limit)
  at_purchase = if kept == sale.order { cheapest } else { price_of_order(sale, limit) }
  tie_limit = limit_for_ties(limit, cheapest, at_purchase)
  pricing = favor_purchase(cheapest, at_purchase, sale.order, kept, sale.promotions, tie_limit)
  levies = if sale.tax_paid is none { List<Levy>() } else { levies_on(pricing) }
  delivery = delivery_charged(sale, kept)
  total_refund: Amount = max(sale.paid - pricing.total - total_tax(levies) - (delivery else 0), 0)
  tax = tax_part(sale, levies, at_purchase, total_refund)
  refunded_earlier = net_refund(sale.returns) else panic("Visits has this as its rule")
  Settlement {
    kept,
    pricing,
    at_purchase,
    delivery,
    total_refund,
    refunded_earlier,
    refund_now: total_refund - refunded_earlier,
    tax,
  }
}

// Delivery is charged along with the kept items, so a full return still gives back every cent.
fn delivery_charged(sale: Sale, kept: [Line]) -> Amount? {
  delivery = try sale.delivery
  if kept.any(line => line.quantity > 0) { delivery } else { 0 }
}

fn tax_part(
  sale: Sale,
  take levies: List<Levy>,
  at_purchase: Pricing?,
  refund: Amount,
) -> TaxPart? {
  proved require if at_purchase is some(whole) { whole.adds_up() }

  paid = try sale.tax_paid
  total_refund: Amount = (paid - total_tax(levies)).clamp(0, refund)
  refunded_earlier = net_tax(sale.returns) else panic("Visits has this as its rule")
  TaxPart {
    paid,
    levies,
    at_purchase: at_purchase.map(whole => total_tax(levies_on(whole))),
    total_refund,
    refunded_earlier,
    refund_now: total_refund - refunded_earlier,
  }
}

fn price_of_order(sale: Sale, limit: Int) -> Pricing? {
  price(sale.order, sale.promotions, limit) catch TooComplex(_) { none }
}

// Ties get what the two pricings left unused, so that a visit never takes more than twice the
// limit. If the whole order was too complex they get less, as its hard section may be tried again.
fn limit_for_ties(limit: Int, kept: Pricing, at_purchase: Pricing?) -> Int {
  match at_purchase {
    some(whole) => min(limit, 2 * limit - kept.steps - whole.steps)
    none => min(limit / 10, limit - kept.steps)
  }
}

spec fn is_all_back(order: [Line], returned: [Item]) -> Bool {
  every line in order { units_of(returned, line.sku) == line.quantity }
}

// Two histories of one sale end at the same total and tax if they bring back as many of each
// product, whatever their order, their visits and the amounts that were refunded on the way.
pub proof fn only_the_items_matter(a: Sale, last_of_a: [Item], b: Sale, last_of_b: [Item]) {
  require b == Sale { ..a, returns: b.returns }
  require every line in a.order {
    units_of(all_returned(a, last_of_a), line.sku) == units_of(all_returned(b, last_of_b), line.sku)
  }

  claim if settle(a, last_of_a) returns first and settle(b, last_of_b) returns second {
    first.total_refund == second.total_refund
      and first.tax?.total_refund == second.tax?.total_refund
  }
}

// Two sales that differ only in their delivery get the same promotions, price and tax.
pub proof fn delivery_changes_no_price(a: Sale, b: Sale, returning: [Item]) {
  require b == Sale { ..a, delivery: b.delivery }

  claim (settle(a, returning) returns _) == (settle(b, returning) returns _)
  claim if settle(a, returning) returns first and settle(b, returning) returns second {
    first.pricing == second.pricing
      and first.at_purchase == second.at_purchase
      and first.tax?.levies == second.tax?.levies
      and first.kept_price() == second.kept_price()
  }
}

// Once a visit is recorded as it was settled, the same items are kept and nothing more is due.
pub proof fn recording_a_visit_settles_it(sale: Sale, visit: Visit, updated: Sale) {
  require updated == Sale { ..sale, returns: updated.returns }
  require updated.returns == sale.returns + [visit]

  claim if settle(sale, visit.items) returns first
      and visit.refunded == first.refund_now
      and settle(updated, []) returns second {
    second.kept == first.kept and second.refund_now == 0
  }

  claim if settle(sale, visit.items) returns first
      and visit.tax == first.tax?.refund_now
      and settle(updated, []) returns second
      and second.tax is some(tax) {
    tax.refund_now == 0
  }

  prove every sku: Text {
    updated.returns.sum(each => units_of(each.items, sku))
      == sale.returns.sum(each => units_of(each.items, sku)) + units_of(visit.items, sku)
  }

  if settle(sale, visit.items) returns first and settle(updated, []) returns second {
    prove every line in sale.order {
      units_of(all_returned(updated, []), line.sku)
        == units_of(all_returned(sale, visit.items), line.sku)
    }

    prove second.kept == first.kept
  }
}
