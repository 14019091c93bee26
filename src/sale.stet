// All that's known about a sale before this visit. These types are the sale file's format.
import json { Json }
import ./money { Amount, Money, Refund, max_amount }
import ./order { Item, Line, shelf_total }
import ./promotions { Promotion }

pub data Sale {
  order: Order,
  paid: Amount,
  tax_paid: Amount? = none,  // the part of `paid` that was tax, if the sale is taxed
  delivery: Amount? = none,  // the part of `paid` that was for delivery
  promotions: List<Promotion> = [],
  returns: Visits = [],
}
  where tax_paid is not none or order.all(line => line.tax_rate is none),
    `"tax_paid" is needed, since a line has a "tax_rate"`,
    tax_paid is not none or returns.all(visit => visit.tax is none),
    `"tax_paid" is needed, since an earlier visit has "tax"`,
    tax_paid is none or order.any(line => line.tax_rate is not none),
    `"tax_paid" needs a line that has a "tax_rate"`,
    delivery is none or (delivery else 0) + (tax_paid else 0) <= paid,
    `"delivery" and any "tax_paid" can't add up to more than "paid"`,
    (tax_paid else 0) <= paid,
    `"tax_paid" can't be more than "paid"`

pub Sale is Json { null_is_none = false }

// All that came back on earlier visits.
pub fn Sale.returned_earlier(self) -> List<Item> { @returns.flat_map(visit => visit.items) }

pub type Order = List<Line>
  where has_distinct_skus(it), "lists a sku twice: give it one line, with a quantity",
    shelf_total(it) is not none, "adds up to more than a trillion"

// An earlier return. `refunded` is the money that really changed hands, which needn't be what this
// program said. `tax` is the part of it that was tax.
pub data Visit { items: List<Item>, refunded: Refund, tax: Refund? = none }

pub Visit is Json { null_is_none = false }

// A sum below zero is most likely a wrong sign, which could pay out more than the whole payment.
pub type Visits = List<Visit>
  where net_refund(it) is not none, "must have refunds that add up to between 0 and a trillion",
    net_tax(it) is not none,
    `must have "tax" amounts that add up to between 0 and a trillion`

fn has_distinct_skus(lines: [Line]) -> Bool {
  // A return is matched to its line by sku, so a second line would let one unit come back as two.
  claim result == lines.all_distinct(line => line.sku)

  Set.of(lines.map(line => line.sku)).size == lines.size
}

// What the customer has had back, less what they've repaid, or none if that isn't an Amount.
pub fn net_refund(visits: [Visit]) -> Amount? {
  claim if result is some(net) { net == visits.sum(visit => visit.refunded) }
  claim (result is not none) == (0 <= visits.sum(visit => visit.refunded) <= max_amount)

  cents = visits.sum(visit => i128(visit.refunded.units))
  Amount.of(Money.units(try Int.of(cents)))
}

// The part of that which was tax, or none if it isn't an Amount.
pub fn net_tax(visits: [Visit]) -> Amount? {
  claim if result is some(net) { net == visits.sum(visit => visit.tax else 0) }
  claim (result is not none) == (0 <= visits.sum(visit => visit.tax else 0) <= max_amount)

  cents = visits.sum(visit => i128((visit.tax else 0).units))
  Amount.of(Money.units(try Int.of(cents)))
}
