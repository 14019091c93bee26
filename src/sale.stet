// All that's known about a sale before this visit. These types are the sale file's format.
import json { Json }
import ./money { Amount, Money, Refund, max_amount }
import ./order { Item, Line, shelf_total }
import ./promotions { Promotion }

pub data Sale is Json {
  order: Order,
  paid: Amount,
  promotions: List<Promotion> = [],
  returns: Visits = [],
}

// All that came back on earlier visits.
pub fn Sale.returned_earlier(self) -> List<Item> { @returns.flat_map(visit => visit.items) }

pub type Order = List<Line>
  where has_distinct_skus(it), "lists a sku twice: give it one line, with a quantity",
    shelf_total(it) is not none, "adds up to more than a trillion"

// An earlier return. `refunded` is the money that really changed hands, which needn't be what this
// program said.
pub data Visit is Json { items: List<Item>, refunded: Refund }

// A sum below zero is most likely a wrong sign, which could pay out more than the whole payment.
pub type Visits = List<Visit>
  where net_refund(it) is not none, "must have refunds that add up to between 0 and a trillion"

fn has_distinct_skus(lines: [Line]) -> Bool {
  // A return is matched to its line by sku, so a second line would let one unit come back as two.
  claim result == lines.all_distinct(line => line.sku)

  Set.of(lines.map(line => line.sku)).size == lines.size
}

// What the customer has had back, less what they've repaid, or none if that isn't an Amount.
pub fn net_refund(visits: [Visit]) -> Amount? {
  claim if result is some(net) { net == visits.sum(visit => visit.refunded) }
  claim (result is not none) == (0 <= visits.sum(visit => visit.refunded) <= max_amount)

  cents = visits.sum(visit => i128(visit.refunded.units))
  Amount.of(Money.units(try Int.of(cents)))
}
