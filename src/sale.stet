// All that's known about a sale before this visit.
import ./money { Amount, Money, Refund }
import ./order { Item, Line, shelf_total }

pub data Sale { order: Order, paid: Amount, returns: Visits = [] }

pub type Order = List<Line>
  where has_distinct_skus(it), "lists a sku twice: give it one line, with a quantity",
    shelf_total(it) is not none, "adds up to more than a trillion"

// An earlier return. `refunded` is the money that really changed hands, which needn't be what this
// program said.
pub data Visit { items: List<Item>, refunded: Refund }

pub type Visits = List<Visit> where net_refund(it) is not none, "add up to more than a trillion"

fn has_distinct_skus(lines: [Line]) -> Bool {
  Set.of(lines.map(line => line.sku)).size == lines.size
}

// What the customer has had back, less what they've repaid, or none if that's too large.
pub fn net_refund(visits: [Visit]) -> Refund? {
  claim if result is some(net) { net == visits.sum(visit => visit.refunded) }

  var net: Refund = 0
  for visit in visits { net = try Refund.of(net + visit.refunded) }
  net
}
