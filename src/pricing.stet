// The price of a basket of items.
import ./money { Amount }
import ./order { Line, shelf_total }

pub data Pricing { shelf: Amount, total: Amount }

// The basket has to be an order, or what's kept of one.
pub fn price(basket: [Line]) -> Pricing {
  // Nothing costs more than it does on the shelf, so an empty basket is free.
  claim result.total <= basket.sum(line => line.price * line.quantity)

  shelf = shelf_total(basket) else panic("an order's total is checked when it's read")
  Pricing { shelf, total: shelf }
}
