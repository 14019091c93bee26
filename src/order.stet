// What was bought, and what's left of it after returns.
import json { Json }
import ./money { Amount, Money, max_amount }

pub const max_quantity = 1_000_000

pub type Sku = Text
  where not it.is_empty(), "can't be empty",
    not it.chars.any(c => c.is_unsafe_to_print()), "can't have control characters"

pub type Count = Int where 0 <= it <= max_quantity
pub type Quantity = Int where 1 <= it <= max_quantity

// Sales tax, as a percentage.
pub type Thousandths = Decimal(3)
pub type Rate = Thousandths where 0 <= it <= 100

// Some units of one product, each at the shelf price, which leaves tax out.
pub data Line { sku: Sku, price: Amount, quantity: Count = 1, tax_rate: Rate? = none }

pub Line is Json { null_is_none = false }

pub fn Line.rate(self) -> Rate { @tax_rate else 0 }

// Some units of one product that came back.
pub data Item { sku: Sku, quantity: Quantity = 1 }

pub type ReturnError = not_in_order(sku: Text) | too_many(sku: Text, bought: Int, returned: Int)

// Reads an item as a clerk types it: "shirt", or "shirt=2".
pub fn parse_item(text: Str) -> Item? {
  (sku, digits) = text.cut_last('=')
  quantity = try (digits else "1").parse_digits(10)
  Item { sku: try Sku.of(sku), quantity: try Quantity.of(quantity) }
}

// The price with no promotions, or none if that's too large to be an Amount.
pub fn shelf_total(lines: [Line]) -> Amount? {
  claim if result is some(total) { total == lines.sum(line => line.price * line.quantity) }
  claim (result is none) == (lines.sum(line => line.price * line.quantity) > max_amount)

  var total: Amount = 0
  for line in lines {
    cost = try line.price.units.checked_mul(line.quantity)
    total = try Amount.of(try Money.units(cost).checked_add(total))
  }

  total
}

pub spec fn units_of(items: [Item], sku: Str) -> Int {
  items.sum(item => if item.sku == sku { item.quantity } else { 0 })
}

// Whether every item was bought, and no more of it came back than was bought.
pub spec fn can_return(order: [Line], items: [Item]) -> Bool {
  every item in items { order.any(line => line.sku == item.sku) }
    and every line in order { units_of(items, line.sku) <= line.quantity }
}

// Returns the order's lines, less the returned items. A line with nothing left has a quantity of 0.
pub fn kept_lines(order: [Line], returned: [Item]) -> List<Line> {
  claim succeeds == can_return(order, returned)
  claim if succeeds {
    result.size == order.size and every at, line in order {
      result[at].sku == line.sku
        and result[at].price == line.price
        and result[at].tax_rate == line.tax_rate
        and result[at].quantity == line.quantity - units_of(returned, line.sku)
    }
  }

  var counts = Map.of(order, line => (line.sku, 0))
  for at, item in returned {
    invariant every sku: Sku { counts.has(sku) == order.any(line => line.sku == sku) }
    invariant every line in order { counts.get(line.sku) == units_of(returned[..at], line.sku) }
    invariant every earlier in returned[..at] { counts.has(earlier.sku) }

    edit count = counts.get(item.sku) else fail ReturnError.not_in_order(item.sku)
    count += item.quantity
  }

  var kept = List<Line>()
  for line in order {
    count = counts[line.sku]
    if count > line.quantity { fail ReturnError.too_many(line.sku, line.quantity, count) }
    kept.push(Line { ..line, quantity: line.quantity - count })
  }

  kept
}
