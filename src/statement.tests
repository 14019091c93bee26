import ./budget { TooComplex }
import ./order { Thousandths }
import ./samples { line, multi_buy, taxed }
import ./settlement { settle }

// This is enough to price the pens, and not the screws.
const small_limit = 100_000

fn pens_and_screws() -> Sale {
  screws = List.filled_by(100, at => line("screw {at}", 1, 7))
  Sale {
    order: screws + [line("pen", 3, 4)],
    paid: 500,
    promotions: [
      multi_buy(screws.map(screw => screw.sku), 5, pay_for: 4),
      multi_buy(["pen"], 2, pay_for: 1),
    ],
  }
}

fn all_of(lines: [Line]) -> List<Item> {
  lines.map(each => Item { sku: each.sku, quantity: each.quantity })
}

test "a visit is settled when only the whole order is too complex to price" {
  sale = pens_and_screws()
  screws = all_of(sale.order[..100])
  expect statement(sale, screws, settle(sale, screws, small_limit)).starts_with("""
    Kept:
      pen  4 x  3.00  12.00

    Deals:     Outcome   Times  Saved at purchase  Saves now
      2 for 1  ?        ? -> 2                  ?       6.00

    Paid                 500.00
    Price of kept items    6.00
    Total refund         494.00
    Refunded earlier       0.00
    REFUND NOW           494.00

    Note: the whole order is too complex to price, so the deals at purchase aren't known.
    Note: the payment wasn't checked, so compare it with the receipt.

    Once it's settled
    """)
}

test "there's no settlement when the kept items are too complex to price" {
  expect settle(pens_and_screws(), [Item { sku: "pen" }], small_limit) fails TooComplex {}
}

test "a full return needs no work at all" {
  sale = pens_and_screws()
  everything = all_of(sale.order)
  settlement = settle(sale, everything, limit: 0)
  expect settlement.refund_now == sale.paid
  expect statement(sale, everything, settlement).starts_with("Kept: nothing\n\nDeals: none\n")
}

test "the tax is settled when only the whole order is too complex to price" {
  untaxed = pens_and_screws()
  order = untaxed.order.map(each => Line { ..each, tax_rate: 10 })
  sale = Sale { order, paid: 500, tax_paid: 40, promotions: untaxed.promotions }
  screws = all_of(order[..100])
  expect statement(sale, screws, settle(sale, screws, small_limit)).contains("""
    REFUND NOW             493.40         39.40

    Note: the whole order is too complex to price, so the deals at purchase aren't known.
    Note: the payment wasn't checked, so compare it with the receipt.

    Once it's settled
    """)
}

test "there's an entry to add when only tax is due" {
  visit = Visit { items: [Item { sku: "bulb" }], refunded: 10.80 }
  sale = Sale { order: [taxed(8, "bulb", 10, 2)], paid: 21.60, tax_paid: 1.60, returns: [visit] }
  expect statement(sale, [], settle(sale, [])).ends_with("""
    REFUND NOW               0.00          0.80

    Note: an earlier visit has no "tax", so its tax is counted as 0.00.

    Once it's settled, add this to the sale's "returns":
      \{"items":[],"refunded":0.00,"tax":0.80}

    """)
}

test "the notes on earlier visits come last, once each" {
  untaxed = Visit { items: [], refunded: 10 }
  returns = [untaxed, Visit { items: [], refunded: 1.61, tax: 1.61 }, untaxed]
  sale = Sale { order: [taxed(8, "bulb", 10, 2)], paid: 21.60, tax_paid: 1.60, returns }
  expect notes_block(sale, settle(sale, [])) == """
    Note: the earlier refunds come to more than the total refund that's now due.
    Note: an earlier visit has no "tax", so its tax is counted as 0.00.
    Note: the earlier refunds come to 21.61, but only 21.60 was paid.
    Note: the earlier refunds' tax comes to 1.61, but only 1.60 was charged.

    """
}

test "a sale whose only rate is 0 is still taxed" {
  sale = Sale { order: [taxed(0, "bread", 2, 2)], paid: 4, tax_paid: 0 }
  bread = Item { sku: "bread" }
  text = statement(sale, [bread], settle(sale, [bread]))
  expect text.contains("\n  0%     2.00  0.00\n")
  expect text.ends_with(`"refunded":2.00,"tax":0.00}` + "\n")
}

test "a rate is shown without trailing zeros" {
  for (rate, shown) in [(100_000, "100"), (10_000, "10"), (7_050, "7.05"), (1, "0.001")] {
    expect levy_row(Levy { rate: Thousandths.units(rate), taxable: 0, tax: 0 })[0] == "  {shown}%"
  }
}
