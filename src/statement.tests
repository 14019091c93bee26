import ./budget { TooComplex }
import ./samples { line, multi_buy }
import ./settlement { settle }

// This is enough to price the pens, and not the screws.
const small_limit = 100_000

fn pens_and_screws() -> Sale {
  screws = List.filled_by(100, at => line("screw {at}", 1, 7))
  Sale {
    order: screws + [line("pen", 3, 4)],
    paid: 500,
    promotions: [
      multi_buy(screws.map(screw => screw.sku), 5, pay_for: 4),
      multi_buy(["pen"], 2, pay_for: 1),
    ],
  }
}

fn all_of(lines: [Line]) -> List<Item> {
  lines.map(each => Item { sku: each.sku, quantity: each.quantity })
}

test "a visit is settled when only the whole order is too complex to price" {
  sale = pens_and_screws()
  screws = all_of(sale.order[..100])
  expect statement(sale, screws, settle(sale, screws, small_limit)).starts_with("""
    Kept:
      pen  4 x  3.00  12.00

    Deals:     Outcome   Times  Saved at purchase  Saves now
      2 for 1  ?        ? -> 2                  ?       6.00

    Paid                 500.00
    Price of kept items    6.00
    Total refund         494.00
    Refunded earlier       0.00
    REFUND NOW           494.00

    Note: the whole order is too complex to price, so the deals at purchase aren't known.

    Once it's settled
    """)
}

test "there's no settlement when the kept items are too complex to price" {
  expect settle(pens_and_screws(), [Item { sku: "pen" }], small_limit) fails TooComplex {}
}

test "a full return needs no work at all" {
  sale = pens_and_screws()
  everything = all_of(sale.order)
  settlement = settle(sale, everything, limit: 0)
  expect settlement.refund_now == sale.paid
  expect statement(sale, everything, settlement).starts_with("Kept: nothing\n\nDeals: none\n")
}
