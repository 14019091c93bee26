// Sales with several sections that the owner sent in, and the statements that they should give.
import server/scenarios
import ./cases { expect_statement }

// Drinks in bulk, and a taxed grill that's in one deal with two untaxed hams.
fn drinks_and_grill(payment: Str, grill_deal: Str) -> Text {
  """
    \{"order": [
      \{"sku": "cola", "price": 3.00, "quantity": 750},
      \{"sku": "soda", "price": 2.00, "quantity": 750},
      \{"sku": "water", "price": 1.00, "quantity": 750},
      \{"sku": "ham", "price": 100.00, "quantity": 2},
      \{"sku": "grill", "price": 100.00, "tax_rate": 20}],
     {payment},
     "promotions": [
      \{"type": "multi_buy", "name": "12 for 10", "buy": 12, "pay_for": 10,
        "skus": ["cola", "soda", "water"]},
      \{"type": "bundle", "name": "Six-pack", "price": 10.50, "parts": [
        \{"skus": ["cola", "soda", "water"], "quantity": 6}]},
      {grill_deal}]}
    """
}

test "returning drinks leaves a grill free under its 2 for 1" with scenarios {
  deal = """
    \{"type": "multi_buy", "name": "2 for 1", "skus": ["grill", "ham"], "buy": 2, "pay_for": 1}
    """
  expect_statement(
    drinks_and_grill(`"paid": 3388.50, "tax_paid": 0.00`, deal),
    "cola=8",
    """
      Kept:
        cola   742 x    3.00  2226.00
        soda   750 x    2.00  1500.00
        water  750 x    1.00   750.00
        ham      2 x  100.00   200.00
        grill    1 x  100.00   100.00

      Deals:       Outcome               Times  Saved at purchase  Saves now
        12 for 10  partly survived  125 -> 124             374.00     372.00
        Six-pack   partly survived  125 -> 124             937.50     928.00
        2 for 1    survived             1 -> 1             100.00     100.00

      Tax:   Taxable   Tax
        20%     0.00  0.00
        0%   3376.00  0.00

      Totals:              With tax  Of which tax
      Paid                  3388.50          0.00
      Price of kept items   3376.00          0.00
      Total refund            12.50          0.00
      Refunded earlier         0.00          0.00
      REFUND NOW              12.50          0.00

      Once it's settled, add this to the sale's "returns":
        \{"items":[\{"sku":"cola","quantity":8}],"refunded":12.50,"tax":0.00}

      """,
  )
}

test "returning drinks leaves a grill in its bundle" with scenarios {
  deal = """
    \{"type": "bundle", "name": "Any two", "price": 100.00, "parts": [
      \{"skus": ["grill", "ham"], "quantity": 2}]}
    """
  expect_statement(
    drinks_and_grill(`"paid": 3398.50, "tax_paid": 10.00`, deal),
    "cola=8",
    """
      Kept:
        cola   742 x    3.00  2226.00
        soda   750 x    2.00  1500.00
        water  750 x    1.00   750.00
        ham      2 x  100.00   200.00
        grill    1 x  100.00   100.00

      Deals:       Outcome               Times  Saved at purchase  Saves now
        12 for 10  partly survived  125 -> 124             374.00     372.00
        Six-pack   partly survived  125 -> 124             937.50     928.00
        Any two    survived             1 -> 1             100.00     100.00

      Tax:   Taxable    Tax
        20%    50.00  10.00
        0%   3326.00   0.00

      Totals:              With tax  Of which tax
      Paid                  3398.50         10.00
      Price of kept items   3386.00         10.00
      Total refund            12.50          0.00
      Refunded earlier         0.00          0.00
      REFUND NOW              12.50          0.00

      Once it's settled, add this to the sale's "returns":
        \{"items":[\{"sku":"cola","quantity":8}],"refunded":12.50,"tax":0.00}

      """,
  )
}
