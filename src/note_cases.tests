// Sales with doubtful earlier visits that the owner sent in, and the statements that they should
// give.
import server/scenarios
import ./commands { expect_statement }

test "an earlier visit without its tax is pointed out" with scenarios {
  sale = """
    \{"order": [
      \{"sku": "coat", "price": 100.00, "tax_rate": 20},
      \{"sku": "shirt", "price": 50.00, "tax_rate": 20},
      \{"sku": "socks", "price": 10.00, "tax_rate": 20}],
     "paid": 192.00, "tax_paid": 32.00,
     "returns": [
      \{"items": [\{"sku": "coat"}], "refunded": 120.00}]}
    """
  expect_statement(
    sale,
    "socks",
    """
      Kept:
        shirt  1 x  50.00  50.00

      Deals: none

      Tax:   Taxable    Tax
        20%    50.00  10.00

      Totals:              With tax  Of which tax
      Paid                   192.00         32.00
      Price of kept items     60.00         10.00
      Total refund           132.00         22.00
      Refunded earlier       120.00          0.00
      REFUND NOW              12.00         22.00

      Note: an earlier visit has no "tax", so its tax is counted as 0.00.

      Once it's settled, add this to the sale's "returns":
        \{"items":[\{"sku":"socks","quantity":1}],"refunded":12.00,"tax":22.00}

      """,
  )
}

test "earlier tax of more than was charged is pointed out" with scenarios {
  sale = """
    \{"order": [
      \{"sku": "mug", "price": 10.00, "quantity": 3, "tax_rate": 10}],
     "paid": 33.00, "tax_paid": 3.00,
     "returns": [
      \{"items": [\{"sku": "mug"}], "refunded": 11.00, "tax": 100.00}]}
    """
  expect_statement(
    sale,
    "mug",
    """
      Kept:
        mug  1 x  10.00  10.00

      Deals: none

      Tax:   Taxable   Tax
        10%    10.00  1.00

      Totals:              With tax  Of which tax
      Paid                    33.00          3.00
      Price of kept items     11.00          1.00
      Total refund            22.00          2.00
      Refunded earlier        11.00        100.00
      REFUND NOW              11.00        -98.00

      Note: the earlier refunds' tax comes to 100.00, but only 3.00 was charged.

      Once it's settled, add this to the sale's "returns":
        \{"items":[\{"sku":"mug","quantity":1}],"refunded":11.00,"tax":-98.00}

      """,
  )
}

test "earlier refunds of more than was paid are pointed out" with scenarios {
  sale = """
    \{"order": [
      \{"sku": "mug", "price": 10.00, "quantity": 3}],
     "paid": 30.00,
     "returns": [
      \{"items": [\{"sku": "mug"}], "refunded": 1000.00}]}
    """
  expect_statement(
    sale,
    "mug",
    """
      Kept:
        mug  1 x  10.00  10.00

      Deals: none

      Paid                   30.00
      Price of kept items    10.00
      Total refund           20.00
      Refunded earlier     1000.00
      CUSTOMER OWES BACK    980.00

      Note: the earlier refunds come to more than the total refund that's now due.
      Note: the earlier refunds come to 1000.00, but only 30.00 was paid.

      Once it's settled, add this to the sale's "returns":
        \{"items":[\{"sku":"mug","quantity":1}],"refunded":-980.00}

      """,
  )
}

test "equal amounts get no note, and a tax of 0 counts as given" with scenarios {
  sale = """
    \{"order": [
      \{"sku": "mug", "price": 10.00, "quantity": 3, "tax_rate": 10},
      \{"sku": "tea", "price": 4.00}],
     "paid": 37.00, "tax_paid": 3.00,
     "returns": [
      \{"items": [\{"sku": "tea"}], "refunded": 4.00, "tax": 0.00},
      \{"items": [\{"sku": "mug", "quantity": 2}], "refunded": 33.00, "tax": 3.00}]}
    """
  expect_statement(
    sale,
    "mug",
    """
      Kept: nothing

      Deals: none

      Tax: none

      Totals:              With tax  Of which tax
      Paid                    37.00          3.00
      Price of kept items      0.00          0.00
      Total refund            37.00          3.00
      Refunded earlier        37.00          3.00
      REFUND NOW               0.00          0.00

      Once it's settled, add this to the sale's "returns":
        \{"items":[\{"sku":"mug","quantity":1}],"refunded":0.00,"tax":0.00}

      """,
  )
}
