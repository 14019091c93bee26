// Sales with a delivery charge, and the statements that they should give. The owner sent in all but
// the full return.
import server/scenarios
import ./commands { expect_mistake, expect_statement }

test "the first return doesn't give back the delivery" with scenarios {
  sale = """
    \{"order": [
      \{"sku": "shirt", "price": 20.00, "quantity": 3, "tax_rate": 8.875},
      \{"sku": "socks", "price": 5.00, "tax_rate": 8.875}],
     "paid": 55.94, "tax_paid": 3.99, "delivery": 6.95,
     "promotions": [
      \{"type": "multi_buy", "name": "3 shirts for 2", "skus": ["shirt"], "buy": 3, "pay_for": 2}]}
    """
  expect_statement(
    sale,
    "socks",
    """
      Kept:
        shirt  3 x  20.00  60.00

      Deals:            Outcome    Times  Saved at purchase  Saves now
        3 shirts for 2  survived  1 -> 1              20.00      20.00

      Tax:      Taxable   Tax
        8.875%    40.00  3.55

      Totals:              With tax  Of which tax
      Paid                    55.94          3.99
      Price of kept items     43.55          3.55
      Delivery                 6.95          0.00
      Total refund             5.44          0.44
      Refunded earlier         0.00          0.00
      REFUND NOW               5.44          0.44

      Once it's settled, add this to the sale's "returns":
        \{"items":[\{"sku":"socks","quantity":1}],"refunded":5.44,"tax":0.44}

      """,
  )
}

test "delivery doesn't count toward a threshold" with scenarios {
  sale = """
    \{"order": [
      \{"sku": "coat", "price": 98.00},
      \{"sku": "scarf", "price": 25.00}],
     "paid": 114.95, "delivery": 6.95,
     "promotions": [
      \{"type": "amount_off", "name": "15 off over 100", "above": 100.00, "amount": 15.00}]}
    """
  expect_statement(
    sale,
    "scarf",
    """
      Kept:
        coat  1 x  98.00  98.00

      Deals:             Outcome   Times  Saved at purchase  Saves now
        15 off over 100  lost     1 -> 0              15.00       0.00

      Paid                 114.95
      Price of kept items   98.00
      Delivery               6.95
      Total refund          10.00
      Refunded earlier       0.00
      REFUND NOW            10.00

      Once it's settled, add this to the sale's "returns":
        \{"items":[\{"sku":"scarf","quantity":1}],"refunded":10.00}

      """,
  )
}

test "a delivery that was refunded by mistake is owed back" with scenarios {
  sale = """
    \{"order": [
      \{"sku": "shirt", "price": 20.00, "quantity": 3},
      \{"sku": "socks", "price": 5.00}],
     "paid": 51.95, "delivery": 6.95,
     "promotions": [
      \{"type": "multi_buy", "name": "3 shirts for 2", "skus": ["shirt"], "buy": 3, "pay_for": 2}],
     "returns": [\{"items": [\{"sku": "socks"}], "refunded": 11.95}]}
    """
  expect_statement(
    sale,
    "shirt",
    """
      Kept:
        shirt  2 x  20.00  40.00

      Deals:            Outcome   Times  Saved at purchase  Saves now
        3 shirts for 2  lost     1 -> 0              20.00       0.00

      Paid                 51.95
      Price of kept items  40.00
      Delivery              6.95
      Total refund          5.00
      Refunded earlier     11.95
      CUSTOMER OWES BACK    6.95

      Note: the earlier refunds come to more than the total refund that's now due.

      Once it's settled, add this to the sale's "returns":
        \{"items":[\{"sku":"shirt","quantity":1}],"refunded":-6.95}

      """,
  )
}

test "the kept items cost more than was paid once the delivery is counted" with scenarios {
  sale = """
    \{"order": [
      \{"sku": "coat", "price": 98.00, "tax_rate": 10},
      \{"sku": "socks", "price": 5.00, "tax_rate": 10}],
     "paid": 108.75, "tax_paid": 8.80, "delivery": 11.95,
     "promotions": [
      \{"type": "amount_off", "name": "15 off over 100", "above": 100.00, "amount": 15.00}]}
    """
  expect_statement(
    sale,
    "socks",
    """
      Kept:
        coat  1 x  98.00  98.00

      Deals:             Outcome   Times  Saved at purchase  Saves now
        15 off over 100  lost     1 -> 0              15.00       0.00

      Tax:   Taxable   Tax
        10%    98.00  9.80

      Totals:              With tax  Of which tax
      Paid                   108.75          8.80
      Price of kept items    107.80          9.80
      Delivery                11.95          0.00
      Total refund             0.00          0.00
      Refunded earlier         0.00          0.00
      REFUND NOW               0.00          0.00

      Note: the kept items cost more than was paid, so the total refund stops at 0.00.

      Once it's settled, add this to the sale's "returns":
        \{"items":[\{"sku":"socks","quantity":1}],"refunded":0.00,"tax":0.00}

      """,
  )
}

test "the whole order's price counts the delivery" with scenarios {
  sale = """
    \{"order": [
      \{"sku": "mug", "price": 8.00, "quantity": 2}],
     "paid": 20.00, "delivery": 4.95}
    """
  expect_statement(
    sale,
    "mug",
    """
      Kept:
        mug  1 x  8.00  8.00

      Deals: none

      Paid                 20.00
      Price of kept items   8.00
      Delivery              4.95
      Total refund          7.05
      Refunded earlier      0.00
      REFUND NOW            7.05

      Note: the whole order prices at 20.95, but 20.00 was paid.

      Once it's settled, add this to the sale's "returns":
        \{"items":[\{"sku":"mug","quantity":1}],"refunded":7.05}

      """,
  )
}

test "a delivery of 0.00 has its row" with scenarios {
  sale = """
    \{"order": [
      \{"sku": "mug", "price": 8.00, "quantity": 2}],
     "paid": 16.00, "delivery": 0.00}
    """
  expect_statement(
    sale,
    "mug",
    """
      Kept:
        mug  1 x  8.00  8.00

      Deals: none

      Paid                 16.00
      Price of kept items   8.00
      Delivery              0.00
      Total refund          8.00
      Refunded earlier      0.00
      REFUND NOW            8.00

      Once it's settled, add this to the sale's "returns":
        \{"items":[\{"sku":"mug","quantity":1}],"refunded":8.00}

      """,
  )
}

test "a delivery and tax that come to more than the payment are refused" with scenarios {
  sale = """
    \{"order": [
      \{"sku": "shirt", "price": 20.00, "quantity": 3, "tax_rate": 8.875},
      \{"sku": "socks", "price": 5.00, "tax_rate": 8.875}],
     "paid": 55.94, "tax_paid": 3.99, "delivery": 51.96,
     "promotions": [
      \{"type": "multi_buy", "name": "3 shirts for 2", "skus": ["shirt"], "buy": 3, "pay_for": 2}]}
    """
  expect_mistake(sale, "socks", naming: "delivery")
}

test "a negative delivery is refused" with scenarios {
  sale = """
    \{"order": [
      \{"sku": "mug", "price": 8.00, "quantity": 2}],
     "paid": 16.00, "delivery": -0.01}
    """
  expect_mistake(sale, "mug", naming: "delivery")
}

test "a full return gives back the delivery too" with scenarios {
  sale = """
    \{"order": [
      \{"sku": "shirt", "price": 20.00, "quantity": 3, "tax_rate": 8.875},
      \{"sku": "socks", "price": 5.00, "tax_rate": 8.875}],
     "paid": 55.94, "tax_paid": 3.99, "delivery": 6.95,
     "promotions": [
      \{"type": "multi_buy", "name": "3 shirts for 2", "skus": ["shirt"], "buy": 3, "pay_for": 2}],
     "returns": [\{"items": [\{"sku": "socks"}], "refunded": 5.44, "tax": 0.44}]}
    """
  expect_statement(
    sale,
    "shirt=3",
    """
      Kept: nothing

      Deals:            Outcome   Times  Saved at purchase  Saves now
        3 shirts for 2  lost     1 -> 0              20.00       0.00

      Tax: none

      Totals:              With tax  Of which tax
      Paid                    55.94          3.99
      Price of kept items      0.00          0.00
      Delivery                 0.00          0.00
      Total refund            55.94          3.99
      Refunded earlier         5.44          0.44
      REFUND NOW              50.50          3.55

      Once it's settled, add this to the sale's "returns":
        \{"items":[\{"sku":"shirt","quantity":3}],"refunded":50.50,"tax":3.55}

      """,
  )
}
