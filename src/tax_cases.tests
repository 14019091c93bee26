// Taxed sales that the owner sent in, with the statements that they should give.
import server/scenarios
import ./commands { expect_mistake, expect_statement }

test "the first return gives back only its own tax" with scenarios {
  sale = """
    \{"order": [
      \{"sku": "coat", "price": 240.00, "quantity": 1, "tax_rate": 8.875},
      \{"sku": "shirt", "price": 20.00, "quantity": 3, "tax_rate": 8.875},
      \{"sku": "socks", "price": 5.00, "quantity": 1, "tax_rate": 8.875}],
     "paid": 310.29, "tax_paid": 25.29,
     "promotions": [
      \{"type": "multi_buy", "name": "3 shirts for 2", "skus": ["shirt"], "buy": 3, "pay_for": 2}]}
    """
  expect_statement(
    sale,
    "socks",
    """
      Kept:
        coat   1 x  240.00  240.00
        shirt  3 x   20.00   60.00

      Deals:            Outcome    Times  Saved at purchase  Saves now
        3 shirts for 2  survived  1 -> 1              20.00      20.00

      Tax:      Taxable    Tax
        8.875%   280.00  24.85

      Totals:              With tax  Of which tax
      Paid                   310.29         25.29
      Price of kept items    304.85         24.85
      Total refund             5.44          0.44
      Refunded earlier         0.00          0.00
      REFUND NOW               5.44          0.44

      Once it's settled, add this to the sale's "returns":
        \{"items":[\{"sku":"socks","quantity":1}],"refunded":5.44,"tax":0.44}

      """,
  )
}

test "a bundle, a multi-buy and a discount are shared among three rates" with scenarios {
  sale = """
    \{"order": [
      \{"sku": "sandwich", "price": 6.49, "quantity": 1},
      \{"sku": "soda", "price": 2.29, "quantity": 4, "tax_rate": 8.25},
      \{"sku": "wine", "price": 14.99, "quantity": 2, "tax_rate": 12.5},
      \{"sku": "pan", "price": 32.00, "quantity": 1, "tax_rate": 8.25},
      \{"sku": "nuts", "price": 4.50, "quantity": 1},
      \{"sku": "chips", "price": 1.99, "quantity": 1},
      \{"sku": "candy", "price": 1.99, "quantity": 1, "tax_rate": 8.25}],
     "paid": 80.49, "tax_paid": 6.39,
     "promotions": [
      \{"type": "bundle", "name": "Lunch deal",
       "parts": [\{"skus": ["sandwich"]}, \{"skus": ["soda"]}], "price": 7.00},
      \{"type": "multi_buy", "name": "3 snacks for 2", "skus": ["nuts", "chips", "candy"],
       "buy": 3, "pay_for": 2},
      \{"type": "percent_off", "name": "10% off over 50", "above": 50.00, "percent": 10.00}]}
    """
  expect_statement(
    sale,
    "wine",
    """
      Kept:
        sandwich  1 x   6.49   6.49
        soda      4 x   2.29   9.16
        wine      1 x  14.99  14.99
        pan       1 x  32.00  32.00
        nuts      1 x   4.50   4.50
        chips     1 x   1.99   1.99
        candy     1 x   1.99   1.99

      Deals:             Outcome    Times  Saved at purchase  Saves now
        Lunch deal       survived  1 -> 1               1.78       1.78
        3 snacks for 2   survived  1 -> 1               1.99       1.99
        10% off over 50  survived  1 -> 1               8.24       6.74

      Tax:     Taxable   Tax
        12.5%    13.49  1.69
        8.25%    36.63  3.02
        0%       10.49  0.00

      Totals:              With tax  Of which tax
      Paid                    80.49          6.39
      Price of kept items     65.32          4.71
      Total refund            15.17          1.68
      Refunded earlier         0.00          0.00
      REFUND NOW              15.17          1.68

      Once it's settled, add this to the sale's "returns":
        \{"items":[\{"sku":"wine","quantity":1}],"refunded":15.17,"tax":1.68}

      """,
  )
}

test "money that's owed back includes its tax" with scenarios {
  sale = """
    \{"order": [
      \{"sku": "shirt", "price": 20.00, "quantity": 3, "tax_rate": 6},
      \{"sku": "jacket", "price": 35.00, "quantity": 1, "tax_rate": 6},
      \{"sku": "scarf", "price": 25.00, "quantity": 1, "tax_rate": 6},
      \{"sku": "socks", "price": 8.00, "quantity": 1, "tax_rate": 6}],
     "paid": 98.58, "tax_paid": 5.58,
     "promotions": [
      \{"type": "multi_buy", "name": "3 shirts for 2", "skus": ["shirt"], "buy": 3, "pay_for": 2},
      \{"type": "amount_off", "name": "15 off over 100", "above": 100.00, "amount": 15.00}],
     "returns": [
      \{"items": [\{"sku": "scarf", "quantity": 1}], "refunded": 26.50, "tax": 1.50}]}
    """
  expect_statement(
    sale,
    "socks",
    """
      Kept:
        shirt   3 x  20.00  60.00
        jacket  1 x  35.00  35.00

      Deals:             Outcome    Times  Saved at purchase  Saves now
        3 shirts for 2   survived  1 -> 1              20.00      20.00
        15 off over 100  lost      1 -> 0              15.00       0.00

      Tax:  Taxable   Tax
        6%    75.00  4.50

      Totals:              With tax  Of which tax
      Paid                    98.58          5.58
      Price of kept items     79.50          4.50
      Total refund            19.08          1.08
      Refunded earlier        26.50          1.50
      CUSTOMER OWES BACK       7.42          0.42

      Note: the earlier refunds come to more than the total refund that's now due.

      Once it's settled, add this to the sale's "returns":
        \{"items":[\{"sku":"socks","quantity":1}],"refunded":-7.42,"tax":-0.42}

      """,
  )
}

test "tax can be owed back while the rest is refunded" with scenarios {
  sale = """
    \{"order": [
      \{"sku": "grill", "price": 80.00, "quantity": 1, "tax_rate": 10},
      \{"sku": "steak", "price": 30.00, "quantity": 1},
      \{"sku": "tongs", "price": 12.00, "quantity": 1, "tax_rate": 10}],
     "paid": 119.40, "tax_paid": 8.40,
     "promotions": [
      \{"type": "bundle", "name": "Grill and steak",
       "parts": [\{"skus": ["grill"]}, \{"skus": ["steak"]}], "price": 99.00}],
     "returns": [
      \{"items": [\{"sku": "tongs", "quantity": 1}], "refunded": 13.20, "tax": 1.20}]}
    """
  expect_statement(
    sale,
    "steak",
    """
      Kept:
        grill  1 x  80.00  80.00

      Deals:             Outcome   Times  Saved at purchase  Saves now
        Grill and steak  lost     1 -> 0              11.00       0.00

      Tax:   Taxable   Tax
        10%    80.00  8.00

      Totals:              With tax  Of which tax
      Paid                   119.40          8.40
      Price of kept items     88.00          8.00
      Total refund            31.40          0.40
      Refunded earlier        13.20          1.20
      REFUND NOW              18.20         -0.80

      Once it's settled, add this to the sale's "returns":
        \{"items":[\{"sku":"steak","quantity":1}],"refunded":18.20,"tax":-0.80}

      """,
  )
}

test "a bundle's leftover cent goes to the highest of the rates that tie" with scenarios {
  sale = """
    \{"order": [
      \{"sku": "book", "price": 10.00, "quantity": 1, "tax_rate": 5},
      \{"sku": "mug", "price": 10.00, "quantity": 1, "tax_rate": 20},
      \{"sku": "tea", "price": 10.00, "quantity": 1},
      \{"sku": "card", "price": 3.00, "quantity": 1, "tax_rate": 20}],
     "paid": 29.27, "tax_paid": 2.58,
     "promotions": [
      \{"type": "bundle", "name": "Gift set",
       "parts": [\{"skus": ["book"]}, \{"skus": ["mug"]}, \{"skus": ["tea"]}], "price": 23.69}]}
    """
  expect_statement(
    sale,
    "card",
    """
      Kept:
        book  1 x  10.00  10.00
        mug   1 x  10.00  10.00
        tea   1 x  10.00  10.00

      Deals:      Outcome    Times  Saved at purchase  Saves now
        Gift set  survived  1 -> 1               6.31       6.31

      Tax:   Taxable   Tax
        20%     7.89  1.58
        5%      7.90  0.40
        0%      7.90  0.00

      Totals:              With tax  Of which tax
      Paid                    29.27          2.58
      Price of kept items     25.67          1.98
      Total refund             3.60          0.60
      Refunded earlier         0.00          0.00
      REFUND NOW               3.60          0.60

      Once it's settled, add this to the sale's "returns":
        \{"items":[\{"sku":"card","quantity":1}],"refunded":3.60,"tax":0.60}

      """,
  )
}

test "the tax part is no more than the total refund" with scenarios {
  sale = """
    \{"order": [
      \{"sku": "lamp", "price": 50.00, "quantity": 1, "tax_rate": 8},
      \{"sku": "bulb", "price": 10.00, "quantity": 1, "tax_rate": 8}],
     "paid": 54.50, "tax_paid": 4.80}
    """
  expect_statement(
    sale,
    "bulb",
    """
      Kept:
        lamp  1 x  50.00  50.00

      Deals: none

      Tax:  Taxable   Tax
        8%    50.00  4.00

      Totals:              With tax  Of which tax
      Paid                    54.50          4.80
      Price of kept items     54.00          4.00
      Total refund             0.50          0.50
      Refunded earlier         0.00          0.00
      REFUND NOW               0.50          0.50

      Note: the whole order prices at 64.80, but 54.50 was paid.

      Once it's settled, add this to the sale's "returns":
        \{"items":[\{"sku":"bulb","quantity":1}],"refunded":0.50,"tax":0.50}

      """,
  )
}

test "a full return gives back all the tax that was charged" with scenarios {
  sale = """
    \{"order": [
      \{"sku": "coat", "price": 240.00, "quantity": 1, "tax_rate": 8.875},
      \{"sku": "shirt", "price": 20.00, "quantity": 3, "tax_rate": 8.875},
      \{"sku": "socks", "price": 5.00, "quantity": 1, "tax_rate": 8.875}],
     "paid": 310.31, "tax_paid": 25.31,
     "promotions": [
      \{"type": "multi_buy", "name": "3 shirts for 2", "skus": ["shirt"], "buy": 3, "pay_for": 2}],
     "returns": [
      \{"items": [\{"sku": "socks", "quantity": 1}], "refunded": 5.00}]}
    """
  expect_statement(
    sale,
    "coat shirt=3",
    """
      Kept: nothing

      Deals:            Outcome   Times  Saved at purchase  Saves now
        3 shirts for 2  lost     1 -> 0              20.00       0.00

      Tax: none

      Totals:              With tax  Of which tax
      Paid                   310.31         25.31
      Price of kept items      0.00          0.00
      Total refund           310.31         25.31
      Refunded earlier         5.00          0.00
      REFUND NOW             305.31         25.31

      Note: the whole order prices at 310.29, but 310.31 was paid.
      Note: the whole order's tax comes to 25.29, but 25.31 was charged.
      Note: an earlier visit has no "tax", so its tax is counted as 0.00.

      Once it's settled, add this to the sale's "returns":
        \{"items":[\{"sku":"coat","quantity":1},\{"sku":"shirt","quantity":3}],"refunded":305.31,"tax":25.31}

      """,
  )
}

test "tax rates without the tax that was paid are refused" with scenarios {
  sale = """
    \{"order": [
      \{"sku": "coat", "price": 240.00, "quantity": 1, "tax_rate": 8.875},
      \{"sku": "shirt", "price": 20.00, "quantity": 3, "tax_rate": 8.875},
      \{"sku": "socks", "price": 5.00, "quantity": 1, "tax_rate": 8.875}],
     "paid": 310.29,
     "promotions": [
      \{"type": "multi_buy", "name": "3 shirts for 2", "skus": ["shirt"], "buy": 3, "pay_for": 2}]}
    """
  expect_mistake(sale, "socks", naming: "tax_paid")
}
