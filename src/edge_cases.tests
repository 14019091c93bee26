// Sales at the edges of the rules that the owner sent in, and what they should give.
import server/scenarios
import ./commands { expect_mistake, expect_statement }

test "a new deal isn't shown if a threshold discount rounds its saving away" with scenarios {
  sale = """
    \{"order": [
      \{"sku": "shirt", "price": 20.00, "quantity": 2},
      \{"sku": "tie", "price": 19.99}],
     "paid": 20.00,
     "promotions": [
      \{"type": "multi_buy", "name": "Any 3 for 2", "buy": 3, "pay_for": 2,
        "skus": ["shirt", "tie"]},
      \{"type": "bundle", "name": "Shirt and tie", "price": 39.98,
        "parts": [\{"skus": ["shirt"]}, \{"skus": ["tie"]}]},
      \{"type": "percent_off", "name": "Half price", "above": 0.00, "percent": 50.00}]}
    """
  expect_statement(
    sale,
    "shirt",
    """
      Kept:
        shirt  1 x  20.00  20.00
        tie    1 x  19.99  19.99

      Deals:         Outcome    Times  Saved at purchase  Saves now
        Any 3 for 2  lost      1 -> 0              19.99       0.00
        Half price   survived  1 -> 1              20.00      20.00

      Paid                 20.00
      Price of kept items  19.99
      Total refund          0.01
      Refunded earlier      0.00
      REFUND NOW            0.01

      Once it's settled, add this to the sale's "returns":
        \{"items":[\{"sku":"shirt","quantity":1}],"refunded":0.01}

      """,
  )
}

test "one section keeps its deal in a tie while another needs a new one" with scenarios {
  sale = """
    \{"order": [
      \{"sku": "shirt", "price": 20.00, "quantity": 2},
      \{"sku": "wool-socks", "price": 8.00},
      \{"sku": "socks", "price": 5.00},
      \{"sku": "mug", "price": 40.00, "quantity": 3}],
     "paid": 112.50,
     "promotions": [
      \{"type": "multi_buy", "name": "Socks 2 for 1", "buy": 2, "pay_for": 1,
        "skus": ["wool-socks", "socks"]},
      \{"type": "multi_buy", "name": "Clothes 3 for 2", "buy": 3, "pay_for": 2,
        "skus": ["shirt", "wool-socks", "socks"]},
      \{"type": "multi_buy", "name": "3 mugs for 2", "skus": ["mug"], "buy": 3, "pay_for": 2},
      \{"type": "bundle", "name": "2 mugs for 72", "price": 72.00,
        "parts": [\{"skus": ["mug"], "quantity": 2}]},
      \{"type": "amount_off", "name": "10 off over 50", "above": 50.00, "amount": 10.00},
      \{"type": "percent_off", "name": "10% off over 75", "above": 75.00, "percent": 10.00}]}
    """
  expect_statement(
    sale,
    "shirt mug",
    """
      Kept:
        shirt       1 x  20.00  20.00
        wool-socks  1 x   8.00   8.00
        socks       1 x   5.00   5.00
        mug         2 x  40.00  80.00

      Deals:             Outcome    Times  Saved at purchase  Saves now
        Clothes 3 for 2  survived  1 -> 1               8.00       5.00
        3 mugs for 2     lost      1 -> 0              40.00       0.00
        2 mugs for 72    new       0 -> 1               0.00       8.00
        10% off over 75  survived  1 -> 1              12.50      10.00

      Paid                 112.50
      Price of kept items   90.00
      Total refund          22.50
      Refunded earlier       0.00
      REFUND NOW            22.50

      Once it's settled, add this to the sale's "returns":
        \{"items":[\{"sku":"shirt","quantity":1},\{"sku":"mug","quantity":1}],"refunded":22.50}

      """,
  )
}

test "a visit with no items can settle tax alone" with scenarios {
  sale = """
    \{"order": [
      \{"sku": "bulb", "price": 10.00, "quantity": 2, "tax_rate": 8}],
     "paid": 21.60, "tax_paid": 1.60,
     "returns": [
      \{"items": [\{"sku": "bulb"}], "refunded": 10.80, "tax": 0.00}]}
    """
  expect_statement(
    sale,
    "",
    """
      Kept:
        bulb  1 x  10.00  10.00

      Deals: none

      Tax:  Taxable   Tax
        8%    10.00  0.80

      Totals:              With tax  Of which tax
      Paid                    21.60          1.60
      Price of kept items     10.80          0.80
      Total refund            10.80          0.80
      Refunded earlier        10.80          0.00
      REFUND NOW               0.00          0.80

      Once it's settled, add this to the sale's "returns":
        \{"items":[],"refunded":0.00,"tax":0.80}

      """,
  )
}

test "a free sticker keeps its tax row and the delivery" with scenarios {
  sale = """
    \{"order": [
      \{"sku": "lamp", "price": 50.00, "tax_rate": 10},
      \{"sku": "sticker", "price": 0.00, "tax_rate": 20}],
     "paid": 61.95, "tax_paid": 5.00, "delivery": 6.95}
    """
  expect_statement(
    sale,
    "lamp",
    """
      Kept:
        sticker  1 x  0.00  0.00

      Deals: none

      Tax:   Taxable   Tax
        20%     0.00  0.00

      Totals:              With tax  Of which tax
      Paid                    61.95          5.00
      Price of kept items      0.00          0.00
      Delivery                 6.95          0.00
      Total refund            55.00          5.00
      Refunded earlier         0.00          0.00
      REFUND NOW              55.00          5.00

      Once it's settled, add this to the sale's "returns":
        \{"items":[\{"sku":"lamp","quantity":1}],"refunded":55.00,"tax":5.00}

      """,
  )
}

test "returning the free sticker gives back the delivery" with scenarios {
  sale = """
    \{"order": [
      \{"sku": "lamp", "price": 50.00, "tax_rate": 10},
      \{"sku": "sticker", "price": 0.00, "tax_rate": 20}],
     "paid": 61.95, "tax_paid": 5.00, "delivery": 6.95,
     "returns": [
      \{"items": [\{"sku": "lamp"}], "refunded": 55.00, "tax": 5.00}]}
    """
  expect_statement(
    sale,
    "sticker",
    """
      Kept: nothing

      Deals: none

      Tax: none

      Totals:              With tax  Of which tax
      Paid                    61.95          5.00
      Price of kept items      0.00          0.00
      Delivery                 0.00          0.00
      Total refund            61.95          5.00
      Refunded earlier        55.00          5.00
      REFUND NOW               6.95          0.00

      Once it's settled, add this to the sale's "returns":
        \{"items":[\{"sku":"sticker","quantity":1}],"refunded":6.95,"tax":0.00}

      """,
  )
}

test "returning a pen leaves a multi-buy on the same units" with scenarios {
  sale = """
    \{"order": [
      \{"sku": "wine", "price": 10.00, "tax_rate": 20},
      \{"sku": "book", "price": 10.00, "tax_rate": 5},
      \{"sku": "map", "price": 10.00, "tax_rate": 5},
      \{"sku": "pen", "price": 3.00}],
     "paid": 25.50, "tax_paid": 2.50,
     "promotions": [
      \{"type": "multi_buy", "name": "2 for 1", "buy": 2, "pay_for": 1,
        "skus": ["wine", "book", "map"]}]}
    """
  expect_statement(
    sale,
    "pen",
    """
      Kept:
        wine  1 x  10.00  10.00
        book  1 x  10.00  10.00
        map   1 x  10.00  10.00

      Deals:     Outcome    Times  Saved at purchase  Saves now
        2 for 1  survived  1 -> 1              10.00      10.00

      Tax:   Taxable   Tax
        20%    10.00  2.00
        5%     10.00  0.50

      Totals:              With tax  Of which tax
      Paid                    25.50          2.50
      Price of kept items     22.50          2.50
      Total refund             3.00          0.00
      Refunded earlier         0.00          0.00
      REFUND NOW               3.00          0.00

      Once it's settled, add this to the sale's "returns":
        \{"items":[\{"sku":"pen","quantity":1}],"refunded":3.00,"tax":0.00}

      """,
  )
}

test "a sku that looks like a quantity is refused when it's typed alone" with scenarios {
  sale = """
    \{"order": [
      \{"sku": "size", "price": 5.00, "quantity": 9},
      \{"sku": "size=9", "price": 100.00}],
     "paid": 145.00}
    """
  expect_mistake(sale, "size=9", naming: "size=9=1")
}

test "a misspelled list of returns is refused" with scenarios {
  sale = """
    \{"order": [
      \{"sku": "shirt", "price": 20.00, "quantity": 3}],
     "paid": 60.00,
     "retruns": [
      \{"items": [\{"sku": "shirt"}], "refunded": 20.00}]}
    """
  expect_mistake(sale, "shirt", naming: "retruns")
}
