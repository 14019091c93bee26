// Sales that the owner sent in, with the statements that they should give.
import server/scenarios
import ./bulk_sales { clothes_deals, clothes_lines, coffee_deals, coffee_lines }
import ./commands { expect_statement }

test "a caterer's 361 units under two bundles are priced" with scenarios {
  sale = """
    \{"order": [{coffee_lines}], "paid": 5607.99, "promotions": [{coffee_deals}]}
    """
  expect_statement(
    sale,
    "coffee",
    """
      Kept:
        coffee  156 x  30.99  4834.44
        tea      69 x  24.99  1724.31
        mug      48 x   9.99   479.52
        spoon    87 x   1.99   173.13

      Deals:     Outcome      Times  Saved at purchase  Saves now
        Mug set  survived  48 -> 48            1634.40    1634.40

      Paid                 5607.99
      Price of kept items  5577.00
      Total refund           30.99
      Refunded earlier        0.00
      REFUND NOW             30.99

      Once it's settled, add this to the sale's "returns":
        \{"items":[\{"sku":"coffee","quantity":1}],"refunded":30.99}

      """,
  )
}

test "a club's 634 units under two bundles and a multi-buy are priced" with scenarios {
  sale = """
    \{"order": [{clothes_lines}], "paid": 8513.97, "promotions": [{clothes_deals}]}
    """
  expect_statement(
    sale,
    "cap",
    """
      Kept:
        cap     132 x  14.99   1978.68
        polo     14 x  25.99    363.86
        tee     113 x  13.99   1580.87
        hoodie  374 x  26.99  10094.26

      Deals:      Outcome      Times  Saved at purchase  Saves now
        Team kit  survived  97 -> 97            4632.30    4632.30
        4 for 3   survived  61 -> 61             886.39     886.39

      Paid                 8513.97
      Price of kept items  8498.98
      Total refund           14.99
      Refunded earlier        0.00
      REFUND NOW             14.99

      Once it's settled, add this to the sale's "returns":
        \{"items":[\{"sku":"cap","quantity":1}],"refunded":14.99}

      """,
  )
}

test "287 bottles under four bundles are priced" with scenarios {
  sale = """
    \{"order": [
      \{"sku": "rioja", "price": 31.99, "quantity": 35},
      \{"sku": "barolo", "price": 34.99, "quantity": 86},
      \{"sku": "malbec", "price": 23.99, "quantity": 19},
      \{"sku": "chablis", "price": 25.99, "quantity": 2},
      \{"sku": "merlot", "price": 24.99, "quantity": 62},
      \{"sku": "cava", "price": 18.99, "quantity": 83}],
     "paid": 4951.71,
     "promotions": [
      \{"type": "bundle", "name": "Red four", "price": 71.47, "parts": [
        \{"skus": ["barolo", "merlot", "rioja", "malbec", "chablis"], "quantity": 2},
        \{"skus": ["barolo", "malbec", "cava"], "quantity": 1},
        \{"skus": ["barolo", "rioja", "malbec", "chablis", "cava"], "quantity": 1}]},
      \{"type": "bundle", "name": "Merlot four", "price": 84.45, "parts": [
        \{"skus": ["barolo", "rioja", "chablis", "cava", "merlot"], "quantity": 2},
        \{"skus": ["merlot", "malbec"], "quantity": 1},
        \{"skus": ["merlot"], "quantity": 1}]},
      \{"type": "bundle", "name": "Barolo three", "price": 72.78, "parts": [
        \{"skus": ["chablis", "merlot", "cava", "barolo", "malbec"], "quantity": 1},
        \{"skus": ["barolo"], "quantity": 2}]},
      \{"type": "bundle", "name": "Mixed four", "price": 68.94, "parts": [
        \{"skus": ["cava", "malbec", "rioja", "barolo"], "quantity": 1},
        \{"skus": ["malbec", "cava", "barolo"], "quantity": 1},
        \{"skus": ["chablis", "rioja", "merlot", "cava"], "quantity": 2}]}]}
    """
  expect_statement(
    sale,
    "rioja",
    """
      Kept:
        rioja    34 x  31.99  1087.66
        barolo   86 x  34.99  3009.14
        malbec   19 x  23.99   455.81
        chablis   2 x  25.99    51.98
        merlot   62 x  24.99  1549.38
        cava     83 x  18.99  1576.17

      Deals:        Outcome      Times  Saved at purchase  Saves now
        Mixed four  survived  71 -> 71            2810.42    2797.42

      Paid                 4951.71
      Price of kept items  4932.72
      Total refund           18.99
      Refunded earlier        0.00
      REFUND NOW             18.99

      Once it's settled, add this to the sale's "returns":
        \{"items":[\{"sku":"rioja","quantity":1}],"refunded":18.99}

      """,
  )
}

test "a deal that still gives the best price survives a tie" with scenarios {
  sale = """
    \{"order": [
      \{"sku": "shirt", "price": 20.00, "quantity": 2},
      \{"sku": "wool-socks", "price": 8.00, "quantity": 1},
      \{"sku": "socks", "price": 5.00, "quantity": 1}],
     "paid": 45.00,
     "promotions": [
      \{"type": "multi_buy", "name": "Any 3 for 2", "buy": 3, "pay_for": 2,
        "skus": ["shirt", "wool-socks", "socks"]},
      \{"type": "multi_buy", "name": "Socks 2 for 1", "buy": 2, "pay_for": 1,
        "skus": ["wool-socks", "socks"]}]}
    """
  expect_statement(
    sale,
    "shirt",
    """
      Kept:
        shirt       1 x  20.00  20.00
        wool-socks  1 x   8.00   8.00
        socks       1 x   5.00   5.00

      Deals:         Outcome    Times  Saved at purchase  Saves now
        Any 3 for 2  survived  1 -> 1               8.00       5.00

      Paid                 45.00
      Price of kept items  28.00
      Total refund         17.00
      Refunded earlier      0.00
      REFUND NOW           17.00

      Once it's settled, add this to the sale's "returns":
        \{"items":[\{"sku":"shirt","quantity":1}],"refunded":17.00}

      """,
  )
}

test "a threshold discount that still gives the best price survives a tie" with scenarios {
  sale = """
    \{"order": [
      \{"sku": "shirt", "price": 20.00, "quantity": 6}],
     "paid": 108.00,
     "promotions": [
      \{"type": "amount_off", "name": "10 off over 50", "above": 50.00, "amount": 10.00},
      \{"type": "percent_off", "name": "10% off over 75", "above": 75.00, "percent": 10.00}]}
    """
  expect_statement(
    sale,
    "shirt",
    """
      Kept:
        shirt  5 x  20.00  100.00

      Deals:             Outcome    Times  Saved at purchase  Saves now
        10% off over 75  survived  1 -> 1              12.00      10.00

      Paid                 108.00
      Price of kept items   90.00
      Total refund          18.00
      Refunded earlier       0.00
      REFUND NOW            18.00

      Once it's settled, add this to the sale's "returns":
        \{"items":[\{"sku":"shirt","quantity":1}],"refunded":18.00}

      """,
  )
}

test "a deal is new if it saves even a cent" with scenarios {
  sale = """
    \{"order": [
      \{"sku": "shirt", "price": 20.00, "quantity": 3}],
     "paid": 40.00,
     "promotions": [
      \{"type": "multi_buy", "name": "3 for 2", "skus": ["shirt"], "buy": 3, "pay_for": 2},
      \{"type": "bundle", "name": "2 for 39.99", "price": 39.99, "parts": [
        \{"skus": ["shirt"], "quantity": 2}]}]}
    """
  expect_statement(
    sale,
    "shirt",
    """
      Kept:
        shirt  2 x  20.00  40.00

      Deals:         Outcome   Times  Saved at purchase  Saves now
        3 for 2      lost     1 -> 0              20.00       0.00
        2 for 39.99  new      0 -> 1               0.00       0.01

      Paid                 40.00
      Price of kept items  39.99
      Total refund          0.01
      Refunded earlier      0.00
      REFUND NOW            0.01

      Once it's settled, add this to the sale's "returns":
        \{"items":[\{"sku":"shirt","quantity":1}],"refunded":0.01}

      """,
  )
}
