// Sales with several sections that the owner sent in, and the statements that they should give.
import server/scenarios { run_command }
import ./bulk_sales { clothes_deals, clothes_lines, coffee_deals, coffee_lines }
import ./commands { expect_statement, with_sale }

// Drinks in bulk, and a taxed grill that's in one deal with two untaxed hams.
fn drinks_and_grill(payment: Str, grill_deal: Str) -> Text {
  """
    \{"order": [
      \{"sku": "cola", "price": 3.00, "quantity": 750},
      \{"sku": "soda", "price": 2.00, "quantity": 750},
      \{"sku": "water", "price": 1.00, "quantity": 750},
      \{"sku": "ham", "price": 100.00, "quantity": 2},
      \{"sku": "grill", "price": 100.00, "tax_rate": 20}],
     {payment},
     "promotions": [
      \{"type": "multi_buy", "name": "12 for 10", "buy": 12, "pay_for": 10,
        "skus": ["cola", "soda", "water"]},
      \{"type": "bundle", "name": "Six-pack", "price": 10.50, "parts": [
        \{"skus": ["cola", "soda", "water"], "quantity": 6}]},
      {grill_deal}]}
    """
}

test "returning drinks leaves a grill free under its 2 for 1" with scenarios {
  deal = """
    \{"type": "multi_buy", "name": "2 for 1", "skus": ["grill", "ham"], "buy": 2, "pay_for": 1}
    """
  expect_statement(
    drinks_and_grill(`"paid": 3388.50, "tax_paid": 0.00`, deal),
    "cola=8",
    """
      Kept:
        cola   742 x    3.00  2226.00
        soda   750 x    2.00  1500.00
        water  750 x    1.00   750.00
        ham      2 x  100.00   200.00
        grill    1 x  100.00   100.00

      Deals:       Outcome               Times  Saved at purchase  Saves now
        12 for 10  partly survived  125 -> 124             374.00     372.00
        Six-pack   partly survived  125 -> 124             937.50     928.00
        2 for 1    survived             1 -> 1             100.00     100.00

      Tax:   Taxable   Tax
        20%     0.00  0.00
        0%   3376.00  0.00

      Totals:              With tax  Of which tax
      Paid                  3388.50          0.00
      Price of kept items   3376.00          0.00
      Total refund            12.50          0.00
      Refunded earlier         0.00          0.00
      REFUND NOW              12.50          0.00

      Once it's settled, add this to the sale's "returns":
        \{"items":[\{"sku":"cola","quantity":8}],"refunded":12.50,"tax":0.00}

      """,
  )
}

test "returning drinks leaves a grill in its bundle" with scenarios {
  deal = """
    \{"type": "bundle", "name": "Any two", "price": 100.00, "parts": [
      \{"skus": ["grill", "ham"], "quantity": 2}]}
    """
  expect_statement(
    drinks_and_grill(`"paid": 3398.50, "tax_paid": 10.00`, deal),
    "cola=8",
    """
      Kept:
        cola   742 x    3.00  2226.00
        soda   750 x    2.00  1500.00
        water  750 x    1.00   750.00
        ham      2 x  100.00   200.00
        grill    1 x  100.00   100.00

      Deals:       Outcome               Times  Saved at purchase  Saves now
        12 for 10  partly survived  125 -> 124             374.00     372.00
        Six-pack   partly survived  125 -> 124             937.50     928.00
        Any two    survived             1 -> 1             100.00     100.00

      Tax:   Taxable    Tax
        20%    50.00  10.00
        0%   3326.00   0.00

      Totals:              With tax  Of which tax
      Paid                  3398.50         10.00
      Price of kept items   3386.00         10.00
      Total refund            12.50          0.00
      Refunded earlier         0.00          0.00
      REFUND NOW              12.50          0.00

      Once it's settled, add this to the sale's "returns":
        \{"items":[\{"sku":"cola","quantity":8}],"refunded":12.50,"tax":0.00}

      """,
  )
}

// There are 26 books, from book0 at 10.00 to book25 at 35.00.
const book_count = 26

fn book_deals() -> Text {
  skus = List.filled_by(book_count, at => "\"book{at}\"").join(", ")
  """
    \{"type": "multi_buy", "name": "Books 4 for 3", "skus": [{skus}], "buy": 4, "pay_for": 3},
    \{"type": "multi_buy", "name": "Books 6 for 4", "skus": [{skus}], "buy": 6, "pay_for": 4}
    """
}

fn kept_books() -> Text {
  List
    .filled_by(book_count, at => "  {"book{at}".pad_end(6)}    1 x  {10 + at}.00     {10 + at}.00")
    .join("\n")
}

fn three_departments(deals: [Text]) -> Text {
  books = List.filled_by(book_count, at => "\{\"sku\": \"book{at}\", \"price\": {10 + at}.00}")
  """
    \{"order": [
      {coffee_lines},
      {books.join(", ")},
      {clothes_lines}],
     "paid": 14534.96,
     "promotions": [{deals.join(", ")}]}
    """
}

test "coffee things, books and clothes are priced on one receipt" with scenarios {
  expect_statement(
    three_departments([coffee_deals, book_deals(), clothes_deals]),
    "coffee",
    """
      Kept:
        coffee  156 x  30.99   4834.44
        tea      69 x  24.99   1724.31
        mug      48 x   9.99    479.52
        spoon    87 x   1.99    173.13
      {kept_books()}
        cap     133 x  14.99   1993.67
        polo     14 x  25.99    363.86
        tee     113 x  13.99   1580.87
        hoodie  374 x  26.99  10094.26

      Deals:           Outcome      Times  Saved at purchase  Saves now
        Mug set        survived  48 -> 48            1634.40    1634.40
        Books 6 for 4  survived    4 -> 4             172.00     172.00
        Team kit       survived  97 -> 97            4632.30    4632.30
        4 for 3        survived  61 -> 61             886.39     886.39

      Paid                 14534.96
      Price of kept items  14503.97
      Total refund            30.99
      Refunded earlier         0.00
      REFUND NOW              30.99

      Once it's settled, add this to the sale's "returns":
        \{"items":[\{"sku":"coffee","quantity":1}],"refunded":30.99}

      """,
  )
}

test "that receipt is priced with the clothes' deals first" with scenarios {
  expect_statement(
    three_departments([clothes_deals, book_deals(), coffee_deals]),
    "cap",
    """
      Kept:
        coffee  157 x  30.99   4865.43
        tea      69 x  24.99   1724.31
        mug      48 x   9.99    479.52
        spoon    87 x   1.99    173.13
      {kept_books()}
        cap     132 x  14.99   1978.68
        polo     14 x  25.99    363.86
        tee     113 x  13.99   1580.87
        hoodie  374 x  26.99  10094.26

      Deals:           Outcome      Times  Saved at purchase  Saves now
        Team kit       survived  97 -> 97            4632.30    4632.30
        4 for 3        survived  61 -> 61             886.39     886.39
        Books 6 for 4  survived    4 -> 4             172.00     172.00
        Mug set        survived  48 -> 48            1634.40    1634.40

      Paid                 14534.96
      Price of kept items  14519.97
      Total refund            14.99
      Refunded earlier         0.00
      REFUND NOW              14.99

      Once it's settled, add this to the sale's "returns":
        \{"items":[\{"sku":"cap","quantity":1}],"refunded":14.99}

      """,
  )
}

test "a mistyped payment for that receipt gets the usual note" with scenarios {
  sale = three_departments([coffee_deals, book_deals(), clothes_deals])
  with_sale(sale.replace("14534.96", "15434.96"), () => {
    expect run_command("sale.json book25").stdout
      .contains("  927.00\n\nNote: the whole order prices at 14534.96, but 15434.96 was paid.\n\n")
  })
}
