# refund

Works out the refund for a partial return. It finds the cheapest price of the kept items under the
original promotions, refunds the rest of the payment, and shows which deals survived.

    stet release -o out/refund                    # builds it
    out/refund examples/shirts.json shirt         # the third shirt was free, so 0.00
    out/refund examples/shirts.json shirt=2       # 20.00
    out/refund examples/second-visit.json socks

In the last one, a scarf was refunded on an earlier visit, and the socks now break a discount:

    Kept:
      shirt  3 x  20.00  60.00
      tie    1 x  22.00  22.00
      belt   1 x  18.00  18.00

    Deals:              Outcome    Times  Saved at purchase  Saves now
      3 shirts for 2    survived  1 -> 1              20.00      20.00
      Tie and belt set  survived  1 -> 1              10.00      10.00
      15 off over 100   lost      1 -> 0              15.00       0.00

    Paid                 85.00
    Price of kept items  70.00
    Total refund         15.00
    Refunded earlier     25.00
    CUSTOMER OWES BACK   10.00

    Note: the earlier refunds come to more than the total refund that's now due.

    Once it's settled, add this to the sale's "returns":
      {"items":[{"sku":"socks","quantity":1}],"refunded":-10.00}

The command is `refund SALE [ITEM...]`. SALE is a file, or `-` for standard input, and each ITEM is
`SKU` or `SKU=QUANTITY`. With no items, it shows where the sale stands. It never changes the file, so
a customer can ask before deciding. It exits with 0 for a statement, 1 for a return of something that
the customer doesn't hold, 2 for a mistake in the command or the file, and 3 if output was lost.

## The sale file

It's JSON, and [examples/second-visit.json](examples/second-visit.json) has one of everything.

| Field | What it holds |
|-|-|
| `order` | A line for each product: `sku`, the shelf `price` of one, and `quantity` |
| `paid` | The payment |
| `promotions` | Optional. Those in force at purchase, each with a `type`, a `name` and the fields below |
| `returns` | Optional. Each earlier visit's `items` (`sku` and `quantity`), and what was really `refunded`, which is negative if the customer paid money back |

| `type` | Fields | Meaning |
|-|-|-|
| `multi_buy` | `skus`, `buy`, `pay_for` | Any `buy` of these for the price of the dearest `pay_for` of them |
| `bundle` | `parts`, `price` | A fixed price for a set. Each part is any `quantity` of its `skus`, so "any 3 for 10.00" has one part |
| `amount_off` | `above`, `amount` | An amount off for spending more than `above`. For "100.00 or more", write 99.99 |
| `percent_off` | `above`, `percent` | A percentage off, in the same way |

A `quantity` is 1 if it's left out, and at most a million. Amounts and percentages have at most two
decimal places, and amounts and the order's total go up to a trillion.

## How promotions combine

- Multi-buys and bundles repeat as often as they fit, but each unit counts toward at most one. The
  cheapest combination is used.
- Then the best single threshold discount comes off what's left. Spending is measured by the shelf
  prices of the kept items.
- A percentage is rounded once, on the whole basket, and the fraction of a cent goes to the customer.

## Orders that are too slow

The search is exact, and has no limit on time or memory. The problem is NP-hard, and **a small order
can be enough** for it to take minutes, or to use all of the machine's memory. What costs most is a
bundle whose parts share most of their products but not all, or many deals that save the same on the
same products. Every visit prices the whole order too, so a slow order stays slow however much of it
comes back.

These were measured by hand. A run was stopped at 10 seconds.

| Order | Deals | Result |
|-|-|-|
| 4 products, a million of each | One multi-buy | 2 s and 0.7 GB |
| The same | One bundle of two parts, with two products each | 4 s and 0.9 GB |
| 100 products, 3 of each | One bundle of six parts that share no product | Under 0.1 s |
| 12 products, 2 of each | One bundle of four parts, which each leave out a different product | Under 0.1 s, but stopped at 10 of each |
| 25 units of 13 products at one price | Any 2, any 4 and so on up to 20, all at 20% off | 8 s and 0.8 GB |
| 1 product, 100,001 units | 3 for 2, and 6 for 4 | 0.3 s |
| 4 products, 2,001 of each | 10 for 9, 100 for 80, and 1,000 for 700 | Stopped |
| 4 products, up to 500 of each | 3 random overlapping deals | 18 of 20 orders under 1 s, and the slowest 2 s |
| 50 products, up to 3 of each | 20 random deals, with up to 50 products in a part | 18 of 20 orders under 1 s, and the slowest 5 s |

## What's proved, and what's only tested

**Proved,** for every sale on which the calculation finishes. That it finishes, without a panic,
isn't proved.

*The refund*
- The total refund is the payment less the price found for the kept items, and is never below zero
  or above the payment.
- This visit's refund, or the money owed back, brings the earlier refunds to exactly that total.
  Once the visit is recorded, nothing more is due.
- Returning everything gives back every cent.
- The same returns end at the same total, in any order and over any number of visits.
- Once the file and the items have been read, a return is refused exactly when, counting earlier
  visits, it has an item that wasn't bought or more of one than was bought.

*The price*
- It's the shelf price, less just what the units that the search gave to each deal earn under that
  promotion's terms, less the largest threshold discount. [src/rules.stet](src/rules.stet) states
  those terms. A multi-buy's units form sets from the dearest down.
- Each saving belongs to a promotion that the items earn, no promotion is counted twice, and the
  savings add up to the difference from the shelf price.
- A threshold discount needs spending above its threshold. An amount off is then taken in full, or
  as far as zero, and a percentage is rounded in the customer's favor by less than a cent.
- Saving more by deals never raises the price after a threshold discount.

*The statement*
- What's printed is one statement, for the sale that was read and the items that were typed. A
  refused return prints none.
- An item that's typed as one of the order's skus is never taken for another product.
- Its five totals are the settlement's. It says "CUSTOMER OWES BACK" exactly when the earlier refunds
  come to more than the total, and gives the difference.
- Each promotion that applied at purchase or applies now has one row, with its times, its savings
  and the outcome that follows from those times.
- The entry to add is there whenever items or money change hands, and reads back as just those.

**Checked on every run:** each deal gets only whole sets of its own products, and no unit is used
twice. The check is proved to test exactly that, and the program panics if the search fails it.

**Only tested:**
- **That the price is the cheapest.** The proofs stop at the search, so one that missed a deal would
  pass them. It's compared with two slow pricers that share no code with it, on random orders: up to
  nine units by brute force, 500 units of one product, 40 each of two, 8 each of four, 2 each of
  eight, and 50 products in ten groups that share no deal. Larger random orders are tested, for speed
  too, only under a single bundle, or as one product under several deals. Beyond that there are just
  the fixed cases in test/large.sh and src/speed.tests.
- Reading the file and the command line, the exit codes, the list of kept items, the notes, the
  promotions' names, and the deals' headings and layout. Random sales go through the command a visit
  at a time, and each statement is read back and compared with the brute-force pricer.
