# refund

`refund` tells a store clerk how much to give back when a customer returns part of an order that had
promotions. It finds the cheapest price of the kept items under the original promotions, refunds the
rest of the payment, and shows which deals survived. The customer ends at the same total in whatever
order the items come back.

## An example

A customer bought three shirts for the price of two, and paid 40.00. The sale is in a file,
[examples/shirts.json](examples/shirts.json):

    {
      "order": [{"sku": "shirt", "price": 20.00, "quantity": 3}],
      "paid": 40.00,
      "promotions": [
        {"type": "multi_buy", "name": "3 shirts for 2", "skus": ["shirt"], "buy": 3, "pay_for": 2}
      ]
    }

Now they bring back two of the shirts. From this folder, build the program and run it:

    stet release -o out/refund
    out/refund examples/shirts.json shirt=2

It prints this statement:

    Kept:
      shirt  1 x  20.00  20.00

    Deals:            Outcome   Times  Saved at purchase  Saves now
      3 shirts for 2  lost     1 -> 0              20.00       0.00

    Paid                 40.00
    Price of kept items  20.00
    Total refund         20.00
    Refunded earlier      0.00
    REFUND NOW           20.00

    Once it's settled, add this to the sale's "returns":
      {"items":[{"sku":"shirt","quantity":2}],"refunded":20.00}

The shirt that they keep no longer earns the deal, so it costs 20.00, and the other 20.00 goes back.
The program never changes the file. Once you've paid the refund, copy the last line into a list called
`returns`, so that the next visit knows about this one:

    {
      "order": [{"sku": "shirt", "price": 20.00, "quantity": 3}],
      "paid": 40.00,
      "promotions": [
        {"type": "multi_buy", "name": "3 shirts for 2", "skus": ["shirt"], "buy": 3, "pay_for": 2}
      ],
      "returns": [
        {"items":[{"sku":"shirt","quantity":2}],"refunded":20.00}
      ]
    }

If the last shirt comes back later, running the program on that file with `shirt` refunds the
remaining 20.00.

## Settling a return

1. Run `refund SALE [ITEM...]`. SALE is the sale's file, or `-` for standard input. Each ITEM is
   something that's coming back now, typed as `SKU` for one or `SKU=QUANTITY` for several. With no
   items, the statement shows where the sale stands. Nothing is saved, so a customer can ask before
   deciding.
2. Read any line that begins with "Note:". It explains a surprising figure, or points out a likely
   mistake in the file.
3. Pay the amount beside "REFUND NOW". If that row says "CUSTOMER OWES BACK", the earlier refunds came
   to more than is now due, and the customer pays that amount to you. To see this happen, run
   `out/refund examples/second-visit.json socks`, where returning the socks loses a discount.
4. Add the entry at the end of the statement to the sale's `returns`, with a comma between entries.

The total refund covers every visit so far. It's the payment, less the price of the kept items with
their tax, less any delivery that's charged, and it's never below zero. Each visit pays or collects the
difference between that total and the earlier refunds.

The table of deals says whether each promotion "survived", "partly survived" or was "lost". One is
"new" if it didn't apply at purchase, but now makes the kept items cheaper.

| Exit code | Meaning |
|-|-|
| 0 | The statement was printed. |
| 1 | This visit has something that the customer doesn't hold. |
| 2 | There's a mistake in the command or the file, such as earlier returns that are impossible by themselves. |
| 3 | The statement couldn't be written in full. |
| 4 | The kept items are [too complex to price](#the-limit), so there's no statement. |

## The sale file

The file is JSON. [examples/second-visit.json](examples/second-visit.json) has one of everything but
tax and delivery, which are in [examples/taxed.json](examples/taxed.json) and
[examples/delivered.json](examples/delivered.json).

| Field | What it holds |
|-|-|
| `order` | A line for each product: `sku`, the shelf `price` of one before tax, `quantity`, and an optional `tax_rate` |
| `paid` | The payment |
| `tax_paid` | Optional. The part of `paid` that was tax. A sale that has it is taxed |
| `delivery` | Optional. The part of `paid` that was for delivery. It and any `tax_paid` can't add up to more than `paid` |
| `promotions` | Optional. Those in force at purchase, each with a `type`, a `name` and the fields below |
| `returns` | Optional. Each earlier visit's `items` (`sku` and `quantity`), and what was really `refunded`, which is negative if the customer paid money back. `tax` is the part of that which was tax. It can be negative too, and is 0.00 if it's left out |

| `type` | Fields | Meaning |
|-|-|-|
| `multi_buy` | `skus`, `buy`, `pay_for` | Any `buy` of these for the price of the dearest `pay_for` of them |
| `bundle` | `parts`, `price` | A fixed price for a set. Each part is any `quantity` of its `skus`, so "any 3 for 10.00" has one part |
| `amount_off` | `above`, `amount` | An amount off for spending more than `above`. For "100.00 or more", write 99.99 |
| `percent_off` | `above`, `percent` | A percentage off, in the same way |

A `quantity` is 1 if it's left out, and at most a million. Amounts and a `percent` have at most two
decimal places, and amounts and the order's total go up to a trillion.

A `tax_rate` is a percentage from 0 to 100 with up to three decimal places, and a line without one is
at 0%. `tax_rate` and `tax` need `tax_paid`, which needs a line with a `tax_rate` and can't be more
than `paid`. The earlier `tax` amounts can't add up to less than zero.

### Mistakes in the file

The program settles the amounts as they stand, but a note points out each of these mistakes:

- `paid` or `tax_paid` isn't what the whole order comes to. If that's too complex to price, a note says
  that the payment wasn't checked.
- An earlier visit of a taxed sale has no `tax`. It's counted as 0.00, so tax that really went back
  then is shown as refunded again.
- The earlier refunds add up to more than `paid`, or their tax to more than `tax_paid`.

It can't recognize these:

- **A visit that's pasted twice can't be told from two real ones,** if enough units were bought.
- **A misspelled sku switches its promotion off** for that product, since a promotion may list skus
  that aren't in the order.
- **A goodwill payment that's recorded as a return is taken back,** out of the next refund or as money
  owed. Keep it out of `returns`.

## How promotions combine

- Multi-buys and bundles repeat as often as they fit, but each unit counts toward at most one. The
  cheapest combination is used.
- Then the best single threshold discount comes off what's left. Spending is measured by the shelf
  prices of the kept items.
- A percentage is rounded once, on the whole basket, and the fraction of a cent goes to the customer.
- If several combinations tie for the cheapest price, the purchase's promotions are favored.

## Sales tax

Tax is refunded with the items that it was charged on. The refund's tax part is `tax_paid` less the
kept items' tax, but never below zero or above the total refund. Each visit brings the earlier tax to
that total, as it does the earlier refunds. `out/refund examples/taxed.json steak` ends like this:

    Tax:   Taxable   Tax
      10%    80.00  8.00

    Totals:              With tax  Of which tax
    Paid                   119.40          8.40
    Price of kept items     88.00          8.00
    Total refund            31.40          0.40
    Refunded earlier        13.20          1.20
    REFUND NOW              18.20         -0.80

    Once it's settled, add this to the sale's "returns":
      {"items":[{"sku":"steak","quantity":1}],"refunded":18.20,"tax":-0.80}

In the last row, tax is negative if it moves against the label. Here the grill has lost its share of a
bundle's saving, so more tax is due on it. The notes go by prices with tax, and one says if the whole
order's tax isn't `tax_paid`. The entry to add always has `tax`, and is also shown when only tax is due.

## Delivery

Delivery is charged along with the kept items: **all of it while anything is kept, and none once
everything is back,** so a full return still gives back every cent. It isn't taxed or discounted, and
doesn't count toward a threshold.

If the file has `delivery`, even 0.00, the totals have a row for the delivery that's charged.
`out/refund examples/delivered.json socks` shows these totals:

    Paid                 51.95
    Price of kept items  40.00
    Delivery              6.95
    Total refund          5.00
    Refunded earlier      0.00
    REFUND NOW            5.00

In a taxed sale, the row's tax is 0.00. The notes count the delivery in what the whole order and the
kept items cost. If an earlier visit refunded it by mistake, and something is still kept, it comes out
of this visit's refund or is owed back.

## The finer points

You don't need these to settle a return. They explain which deals a statement shows, how its tax is
worked out, and why a very hard order can be refused.

### Ties

If the promotions that applied at purchase are enough to reach the cheapest price, only those are
shown. A promotion is "new" only if the kept items would otherwise cost more.

Ties go by the final price before tax, after the threshold discount. So that discount can hide what a
new deal would save, by rounding it away or by taking the price to 0.00, and then the new deal isn't
shown.

### Sections

Products are in one *section* if multi-buys or bundles link them, directly or through other products.
Which units a section's deals take doesn't depend on the other sections, and **if nothing in a section
has come back, its deals keep the units that they had at purchase.** A threshold discount is still
split over everything, so it can still change their tax.

In a section that has had a return, the others matter in just two cases. They count toward the final
price, which decides whether a threshold discount hides a new deal's saving. They also use some of the
limit, which can leave a tie undecided.

### How the tax is worked out

Promotions, "cheapest" and ties all go by prices before tax. **Tax follows the combination that's
shown, even if one that ties would be taxed less.**

1. Each rate starts with its items' shelf price.
2. A multi-buy's saving comes off its free units' rates. Among its units of one price, the higher
   rates are free first.
3. A bundle's saving, over all its sets, is split among the rates in proportion to the shelf price of
   the units that it used.
4. The threshold discount is then split in proportion to what each rate has left. What remains is
   taxable.
5. Each rate's tax is rounded once, to the nearest cent, with a half going up.

In a split, each share is rounded down. The leftover cents go one each to the largest fractions, the
higher rate first on a tie.

**Which equally priced units a multi-buy takes is part of the combination, and doesn't go by their
rates. That can change the tax,** since step 2 only looks at the units in its sets. Take a 2 for 1 on
three items at 10.00, two taxed at 5% and one at 20%. The tax is 1.00 if the set has the one at 20%,
and 2.50 if it doesn't. The same file and kept items always get the same set, but listing the order's
lines differently can change it. **The order of the lines can change a bundle's tax in the same way.**

### The limit

Finding the cheapest price is NP-hard, so there's a limit on the work. A *basket* is the kept items or
the whole order. **Pricing one basket may take 6.3 billion steps and hold 1.6 GB.** A step is about a
nanosecond. A visit prices the kept items and the whole order, and settles ties with the steps that
those leave. So with a file of up to 1 MB, a run ends within about 20 seconds and 2 GB. The program
counts steps and bytes itself, so the same sale and items get the same result on any machine. The time
leaves out any wait for memory: a virtual machine that's slow to supply it has added 20 seconds to a
hard order. Tax is worked out afterwards and takes none of the steps, so it never makes a basket too
complex, however many rates there are.

A basket takes the steps that its sections would by themselves, in any order, and some more to check the
result. That check is slight until there are thousands of products.

The limit never leads to a guess:

- If the kept items can't be priced, there's no statement, and the exit code is 4.
- If only the whole order can't be priced, the visit is settled, with its tax. The table lists the
  deals that apply now, with `?` for what isn't known about the purchase, and notes say why, and that
  the payment wasn't checked.
- If a tie can't be decided, the cheapest combination that was found is shown. The price before tax
  is the same.
- Returning everything always works.

Large quantities cost little. What costs most is many deals that overlap on many products. These
visits were measured by hand:

| Order | Deals | Result |
|-|-|-|
| 4 products, a million of each | One multi-buy, or one bundle of two parts | Under 0.1 s |
| 3,000 products, 1 of each | One multi-buy | Under 0.1 s |
| 500 sections, each of 4 products and 361 units | Two bundles in each | Under 0.1 s |
| 3 to 8 products, up to 999 of each | 3 or 4 random overlapping deals | All 4,000 orders priced, 99% in 0.2 s, and the slowest in 0.6 s |
| The same | The same, with sets of up to about 100 units | All 2,000 priced, and the slowest in 2.3 s |
| 3 to 7 products at a few prices, hundreds of each | 3 or 4 deals that nearly all take a quarter off, such as 20 for 15, 16 for 12 and 12 for 9 | 99% in 0.1 s, but **3 of 16,000 were too complex** |
| 9 to 40 products, up to 500 of each | 2 to 6 random overlapping deals | 8 of 400 were too complex |
| 50 products, up to 3 of each | 20 random deals, with up to 50 products in a part | Half in 0.3 s, but 18 of 100 were too complex |
| 90 products, 1 of each | 400 bundles of five of them | Too complex |

## What's proved, and what's only tested

A proof covers every sale, while a test covers only the sales that it tries.

### Proved

The compiler proves these rules for every sale on which the calculation finishes. It doesn't prove
that the calculation finishes without a panic, which stops the program with no statement.

*The refund*
- The total refund is the payment less the price found for the kept items, with any tax, less any
  delivery that's charged, and is never below zero or above the payment.
- This visit's refund, or the money owed back, brings the earlier refunds to exactly that total.
  Once the visit is recorded, nothing more is due.
- Returning everything gives back every cent, however hard the order is to price.
- The same returns end at the same total and the same tax, in any order and over any number of visits,
  as long as the rest of the file stays the same, including the order of its lines.
- A file is only accepted if its earlier returns are possible by themselves.
- Once the file and the items have been read, a return is refused as not held exactly when, counting
  earlier visits, it has an item that wasn't bought or more of one than was bought.
- Any other visit is settled unless the search for the cheapest price gives up on the kept items. A
  hard whole order or an undecided tie never stops it. That the search seldom gives up is only tested.

*The price before tax*
- The search chooses which units go to each deal. The price is then the shelf price, less what those
  units save under each deal's terms, less the largest threshold discount.
  [src/rules.stet](src/rules.stet) states the terms. A multi-buy's units form sets from the dearest down.
- Each saving belongs to a promotion that the items earn, no promotion is counted twice, and the
  savings add up to the difference from the shelf price.
- A threshold discount needs spending above its threshold. An amount off is then taken in full, or
  as far as zero, and a percentage is rounded in the customer's favor by less than a cent.
- Saving more by deals never raises the price after a threshold discount.

*Ties*
- If the purchase's promotions are enough, no other deal or threshold discount is shown. Here "enough"
  means that searching each section under just the purchase's deals, and then taking off the purchase's
  discount, reaches the cheapest price that was found. The proof leaves out a visit whose whole order
  is too complex, or whose ties run out of steps.
- When one section's tie is settled, it only keeps a new deal if it was searched under just the
  purchase's deals, and that didn't tie or ran out of steps.

*The tax*
- The taxable amounts add up to exactly the kept items' price before tax, and none is negative.
  **That each item is taxed at its own rate is only tested,** and so is adding up the rates' tax.
- No rate is listed twice, and each one's tax is rounded to the nearest cent, with a half going up.
- The refund's tax part is `tax_paid` less the kept items' tax, but never below zero or above the
  total refund. This visit brings the earlier tax to exactly that, and once the visit is recorded, no
  more is due.
- In total, nobody gets back more tax than they paid, and returning everything gives back all of it.

*The delivery*
- All of it is charged until everything is back, and then none of it is.
- While the customer keeps anything, a visit leaves their refunds at no more than the payment less the
  delivery.
- It never changes which promotions apply, the price and tax of the kept items, or whether they can be
  priced.

*The statement*
- What's printed is one statement, for the sale and the items as they were read. A return that's
  refused, or too complex to price, prints none.
- An item that's typed as one of the order's skus is never taken for another product.
- The totals, and a taxed sale's column of tax, show the amounts described above. There's a "Delivery"
  row exactly when the sale has a `delivery`. The last row says "CUSTOMER OWES BACK" exactly when the
  earlier refunds come to more than the total, and gives the difference.
- Each promotion that applied at purchase or applies now has one row, with its times, its savings
  and the outcome that follows from those times. If the whole order can't be priced, each one that
  applies now has a row, with `?` for the outcome and the purchase.
- The entry to add is there whenever items, money or tax change hands, and reads back as just those.

### Checked on every run

The program checks that each deal gets only whole sets of its own products, and that no unit is used
twice. The check is proved to test exactly that, and the program panics if the search fails it.
It also panics if settling a tie would change the price before tax.

### Only tested

- **It's only tested that the price is the cheapest.** The proofs stop at the search, so one that
  missed a deal would pass them. The search is compared with two slow pricers that share no code with
  it. Their random orders have up to nine units by brute force, 500 units of one product, 40 each of
  two, 8 each of four, 2 each of eight, or 50 products in ten groups that share no deal. The method for
  bulk orders is also compared with them by itself, on up to 100 each of two products, 20 each of three
  and 3 each of six. Larger random orders have their exact price tested only under a single bundle, or
  as one product under several deals. Beyond that there are just the fixed cases in test/large.sh,
  src/cases.tests and src/speed.tests.
- Random bulk orders are tested to cost no more than they would in two lots, and to need under a fifth
  of the limit. A fixed sample of 500 of them has to need under a tenth.
- **It's only tested that a run ends within about 20 seconds and 2 GB.**
  [slow/limits.py](slow/limits.py) runs sales of up to 1 MB that are costly in many ways. It takes some
  minutes, so run it by hand after a change to the search.
- The proof about ties takes the sections and their searches as given. It's only tested that the right
  sections are found, that searching them apart is as good as searching the whole basket, and that the
  steps seldom run out. So is working out a section's deals at purchase when the whole order is too
  complex.
- When the purchase's promotions aren't enough, it's only tested that each "new" one on the statement
  is needed for the price. That's compared with the brute-force pricer on random sales that are full of
  ties.
- **It's only tested that sections are kept apart.** On random receipts of up to 40 small and bulk
  sections, each one's deals take the same units as they do alone, before and after returns, and as at
  purchase if none of it came back. A receipt is also priced in little more than its sections' own
  steps.
- It's only tested how much is taxable at each rate, and which rates each saving comes off. On random
  baskets, that's compared with a model that goes a unit and a cent at a time, and takes only the
  combination from the real code. On random sales that are full of ties, rates are also tested to change
  neither the combination nor the steps.
- Tests alone cover reading the file and the command line, the exit codes, the list of kept items, the
  notes, the promotions' names, the deals' headings and layout, and the table of rates. Random sales,
  with and without tax and delivery, go through the command a visit at a time, and each statement is
  read back and compared with the brute-force pricer and the model of the tax.

To run the proofs and the tests, use `stet prove --thorough` and `stet test --thorough --scripts`.
