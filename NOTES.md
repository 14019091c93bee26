# Notes

## Rules that must always hold
1. I get back, in total, what I paid minus the price of what I keep, with its tax, and minus the
   delivery if I keep anything: never less than nothing, and never more than I paid. If earlier
   refunds came to more than that, I owe back exactly the difference.
2. If I return everything, I get back every cent, including all the tax and the delivery, however
   hard the order is to price.
3. In total I never get back more tax than I paid.
4. The same returns end at the same total and the same tax, in any order and over any number of
   visits.
5. What I keep is charged at the cheapest price before tax that the original promotions allow. A
   limit never gives me a guess.
6. No item counts toward two deals, and a deal only counts when all of its items are kept.
7. Nobody can return an item that they didn't buy, or return it twice.
8. A run on a file of up to 1 MB ends within about 20 seconds and 2 GB, and the same sale and items
   get the same result on any machine. That holds with any number of tax rates, and tax never makes
   a basket too complex.
9. The taxable amounts add up to exactly the kept items' price before tax, and none is negative.
10. Delivery never changes which promotions apply, or the price and tax of what I keep.
11. If nothing in a section has come back, its deals keep the units that they had at purchase.

## Other rules
- A sku is matched exactly, including its case, and has one line in the order. One that contains
  `=` is typed with its quantity, as in `size=9=1`. Typed alone it's refused, since it could mean
  nine of `size`. In such an order, those are typed `size=09`.
- An unknown field in the sale file is an error, and so is a null for `delivery` or any tax field.
- A `tax_rate` or a `tax` of 0 counts as given, so it needs `tax_paid`.
- An overcharge comes back with the first refund, and an underpayment is taken out of it.
- Earlier returns that are impossible by themselves block every visit, whatever is coming back now,
  until the file is corrected. The message names "returns" and the sku.
- Earlier refunds and their `tax` are judged by their two sums, after any money that the customer
  paid back. A visit's `tax` isn't compared with its `refunded`. A sum below zero, which is likely a
  wrong sign, or above a trillion is rejected. Any excess over `paid` or `tax_paid` is owed back.
- The note on a missing `tax` is for any earlier visit of a taxed sale, even one with no items or no
  refund, and stays after a later visit has made up the tax.
- An item that costs nothing still counts as kept. It gives its rate a row in the tax table, and
  keeps the whole delivery charged.
- Unless the limit leaves the tie undecided, a "new" promotion is only shown if the kept items would
  cost more with just the purchase's promotions and the other new ones that are shown.
- A promotion that saves nothing isn't shown as applied.
- If several combinations still tie, the same one is shown each time for the same sale and kept
  items. So when two of the purchase's own deals tie, sets can move from one to the other. Of
  threshold discounts that still tie, it's the first in the file.
- Only skus that are in the order link a section, whatever their quantities.
- If the whole order is too complex, a section's ties still favor the deals that it had at purchase,
  as far as a tenth of the limit can find them. The table shows `?` all the same.
- "Saved at purchase" comes from repricing the whole order, and not from the till's receipt.
- A table's columns aren't lined up if padding its skus or names would take more than 50 MB.
