# Notes

## Open questions
- Should a section's ties go by its own price? Today they go by the final price, as they always have.
  So if a threshold discount hides what a new deal saves, by rounding it away or by taking the price
  to 0.00, the purchase's deals are shown. That depends on the other sections, which the sections
  ticket forbids, but it also says that ties still favor the purchase. It only touches a section that
  has had a return.

## Rules that must always hold
1. I get back, in total, what I paid minus the price of what I keep, with its tax, and minus the
   delivery if I keep anything: never less than nothing, and never more than I paid.
2. If I return everything, I get back every cent, including the delivery, however hard the order is
   to price.
3. The same returns end at the same total and the same tax, in any order and over any number of
   visits.
4. If earlier refunds were too generous, I owe back exactly the difference.
5. What I keep is charged at the cheapest price before tax that the original promotions allow. A
   limit never gives me a guess.
6. No item counts toward two deals, and a deal only counts when all of its items are kept.
7. Nobody can return an item that they didn't buy, or return it twice.
8. A run on a file of up to 1 MB ends within about 20 seconds and 2 GB, and the same sale and items
   get the same result on any machine. That holds with any number of tax rates, and tax never makes
   a basket too complex.
9. The taxable amounts add up to exactly the kept items' price before tax, and none is negative.
10. In total I never get back more tax than I paid, and I get all of it if I return everything.
11. Delivery never changes which promotions apply, or the price and tax of what I keep.
12. If nothing in a section has come back, its deals keep the units that they had at purchase.

## Other rules
- Spending toward a threshold is the shelf price of the kept items, before deals, and has to be
  strictly above it.
- A payment that isn't the order's cheapest price goes through the same formula. An overcharge comes
  back with the first refund, and an underpayment is taken out of it.
- A sku is matched exactly, including its case, and has one line in the order. One that contains
  `=` is typed with its quantity, as in `size=9=1`. Typed alone it's refused, since it could mean
  nine of `size`. In such an order, those are typed `size=09`.
- A promotion may list skus that aren't in the order.
- An unknown field in the sale file is an error.
- Earlier returns that are impossible by themselves block every visit until the file is corrected.
  That exits with 2, whatever is coming back now, and names "returns" and the sku.
- Earlier refunds that add up to less than zero are rejected, as a likely wrong sign. Ones that add
  up to more than the payment are accepted with a note, and the excess is owed back.
- Earlier `tax` amounts that add up to more than `tax_paid` are accepted with a note too, and the
  excess is owed back. Like the refunds, they can't add up to more than a trillion. A visit's `tax`
  isn't compared with its `refunded`.
- Those two notes go by the sums, after any money that the customer paid back.
- The note on a missing `tax` is for any earlier visit of a taxed sale, even one with no items or no
  refund, and stays after a later visit has made up the tax.
- A `tax_rate` or a `tax` of 0 counts as given, so it needs `tax_paid`. No tax field can be null.
- A kept item that costs nothing still gives its rate a row in the tax table.
- `delivery` can't be null.
- The whole delivery is charged while any unit is kept, even one that costs nothing.
- If the kept items and their delivery cost more than was paid, the customer owes back the earlier
  refunds and no more.
- A promotion that didn't apply at purchase can apply to the kept items, and is shown as "new", but
  only if they'd cost more with just the purchase's promotions and the other new ones that are shown.
  That goes by the final price before tax, which it never changes. If the limit leaves it undecided,
  the cheapest combination that was found is shown.
- A promotion that saves nothing isn't shown as applied. If several combinations still tie, one of
  them is shown, and it's the same one each time for the same sale and kept items. So when two of the
  purchase's own deals tie, sets can move from one to the other. Of threshold discounts that still
  tie, it's the first in the file.
- Only skus that are in the order link a section, whatever their quantities.
- If the whole order is too complex, a section's ties still favor the deals that it had at purchase,
  as far as a tenth of the limit can find them. The table shows `?` all the same.
- "Saved at purchase" comes from repricing the whole order, and not from the till's receipt.
- A table's columns aren't lined up if padding its skus or names would take more than 50 MB.
