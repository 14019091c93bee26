# Reviews

## 2027-01-06, after the delivery ticket

### Bug: returning untaxed items changes the tax on a deal that they have nothing to do with

    {"order": [{"sku": "cola", "price": 3, "quantity": 701},
               {"sku": "soda", "price": 2, "quantity": 701},
               {"sku": "water", "price": 1, "quantity": 701},
               {"sku": "grill", "price": 100, "tax_rate": 20},
               {"sku": "ham", "price": 100, "quantity": 2}],
     "paid": 3123, "tax_paid": 0,
     "promotions": [
       {"type": "multi_buy", "name": "12 for 10", "skus": ["cola", "soda", "water"], "buy": 12, "pay_for": 10},
       {"type": "bundle", "name": "Six-pack", "price": 10, "parts": [{"skus": ["cola", "soda", "water"], "quantity": 6}]},
       {"type": "multi_buy", "name": "2 for 1", "skus": ["grill", "ham"], "buy": 2, "pay_for": 1}]}

With no items, the program agrees with this payment: the grill is free, and there's no tax. Now
return `soda=10`.

- **Right answer:** a refund of 18.00. The price before tax falls from 3123.00 to 3105.00. Soda is
  untaxed and shares no promotion with the grill or the hams, so their tax shouldn't move.
- **What it did:** `REFUND NOW 0.00`, noting that "the kept items cost more than was paid". It now
  charges 20.00 of tax on the grill, though the 2 for 1 shows as "survived, 1 -> 1" with the same saving.
- With 101 of each drink, the grill is taxed from the start. So the number of drinks
  decides the grill's tax. A bundle of any two in place of the 2 for 1 has the same fault.

The owner has accepted that the choice among equally priced units can change the tax, and README.md
only promises the same set for the same kept items. I count this as a bug because the choice changes
when none of that deal's items has come back, and no clerk could explain the lost refund. I saw it only
with hundreds of units or more elsewhere in the order, and on none of 20,000 small sales.

### Gaps for the owner to decide

Each was tried. All follow from README.md or NOTES.md, and could still hurt someone.

1. **The order of the lines changes the refund, for bundles too.** Take three items at 10.00, one at
   20% and two untaxed, with 22.00 paid and 2.00 of that tax. With the taxed line first, nothing is
   due. With it last, a 2 for 1 refunds 2.00 and "any 2 for 10.00" refunds 1.00, with nothing returned.
   Notes show the mismatch. The ticket and README.md's warning name only multi-buys.
2. **A kept free sample holds back the whole delivery.** With a coat at 50.00, a sample at 0.00 and
   6.95 of delivery, returning the coat refunds 50.00. This goes with the open question in NOTES.md.
3. **A slipped decimal point is settled as it stands.** On an order of three items at 10.00, `"paid":
   3000` refunds 2980.00 for one, with a note. An earlier `"refunded": 1000` has the customer owe 980.00,
   with only the usual note. An earlier `"tax": 100` in a refund of 11.00 gives -98.00 of tax, with none.
4. **A visit that's pasted in twice isn't noticed if enough units were bought.** On a 3 for 2 at 20.00,
   with the first return there twice, the second shirt refunds 40.00 and not 20.00.
5. **A misspelled sku switches a promotion off.** With "Shirt" for "shirt" in that 3 for 2, returning
   socks at 5.00 refunds 0.00. Notes show that the payment doesn't match, but not why.
6. **A basket that's too complex gets no partial refund.** That happened on 7 of about 6,500 random
   orders of 3 to 12 products, all 7 with millions of units. Two had only two deals, and one was priced
   or refused according to the order of the file's lines and promotions.

### What else was tried, with no bug found

- 30,000 random small sales, returned a visit at a time, against a separately written model: the
  cheapest price, "new" deals, each rate's taxable amount, delivery, the total refund and the entry.
- About 6,500 bulk orders of 2 to 4 products against an exact pricer, and the 6,500 above with their
  lines and promotions shuffled. No price differed.
- About 22,000 orders of 3 to 7 products in the hundreds, or 4 in the millions under one deal, and 168
  shop-like ones of up to 250 products. All were priced, the slowest in under 8 s.
- slow/limits.py with other seeds and a delivery on each sale. All passed, the slowest in about 7 s.
- Bad deliveries; repeated, null and unknown fields; empty, cut and doubled files; a link, a folder,
  a full disk and the program's own output; odd quantities; skus that look like options or aren't
  Latin; and control characters in a promotion's name.
