# Reviews

## 2027-01-06, after the delivery ticket

### Bug: returning untaxed items changes the tax on a deal that they have nothing to do with

    {"order": [{"sku": "cola", "price": 3, "quantity": 701},
               {"sku": "soda", "price": 2, "quantity": 701},
               {"sku": "water", "price": 1, "quantity": 701},
               {"sku": "grill", "price": 100, "tax_rate": 20},
               {"sku": "ham", "price": 100, "quantity": 2}],
     "paid": 3123, "tax_paid": 0,
     "promotions": [
       {"type": "multi_buy", "name": "12 for 10", "skus": ["cola", "soda", "water"], "buy": 12, "pay_for": 10},
       {"type": "bundle", "name": "Six-pack", "price": 10, "parts": [{"skus": ["cola", "soda", "water"], "quantity": 6}]},
       {"type": "multi_buy", "name": "2 for 1", "skus": ["grill", "ham"], "buy": 2, "pay_for": 1}]}

With no items, the program agrees with this payment: the grill is free, and there's no tax. Now
return `soda=10`.

- **Right answer:** a refund of 18.00. The price before tax falls from 3123.00 to 3105.00. Soda is
  untaxed and shares no promotion with the grill or the hams, so their tax shouldn't move.
- **What it did:** `REFUND NOW 0.00`, noting that "the kept items cost more than was paid". It now
  charges 20.00 of tax on the grill, though the 2 for 1 shows as "survived, 1 -> 1" with the same saving.
- With 101 of each drink, the grill is taxed from the start. So the number of drinks
  decides the grill's tax. A bundle of any two in place of the 2 for 1 has the same fault.

The owner has accepted that the choice among equally priced units can change the tax, and README.md
only promises the same set for the same kept items. I count this as a bug because the choice changes
when none of that deal's items has come back, and no clerk could explain the lost refund. I saw it only
with hundreds of units or more elsewhere in the order, and on none of 20,000 small sales.

### Gaps for the owner to decide

Each was tried. All follow from README.md or NOTES.md, and could still hurt someone.

1. **The order of the lines changes the refund, for bundles too.** Take three items at 10.00, one at
   20% and two untaxed, with 22.00 paid and 2.00 of that tax. With the taxed line first, nothing is
   due. With it last, a 2 for 1 refunds 2.00 and "any 2 for 10.00" refunds 1.00, with nothing returned.
   Notes show the mismatch. The ticket and README.md's warning name only multi-buys.
2. **A kept free sample holds back the whole delivery.** With a coat at 50.00, a sample at 0.00 and
   6.95 of delivery, returning the coat refunds 50.00. This goes with the open question in NOTES.md.
3. **A slipped decimal point is settled as it stands.** On an order of three items at 10.00, `"paid":
   3000` refunds 2980.00 for one, with a note. An earlier `"refunded": 1000` has the customer owe 980.00,
   with only the usual note. An earlier `"tax": 100` in a refund of 11.00 gives -98.00 of tax, with none.
4. **A visit that's pasted in twice isn't noticed if enough units were bought.** On a 3 for 2 at 20.00,
   with the first return there twice, the second shirt refunds 40.00 and not 20.00.
5. **A misspelled sku switches a promotion off.** With "Shirt" for "shirt" in that 3 for 2, returning
   socks at 5.00 refunds 0.00. Notes show that the payment doesn't match, but not why.
6. **A basket that's too complex gets no partial refund.** That happened on 7 of about 6,500 random
   orders of 3 to 12 products, all 7 with millions of units. Two had only two deals, and one was priced
   or refused according to the order of the file's lines and promotions.

### What else was tried, with no bug found

- 30,000 random small sales, returned a visit at a time, against a separately written model: the
  cheapest price, "new" deals, each rate's taxable amount, delivery, the total refund and the entry.
- About 6,500 bulk orders of 2 to 4 products against an exact pricer, and the 6,500 above with their
  lines and promotions shuffled. No price differed.
- About 22,000 orders of 3 to 7 products in the hundreds, or 4 in the millions under one deal, and 168
  shop-like ones of up to 250 products. All were priced, the slowest in under 8 s.
- slow/limits.py with other seeds and a delivery on each sale. All passed, the slowest in about 7 s.
- Bad deliveries; repeated, null and unknown fields; empty, cut and doubled files; a link, a folder,
  a full disk and the program's own output; odd quantities; skus that look like options or aren't
  Latin; and control characters in a promotion's name.

## 2027-01-07, a second look at the same code

The bug and the gaps above still stand.

### Bug: three easy orders that share no deal are refused when they're on one receipt

This prints a sale with two of the bulk ticket's own orders, and 26 books under two multi-buys:

    import json
    def lines(*rows): return [{"sku": s, "price": p, "quantity": q} for s, p, q in rows]
    def multi(skus, buy, pay): return {"type": "multi_buy", "name": f"{buy} for {pay}",
                                       "skus": skus.split(), "buy": buy, "pay_for": pay}
    def bundle(name, price, *parts): return {"type": "bundle", "name": name, "price": price,
        "parts": [{"skus": s.split(), "quantity": q} for s, q in parts]}
    books = " ".join(f"book{n}" for n in range(26))
    print(json.dumps({"paid": 14534.96, "order": lines(
        ("coffee", 30.99, 157), ("tea", 24.99, 69), ("mug", 9.99, 48), ("spoon", 1.99, 87),
        *[(f"book{n}", 10 + n, 1) for n in range(26)],
        ("cap", 14.99, 133), ("polo", 25.99, 14), ("tee", 13.99, 113), ("hoodie", 26.99, 374)),
      "promotions": [
        bundle("Mug set", 37.92, ("mug", 1), ("tea mug spoon coffee", 1), ("tea coffee", 1)),
        bundle("Gift set", 43.08, ("spoon", 1), ("tea mug coffee", 2), ("mug", 1)),
        multi(books, 4, 3), multi(books, 6, 4),
        bundle("Team kit", 60.06, ("tee hoodie cap", 1), ("cap polo hoodie", 1), ("tee polo cap hoodie", 2)),
        bundle("Trio", 55.32, ("tee hoodie polo cap", 1), ("hoodie tee", 2)),
        multi("tee polo cap hoodie", 4, 3)]}))

Now return `coffee`.

- **Right answer:** a refund of 30.99, as in that ticket's case 1. The coffee things, the books and
  the clothes share no product and no deal. Each is priced alone in about 0.05 s or less, at 5607.99,
  413.00 and 8513.97, which add up to the payment.
- **What it did:** after about 2 s, "the kept items are too complex to price", and exit 4. So the
  customer gets no refund. The same happens for `spoon` or `cap`, though `book25` is settled.
- With the two book deals moved to the top of `promotions`, it refunds 30.99 in under 0.1 s. Two of
  the six ways to list the three groups are refused.
- Two groups can be enough: the clothes, after 40 such books with 50 copies of each.

The owner has accepted refusing what's too hard, and gap 6 above saw the file's order matter with
millions of units. I count this as a bug because the sale isn't hard. It has 1,021 units and seven
deals, the owner asked for its bulk parts to be priced, and the program can do it all at once. Nothing
tells the clerk that moving two promotions would help.

### More gaps for the owner to decide

Each was tried, and follows from README.md or NOTES.md.

7. **When the whole order is too complex, the payment isn't checked.** In the sale above, with `paid`
   mistyped as 15434.96, returning `book25` refunds 927.00 and not 27.00. The only note is that the
   deals at purchase aren't known.
8. **An earlier visit without `tax` has its tax refunded again in the filings.** Take items at 100.00,
   50.00 and 10.00, all at 20%, with the first refunded as 120.00 and no `tax`. Returning the last
   refunds 12.00, "of which tax" 22.00, with no note. The money is right, but the tax should be 2.00.
9. **A goodwill refund that's recorded in `returns` is taken back.** After 20.00 with no items,
   returning a hat that cost 12.00 has the customer owe 8.00. The file has no other place for it.
10. **One or two plain deals can be too complex in a wholesale order.** A three-part meal deal and a
    3 for 2 were refused on 120 products with 100 to 200 of each. So was a single bundle of two
    overlapping parts, on 1,100 products with 12 to 24 of each.

### What else was tried, with no bug found

- 8,000 taxed orders of 10 to 17 kept units under 2 to 10 deals and a percentage off, against a
  separately written exact pricer, with prices from 0.00 to 50 billion. No price or rounding differed.
- About 81,000 orders of 2 to 8 products in the hundreds, with case-sized sets, near ties and prices in
  the millions. One was too complex, of the tied kind that README.md lists.
- 159 sales made of 5 to 200 such orders. Each cost the sum of its parts.
- 10,000 bulk returns, in which all 1,244 "new" deals were needed for the price.
- 15,000 small sales with a return that brings in a "new" deal. None changed an unrelated deal's tax
  or showed it as lost.
- 500 extreme orders, with sets of thousands and up to 40 deals, and 426 shop-like ones of up to 1,100
  products. Many of the largest were too complex, but none panicked or took over 10 s.
- Amounts with exponents, quotes or too many digits; a byte order mark, UTF-16 and Latin-1; deep
  nesting; a slow pipe; a promotion listed twice; and skus with quotes, joiners or a stray `=`.
