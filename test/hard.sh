#!/bin/sh
# Runs an order that's too hard to price through the built program, $PROGRAM. Reaching the limit
# takes some seconds, and the timeout leaves room for a slow machine.
set -eu

# Ninety products at 10.00, under 400 bundles that each take a different five of them.
awk 'BEGIN {
  printf "{\"paid\": 700, \"order\": [{\"sku\": \"pen\", \"price\": 1, \"quantity\": 4}"
  for (n = 0; n < 90; n++) printf ",{\"sku\": \"p%d\", \"price\": 10}", n
  printf "], \"promotions\": [{\"type\": \"multi_buy\", \"name\": \"Pens\", \"skus\": [\"pen\"],"
  printf " \"buy\": 2, \"pay_for\": 1}"
  seed = 1
  for (n = 0; n < 400; n++) {
    printf ",{\"type\": \"bundle\", \"name\": \"Set %d\", \"price\": 35.%02d, \"parts\": [", n, n % 97
    for (part = 0; part < 5; part++) {
      seed = (seed * 75 + 74) % 65537
      printf "%s{\"skus\": [\"p%d\"]}", part ? "," : "", part * 18 + seed % 18
    }
    printf "]}"
  }
  print "]}"
}' > sale.json
products=$(seq 0 89 | sed 's/^/p/')

fail() { echo "$1, but got:"; cat out err; exit 1; }

code=0
timeout 90 "$PROGRAM" sale.json pen > out 2> err || code=$?
[ "$code" = 4 ] && [ ! -s out ] && grep -q 'too complex to price' err ||
  fail "expected exit code 4 and no statement"

timeout 90 "$PROGRAM" sale.json pen=4 $products > out 2> err || fail "expected a statement"
grep -q '^REFUND NOW  *700.00$' out || fail "expected every cent back"
grep -qx "Note: the whole order is too complex to price, so the deals at purchase aren't known." out ||
  fail "expected a note on the whole order"
grep -qx "Note: the payment wasn't checked, so compare it with the receipt." out ||
  fail "expected a note on the payment"
