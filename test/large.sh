#!/bin/sh
# Runs large orders through the built program, $PROGRAM. Each takes a few seconds at most.
set -eu

# expect_refund AMOUNT ITEM... settles the return of the items against sale.json.
expect_refund() {
  amount=$1
  shift
  timeout 60 "$PROGRAM" sale.json "$@" > out
  grep -q "^REFUND NOW  *$amount\$" out || { echo "expected $amount, but got:"; tail out; exit 1; }
}

# The largest quantities, with two deals that compete for the shirts. Each shirt is in a set with a
# tie. Without three of the ties, three shirts cost 40.00 in place of 66.00.
cat > sale.json <<'END'
{"order": [{"sku": "shirt", "price": 20, "quantity": 1000000},
           {"sku": "tie", "price": 10, "quantity": 1000000}],
 "paid": 22000000,
 "promotions": [
   {"type": "multi_buy", "name": "3 for 2", "skus": ["shirt"], "buy": 3, "pay_for": 2},
   {"type": "bundle", "name": "Set", "price": 22, "parts": [{"skus": ["shirt"]}, {"skus": ["tie"]}]}]}
END
expect_refund 26.00 tie=3

# A million each of four products. Taking off the three dearest units takes off one set.
order='"order": [{"sku": "a", "price": 4, "quantity": 1000000}, {"sku": "b", "price": 3, "quantity": 1000000},
                 {"sku": "c", "price": 2, "quantity": 1000000}, {"sku": "d", "price": 1, "quantity": 1000000}]'
cat > sale.json <<END
{$order, "paid": 6666668,
 "promotions": [{"type": "multi_buy", "name": "3 for 2", "skus": ["a", "b", "c", "d"], "buy": 3, "pay_for": 2}]}
END
expect_refund 8.00 a=3

# The same, where every unit is in a pair at 3.00.
cat > sale.json <<END
{$order, "paid": 6000000,
 "promotions": [{"type": "bundle", "name": "Pair", "price": 3, "parts": [{"skus": ["a", "b"]}, {"skus": ["c", "d"]}]}]}
END
expect_refund 2.00 a

# The hardest random bulk order that the tests have drawn takes about a ninth of the limit.
cat > sale.json <<'END'
{"order": [{"sku": "a", "price": 20, "quantity": 779}, {"sku": "b", "price": 10, "quantity": 253},
           {"sku": "c", "price": 5, "quantity": 283}, {"sku": "d", "price": 20, "quantity": 376},
           {"sku": "e", "price": 15, "quantity": 869}, {"sku": "f", "price": 20, "quantity": 618}],
 "paid": 30000,
 "promotions": [
   {"type": "multi_buy", "name": "2 for 1", "skus": ["a", "b", "c", "d", "e"], "buy": 2, "pay_for": 1},
   {"type": "bundle", "name": "Three", "price": 22.50, "parts": [
     {"skus": ["b", "c", "e"], "quantity": 2}, {"skus": ["a", "b", "d", "f"]}]},
   {"type": "bundle", "name": "One", "price": 7.50, "parts": [{"skus": ["a", "f"]}]},
   {"type": "bundle", "name": "Six", "price": 45, "parts": [
     {"skus": ["d", "e"], "quantity": 3}, {"skus": ["b", "c", "f"]}, {"skus": ["b", "d"], "quantity": 2}]}]}
END
expect_refund 8210.00

# products COUNT prints the start of a sale of p1 at 1.00, p2 at 2.00 and so on, all in one 3 for 2.
products() {
  printf '{"order": [%s],\n' "$(seq "$1" | sed 's/.*/{"sku": "p&", "price": &}/' | paste -sd, -)"
  printf '"promotions": [{"type": "multi_buy", "name": "3 for 2", "buy": 3, "pay_for": 2, "skus": [%s]}' \
    "$(seq "$1" | sed 's/.*/"p&"/' | paste -sd, -)"
}

# The three dearest of 3,000 products form one set, which cost 3000.00 + 2999.00.
{ products 3000; echo '], "paid": 3002000}'; } > sale.json
expect_refund 5999.00 p3000 p2999 p2998

# Forty bundles compete with the 3 for 2, which the search can't finish without its tolls.
{
  products 80
  for n in $(seq 40); do
    printf ',{"type": "bundle", "name": "Set %d", "price": %d, "parts": [{"skus": ["p%d"]}, {"skus": ["p%d"]}]}' \
      "$n" $(((2 * n + 40) * (60 + n * 7 % 20) / 100)) "$n" $((n + 40))
  done
  echo '], "paid": 2200}'
} > sale.json
expect_refund 2200.00 $(seq 80 | sed 's/^/p/')

# many_rates TERMS writes a sale of 18,000 products at 1000.00, under a promotion with these terms.
# Each has its own rate, from 0.001% to 18%, so at full price their tax is from 0.01 to 180.00.
many_rates() {
  lines=$(seq 18000 | awk '{ printf "{\"sku\":\"%d\",\"price\":1000,\"tax_rate\":%.3f}\n", $1, $1 / 1000 }')
  cat > sale.json <<END
{"order": [$(echo "$lines" | paste -sd, -)], "paid": 20000000, "tax_paid": 2000000,
 "promotions": [{"name": "Half price", $1}]}
END
}
skus="\"skus\": [$(seq 18000 | sed 's/.*/"&"/' | paste -sd, -)]"

# Half of each odd cent is rounded up, so the tax is 810,090.00 on 9,000,000.00.
many_rates '"type": "percent_off", "above": 0, "percent": 50'
expect_refund '10189910.00  *1189910.00'
many_rates '"type": "bundle", "price": 500, "parts": [{'"$skus"'}]'
expect_refund '10189910.00  *1189910.00'

# The higher half of the rates are free, which leaves 405,045.00 of tax.
many_rates '"type": "multi_buy", "buy": 2, "pay_for": 1, '"$skus"
expect_refund '10594955.00  *1594955.00'

# A delivery comes out of that refund, and not out of its tax, until everything is back.
sed 's/"paid"/"delivery": 955, &/' sale.json > delivered.json
mv delivered.json sale.json
expect_refund '10594000.00  *1594955.00'
expect_refund '20000000.00  *2000000.00' $(seq 18000)

# sections COUNT ORDER PROMOTIONS PAID writes a sale with that many copies of a section. Each copy
# has its number in place of #.
sections() {
  copies() { for n in $(seq "$1"); do echo "$2"; done | awk '{ gsub(/#/, NR); print }' | paste -sd, -; }
  cat > sale.json <<END
{"order": [$(copies "$1" "$(echo $2)")], "promotions": [$(copies "$1" "$(echo $3)")], "paid": $4}
END
}

# A caterer's order of 361 coffee things under two bundles, which costs 5607.99, 500 times over.
sections 500 '
  {"sku": "coffee#", "price": 30.99, "quantity": 157}, {"sku": "tea#", "price": 24.99, "quantity": 69},
  {"sku": "mug#", "price": 9.99, "quantity": 48}, {"sku": "spoon#", "price": 1.99, "quantity": 87}' '
  {"type": "bundle", "name": "Mug set #", "price": 37.92, "parts": [
    {"skus": ["mug#"]}, {"skus": ["tea#", "mug#", "spoon#", "coffee#"]}, {"skus": ["tea#", "coffee#"]}]},
  {"type": "bundle", "name": "Gift set #", "price": 43.08, "parts": [
    {"skus": ["spoon#"]}, {"skus": ["tea#", "mug#", "coffee#"], "quantity": 2}, {"skus": ["mug#"]}]}' \
  2803995
expect_refund 61.98 coffee1 coffee500

# The same with a quarter of the units, which cost 1386.51.
sed 's/: 157}/: 39}/g; s/: 69}/: 17}/g; s/: 48}/: 12}/g; s/: 87}/: 21}/g; s/2803995/693255/' \
  sale.json > smaller.json
mv smaller.json sale.json
expect_refund 30.99 coffee1

# A megabyte of sections with the largest quantity. One of each million is left out of the sets.
sections 8000 '{"sku":"#","price":1,"quantity":1000000}' \
  '{"type":"multi_buy","name":"m","skus":["#"],"buy":3,"pay_for":2}' 5333336000
expect_refund 1.00 8000
