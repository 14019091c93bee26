fn refunds(amounts: [Refund]) -> List<Visit> {
  amounts.map(refunded => Visit { items: [], refunded })
}

test "earlier refunds are judged by their sum, in whatever order they're listed" {
  expect net_refund(refunds([max_amount, -max_amount, 1])) == 1
  expect net_refund(refunds([max_amount, 1, -max_amount])) == 1
  expect net_refund(refunds([max_amount, 0.01])) is none
  expect net_refund(refunds([5, -5.01])) is none
}

test "a sum that's too large for 64 bits is refused" {
  expect net_refund(refunds(List.filled(100_000, max_amount))) is none
}

fn taxes(amounts: [Refund]) -> List<Visit> {
  amounts.map(tax => Visit { items: [], refunded: 0, tax })
}

test "earlier tax is judged by its sum, and is 0.00 where it's left out" {
  expect net_tax(taxes([-0.80, 1.20]) + refunds([5])) == 0.40
  expect net_tax(taxes([1.20, -1.21])) is none
  expect net_tax(taxes(List.filled(100_000, max_amount))) is none
}
