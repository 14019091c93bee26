const shirts_and_tie: List<Line> = [
  Line { sku: "shirt", price: 20, quantity: 3 },
  Line { sku: "tie", price: 9.99 },
]

test "returns of the same product add up" {
  kept =
    kept_lines(shirts_and_tie, [Item { sku: "shirt" }, Item { sku: "tie" }, Item { sku: "shirt" }])
  expect kept.map(line => line.quantity) == [1, 0]
}

test "an item that wasn't bought can't come back" {
  expect kept_lines(shirts_and_tie, [Item { sku: "Shirt" }]) fails :not_in_order("Shirt")
}

test "an item can't come back twice" {
  expect kept_lines(shirts_and_tie, [Item { sku: "tie" }, Item { sku: "tie" }]) fails :too_many(
    "tie",
    1,
    2,
  )
}

test "the shelf total is exact, or none if it's too large" {
  expect shelf_total(shirts_and_tie) == 69.99
  expect shelf_total([]) == 0
  dearest = Line { sku: "yacht", price: 1_000_000_000_000 }
  expect shelf_total([dearest]) == dearest.price
  expect shelf_total([dearest, Line { sku: "rope", price: 0.01 }]) is none
  expect shelf_total([Line { ..dearest, quantity: max_quantity }]) is none
}

test "an item is typed as a sku, with or without a quantity" {
  expect parse_item("shirt") == Item { sku: "shirt", quantity: 1 }
  expect parse_item("blue shirt=12") == Item { sku: "blue shirt", quantity: 12 }
  expect parse_item("size=9=1") == Item { sku: "size=9", quantity: 1 }
  expect parse_item(each("", "=2", "a=", "a=0", "a=-1", "a=1.5", "a=1000001", "a\n")) is none
}
