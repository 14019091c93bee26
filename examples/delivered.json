{
  "order": [
    {"sku": "shirt", "price": 20.00, "quantity": 3},
    {"sku": "socks", "price": 5.00}
  ],
  "paid": 51.95,
  "delivery": 6.95,
  "promotions": [
    {"type": "multi_buy", "name": "3 shirts for 2", "skus": ["shirt"], "buy": 3, "pay_for": 2}
  ]
}
