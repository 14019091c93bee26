{
  "order": [{"sku": "shirt", "price": 20.00, "quantity": 3}],
  "paid": 40.00,
  "promotions": [
    {"type": "multi_buy", "name": "3 shirts for 2", "skus": ["shirt"], "buy": 3, "pay_for": 2}
  ]
}
