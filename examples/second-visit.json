{
  "order": [
    {"sku": "shirt", "price": 20.00, "quantity": 3},
    {"sku": "tie", "price": 22.00},
    {"sku": "belt", "price": 18.00},
    {"sku": "scarf", "price": 25.00},
    {"sku": "socks", "price": 5.00}
  ],
  "paid": 85.00,
  "promotions": [
    {"type": "multi_buy", "name": "3 shirts for 2", "skus": ["shirt"], "buy": 3, "pay_for": 2},
    {"type": "bundle", "name": "Tie and belt set", "price": 30.00,
     "parts": [{"skus": ["tie"]}, {"skus": ["belt"]}]},
    {"type": "amount_off", "name": "15 off over 100", "above": 100.00, "amount": 15.00},
    {"type": "percent_off", "name": "20% off over 200", "above": 200.00, "percent": 20}
  ],
  "returns": [
    {"items": [{"sku": "scarf"}], "refunded": 25.00}
  ]
}
