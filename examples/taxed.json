{
  "order": [
    {"sku": "grill", "price": 80.00, "tax_rate": 10},
    {"sku": "steak", "price": 30.00},
    {"sku": "tongs", "price": 12.00, "tax_rate": 10}
  ],
  "paid": 119.40,
  "tax_paid": 8.40,
  "promotions": [
    {"type": "bundle", "name": "Grill and steak", "price": 99.00,
     "parts": [{"skus": ["grill"]}, {"skus": ["steak"]}]}
  ],
  "returns": [
    {"items": [{"sku": "tongs"}], "refunded": 13.20, "tax": 1.20}
  ]
}
