// The lines and deals of two bulk sales that the owner sent in, as they go in a sale file.

// A caterer's coffee things, which cost 5607.99.
pub const coffee_lines = """
  \{"sku": "coffee", "price": 30.99, "quantity": 157},
  \{"sku": "tea", "price": 24.99, "quantity": 69},
  \{"sku": "mug", "price": 9.99, "quantity": 48},
  \{"sku": "spoon", "price": 1.99, "quantity": 87}
  """

pub const coffee_deals = """
  \{"type": "bundle", "name": "Mug set", "price": 37.92, "parts": [
    \{"skus": ["mug"], "quantity": 1},
    \{"skus": ["tea", "mug", "spoon", "coffee"], "quantity": 1},
    \{"skus": ["tea", "coffee"], "quantity": 1}]},
  \{"type": "bundle", "name": "Gift set", "price": 43.08, "parts": [
    \{"skus": ["spoon"], "quantity": 1},
    \{"skus": ["tea", "mug", "coffee"], "quantity": 2},
    \{"skus": ["mug"], "quantity": 1}]}
  """

// A club's clothes, which cost 8513.97.
pub const clothes_lines = """
  \{"sku": "cap", "price": 14.99, "quantity": 133},
  \{"sku": "polo", "price": 25.99, "quantity": 14},
  \{"sku": "tee", "price": 13.99, "quantity": 113},
  \{"sku": "hoodie", "price": 26.99, "quantity": 374}
  """

pub const clothes_deals = """
  \{"type": "bundle", "name": "Team kit", "price": 60.06, "parts": [
    \{"skus": ["tee", "hoodie", "cap"], "quantity": 1},
    \{"skus": ["cap", "polo", "hoodie"], "quantity": 1},
    \{"skus": ["tee", "polo", "cap", "hoodie"], "quantity": 2}]},
  \{"type": "bundle", "name": "Trio", "price": 55.32, "parts": [
    \{"skus": ["tee", "hoodie", "polo", "cap"], "quantity": 1},
    \{"skus": ["hoodie", "tee"], "quantity": 2}]},
  \{"type": "multi_buy", "name": "4 for 3", "buy": 4, "pay_for": 3,
    "skus": ["tee", "polo", "cap", "hoodie"]}
  """
