// Short ways to write lines and promotions in tests, and to draw a few products.
import random
import ./money { Amount }
import ./order { Count, Line, Quantity, Rate, Sku }
import ./promotions {
  AmountOff, Bundle, MultiBuy, Part, Parts, Percent, PercentOff, Promotion, Skus,
}

pub fn line(take sku: Sku, price: Amount, quantity: Count = 1) -> Line {
  Line { sku, price, quantity }
}

pub fn taxed(tax_rate: Rate, take sku: Sku, price: Amount, quantity: Count = 1) -> Line {
  Line { sku, price, quantity, tax_rate }
}

pub fn multi_buy(take skus: Skus, buy: Quantity, pay_for: Quantity) -> Promotion {
  :multi_buy(MultiBuy { name: "{buy} for {pay_for}", skus, buy, pay_for })
}

pub fn bundle(price: Amount, take parts: Parts) -> Promotion {
  :bundle(Bundle { name: "set for {price}", parts, price })
}

pub fn any_of(take skus: Skus, quantity: Quantity = 1) -> Part { Part { skus, quantity } }

pub fn amount_off(amount: Amount, above: Amount) -> Promotion {
  :amount_off(AmountOff { name: "{amount} off", above, amount })
}

pub fn percent_off(percent: Percent, above: Amount) -> Promotion {
  :percent_off(PercentOff { name: "{percent}% off", above, percent })
}

pub fn skus_of(lines: [Line]) -> List<Sku> { lines.map(each => each.sku) }

// From one of the products up to all of them, or up to `at_most`, in any order.
pub fn some_of<T: Copy>(products: [T], edit rng: random.Rng, at_most: Int? = none) -> List<T> {
  count = rng.between(1, min(products.size, at_most else products.size))
  rng.sample(products, count)
}

fn prefixed(prefix: Str, skus: [Sku]) -> List<Sku> { skus.map(sku => "{prefix}{sku}") }

// The same deal for the products whose skus have this prefix, or none for a threshold discount.
pub fn deal_for(prefix: Str, promotion: Promotion) -> Promotion? {
  match promotion {
    :multi_buy(offer) => multi_buy(prefixed(prefix, offer.skus), offer.buy, offer.pay_for)
    :bundle(offer) => bundle(
      offer.price,
      offer.parts.map(part => any_of(prefixed(prefix, part.skus), part.quantity)),
    )
    :amount_off(_) | :percent_off(_) => none
  }
}
