// Short ways to write lines and promotions in tests.
import ./money { Amount }
import ./order { Count, Line, Quantity, Rate, Sku }
import ./promotions {
  AmountOff, Bundle, MultiBuy, Part, Parts, Percent, PercentOff, Promotion, Skus,
}

pub fn line(take sku: Sku, price: Amount, quantity: Count = 1) -> Line {
  Line { sku, price, quantity }
}

pub fn taxed(tax_rate: Rate, take sku: Sku, price: Amount, quantity: Count = 1) -> Line {
  Line { sku, price, quantity, tax_rate }
}

pub fn multi_buy(take skus: Skus, buy: Quantity, pay_for: Quantity) -> Promotion {
  :multi_buy(MultiBuy { name: "{buy} for {pay_for}", skus, buy, pay_for })
}

pub fn bundle(price: Amount, take parts: Parts) -> Promotion {
  :bundle(Bundle { name: "set for {price}", parts, price })
}

pub fn any_of(take skus: Skus, quantity: Quantity = 1) -> Part { Part { skus, quantity } }

pub fn amount_off(amount: Amount, above: Amount) -> Promotion {
  :amount_off(AmountOff { name: "{amount} off", above, amount })
}

pub fn percent_off(percent: Percent, above: Amount) -> Promotion {
  :percent_off(PercentOff { name: "{percent}% off", above, percent })
}
