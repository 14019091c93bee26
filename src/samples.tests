// Short ways to write lines and promotions in tests.
import ./money { Amount }
import ./order { Count, Line, Sku }
import ./promotions { AmountOff, Percent, PercentOff, Promotion }

pub fn line(take sku: Sku, price: Amount, quantity: Count = 1) -> Line {
  Line { sku, price, quantity }
}

pub fn amount_off(amount: Amount, above: Amount) -> Promotion {
  :amount_off(AmountOff { name: "{amount} off", above, amount })
}

pub fn percent_off(percent: Percent, above: Amount) -> Promotion {
  :percent_off(PercentOff { name: "{percent}% off", above, percent })
}
