// The promotions that were in force at purchase, as the sale file gives them.
import json { Json }
import ./money { Amount, Money }
import ./order { Quantity, Sku }

pub type Promotion =
  | multi_buy(MultiBuy)
  | bundle(Bundle)
  | amount_off(AmountOff)
  | percent_off(PercentOff)

pub Promotion is Json { tag = :member("type") }

// Any `buy` units of these products, for the price of the dearest `pay_for` of them.
pub data MultiBuy { name: Text, skus: Skus, buy: Quantity, pay_for: Quantity }
  where pay_for < buy, "must have a pay_for that's less than its buy"

// A fixed price for a set that fills every part.
pub data Bundle { name: Text, parts: Parts, price: Amount }

// Any `quantity` units of these products.
pub data Part { skus: Skus, quantity: Quantity = 1 }

pub type Parts = List<Part> where not it.is_empty(), "can't be empty"
pub type Skus = List<Sku> where not it.is_empty(), "can't be empty"

// Discounts for spending above a threshold. Spending is measured at shelf prices.
pub data AmountOff { name: Text, above: Amount, amount: Amount }
pub data PercentOff { name: Text, above: Amount, percent: Percent }

pub type Hundredths = Decimal(2)
pub type Percent = Hundredths where 0 <= it <= 100

// The promotions that are on offer, by their positions in the file. This is how some are left out.
pub type Selection = all | only(Set<Size>)

pub fn Selection.has(self, promotion: Size) -> Bool {
  // Nothing is left out unless a list of positions leaves it out.
  claim result == not (self is :only(listed) and not listed.has(promotion))

  match self {
    :all => true
    :only(positions) => positions.has(promotion)
  }
}

pub fn Promotion.title(self) -> Str {
  match self {
    :multi_buy(offer) => offer.name
    :bundle(offer) => offer.name
    :amount_off(offer) => offer.name
    :percent_off(offer) => offer.name
  }
}

// What a threshold discount takes off `subtotal`, for a basket whose shelf price is `shelf`.
// The other promotions apply to single items, which deals.stet handles.
pub fn Promotion.discount(self, shelf: Amount, subtotal: Amount) -> Amount {
  // The store never pays anyone to keep its goods.
  claim result <= subtotal

  // Nobody gets a discount without spending above its threshold.
  claim if result > 0 {
    (self is :amount_off(flat) and shelf > flat.above)
      or (self is :percent_off(percentage) and shelf > percentage.above)
  }

  // An amount off is taken in full, unless there's less than that left to pay.
  claim if self is :amount_off(offer) and shelf > offer.above {
    result == min(offer.amount, subtotal)
  }

  // A fraction of a cent goes to the customer, and no more than that.
  claim if self is :percent_off(offer) and shelf > offer.above {
    0 <= result.units * 10_000 - subtotal.units * offer.percent.units < 10_000
  }

  match self {
    :multi_buy(_) | :bundle(_) => 0
    :amount_off(offer) => if shelf > offer.above { min(offer.amount, subtotal) } else { 0 }
    :percent_off(offer) => if shelf > offer.above { percent_of(subtotal, offer.percent) } else { 0 }
  }
}

// Saving more by deals never raises the final price, so the deals can be chosen first.
pub proof fn lower_subtotal_is_never_dearer(
  promotion: Promotion,
  shelf: Amount,
  lower: Amount,
  higher: Amount,
) {
  require lower <= higher
  claim lower - promotion.discount(shelf, lower) <= higher - promotion.discount(shelf, higher)
}

fn percent_of(amount: Amount, percent: Percent) -> Amount {
  Money.units((amount.units * percent.units).ceil_div(10_000))
}

test "a discount starts just above its threshold" {
  offer = Promotion.amount_off(AmountOff { name: "10 off", above: 50, amount: 10 })
  expect offer.discount(50, 50) == 0
  expect offer.discount(50.01, 50.01) == 10
  expect offer.discount(60, 4) == 4
}

test "a fraction of a cent is rounded in the customer's favor" {
  offer = Promotion.percent_off(PercentOff { name: "12.5% off", above: 0, percent: 12.5 })
  expect offer.discount(8, 8) == 1
  expect offer.discount(8.01, 8.01) == 1.01
  expect offer.discount(1_000_000_000_000, 1_000_000_000_000) == 125_000_000_000
}
