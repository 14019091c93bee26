// Money is exact, in cents.

pub type Money = Decimal(2)

// A trillion. The bound is only there to keep sums far from overflowing.
pub const max_amount: Money = 1_000_000_000_000

// A price or a payment.
pub type Amount = Money where 0 <= it <= max_amount

// Money that goes to the customer, or comes from them if it's negative.
pub type Refund = Money where -max_amount <= it <= max_amount
