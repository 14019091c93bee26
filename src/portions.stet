// A price, divided among the tax rates of the items that it's for.
import ./money { Amount, Money }
import ./order { Rate }

pub data Portion { rate: Rate, amount: Money }

pub spec fn total_of(portions: [Portion]) -> Money { portions.sum(portion => portion.amount) }

pub spec fn none_is_negative(portions: [Portion]) -> Bool {
  every portion in portions { portion.amount >= 0 }
}

pub spec fn has_highest_first(portions: [Portion]) -> Bool {
  every at in 1..portions.size { portions[at - 1].rate > portions[at].rate }
}

// Adds up the portions into one for each rate, with the highest first.
pub fn by_rate(portions: [Portion]) -> List<Portion> {
  claim total_of(result) == total_of(portions) and has_highest_first(result)
  claim if none_is_negative(portions) { none_is_negative(result) }

  sorted = portions.sorted_by(portion => -portion.rate)
  var totals = List<Portion>()
  for at, portion in sorted {
    invariant has_highest_first(totals) and totals.last()?.rate == sorted[..at].last()?.rate

    if totals.last()?.rate == portion.rate {
      totals[totals.size - 1].amount += portion.amount
    } else {
      totals.push(portion)
    }
  }

  totals
}

// What each rate has left once a saving is split among them, in proportion to what they have.
pub fn after_saving(portions: [Portion], saving: Amount) -> List<Portion> {
  proved require none_is_negative(portions), saving <= total_of(portions)
  claim total_of(result) == total_of(portions) - saving
  claim none_is_negative(result) and has_highest_first(result)

  var left = by_rate(portions)
  if saving == 0 { return left }

  // Each share is rounded down, and the leftover cents go to the largest fractions. The earlier
  // one wins a tie, and that's the higher rate.
  shares = saving.split_by_weights(left.map(portion => portion.amount.units))
    else panic("there's something to save on")
  for at, share in shares { left[at].amount -= share }
  left
}
