// The most that a bundle can save by itself, found without trying its choices.
//
// Once the number of sets is fixed, each part simply takes the units that are worth most to it. And
// each further set adds no more than the one before, so a binary search finds the best number. Two
// parts may count on the same unit here, as they may in the graph. The search prevents that.
import ./budget { halvings }
import ./money { Amount }
import ./order { Count, Quantity }

// Units of one line that a part could take, and what each is worth in cents: its price less a toll.
pub data Offer { line: Size, part: Size, units: Count, worth: Int }

// An offer, with the totals of the ones that its part would take first.
data Ranked { offer: Offer, units_before: Int, worth_before: i128 }

// One part of the bundle, with its offers from the best down.
data Stock { per_set: Quantity, offers: List<Ranked>, units: Int, worth: i128 }

pub type Supply {
  parts: List<Stock>,
  set_price: Amount,
  pub readonly steps_to_solve: Int,  // the cost of a call of `best_saving` or `take_best`
}

// `per_set` has the quantity of each part.
pub fn Supply.new(per_set: [Quantity], set_price: Amount, take offers: List<Offer>) -> Supply {
  var parts = per_set.map(quantity => Stock { per_set: quantity, offers: [], units: 0, worth: 0 })
  offers.sort_by_int(offer => -offer.worth)
  for offer in offers {
    edit part = parts[offer.part]
    part.offers.push(Ranked { offer, units_before: part.units, worth_before: part.worth })
    part.units += offer.units
    part.worth += i128(offer.worth) * offer.units
  }

  tries = 1 + halvings(parts.map(part => part.units / part.per_set).min() else 0)
  steps_to_solve = tries * parts.sum(part => 16 + 4 * halvings(part.offers.size))
  Supply { parts, set_price, steps_to_solve }
}

// The most that can be saved, in cents, if each part already holds these units of unfinished sets.
// There has to be enough on offer to finish them.
pub fn Supply.best_saving(self, held: [Int]) -> i128 { @saving(@best_sets(held), held) }

// Starting with nothing held, adds the units that save most to each line's `demand`, and returns
// what they save.
pub fn Supply.take_best(self, edit demand: [Int]) -> i128 {
  held = List.filled(@parts.size, 0)
  sets = @best_sets(held)
  for part in @parts {
    for ranked in part.offers {
      wanted = sets * part.per_set - ranked.units_before
      demand[ranked.offer.line] += wanted.clamp(0, ranked.offer.units)
    }
  }

  @saving(sets, held)
}

fn Supply.best_sets(self, held: [Int]) -> Int {
  var low = 0, high = Int.max_value()
  for at, part in @parts {
    low = max(low, held[at].ceil_div(part.per_set))
    high = min(high, (held[at] + part.units) / part.per_set)
  }

  while low < high {
    middle = low + (high - low) / 2
    if @saving(middle + 1, held) > @saving(middle, held) { low = middle + 1 } else { high = middle }
  }

  low
}

fn Supply.saving(self, sets: Int, held: [Int]) -> i128 {
  var saving = -i128(@set_price.units) * sets
  for at, part in @parts { saving += part.worth_of_best(sets * part.per_set - held[at]) }
  saving
}

fn Stock.worth_of_best(self, units: Int) -> i128 {
  require 0 <= units <= @units

  if units == 0 { return 0 }
  last = @offers[@offers.partition_point(ranked => ranked.units_before < units) - 1]
  last.worth_before + i128(last.offer.worth) * (units - last.units_before)
}
