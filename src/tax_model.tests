// The tax on a basket, worked out a unit and a cent at a time from the five steps in README.md. It
// takes only the combination from the real pricing, and shares no code with the real tax.
import random
import ./money { Money }
import ./order { Line, Rate, Thousandths }
import ./pricing { Pricing }
import ./promotions { MultiBuy, Promotion }
import ./tax { Levy }

// Rates are in thousandths of a percent, and amounts are in cents.
data Unit { rate: Int, cents: Int }

pub fn levies(basket: [Line], promotions: [Promotion], pricing: Pricing) -> List<Levy> {
  var left = shelf_by_rate(basket.flat_map(line => units_of(line, line.quantity)))
  for applied in pricing.applied {
    used = pricing.plan
      .filter(pick => pricing.deals[pick.deal].promotion == applied.promotion)
      .flat_map(pick => units_of(pricing.lines[pick.line], pick.count))
    saved = match promotions[applied.promotion] {
      :multi_buy(offer) => shelf_by_rate(free_among(used, offer))
      :bundle(_) => split(applied.saving.units, shelf_by_rate(used))
      :amount_off(_) | :percent_off(_) => split(applied.saving.units, left)  // It's listed last.
    }

    for rate, cents in saved { left[rate] -= cents }
  }

  left.keys().sorted().reversed().map(rate => {
    exact = left[rate] * rate
    tax = exact / 100_000 + if exact % 100_000 >= 50_000 { 1 } else { 0 }
    Levy { rate: Thousandths.units(rate), taxable: Money.units(left[rate]), tax: Money.units(tax) }
  })
}

fn units_of(line: Line, count: Int) -> List<Unit> {
  List.filled(count, Unit { rate: line.tax_rate?.units else 0, cents: line.price.units })
}

fn shelf_by_rate(units: [Unit]) -> Map<Int, Int> {
  var cents = Map<Int, Int>()
  for unit in units { cents.get_or_insert(unit.rate, 0) += unit.cents }
  cents
}

// For each free place in the sets, the unit of that price with the highest rate that's left.
fn free_among(units: [Unit], offer: MultiBuy) -> List<Unit> {
  var paid = units.sorted_by(unit => -unit.rate), free = List<Unit>()
  for at, cents in units.map(unit => unit.cents).sorted().reversed() {
    if at % offer.buy < offer.pay_for { continue }
    free.push(paid.remove(paid.find_where(unit => unit.cents == cents) else panic("it's there")))
  }

  free
}

fn split(saving: Int, weights: Map<Int, Int>) -> Map<Int, Int> {
  whole = weights.values().sum()
  var shares = Map.of(weights.keys(), rate => (rate, saving * weights[rate] / whole))
  var in_line = weights.keys().sorted_by(rate => (saving * weights[rate] % whole, rate))
  while shares.values().sum() < saving {
    shares[in_line.pop() else panic("there are fewer leftover cents than rates")] += 1
  }

  shares
}

const common_rates: List<Rate> = [0, 5, 8.875, 10, 50, 100]

// Lines often share a rate, and some have none, but never the first.
pub fn with_random_rates(order: [Line], edit rng: random.Rng) -> List<Line> {
  List.filled_by(order.size, at => {
    tax_rate: Rate? = match rng.below(if at == 0 { 4 } else { 5 }) {
      0..=2 => common_rates[rng.below(common_rates.size)]
      3 => Thousandths.units(rng.between(0, 100_000))
      else => none
    }

    Line { ..order[at], tax_rate }
  })
}
