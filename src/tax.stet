// The sales tax on a basket that has been priced. It follows the combination of promotions that
// the pricing shows and has no say in choosing it, so it takes nothing from the search's limit.
import ./deals { Deal, Pick, free_units }
import ./money { Amount, Money }
import ./order { Line, Quantity, Rate }
import ./portions { Portion, after_saving }
import ./pricing { Pricing }

// One for each rate that the basket's items have, with the highest first.
pub data Levy { rate: Rate, taxable: Amount, tax: Amount }

pub fn levies_on(pricing: Pricing) -> List<Levy> {
  taxable_portions(pricing).map(portion => Levy {
    rate: portion.rate,
    taxable: portion.amount,
    tax: tax_at(portion.rate, portion.amount),
  })
}

pub fn total_tax(levies: [Levy]) -> Money { levies.sum(levy => levy.tax) }

fn tax_at(rate: Rate, taxable: Amount) -> Amount {
  // It's the nearest cent, and a half goes up.
  claim -50_000 < result.units * 100_000 - taxable.units * rate.units <= 50_000

  taxable.mul_div(rate.units, 100_000, :half_up) else never
}

// The units that are in no deal count at their shelf price, and the rest at what their deal
// charges. The threshold discount is then split among all of them.
fn taxable_portions(pricing: Pricing) -> List<Portion> {
  var portions = outside_deals(pricing.plan, pricing.lines)
  for at, deal in pricing.deals {
    portions.append(charged_by(deal, pricing.plan.filter(pick => pick.deal == at), pricing.lines))
  }

  after_saving(portions, pricing.subtotal - pricing.total)
}

// One for each line that has units, even if the deals took them all.
fn outside_deals(plan: [Pick], lines: [Line]) -> List<Portion> {
  var used = List.filled(lines.size, 0), portions = List<Portion>()
  for pick in plan { used[pick.line] += pick.count }
  for at, line in lines {
    if line.quantity > 0 {
      portions.push(at_shelf_price(line, line.quantity - used[at]))
    }
  }

  portions
}

// What a deal charges for its picks, over all its sets.
fn charged_by(deal: Deal, picks: [Pick], lines: [Line]) -> List<Portion> {
  match deal.charge {
    :fixed(_) => after_saving(
      picks.map(pick => at_shelf_price(lines[pick.line], pick.count)),
      deal.saving(picks, lines),
    )
    :dearest(pay_for) => paid_units(picks, lines, deal.parts[0].quantity, pay_for)
  }
}

// A multi-buy's sets decide how many units of each price are free, and those are the ones with the
// highest rates, whichever sets they're in.
fn paid_units(picks: [Pick], lines: [Line], buy: Quantity, pay_for: Quantity) -> List<Portion> {
  row = picks.sorted_by(pick => (-lines[pick.line].price, -lines[pick.line].rate()))
  var portions = List<Portion>(), taken = 0
  for same_price in row.chunks_by(pick => lines[pick.line].price) {
    units = same_price.sum(pick => Int(pick.count))
    portions.append(after_first_units(same_price, lines, free_units(taken, units, buy, pay_for)))
    taken += units
  }

  portions
}

// The shelf price of the picks, without their first `free` units.
fn after_first_units(picks: [Pick], lines: [Line], free: Int) -> List<Portion> {
  var portions = List<Portion>(), free_left = free
  for pick in picks {
    free_here = min(free_left, pick.count)
    portions.push(at_shelf_price(lines[pick.line], pick.count - free_here))
    free_left -= free_here
  }

  portions
}

fn at_shelf_price(line: Line, units: Int) -> Portion {
  Portion { rate: line.rate(), amount: line.price * units }
}
