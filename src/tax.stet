// The sales tax on a basket that has been priced. It follows the combination of promotions that
// the pricing shows and has no say in choosing it, so it takes nothing from the search's limit.
part proofs/tax

import ./deals {
  Deal, Pick, cents_at, free_cents_of_copies, free_places, free_units, prices_by_pick,
  sorted_picks_follow_the_basket,
}
import ./money { Amount, Money }
import ./order { Line, Quantity, Rate }
import ./portions { Portion, after_saving, has_highest_first, none_is_negative, total_of }
import ./pricing { Pricing }
import ./rules {
  cents_saved, copies, free_cents, has_dearest_first, picks_of, unit_prices, units_from_line,
}

// One for each rate that the basket's items have, with the highest first.
pub data Levy { rate: Rate, taxable: Amount, tax: Amount }

pub fn levies_on(pricing: Pricing) -> List<Levy> {
  proved require pricing.adds_up()

  // The taxable amounts add up to exactly the price before tax.
  claim result.sum(levy => levy.taxable) == pricing.total

  // No rate is listed twice, so each one's tax is rounded once.
  claim every at in 1..result.size { result[at - 1].rate > result[at].rate }
  claim every levy in result { levy.tax == tax_at(levy.rate, levy.taxable) }
  claim 0 <= total_tax(result) <= pricing.total

  taxable_portions(pricing).map(portion => Levy {
    rate: portion.rate,
    taxable: portion.amount,
    tax: tax_at(portion.rate, portion.amount),
  })
}

pub fn total_tax(levies: [Levy]) -> Money { levies.sum(levy => levy.tax) }

fn tax_at(rate: Rate, taxable: Amount) -> Amount {
  // It's the nearest cent, and a half goes up.
  claim -50_000 < result.units * 100_000 - taxable.units * rate.units <= 50_000

  taxable.mul_div(rate.units, 100_000, :half_up) else never
}

// The units that are in no deal count at their shelf price, and the rest at what their deal
// charges. The threshold discount is then split among all of them.
fn taxable_portions(pricing: Pricing) -> List<Portion> {
  proved require pricing.adds_up()
  claim total_of(result) == pricing.total and none_is_negative(result) and has_highest_first(result)

  var portions = outside_deals(pricing.plan, pricing.lines)
  for at, deal in pricing.deals {
    invariant total_of(portions).units
      == pricing.shelf.units
        - pricing.plan.sum(pick => if pick.deal >= at {
          shelf_cents(pick, pricing.lines)
        } else {
          0
        })
        - range_list(0, at).sum(
          each => cents_saved(picks_of(pricing.plan, each), pricing.deals[each], pricing.lines)
        )

    proof shelf_cents_of_deal(pricing.plan, pricing.lines, at)
    portions.append(charged_by(deal, pricing.plan.filter(pick => pick.deal == at), pricing.lines))
  }

  after_saving(portions, pricing.subtotal - pricing.total)
}

// One for each line that has units, even if the deals took them all.
fn outside_deals(plan: [Pick], lines: [Line]) -> List<Portion> {
  proved require every pick in plan { pick.line < lines.size }
  proved require every at, line in lines { units_from_line(plan, at) <= line.quantity }
  claim none_is_negative(result)
  claim total_of(result).units
    == lines.sum(line => line.price * line.quantity).units
      - plan.sum(pick => shelf_cents(pick, lines))

  var used = List.filled(lines.size, 0), portions = List<Portion>()
  for at, pick in plan {
    invariant every line in 0..lines.size { used[line] == units_from_line(plan[..at], line) }

    used[pick.line] += pick.count
  }

  for at, line in lines {
    invariant none_is_negative(portions)
    invariant total_of(portions).units
      == lines[..at].sum(each => each.price * each.quantity).units
        - plan.sum(pick => if pick.line < at { shelf_cents(pick, lines) } else { 0 })

    proof shelf_cents_of_line(plan, lines, at)
    if line.quantity > 0 {
      portions.push(at_shelf_price(line, line.quantity - used[at]))
    }
  }

  portions
}

// What a deal charges for its picks, over all its sets.
fn charged_by(deal: Deal, picks: [Pick], lines: [Line]) -> List<Portion> {
  proved require has_dearest_first(lines), every pick in picks { pick.line < lines.size }
  claim none_is_negative(result)
  claim total_of(result).units
    == picks.sum(pick => shelf_cents(pick, lines)) - cents_saved(picks, deal, lines)

  match deal.charge {
    :fixed(_) => after_saving(
      picks.map(pick => at_shelf_price(lines[pick.line], pick.count)),
      deal.saving(picks, lines),
    )
    :dearest(pay_for) => paid_units(picks, lines, deal.parts[0].quantity, pay_for)
  }
}

// A multi-buy's sets decide how many units of each price are free, and those are the ones with the
// highest rates, whichever sets they're in.
fn paid_units(picks: [Pick], lines: [Line], buy: Quantity, pay_for: Quantity) -> List<Portion> {
  proved require has_dearest_first(lines), pay_for < buy
  proved require every pick in picks { pick.line < lines.size }
  claim none_is_negative(result)
  claim total_of(result).units
    == picks.sum(pick => shelf_cents(pick, lines))
      - free_cents(unit_prices(picks, lines), buy, pay_for)

  row = picks.sorted_by(pick => (-lines[pick.line].price, -lines[pick.line].rate()))
  runs = row.chunks_by(pick => lines.get(pick.line)?.price)
  var portions = List<Portion>(), taken = 0
  for at, same_price in runs {
    spec done = runs[..at].flat_map(run => run)

    invariant none_is_negative(portions) and taken == prices_by_pick(done, lines).size
    invariant total_of(portions).units
      == done.sum(pick => shelf_cents(pick, lines))
        - free_cents(prices_by_pick(done, lines), buy, pay_for)

    units = same_price.sum(pick => Int(pick.count))
    prove same_price.size > 0
    prove every pick in same_price { row.has(pick) }
    prove every pick in same_price { pick.line < lines.size }
    prove every pick in same_price { lines[pick.line].price == lines[same_price[0].line].price }
    proof one_more_price(done, same_price, lines, buy, pay_for)
    portions.append(after_first_units(same_price, lines, free_units(taken, units, buy, pay_for)))
    taken += units
  }

  proof runs_make_up(row, pick => lines.get(pick.line)?.price)
  proof permutation_sum(row, picks, pick => shelf_cents(pick, lines))
  proof sorted_picks_follow_the_basket(row, picks, lines)
  portions
}

// The shelf price of the picks, without their first `free` units.
fn after_first_units(picks: [Pick], lines: [Line], free: Int) -> List<Portion> {
  proved require are_at_one_price(picks, lines), 0 <= free <= picks.sum(pick => pick.count)
  spec cents = cents_at(lines, picks[0].line)
  claim none_is_negative(result)
  claim total_of(result).units == picks.sum(pick => shelf_cents(pick, lines)) - cents * free

  var portions = List<Portion>(), free_left = free
  for at, pick in picks {
    invariant free_left == max(free - picks[..at].sum(each => each.count), 0)
    invariant total_of(portions).units
      == picks[..at].sum(each => shelf_cents(each, lines)) - cents * (free - free_left)

    free_here = min(free_left, pick.count)
    portions.push(at_shelf_price(lines[pick.line], pick.count - free_here))
    free_left -= free_here
  }

  portions
}

fn at_shelf_price(line: Line, units: Int) -> Portion {
  Portion { rate: line.rate(), amount: line.price * units }
}
