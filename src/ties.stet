// When several combinations tie for cheapest, the one to show is the one that keeps to the
// purchase.
//
// Each section is searched again by itself, so that a tie in one moves no unit in another. But ties
// go by the final price, since a threshold discount can hide a difference between deals.
import ./deals { Deal, Pick }
import ./money { Money }
import ./order { Line }
import ./plans { Found, best_plan, steps_to_check }
import ./pricing { Pricing, dearest_first, price_by }
import ./promotions { AmountOff, Promotion }
import ./sections { Section, sections_of }

// Returns a pricing of the kept items that's as cheap as `cheapest`, and would cost more without
// any one of its promotions that didn't apply at purchase. If that takes more than `limit` steps to
// decide, it returns the nearest that it has found. `at_purchase` is none if the whole order is too
// complex to price.
pub fn favor_purchase(
  cheapest: Pricing,
  at_purchase: Pricing?,
  order: [Line],
  kept: [Line],
  promotions: [Promotion],
  limit: Int,
) -> Pricing {
  proved require cheapest.lists_each_once(), cheapest.adds_up()
  proved require cheapest.lines == dearest_first(kept)

  // The price before tax doesn't change.
  claim result.total == cheapest.total

  // What's shown is a real pricing of the kept items, under some of the promotions.
  claim result.lists_each_once() and result.adds_up() and result.lines == cheapest.lines
  claim result == cheapest or is_priced_under_some(result, kept, promotions)

  purchased = at_purchase.map(whole => used_in(whole)) else Set<Size>()
  if purchased.has_all(used_in(cheapest)) { return cheapest }

  // The new plan has to be checked too.
  var steps_left = limit - steps_to_check(cheapest.plan, cheapest.lines, cheapest.deals)
  if steps_left <= 0 { return cheapest }

  deals = Set.of(cheapest.deals.map(deal => deal.promotion))
  old_discount = purchased.difference(deals)
  discounts = old_discount.union(used_in(cheapest).difference(deals))
  picks_by_deal = cheapest.plan.group_by(pick => pick.deal)
  bought = dearest_first(order)
  var picks = List<Pick>(), subtotal: Money = cheapest.subtotal
  for section in smallest_first(bought, cheapest.deals) {
    own_picks = section.deals.flat_map(deal => picks_by_deal.get(deal) else [])
    first = Share(own_picks, section, cheapest.lines, cheapest.deals)
    old_deals = if at_purchase is none {
      used_when_bought(first, section, bought, cheapest, edit steps_left)
    } else {
      promotions_of(section, cheapest.deals).intersection(purchased)
    }

    shown = favor_in_section(first, section, cheapest, old_deals, edit steps_left, share => {
      is_as_cheap(subtotal + first.saving - share.saving, discounts, cheapest, promotions)
    })

    subtotal += first.saving - shown.saving
    picks.append(shown.picks)
  }

  keeps_discount = is_as_cheap(subtotal, old_discount, cheapest, promotions)
  offered = deals.union(if keeps_discount { old_discount } else { discounts })
  pricing = price_by(Found { picks, steps: limit - steps_left }, kept, only(promotions, offered))
  if pricing.total != cheapest.total { panic("a tie shouldn't change the price") }
  pricing
}

pub spec fn is_priced_under_some(pricing: Pricing, kept: [Line], promotions: [Promotion]) -> Bool {
  any offered: Set<Size> {
    any found: Found { price_by(found, kept, only(promotions, offered)) == pricing }
  }
}

// A hard section may use up the steps, so the others go before it.
fn smallest_first(basket: [Line], deals: [Deal]) -> List<Section> {
  sections_of(basket, deals).sorted_by(section => {
    section.deals.size * section.lines.sum(line => Int(basket[line].quantity))
  })
}

fn promotions_of(section: Section, deals: [Deal]) -> Set<Size> {
  Set.of(section.deals.map(at => deals[at].promotion))
}

// One section of an order that's too complex can often be priced by itself. If it can't, or there's
// no tie for it to decide, the deals that are used now stand in for the purchase's.
fn used_when_bought(
  now: Share,
  section: Section,
  bought: [Line],
  cheapest: Pricing,
  edit steps_left: Int,
) -> Set<Size> {
  is_whole = section.lines.all(at => cheapest.lines[at] == bought[at])
  if is_whole or now.used.is_empty() { return Set.of(now.used) }
  offered = promotions_of(section, cheapest.deals)
  Set.of((best_share(section, offered, bought, cheapest.deals, edit steps_left) else now).used)
}

// Whether the best of these threshold discounts brings the subtotal down to the cheapest price.
fn is_as_cheap(
  subtotal: Money,
  discounts: Set<Size>,
  cheapest: Pricing,
  promotions: [Promotion],
) -> Bool {
  most_off = discounts.map(at => promotions[at].discount(cheapest.shelf, subtotal)).max() else 0
  subtotal - most_off == cheapest.total
}

// One section's part of a plan. `used` has the promotions that save something.
data Share { picks: List<Pick>, used: List<Size>, saving: Money }

fn Share.new(take picks: List<Pick>, section: Section, basket: [Line], deals: [Deal]) -> Share {
  claim every promotion in result.used {
    any at in section.deals { deals.get(at)?.promotion == promotion }
  }

  var used = List<Size>(), total: Money = 0
  for at in section.deals {
    saving = deals[at].saving(picks.filter(pick => pick.deal == at), basket)
    if saving > 0 { used.push(deals[at].promotion) }
    total += saving
  }

  Share { picks, used, saving: total }
}

// Drops each of the section's new deals that it can do without.
fn favor_in_section(
  first: Share,
  section: Section,
  cheapest: Pricing,
  purchased: Set<Size>,
  edit steps_left: Int,
  ties: fn(Share) -> Bool,
) -> Share {
  // A new deal is only shown if the purchase's didn't tie by themselves, or the steps ran out.
  claim every promotion in result.used { purchased.has(promotion) }
    or any best_share(offered: tried) returned found {
      tried == purchased and not (found is some(alone) and ties(alone))
    }

  newcomers = first.used.filter(promotion => not purchased.has(promotion))
  if newcomers.is_empty() { return first }
  alone = best_share(section, purchased, cheapest.lines, cheapest.deals, edit steps_left)
    else return first
  if ties(alone) { return alone }
  if newcomers.size == 1 { return first }

  // The choice only narrows, so a newcomer that's needed once stays needed.
  var shown = first
  for doubted in newcomers {
    var offered = purchased.union(Set.of(shown.used))
    if not offered.has(doubted) { continue }
    offered.swap_remove(doubted)
    without =
      best_share(section, offered, cheapest.lines, cheapest.deals, edit steps_left) else break
    if ties(without) { shown = without }
  }

  shown
}

// The section's best share under just these promotions, or none if the steps run out.
fn best_share(
  section: Section,
  offered: Set<Size>,
  basket: [Line],
  deals: [Deal],
  edit steps_left: Int,
) -> Share? {
  claim if result is some(share) {
    every promotion in share.used { offered.has(promotion) }
  }

  rivals = section.deals.filter(at => offered.has(deals[at].promotion))
  lines = section.lines.map(at => basket[at])
  found = best_plan(lines, rivals.map(at => deals[at]), steps_left) catch _ {
    steps_left = 0
    return none
  }

  picks = found.picks.map(pick => Pick {
    ..pick,
    deal: rivals[pick.deal],
    line: section.lines[pick.line],
  })

  steps_left -= found.steps + steps_to_check(picks, basket, deals)
  if steps_left < 0 { return none }
  Share(picks, Section { lines: section.lines, deals: rivals }, basket, deals)
}

// The positions of the promotions that applied.
fn used_in(pricing: Pricing) -> Set<Size> {
  claim every at: Size {
    result.has(at) == pricing.applied.any(applied => applied.promotion == at)
  }

  Set.of(pricing.applied.map(applied => applied.promotion))
}

// A discount of nothing stands in for each of the others, so that these keep their positions.
fn only(promotions: [Promotion], offered: Set<Size>) -> List<Promotion> {
  claim result.size == promotions.size and every at, promotion in promotions {
    if offered.has(at) {
      result[at] == promotion
    } else {
      result[at] is :amount_off(stand_in) and stand_in.amount == 0
    }
  }

  List.filled_by(promotions.size, at => {
    if offered.has(at) {
      promotions[at]
    } else {
      :amount_off(AmountOff { name: "", above: 0, amount: 0 })
    }
  })
}
