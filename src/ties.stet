// When several combinations tie for cheapest, the one to show is the one that keeps to the
// purchase.
//
// Each section is searched again by itself, so that a tie in one moves no unit in another, and the
// threshold discount is chosen last. But ties go by the final price, since that discount can hide a
// difference between deals.
part proofs/ties

import ./deals { Deal, Pick, deals_among }
import ./goal { Goal, lower_subtotals_reach, reaches }
import ./money { Amount }
import ./order { Line }
import ./plans { Found, steps_to_check }
import ./pricing { Pricing, dearest_first, price_by }
import ./promotions { Promotion, Selection }
import ./purchase { Purchase, used_in }
import ./rules { cents_saved, has_dearest_first, picks_of }
import ./section_plans {
  SectionPlan, best_section_plan, cents_saved_in, search_section, section_plan_in,
}
import ./sections { Section }

// Returns a pricing of the kept items that's as cheap as `cheapest`, and would cost more without
// any one of its promotions that didn't apply at purchase. If that takes more than `limit` steps to
// decide, it returns the nearest that it has found. `at_purchase` is none if the whole order is too
// complex to price.
pub fn favor_purchase(
  cheapest: Pricing,
  at_purchase: Pricing?,
  order: [Line],
  kept: [Line],
  promotions: [Promotion],
  limit: Int,
) -> Pricing {
  proved require cheapest.lists_each_once(), cheapest.adds_up()
  proved require cheapest.lines == dearest_first(kept), cheapest.deals == deals_among(promotions)

  // The price before tax doesn't change.
  claim result.total == cheapest.total

  // What's shown is a real pricing of the kept items, under some of the promotions.
  claim result.lists_each_once() and result.adds_up() and result.lines == cheapest.lines
  claim result == cheapest or is_priced_under_some(result, kept, promotions)

  // If the purchase's promotions are enough by themselves, no other deal or threshold discount is
  // shown, unless the steps ran out.
  claim if at_purchase is some(whole)
      and are_enough(Purchase(order, at_purchase), cheapest, promotions)
      and steps_to_check(cheapest.plan, cheapest.lines, cheapest.deals) < limit
      and result.steps < limit {
    every shown in result.applied {
      whole.applied.any(applied => applied.promotion == shown.promotion)
    }
  }

  if used_in(at_purchase).has_all(used_in(cheapest)) { return cheapest }

  // The new plan has to be checked too.
  var steps_left = limit - steps_to_check(cheapest.plan, cheapest.lines, cheapest.deals)
  if steps_left <= 0 { return cheapest }

  purchase = Purchase(order, at_purchase)
  goal = Goal(cheapest, purchase, promotions)
  (picks, subtotal) = favor_deals(cheapest, purchase, goal, edit steps_left)
  found = Found { picks, steps: limit - steps_left }
  pricing = price_by(found, kept, promotions, discounts: goal.discount_to_show(subtotal))
  prove if steps_left > 0 and purchase.is_priced and are_enough(purchase, cheapest, promotions) {
    every shown in pricing.applied { purchase.used.has(shown.promotion) }
  } by {
    prove any losses: Losses { is_witness(losses, purchase, cheapest, goal) }
    prove reaches(goal, subtotal) and saves_by_no_new_deal(pricing.plan, purchase, cheapest)
  }

  if pricing.total != cheapest.total { panic("a tie shouldn't change the price") }
  pricing
}

pub spec fn is_priced_under_some(pricing: Pricing, kept: [Line], promotions: [Promotion]) -> Bool {
  any discounts: Selection {
    any found: Found { price_by(found, kept, promotions, discounts) == pricing }
  }
}

// Whether the purchase's promotions reach the cheapest price. Each section is searched under just
// the purchase's deals, and may save less. Then the purchase's discount comes off.
spec fn are_enough(purchase: Purchase, cheapest: Pricing, promotions: [Promotion]) -> Bool {
  any losses: Losses {
    subtotal = losses.subtotal
    are_losses(losses, purchase, cheapest)
      and (subtotal <= cheapest.total or any at, promotion in promotions {
        purchase.used.has(at)
          and subtotal - promotion.discount(cheapest.shelf, subtotal) <= cheapest.total
      })
  }
}

// How many cents less each section saves, and the price after deals that this leaves.
spec data Losses { cents: List<Size>, subtotal: Amount }

spec fn are_losses(losses: Losses, purchase: Purchase, cheapest: Pricing) -> Bool {
  sections = purchase.sections_by_size(cheapest.deals)
  losses.cents.size == sections.size
    and losses.subtotal.units == cheapest.subtotal.units + losses.cents.sum()
    and every at, section in sections {
      loses_at_most(losses.cents[at], section, purchase, cheapest)
    }
}

// It doesn't matter what limit the search has, so long as it finishes.
spec fn loses_at_most(cents: Int, section: Section, purchase: Purchase, cheapest: Pricing) -> Bool {
  offered = Selection.only(purchase.deals_used_in(section, cheapest.deals))
  every limit: Int {
    if best_section_plan(section, offered, cheapest.lines, cheapest.deals, limit) returns alone {
      cents_saved_in(section, cheapest) - alone.saving.units <= cents
    }
  }
}

// Settles each section's ties in turn. Returns the plan, and the price after its deals.
fn favor_deals(
  cheapest: Pricing,
  purchase: Purchase,
  goal: Goal,
  edit steps_left: Int,
) -> (List<Pick>, Amount) {
  proved require cheapest.adds_up()

  // If the purchase's promotions are enough, no new deal saves anything, and no new discount is
  // needed.
  claim every losses: Losses {
    if steps_left > 0 and is_witness(losses, purchase, cheapest, goal) {
      reaches(goal, result.1) and saves_by_no_new_deal(result.0, purchase, cheapest)
    }
  }

  Pricing { lines, deals, .. } = cheapest
  first_picks = cheapest.plan.group_by(pick => pick.deal)
  var picks_by_deal = List.filled(deals.size, List<Pick>()), subtotal: Amount = cheapest.subtotal
  proof no_picks_save_nothing(deals, lines)
  for done, section in purchase.sections_by_size(deals) {
    invariant picks_by_deal.size == deals.size and are_grouped_by_deal(picks_by_deal)
    invariant every losses: Losses {
      if steps_left > 0 and is_witness(losses, purchase, cheapest, goal) {
        subtotal.units <= cheapest.subtotal.units + losses.cents[..done].sum()
          and has_no_new_deal(picks_by_deal, purchase, cheapest)
      }
    }

    spec before = subtotal
    first = section_plan_in(cheapest, section, first_picks)
    shown = settle_section(first, section, cheapest, purchase, goal, edit subtotal, edit steps_left)
    prove every losses: Losses {
      if steps_left > 0 and is_witness(losses, purchase, cheapest, goal) {
        subtotal.units <= cheapest.subtotal.units + losses.cents[..done + 1].sum()
          and shown.keeps_to(purchase.used, deals)
      }
    } by {
      sum_of_first(losses.cents, done)
      lower_subtotals_reach(goal, losses.subtotal)
      prove can_afford(losses.cents[done], before, section, purchase, cheapest, goal)
    }

    put_in(shown, edit picks_by_deal)
  }

  prove every losses: Losses {
    if steps_left > 0 and is_witness(losses, purchase, cheapest, goal) { reaches(goal, subtotal) }
  } by {
    lower_subtotals_reach(goal, losses.subtotal)
  }

  (joined(picks_by_deal), subtotal)
}

fn joined(picks_by_deal: [List<Pick>]) -> List<Pick> {
  proved require are_grouped_by_deal(picks_by_deal)
  claim every at, picks in picks_by_deal { picks_of(result, at) == picks } by {
    joined_picks(picks_by_deal, at)
  }

  picks_by_deal.flat_map(picks => picks)
}

// Returns the plan to show for one section, and changes the subtotal to match.
fn settle_section(
  first: SectionPlan,
  section: Section,
  cheapest: Pricing,
  purchase: Purchase,
  goal: Goal,
  edit subtotal: Amount,
  edit steps_left: Int,
) -> SectionPlan {
  proved require has_dearest_first(cheapest.lines), first.adds_up(cheapest.lines, cheapest.deals)
  proved require first.saving.units == cents_saved_in(section, cheapest)
  claim result.adds_up(cheapest.lines, cheapest.deals)
  claim if old steps_left <= 0 { steps_left <= 0 }

  // A section keeps to the purchase's deals if the purchase's discount makes up for what it loses.
  claim every loss: Size {
    if steps_left > 0 and can_afford(loss, old subtotal, section, purchase, cheapest, goal) {
      subtotal.units <= (old subtotal).units + loss
        and result.keeps_to(purchase.used, cheapest.deals)
    }
  }

  favored = purchase.deals_to_favor(section, first, cheapest, edit steps_left)
  without_section = subtotal + first.saving
  spec limit = steps_left
  shown = favor_in_section(first, section, cheapest, favored, edit steps_left, plan => {
    goal.is_met(without_section - plan.saving)
  })

  prove every loss: Size {
    if steps_left > 0 and can_afford(loss, subtotal, section, purchase, cheapest, goal) {
      first.saving.units - shown.saving.units <= loss and shown.keeps_to(favored, cheapest.deals)
    }
  } by {
    prove identical(favored, purchase.deals_used_in(section, cheapest.deals))
    if not first.keeps_to(favored, cheapest.deals)
        and best_section_plan(
          section,
          :only(favored),
          cheapest.lines,
          cheapest.deals,
          limit,
        ) returns alone {
      prove first.saving.units - alone.saving.units <= loss
      prove alone.keeps_to(favored, cheapest.deals)
      prove shown == alone
    }
  }

  subtotal = without_section - shown.saving
  shown
}

fn put_in(plan: SectionPlan, edit picks_by_deal: [List<Pick>]) {
  claim every at, picks in picks_by_deal {
    picks == (old picks_by_deal)[at]
      or any taking in plan.takings { taking.deal == at and taking.picks == picks }
  }

  for taking in plan.takings { picks_by_deal[taking.deal] = taking.picks }
}

// Drops each of the section's new deals that it can do without.
fn favor_in_section(
  first: SectionPlan,
  section: Section,
  cheapest: Pricing,
  favored: Set<Size>,
  edit steps_left: Int,
  ties: fn(SectionPlan) -> Bool,
) -> SectionPlan {
  proved require has_dearest_first(cheapest.lines), first.adds_up(cheapest.lines, cheapest.deals)
  claim result.adds_up(cheapest.lines, cheapest.deals)
  claim if old steps_left <= 0 { steps_left <= 0 }

  // A new deal is only shown if the purchase's didn't tie by themselves, or the steps ran out.
  claim if first.keeps_to(favored, cheapest.deals) {
    result == first
  } else if best_section_plan(
    section,
    :only(favored),
    cheapest.lines,
    cheapest.deals,
    old steps_left,
  ) returns alone and old steps_left > 0 {
    if ties(alone) { result == alone }
  } else {
    steps_left <= 0
  }

  Pricing { lines, deals, .. } = cheapest
  newcomers = first.used(deals).filter(promotion => not favored.has(promotion))
  if newcomers.is_empty() { return first }
  alone = search_section(section, :only(favored), lines, deals, edit steps_left) else return first
  if ties(alone) { return alone }
  if newcomers.size == 1 { return first }

  // The choice only narrows, so a newcomer that's needed once stays needed.
  var shown = first
  for doubted in newcomers {
    invariant shown.adds_up(lines, deals)

    var offered = favored.union(Set.of(shown.used(deals)))
    if not offered.has(doubted) { continue }
    offered.swap_remove(doubted)
    without = search_section(section, :only(offered), lines, deals, edit steps_left) else break
    if ties(without) { shown = without }
  }

  shown
}
