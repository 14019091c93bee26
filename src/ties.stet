// When several combinations tie for cheapest, the one to show is the one that keeps to the
// purchase.
//
// Each section is searched again by itself, so that a tie in one moves no unit in another, and the
// threshold discount is chosen last. But ties go by the final price, since that discount can hide a
// difference between deals.
import ./deals { Deal, Pick }
import ./money { Amount }
import ./order { Line }
import ./plans { Found, steps_to_check }
import ./pricing { Pricing, dearest_first, price_by }
import ./promotions { Promotion, Selection }
import ./section_plans { SectionPlan, best_section_plan, takings_of }
import ./sections { Section, sections_of }

// Returns a pricing of the kept items that's as cheap as `cheapest`, and would cost more without
// any one of its promotions that didn't apply at purchase. If that takes more than `limit` steps to
// decide, it returns the nearest that it has found. `at_purchase` is none if the whole order is too
// complex to price.
pub fn favor_purchase(
  cheapest: Pricing,
  at_purchase: Pricing?,
  order: [Line],
  kept: [Line],
  promotions: [Promotion],
  limit: Int,
) -> Pricing {
  proved require cheapest.lists_each_once(), cheapest.adds_up()
  proved require cheapest.lines == dearest_first(kept)

  // The price before tax doesn't change.
  claim result.total == cheapest.total

  // What's shown is a real pricing of the kept items, under some of the promotions.
  claim result.lists_each_once() and result.adds_up() and result.lines == cheapest.lines
  claim result == cheapest or is_priced_under_some(result, kept, promotions)

  used = used_in(at_purchase)
  if used.has_all(used_in(cheapest)) { return cheapest }

  // The new plan has to be checked too.
  var steps_left = limit - steps_to_check(cheapest.plan, cheapest.lines, cheapest.deals)
  if steps_left <= 0 { return cheapest }

  purchase = Purchase { lines: dearest_first(order), is_priced: at_purchase is not none, used }
  goal = Goal(cheapest, purchase, promotions)
  (picks, subtotal) = favor_deals(cheapest, purchase, goal, edit steps_left)
  found = Found { picks, steps: limit - steps_left }
  pricing = price_by(found, kept, promotions, discounts: goal.discount_to_show(subtotal))
  if pricing.total != cheapest.total { panic("a tie shouldn't change the price") }
  pricing
}

pub spec fn is_priced_under_some(pricing: Pricing, kept: [Line], promotions: [Promotion]) -> Bool {
  any discounts: Selection {
    any found: Found { price_by(found, kept, promotions, discounts) == pricing }
  }
}

// The positions of the promotions that are known to have applied.
fn used_in(pricing: Pricing?) -> Set<Size> {
  claim every at: Size {
    result.has(at)
      == (pricing is some(known) and known.applied.any(applied => applied.promotion == at))
  }

  known = pricing else return Set()
  Set.of(known.applied.map(applied => applied.promotion))
}

// The whole order, from the dearest down, and the promotions that applied to it if it was priced.
data Purchase { lines: List<Line>, is_priced: Bool, used: Set<Size> }

// A hard section may use up the steps, so the others go before it.
fn Purchase.sections_by_size(self, deals: [Deal]) -> List<Section> {
  sections_of(@lines, deals).sorted_by(section => {
    section.deals.size * section.lines.sum(line => Int(@lines[line].quantity))
  })
}

fn Purchase.deals_used_in(self, section: Section, deals: [Deal]) -> Set<Size> {
  Set.of(section.deals.map(at => deals[at].promotion).filter(promotion => @used.has(promotion)))
}

// One section of an order that's too complex can often be priced by itself. If it can't, or there's
// no tie for it to decide, the deals that are used now stand in for the purchase's.
fn Purchase.work_out_deals_used_in(
  self,
  section: Section,
  now: SectionPlan,
  cheapest: Pricing,
  edit steps_left: Int,
) -> Set<Size> {
  used_now = now.used(cheapest.deals)
  is_whole = section.lines.all(at => cheapest.lines[at] == @lines[at])
  if is_whole or used_now.is_empty() { return Set.of(used_now) }
  then = search(section, :all, @lines, cheapest.deals, edit steps_left) else return Set.of(used_now)
  Set.of(then.used(cheapest.deals))
}

// The price that a tie has to reach, and the two threshold discounts that it may use to get there.
// Each list has at most one, since they don't stack.
data Goal { shelf: Amount, total: Amount, at_purchase: List<Discount>, in_cheapest: List<Discount> }

data Discount { promotion: Size, terms: Promotion }

fn Goal.new(cheapest: Pricing, purchase: Purchase, promotions: [Promotion]) -> Goal {
  Goal {
    shelf: cheapest.shelf,
    total: cheapest.total,
    at_purchase: discounts_among(purchase.used.keys(), promotions),
    in_cheapest: discounts_among(cheapest.applied.map(applied => applied.promotion), promotions),
  }
}

fn discounts_among(used: [Size], promotions: [Promotion]) -> List<Discount> {
  used
    .filter(at => promotions[at] is :amount_off(_) | :percent_off(_))
    .map(at => Discount { promotion: at, terms: promotions[at] })
}

fn Goal.is_met(self, subtotal: Amount) -> Bool {
  @is_met_with(@at_purchase, subtotal) or @is_met_with(@in_cheapest, subtotal)
}

fn Goal.is_met_with(self, discounts: [Discount], subtotal: Amount) -> Bool {
  subtotal <= @total
    or discounts.any(discount => subtotal - discount.terms.discount(@shelf, subtotal) <= @total)
}

fn Goal.discount_to_show(self, subtotal: Amount) -> Selection {
  shown = if @is_met_with(@at_purchase, subtotal) { @at_purchase } else { @in_cheapest }
  :only(Set.of(shown.map(discount => discount.promotion)))
}

// Settles each section's ties in turn. Returns the plan, and the price after its deals.
fn favor_deals(
  cheapest: Pricing,
  purchase: Purchase,
  goal: Goal,
  edit steps_left: Int,
) -> (List<Pick>, Amount) {
  Pricing { lines, deals, .. } = cheapest
  first_picks = cheapest.plan.group_by(pick => pick.deal)
  var picks_by_deal = List.filled(deals.size, List<Pick>()), subtotal = cheapest.subtotal
  for section in purchase.sections_by_size(deals) {
    first = SectionPlan { takings: takings_of(section.deals, first_picks, lines, deals), steps: 0 }
    favored = if purchase.is_priced {
      purchase.deals_used_in(section, deals)
    } else {
      purchase.work_out_deals_used_in(section, first, cheapest, edit steps_left)
    }

    without_section = subtotal + first.saving()
    shown = favor_in_section(first, section, cheapest, favored, edit steps_left, plan => {
      goal.is_met(without_section - plan.saving())
    })

    subtotal = without_section - shown.saving()
    for taking in shown.takings { picks_by_deal[taking.deal] = taking.picks }
  }

  (picks_by_deal.flat_map(picks => picks), subtotal)
}

// Drops each of the section's new deals that it can do without.
fn favor_in_section(
  first: SectionPlan,
  section: Section,
  cheapest: Pricing,
  favored: Set<Size>,
  edit steps_left: Int,
  ties: fn(SectionPlan) -> Bool,
) -> SectionPlan {
  // A new deal is only shown if the purchase's didn't tie by themselves, or the steps ran out.
  claim every promotion in result.used(cheapest.deals) { favored.has(promotion) }
    or any search(offered: tried) returned found {
      tried == :only(favored) and not (found is some(alone) and ties(alone))
    }

  Pricing { lines, deals, .. } = cheapest
  newcomers = first.used(deals).filter(promotion => not favored.has(promotion))
  if newcomers.is_empty() { return first }
  alone = search(section, :only(favored), lines, deals, edit steps_left) else return first
  if ties(alone) { return alone }
  if newcomers.size == 1 { return first }

  // The choice only narrows, so a newcomer that's needed once stays needed.
  var shown = first
  for doubted in newcomers {
    var offered = favored.union(Set.of(shown.used(deals)))
    if not offered.has(doubted) { continue }
    offered.swap_remove(doubted)
    without = search(section, :only(offered), lines, deals, edit steps_left) else break
    if ties(without) { shown = without }
  }

  shown
}

// A search that runs out of steps returns none, and leaves no steps for the next.
fn search(
  section: Section,
  offered: Selection,
  basket: [Line],
  deals: [Deal],
  edit steps_left: Int,
) -> SectionPlan? {
  plan = best_section_plan(section, offered, basket, deals, steps_left) catch _ {
    steps_left = 0
    return none
  }

  steps_left -= plan.steps
  plan
}
