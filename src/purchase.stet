// What's known about the purchase, for ties to favor: its sections, and the deals that each used.
import ./deals { Deal }
import ./order { Line }
import ./pricing { Pricing, dearest_first }
import ./rules { has_dearest_first }
import ./section_plans { SectionPlan, search_section }
import ./sections { Section, sections_of }

// The whole order, from the dearest down, and the promotions that applied to it if it was priced.
pub type Purchase { lines: List<Line>, pub readonly is_priced: Bool, pub readonly used: Set<Size> }
  claim has_dearest_first(@lines)

pub fn Purchase.new(order: [Line], pricing: Pricing?) -> Purchase {
  Purchase { lines: dearest_first(order), is_priced: pricing is not none, used: used_in(pricing) }
}

// A hard section may use up the steps, so the others go before it.
pub fn Purchase.sections_by_size(self, deals: [Deal]) -> List<Section> {
  sections_of(@lines, deals).sorted_by(section => {
    section.deals.size * section.lines.sum(line => Int(@lines[line].quantity))
  })
}

pub fn Purchase.deals_used_in(self, section: Section, deals: [Deal]) -> Set<Size> {
  claim every promotion: Size {
    result.has(promotion)
      == (@used.has(promotion)
        and any at in section.deals { deals.get(at)?.promotion == promotion })
  }

  Set.of(section.deals.map(at => deals[at].promotion).filter(promotion => @used.has(promotion)))
}

// The section's deals at purchase. If the whole order is too complex, one section can often be
// priced by itself. If it can't, or there's no tie for it to decide, the deals that are used now
// stand in for the purchase's.
pub fn Purchase.deals_to_favor(
  self,
  section: Section,
  now: SectionPlan,
  cheapest: Pricing,
  edit steps_left: Int,
) -> Set<Size> {
  claim if old steps_left <= 0 { steps_left <= 0 }
  claim if @is_priced { identical(result, @deals_used_in(section, cheapest.deals)) }

  if @is_priced { return @deals_used_in(section, cheapest.deals) }
  used_now = now.used(cheapest.deals)
  is_whole = section.lines.all(at => cheapest.lines[at] == @lines[at])
  if is_whole or used_now.is_empty() { return Set.of(used_now) }
  then = search_section(section, :all, @lines, cheapest.deals, edit steps_left)
    else return Set.of(used_now)
  Set.of(then.used(cheapest.deals))
}

// The positions of the promotions that are known to have applied.
pub fn used_in(pricing: Pricing?) -> Set<Size> {
  claim every at: Size {
    result.has(at)
      == (pricing is some(known) and known.applied.any(applied => applied.promotion == at))
  }

  known = pricing else return Set()
  Set.of(known.applied.map(applied => applied.promotion))
}
