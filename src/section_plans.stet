// One section's part of a basket's plan, and the search for it under some of its deals.
import ./budget { TooComplex }
import ./deals { Deal, Pick }
import ./money { Money }
import ./order { Line }
import ./plans { best_plan, steps_to_check }
import ./pricing { Pricing }
import ./promotions { Selection }
import ./rules { cents_saved, has_dearest_first, picks_of }
import ./sections { Section }

// The units that one deal takes, and what that saves. Positions are those of the whole basket.
pub data Taking { deal: Size, picks: List<Pick>, saving: Money }

// `steps` is the work of finding it, and of checking it afterwards.
pub data SectionPlan { takings: List<Taking>, saving: Money, steps: Int }

// Whether each deal has just its own picks, and the saving that they earn.
pub spec fn SectionPlan.adds_up(self, basket: [Line], deals: [Deal]) -> Bool {
  every taking in @takings {
    taking.deal < deals.size
      and every pick in taking.picks { pick.deal == taking.deal }
      and taking.saving.units == cents_saved(taking.picks, deals[taking.deal], basket)
  }
}

// Whether no other promotions than these save anything.
pub spec fn SectionPlan.keeps_to(self, promotions: Set<Size>, deals: [Deal]) -> Bool {
  every taking in @takings {
    taking.saving <= 0 or (deals.get(taking.deal) is some(deal) and promotions.has(deal.promotion))
  }
}

// The promotions that save something.
pub fn SectionPlan.used(self, deals: [Deal]) -> List<Size> {
  claim every taking in @takings {
    taking.saving <= 0 or (deals.get(taking.deal) is some(deal) and result.has(deal.promotion))
  }

  claim every promotion in result {
    any taking in @takings {
      taking.saving > 0 and deals.get(taking.deal)?.promotion == promotion
    }
  }

  @takings.filter_map(taking => if taking.saving > 0 { deals[taking.deal].promotion } else { none })
}

// The section's part of a pricing's plan, which `picks_by_deal` has grouped.
pub fn section_plan_in(
  pricing: Pricing,
  section: Section,
  picks_by_deal: Map<Size, List<Pick>>,
) -> SectionPlan {
  proved require has_dearest_first(pricing.lines)
  proved require every deal: Size {
    (picks_by_deal.get(deal) else []) == picks_of(pricing.plan, deal)
  }

  claim result.adds_up(pricing.lines, pricing.deals)
  claim result.saving.units == cents_saved_in(section, pricing)

  plan_of(section.deals, picks_by_deal, pricing.lines, pricing.deals, steps: 0)
}

pub spec fn cents_saved_in(section: Section, pricing: Pricing) -> Int {
  section.deals.sum(at => if pricing.deals.get(at) is some(deal) {
    cents_saved(picks_of(pricing.plan, at), deal, pricing.lines)
  } else {
    0
  })
}

// The plan that saves most under just the offered deals. Fails if that would take more than `limit`
// steps.
pub fn best_section_plan(
  section: Section,
  offered: Selection,
  basket: [Line],
  deals: [Deal],
  limit: Int,
) -> SectionPlan {
  proved require has_dearest_first(basket)
  claim if succeeds {
    result.adds_up(basket, deals)
      and result.saving == result.takings.sum(taking => taking.saving)
      and every taking in result.takings { offered.has(deals[taking.deal].promotion) }
  }

  rivals = section.deals.filter(at => offered.has(deals[at].promotion))
  found = best_plan(section.lines.map(at => basket[at]), rivals.map(at => deals[at]), limit)
  picks = found.picks.map(pick => Pick {
    ..pick,
    deal: rivals[pick.deal],
    line: section.lines[pick.line],
  })

  steps = found.steps + steps_to_check(picks, basket, deals)
  if steps > limit { fail TooComplex {} }
  plan_of(rivals, picks.group_by(pick => pick.deal), basket, deals, steps)
}

// That search, as one of several that draw on the same steps. If it fails, it leaves none of them.
pub fn search_section(
  section: Section,
  offered: Selection,
  basket: [Line],
  deals: [Deal],
  edit steps_left: Int,
) -> SectionPlan? {
  proved require has_dearest_first(basket)

  if steps_left <= 0 { return none }
  plan = best_section_plan(section, offered, basket, deals, steps_left) catch _ {
    steps_left = 0
    return none
  }

  steps_left -= plan.steps
  plan
}

fn plan_of(
  rivals: [Size],
  picks_by_deal: Map<Size, List<Pick>>,
  basket: [Line],
  deals: [Deal],
  steps: Int,
) -> SectionPlan {
  proved require has_dearest_first(basket)
  proved require every deal, picks in picks_by_deal {
    every pick in picks { pick.deal == deal }
  }

  claim result.adds_up(basket, deals)
    and result.saving == result.takings.sum(taking => taking.saving)
  claim result.takings.size == rivals.size and every at, taking in result.takings {
    taking.deal == rivals[at] and taking.picks == (picks_by_deal.get(taking.deal) else [])
  }

  takings = rivals.map(deal => {
    picks = picks_by_deal.get(deal) else []
    Taking { deal, picks, saving: deals[deal].saving(picks, basket) }
  })

  SectionPlan { takings, saving: takings.sum(taking => taking.saving), steps }
}
