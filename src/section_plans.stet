// One section's part of a basket's plan, and the search for it under some of its deals.
import ./budget { TooComplex }
import ./deals { Deal, Pick }
import ./money { Money }
import ./order { Line }
import ./plans { best_plan, steps_to_check }
import ./promotions { Selection }
import ./sections { Section }

// The units that one deal takes, and what that saves. Positions are those of the whole basket.
pub data Taking { deal: Size, picks: List<Pick>, saving: Money }

// `steps` is the work of finding it, and of checking it afterwards.
pub data SectionPlan { takings: List<Taking>, steps: Int }

// The part of a plan that these deals have.
pub fn takings_of(
  rivals: [Size],
  picks_by_deal: Map<Size, List<Pick>>,
  basket: [Line],
  deals: [Deal],
) -> List<Taking> {
  rivals.map(deal => {
    picks = picks_by_deal.get(deal) else []
    Taking { deal, picks, saving: deals[deal].saving(picks, basket) }
  })
}

pub fn SectionPlan.saving(self) -> Money { @takings.sum(taking => taking.saving) }

// The promotions that save something.
pub fn SectionPlan.used(self, deals: [Deal]) -> List<Size> {
  @takings.filter_map(taking => if taking.saving > 0 { deals[taking.deal].promotion } else { none })
}

// The plan that saves most under just the offered deals. Fails if that would take more than `limit`
// steps.
pub fn best_section_plan(
  section: Section,
  offered: Selection,
  basket: [Line],
  deals: [Deal],
  limit: Int,
) -> SectionPlan {
  claim if succeeds {
    every promotion in result.used(deals) { offered.has(promotion) }
  }

  rivals = section.deals.filter(at => offered.has(deals[at].promotion))
  found = best_plan(section.lines.map(at => basket[at]), rivals.map(at => deals[at]), limit)
  picks = found.picks.map(pick => Pick {
    ..pick,
    deal: rivals[pick.deal],
    line: section.lines[pick.line],
  })

  steps = found.steps + steps_to_check(picks, basket, deals)
  if steps > limit { fail TooComplex {} }
  SectionPlan {
    takings: takings_of(rivals, picks.group_by(pick => pick.deal), basket, deals),
    steps,
  }
}
