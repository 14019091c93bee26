// Finds the way of sharing a basket among its deals that saves the most.
import ./attempts { Method, attempts }
import ./budget { Budget, TooComplex }
import ./bulk { solved_plan }
import ./contenders { contenders_among }
import ./deals { Deal, Pick }
import ./groups { Group, rival_groups }
import ./merging { Merged }
import ./order { Line }
import ./search { searched_plan }
import ./tiers { limit_weaker_tiers }

// `steps` is the work of finding the picks, and of checking them afterwards.
pub data Found { picks: List<Pick>, steps: Int }

// Fails if that would take more than `limit` steps, or too much memory. The limit only decides
// whether there's a plan, and never which one.
pub fn best_plan(basket: [Line], deals: [Deal], limit: Int) -> Found {
  require basket.map(line => -line.price).is_sorted()

  // A full return never depends on the limit.
  if basket.all(line => line.quantity == 0) { return Found { picks: [], steps: 0 } }

  var budget = Budget(limit)
  budget.spend(steps_to_set_up(basket, deals))
  merged = contenders_among(deals, basket).map(contender => Merged(contender))
  var contenders = merged.map(each => each.deal)
  limit_weaker_tiers(edit contenders, basket)

  var found = List.filled(deals.size, List<Pick>()), plan = List<Pick>()
  for group in rival_groups(contenders, basket) {
    for pick in plan_for(group, edit budget) {
      found[pick.deal].push(Pick { ..pick, line: group.origins[pick.line] })
    }
  }

  for at, each in merged { plan.append(each.split(found[at])) }
  budget.spend(steps_to_check(plan, basket, deals))
  Found { picks: plan, steps: budget.steps }
}

// The attempts go by the group alone, so that no other group can change its plan. One that's cut
// short by the other groups' work leaves no steps for the next, and the basket is too complex.
fn plan_for(group: Group, edit budget: Budget) -> List<Pick> {
  for attempt in attempts(group) {
    var attempt_budget = Budget(min(attempt.most_steps, budget.steps_left()))
    plan = plan_by(attempt.method, group, edit attempt_budget)
    budget.spend(attempt_budget.steps)
    if plan is some(picks) { return picks }
  }

  fail TooComplex {}
}

fn plan_by(method: Method, group: Group, edit budget: Budget) -> List<Pick>? {
  match method {
    :search => searched_plan(group, edit budget) catch _ { none }
    :solve => solved_plan(group, edit budget) catch _ { none }
  }
}

fn steps_to_set_up(basket: [Line], deals: [Deal]) -> Int {
  basket.sum(line => 300 + line.sku.size)
    + deals.sum(deal => deal.parts.sum(part => 500 + part.skus.sum(sku => 100 + sku.size)))
}

// The check is written to be plainly right, and compares each pick with every line, deal and sku.
pub fn steps_to_check(plan: [Pick], basket: [Line], deals: [Deal]) -> Int {
  plan.sum(pick => {
    parts = deals[pick.deal].parts
    basket.size + 2 * deals.size + parts.size + 2 * parts[pick.part].skus.size
  })
}
