// Finds the way of sharing a basket among its deals that saves the most.
import ./budget { Budget, TooComplex, max_steps }
import ./bulk { solved_plan }
import ./contenders { contenders_among }
import ./deals { Deal, Pick }
import ./groups { Group, rival_groups }
import ./merging { Merged }
import ./order { Line }
import ./search { searched_plan }
import ./tiers { limit_weaker_tiers }

// `steps` is the work of finding the picks, and of checking them afterwards.
pub data Found { picks: List<Pick>, steps: Int }

// Fails if that would take more than `limit` steps, or too much memory. The limit only decides
// whether there's a plan, and never which one.
pub fn best_plan(basket: [Line], deals: [Deal], limit: Int) -> Found {
  require basket.map(line => -line.price).is_sorted()

  // A full return never depends on the limit.
  if basket.all(line => line.quantity == 0) { return Found { picks: [], steps: 0 } }

  var budget = Budget(limit)
  budget.spend(steps_to_set_up(basket, deals))
  merged = contenders_among(deals, basket).map(contender => Merged(contender))
  var contenders = merged.map(each => each.deal)
  limit_weaker_tiers(edit contenders, basket)

  var found = List.filled(deals.size, List<Pick>()), plan = List<Pick>()
  for group in rival_groups(contenders, basket) {
    for pick in plan_for(group, edit budget) {
      found[pick.deal].push(Pick { ..pick, line: group.origins[pick.line] })
    }
  }

  for at, each in merged { plan.append(each.split(found[at])) }
  budget.spend(steps_to_check(plan, basket, deals))
  Found { picks: plan, steps: budget.steps }
}

// Both methods are exact, but they can find different plans when several tie, and the tax follows
// the plan. So the attempts go by the group alone. One that's cut short by the other groups' work
// leaves no steps for the next, and the basket is too complex.
fn plan_for(group: Group, edit budget: Budget) -> List<Pick> {
  for (method, most_steps) in attempts(group) {
    var share = Budget(min(most_steps, budget.steps_left()))
    plan = method.plan(group, edit share)
    budget.spend(share.steps)
    if plan is some(picks) { return picks }
  }

  fail TooComplex {}
}

type Method = search | solve

fn Method.plan(self, group: Group, edit budget: Budget) -> List<Pick>? {
  match self {
    :search => searched_plan(group, edit budget) catch _ { none }
    :solve => solved_plan(group, edit budget) catch _ { none }
  }
}

// The linear program is nearly always quick for a group with up to this many sources.
const few_sources = 200

const percent = max_steps / 100

// The methods to try in turn, and the most steps that each may take. Changing these can change the
// tax on a sale that has already had returns.
fn attempts(group: Group) -> List<(Method, Int)> {
  has_few_sources = group.source_count() <= few_sources
  long_turns: List<(Method, Int)> = if has_few_sources {
    [(:solve, 32 * percent), (:search, 67 * percent)]
  } else {
    [(:search, 67 * percent), (:solve, 32 * percent)]
  }

  // A short search finishes most small groups.
  var turns = List<(Method, Int)>()
  units = group.basket.sum(line => Int(line.quantity))
  if units <= 40 or group.basket.all(line => line.quantity <= 10) {
    if has_few_sources { turns.push((:search, percent)) }
    return turns + long_turns
  }

  // In bulk, either method can get stuck where the other is quick. So they first take short turns,
  // which waste little on a receipt with many such groups.
  if units <= 100 { turns.push((:search, percent / 10)) }
  if has_few_sources { turns.push((:solve, percent / 20)) }
  turns.push((:search, percent))

  // With only a few products, a longer search would seldom do more than delay the linear program.
  if group.basket.size > 10 {
    turns.push((:solve, percent))
    if has_few_sources { turns.push((:search, 3 * percent)) }
  }

  turns + long_turns
}

fn steps_to_set_up(basket: [Line], deals: [Deal]) -> Int {
  basket.sum(line => 300 + line.sku.size)
    + deals.sum(deal => deal.parts.sum(part => 500 + part.skus.sum(sku => 100 + sku.size)))
}

// The check is written to be plainly right, and compares each pick with every line, deal and sku.
pub fn steps_to_check(plan: [Pick], basket: [Line], deals: [Deal]) -> Int {
  plan.sum(pick => {
    parts = deals[pick.deal].parts
    basket.size + 2 * deals.size + parts.size + 2 * parts[pick.part].skus.size
  })
}
