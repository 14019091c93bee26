// Finds the way of sharing a basket among its deals that saves the most.
import ./budget { Budget }
import ./contenders { contenders_among }
import ./deals { Deal, Pick }
import ./groups { rival_groups }
import ./merging { Merged }
import ./order { Line }
import ./search { searched_plan }
import ./tiers { limit_weaker_tiers }

// `steps` is the work of finding the picks, and of checking them afterwards.
pub data Found { picks: List<Pick>, steps: Int }

// Fails if that would take more than `limit` steps, or too much memory.
pub fn best_plan(basket: [Line], deals: [Deal], limit: Int) -> Found {
  require basket.map(line => -line.price).is_sorted()

  // A full return never depends on the limit.
  if basket.all(line => line.quantity == 0) { return Found { picks: [], steps: 0 } }

  var budget = Budget(limit)
  budget.spend(steps_to_set_up(basket, deals))
  merged = contenders_among(deals, basket).map(contender => Merged(contender))
  var contenders = merged.map(each => each.deal)
  limit_weaker_tiers(edit contenders, basket)

  var found = List.filled(deals.size, List<Pick>()), plan = List<Pick>()
  for group in rival_groups(contenders, basket) {
    for pick in searched_plan(group, edit budget) {
      found[pick.deal].push(Pick { ..pick, line: group.origins[pick.line] })
    }

    budget.release_all()
  }

  for at, each in merged { plan.append(each.split(found[at])) }
  budget.spend(steps_to_check(plan, basket, deals))
  Found { picks: plan, steps: budget.steps }
}

fn steps_to_set_up(basket: [Line], deals: [Deal]) -> Int {
  basket.sum(line => 300 + line.sku.size)
    + deals.sum(deal => deal.parts.sum(part => 500 + part.skus.sum(sku => 100 + sku.size)))
}

// The check is written to be plainly right, and compares each pick with every line, deal and sku.
fn steps_to_check(plan: [Pick], basket: [Line], deals: [Deal]) -> Int {
  plan.sum(pick => {
    parts = deals[pick.deal].parts
    basket.size + 2 * deals.size + parts.size + 2 * parts[pick.part].skus.size
  })
}
