// Finds the way of sharing a basket among its deals that saves the most.
import ./budget { Budget, TooComplex }
import ./bulk { solved_plan }
import ./contenders { contenders_among }
import ./deals { Deal, Pick }
import ./groups { Group, rival_groups }
import ./merging { Merged }
import ./order { Line }
import ./search { searched_plan }
import ./tiers { limit_weaker_tiers }

// `steps` is the work of finding the picks, and of checking them afterwards.
pub data Found { picks: List<Pick>, steps: Int }

// Fails if that would take more than `limit` steps, or too much memory.
pub fn best_plan(basket: [Line], deals: [Deal], limit: Int) -> Found {
  require basket.map(line => -line.price).is_sorted()

  // A full return never depends on the limit.
  if basket.all(line => line.quantity == 0) { return Found { picks: [], steps: 0 } }

  var shares = Shares(limit)
  shares.main.spend(steps_to_set_up(basket, deals))
  merged = contenders_among(deals, basket).map(contender => Merged(contender))
  var contenders = merged.map(each => each.deal)
  limit_weaker_tiers(edit contenders, basket)

  var found = List.filled(deals.size, List<Pick>()), plan = List<Pick>()
  for group in rival_groups(contenders, basket) {
    for pick in shares.plan_for(group) {
      found[pick.deal].push(Pick { ..pick, line: group.origins[pick.line] })
    }
  }

  for at, each in merged { plan.append(each.split(found[at])) }
  steps = shares.steps() + steps_to_check(plan, basket, deals)
  if steps > limit { fail TooComplex {} }
  Found { picks: plan, steps }
}

// Each method has its own share of the limit, so one that's stuck takes nothing from the next.
type Shares { trial: Budget, bulk: Budget, main: Budget }

fn Shares.new(limit: Int) -> Shares {
  Shares {
    trial: Budget(limit / 100),
    bulk: Budget(limit / 100 * 32),
    main: Budget(limit / 100 * 67),
  }
}

fn Shares.steps(self) -> Int { @trial.steps + @bulk.steps + @main.steps }

// The linear program is nearly always quick for a group with up to this many sources.
const few_sources = 200

// A short search finishes most orders. Both methods are exact, so which goes first only affects the
// work, and which plan is found if several tie.
fn Shares.plan_for(edit self, group: Group) -> List<Pick> {
  plan = if group.source_count() <= few_sources {
    searched(group, edit @trial) else solved(group, edit @bulk) else searched(group, edit @main)
  } else {
    searched(group, edit @main) else solved(group, edit @bulk)
  }

  plan else fail TooComplex {}
}

fn searched(group: Group, edit budget: Budget) -> List<Pick>? {
  budget.release_all()
  searched_plan(group, edit budget) catch _ { none }
}

fn solved(group: Group, edit budget: Budget) -> List<Pick>? {
  budget.release_all()
  solved_plan(group, edit budget) catch _ { none }
}

fn steps_to_set_up(basket: [Line], deals: [Deal]) -> Int {
  basket.sum(line => 300 + line.sku.size)
    + deals.sum(deal => deal.parts.sum(part => 500 + part.skus.sum(sku => 100 + sku.size)))
}

// The check is written to be plainly right, and compares each pick with every line, deal and sku.
fn steps_to_check(plan: [Pick], basket: [Line], deals: [Deal]) -> Int {
  plan.sum(pick => {
    parts = deals[pick.deal].parts
    basket.size + 2 * deals.size + parts.size + 2 * parts[pick.part].skus.size
  })
}
