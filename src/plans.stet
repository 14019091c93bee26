// Finds the way of sharing a basket among its deals that saves the most.
import ./contenders { contenders_among }
import ./deals { Deal, Pick }
import ./groups { rival_groups }
import ./merging { Merged }
import ./order { Line }
import ./search { searched_plan }
import ./tiers { limit_weaker_tiers }

pub fn best_plan(basket: [Line], deals: [Deal]) -> List<Pick> {
  require basket.map(line => -line.price).is_sorted()

  merged = contenders_among(deals, basket).map(contender => Merged(contender))
  var contenders = merged.map(each => each.deal)
  limit_weaker_tiers(edit contenders, basket)

  var found = List.filled(deals.size, List<Pick>()), plan = List<Pick>()
  for group in rival_groups(contenders, basket) {
    for pick in searched_plan(group) {
      found[pick.deal].push(Pick { ..pick, line: group.origins[pick.line] })
    }
  }

  for at, each in merged { plan.append(each.split(found[at])) }
  plan
}
