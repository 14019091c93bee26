// Tolls make the search fast, and can't change the price that it finds.
//
// Left alone, every deal counts on having every unit, so the search would have to disappoint each
// of them in every combination. A toll on each unit makes a deal pass over those that are worth
// more to its rivals. What the deals can save after tolls, plus the tolls on the whole basket, is a
// ceiling on any plan's saving, and the closer that is, the less the search has to try. This is
// Lagrangian relaxation, with the tolls tuned by subgradient steps.
import ./budget { Budget }
import ./choices { ChoiceGraph }
import ./order { Line }

// Each round moves a toll by a share of its line's price, in millionths, which shrinks as it goes.
const million = 1_000_000
const first_stride = 200_000
const last_stride = 100
const percent_kept_each_round = 98

// A toll in cents for one unit of each line. The search needs them not to be negative.
pub fn choose_tolls(rivals: [ChoiceGraph], basket: [Line], edit budget: Budget) -> List<Size> {
  var tolls = List.filled(basket.size, Size(0)), stride = first_stride
  var best_tolls = tolls, lowest_ceiling: i128? = none
  while stride >= last_stride {
    budget.spend(100 + 20 * basket.size + 50 * rivals.size)
    (ceiling, demand) = survey(rivals, basket, tolls, edit budget)
    if ceiling < (lowest_ceiling else ceiling + 1) {
      lowest_ceiling = ceiling
      best_tolls = tolls
    }

    next = List.filled_by(basket.size, at => adjusted(tolls[at], basket[at], demand[at], stride))
    if next == tolls { break }
    tolls = next
    stride = stride * percent_kept_each_round / 100
  }

  best_tolls
}

// Lets each deal take its best path as if it had no rivals. Returns the ceiling on the saving, and
// how many units of each line were taken.
fn survey(
  rivals: [ChoiceGraph],
  basket: [Line],
  tolls: [Size],
  edit budget: Budget,
) -> (i128, List<Int>) {
  var ceiling = i128(0), demand = List.filled(basket.size, 0)
  for at, line in basket { ceiling += i128(tolls[at]) * line.quantity }
  for rival in rivals {
    ceiling += rival.follow_best_path(tolls, edit demand, edit budget)
  }

  (ceiling, demand)
}

// A toll rises if the deals want more units than the line has, and falls if they want fewer. No
// unit can save more than its price, so a higher toll would be no use.
fn adjusted(toll: Size, line: Line, demand: Int, stride: Int) -> Size {
  if line.quantity == 0 { return 0 }
  excess = demand - line.quantity
  change = (i128(line.price.units) * stride * excess) / (million * line.quantity)
  Size(min(max(change + toll + excess.sign(), 0), line.price.units))
}
