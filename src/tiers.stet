// When deals with one part compete for many units of a line, all but one need only a few of them.
//
// A whole set from one line saves the same whatever else its deal takes. Call the deal whose set
// saves most per unit the line's leader. A batch of units that makes whole sets both for the leader
// and for a rival can go from the rival to the leader at no loss. So some cheapest plan gives each
// rival less than one such batch, and the search needn't try more.
import ./contenders { Contender }
import ./order { Line, Quantity }

// A deal's set that's all from one line, and what it saves in cents.
data WholeSet { deal: Size, set_size: Quantity, saving: i128 }

// Lowers the most units that each deal need try of the lines that it doesn't lead.
pub fn limit_weaker_tiers(edit contenders: [Contender], basket: [Line]) {
  leaders = leaders_by_line(contenders, basket)
  for edit contender in contenders {
    if contender.parts.size > 1 { continue }
    set_size = contender.parts[0].quantity
    for edit source in contender.parts[0].sources {
      if leaders[source.line] is some(leader) and leader.deal != contender.deal {
        batch = set_size / set_size.gcd(leader.set_size) * leader.set_size
        source.most = min(source.most, batch - 1)
      }
    }
  }
}

// Of deals that tie, the first leads.
fn leaders_by_line(contenders: [Contender], basket: [Line]) -> List<WholeSet?> {
  var leaders: List<WholeSet?> = List.filled(basket.size, none)
  for contender in contenders {
    [part] = contender.parts else continue
    for source in part.sources {
      whole_set = whole_set_of(contender, part.quantity, basket[source.line])
      if leaders[source.line] is some(best)
          and whole_set.saving * best.set_size <= best.saving * whole_set.set_size {
        continue
      }

      leaders[source.line] = whole_set
    }
  }

  leaders
}

fn whole_set_of(contender: Contender, set_size: Quantity, line: Line) -> WholeSet {
  saving = match contender.charge {
    :fixed(price) => i128(line.price.units) * set_size - price.units
    :dearest(pay_for) => i128(line.price.units) * (set_size - pay_for)
  }

  WholeSet { deal: contender.deal, set_size, saving }
}
