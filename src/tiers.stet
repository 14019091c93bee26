// When deals with one part compete for many units of a line, all but one need only a few of them.
//
// A whole set from one line saves the same whatever else its deal takes. Call the deal whose set
// saves most per unit the line's leader. A batch of units that makes whole sets both for the leader
// and for a rival can go from the rival to the leader at no loss. So some cheapest plan gives each
// rival less than one such batch, and the search needn't try more.
import ./deals { Deal }
import ./order { Line, Quantity, max_quantity }

// What a whole set from one line saves, in cents.
data Rate { deal: Size, set_size: Quantity, saving: i128 }

pub type Leaders { by_line: List<Rate?> }

// Of deals that tie, the first leads.
pub fn Leaders.new(deals: [Deal], basket: [Line]) -> Leaders {
  var by_line = List<Rate?>()
  for line in basket {
    var leader: Rate? = none
    for at, deal in deals {
      rate = rate_of(at, deal, line) else continue
      if leader is some(best) and rate.saving * best.set_size <= best.saving * rate.set_size {
        continue
      }

      leader = rate
    }

    by_line.push(leader)
  }

  Leaders { by_line }
}

// For each line, the most units that this deal could need of it.
pub fn Leaders.limits_for(self, at: Size, deal: Deal) -> List<Int> {
  @by_line.map(rate => {
    if deal.parts is [part] and rate is some(leader) and leader.deal != at {
      part.quantity / part.quantity.gcd(leader.set_size) * leader.set_size - 1
    } else {
      max_quantity
    }
  })
}

// This is none if the deal has several parts, or doesn't list the line's product.
fn rate_of(at: Size, deal: Deal, line: Line) -> Rate? {
  [part] = deal.parts else return none
  if not part.skus.has(line.sku) { return none }
  saving = match deal.charge {
    :fixed(price) => i128(line.price.units) * part.quantity - price.units
    :dearest(pay_for) => i128(line.price.units) * (part.quantity - pay_for)
  }

  Rate { deal: at, set_size: part.quantity, saving }
}
