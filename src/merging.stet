// Parts of a bundle that take the same products are interchangeable, so the search treats them as
// one larger part. Otherwise it would try every way to share the same units among them.
import ./deals { Deal, Pick }
import ./order { Line, Quantity }
import ./promotions { Part }

pub type Merged {
  pub readonly deal: Deal,
  shares: List<Share>,  // one for each of the original parts
}

// The merged part that an original one went into, and the units that it needs for each set.
data Share { merged_part: Size, per_set: Quantity }

// Parts are compared by what they list of this basket, since other products make no difference.
pub fn Merged.new(deal: Deal, basket: [Line]) -> Merged {
  var parts = List<Part>(), shares = List<Share>(), last_with = Map<List<Bool>, Size>()
  for part in deal.parts {
    products = basket.map(line => line.quantity > 0 and part.skus.has(line.sku))
    if last_with.get(products) is some(at)
        and Quantity.of(parts[at].quantity + part.quantity) is some(quantity) {
      parts[at].quantity = quantity
      shares.push(Share { merged_part: at, per_set: part.quantity })
    } else {
      last_with[products] = parts.size
      shares.push(Share { merged_part: parts.size, per_set: part.quantity })
      parts.push(part)
    }
  }

  Merged { deal: Deal { ..deal, parts }, shares }
}

// Shares out the merged deal's picks among the original parts. They have to form whole sets.
pub fn Merged.split(self, picks: [Pick]) -> List<Pick> {
  sets = @deal.sets(picks)
  var split = List<Pick>(), left = picks.map(pick => Int(pick.count))
  for part, share in @shares {
    var needed = sets * share.per_set
    for at, pick in picks {
      count = min(needed, left[at])
      if pick.part != share.merged_part or count == 0 { continue }
      split.push(Pick { ..pick, part, count })
      needed -= count
      left[at] -= count
    }
  }

  split
}
