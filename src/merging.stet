// Parts of a bundle that take the same products are interchangeable, so the search treats them as
// one larger part. Otherwise it would try every way to share the same units among them.
import ./contenders { Contender, Need, Source }
import ./deals { Pick }
import ./order { Quantity }

pub type Merged { pub readonly deal: Contender, originals: List<OriginalPart> }

// The merged part that an original one went into, and the units that it needs for each set.
data OriginalPart { merged_part: Size, per_set: Quantity }

// Parts are compared by what they list of this basket, since other products make no difference.
pub fn Merged.new(deal: Contender) -> Merged {
  var parts = List<Need>(), originals = List<OriginalPart>(), last_with = Map<List<Source>, Size>()
  for part in deal.parts {
    if last_with.get(part.sources) is some(at)
        and Quantity.of(parts[at].quantity + part.quantity) is some(quantity) {
      parts[at].quantity = quantity
      originals.push(OriginalPart { merged_part: at, per_set: part.quantity })
    } else {
      last_with[part.sources] = parts.size
      originals.push(OriginalPart { merged_part: parts.size, per_set: part.quantity })
      parts.push(part)
    }
  }

  Merged { deal: Contender { ..deal, parts }, originals }
}

// Shares out the merged deal's picks among the original parts. They have to form whole sets.
pub fn Merged.split(self, picks: [Pick]) -> List<Pick> {
  var split = List<Pick>(), unshared = List.filled(@deal.parts.size, List<Pick>())
  for pick in reverse picks { unshared[pick.part].push(pick) }
  sets = unshared[0].sum(pick => Int(pick.count)) / @deal.parts[0].quantity
  for part, original in @originals {
    var needed = sets * original.per_set
    while needed > 0 {
      pick = unshared[original.merged_part].pop() else panic("the picks should form whole sets")
      count = min(needed, pick.count)
      split.push(Pick { ..pick, part, count })
      needed -= count
      if count < pick.count {
        unshared[original.merged_part].push(Pick { ..pick, count: pick.count - count })
      }
    }
  }

  split
}
