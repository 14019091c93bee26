// A deal as the search sees it, with the basket's lines in place of skus.
import ./deals { Charge, Deal }
import ./order { Count, Line, Quantity, Sku }

pub data Contender { deal: Size, parts: List<Need>, charge: Charge }

// One part of a deal: the units that it needs for each set, and their sources in the basket's
// order.
pub data Need { quantity: Quantity, sources: List<Source> }

// A line that a part can take from, and the most units of it that are worth trying.
pub data Source { line: Size, most: Count }

// One for each deal, in the same order. A line that has no units is nobody's source.
pub fn contenders_among(deals: [Deal], basket: [Line]) -> List<Contender> {
  var stock = Map<Sku, Source>()
  for at, line in basket {
    if line.quantity > 0 { stock[line.sku] = Source { line: at, most: line.quantity } }
  }

  List.filled_by(deals.size, at => {
    parts = deals[at].parts.map(part => Need {
      quantity: part.quantity,
      sources: sources_of(part.skus, stock),
    })

    Contender { deal: at, parts, charge: deals[at].charge }
  })
}

fn sources_of(skus: [Sku], stock: Map<Sku, Source>) -> List<Source> {
  var sources = skus.filter_map(sku => stock.get(sku))
  sources.sort_by(source => source.line)
  sources.dedup()
  sources
}

// How many sets the basket could fill, if no two parts wanted the same unit.
pub fn Contender.most_sets(self, basket: [Line]) -> Int {
  @parts
      .map(part => part.sources.sum(source => Int(basket[source.line].quantity)) / part.quantity)
      .min()
    else panic("a deal has at least one part")
}

// The lines that it can take from. One that two parts share is listed twice.
pub fn Contender.lines(self) -> List<Size> {
  @parts.flat_map(part => part.sources.map(source => source.line))
}
