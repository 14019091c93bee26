// Products are in one section if deals link them, directly or through other products. That doesn't
// go by their quantities, so a sale has the same sections whatever comes back, and ties.stet can
// compare each one with what it was at purchase.
//
// groups.stet links lines by deals too, but only for the search of one basket. Its groups wouldn't
// do here, since a return can split them.
import graph { UnionFind }
import ./deals { Deal }
import ./order { Line }

// Positions in the basket and among the deals, in rising order.
pub data Section { lines: List<Size> = [], deals: List<Size> = [] }

// Leaves out the lines that no deal lists, and the deals that list none of the lines.
pub fn sections_of(basket: [Line], deals: [Deal]) -> List<Section> {
  var places = Map<Text, Size>(), linked_lines = UnionFind.new()
  for at, line in basket { places[line.sku] = at }
  listed =
    deals.map(deal => deal.parts.flat_map(part => part.skus.filter_map(sku => places.get(sku))))
  for lines in listed {
    for line in lines { _ = linked_lines.union(lines[0], line) }
  }

  var sections = Map<Size, Section>()
  for at, lines in listed {
    line = lines.first() else continue
    sections.get_or_insert(linked_lines.find(line), Section {}).deals.push(at)
  }

  for at in 0..basket.size {
    if edit sections.get(linked_lines.find(at)) is some(section) { section.lines.push(at) }
  }

  sections.values()
}
