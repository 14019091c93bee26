// Deals that have no line in common can be searched apart, each with only its own lines.
//
// A group lies within one of the sections in sections.stet, and is often smaller: a line with no
// units links nothing here, and nor does a deal that the basket is too small for. That makes the
// search cheaper than it would be by sections, but the groups change as items come back.
import graph { UnionFind }
import ./contenders { Contender }
import ./order { Line }

// The rivals' sources are positions in `basket`, and `origins` has those lines' places in the
// whole.
pub data Group { rivals: List<Contender>, basket: List<Line>, origins: List<Size> }

// Leaves out the deals that the basket is too small for.
pub fn rival_groups(take contenders: List<Contender>, basket: [Line]) -> List<Group> {
  contenders.retain(contender => contender.most_sets(basket) > 0)
  var linked_lines = UnionFind.new()
  for contender in contenders {
    lines = contender.lines()
    for line in lines { _ = linked_lines.union(lines[0], line) }
  }

  var groups = Map<Size, List<Contender>>()
  for contender in take contenders {
    group = linked_lines.find(contender.parts[0].sources[0].line)
    groups.get_or_insert(group, []).push(contender)
  }

  groups.into_list().map(((_, rivals)) => group_of(rivals, basket))
}

fn group_of(take rivals: List<Contender>, basket: [Line]) -> Group {
  var origins = rivals.flat_map(rival => rival.lines())
  origins.sort()
  origins.dedup()
  for edit rival in rivals {
    for edit part in rival.parts {
      for edit source in part.sources {
        source.line = origins.partition_point(origin => origin < source.line)
      }
    }
  }

  Group { rivals, basket: origins.map(origin => basket[origin]), origins }
}

// The pairs of a part and a line that it can take from, over all the rivals.
pub fn Group.source_count(self) -> Int { @rivals.sum(rival => rival.lines().size) }
