import ./contenders { contenders_among }
import ./deals { deals_among }
import ./order { max_quantity }
import ./promotions { Parts }
import ./samples { any_of, bundle, line }

fn merged(take parts: Parts) -> Merged {
  basket = [line("a", 5, 9), line("b", 4, 9), line("c", 3, 0)]
  Merged(contenders_among(deals_among([bundle(1, parts)]), basket)[0])
}

fn quantities(take parts: Parts) -> List<Quantity> {
  merged(parts).deal.parts.map(part => part.quantity)
}

test "parts merge only if they take the same products of the basket" {
  expect quantities([any_of(["a", "b"]), any_of(["a"]), any_of(["b", "c", "z", "a"], 2)]) == [3, 1]
}

test "parts stay apart if together they'd be too large for one" {
  expect quantities([any_of(["a"], max_quantity), any_of(["a"])]) == [max_quantity, 1]
}

test "a merged part's units are shared out so that each part has whole sets" {
  picks = [
    Pick { deal: 0, part: 0, line: 0, count: 5 },
    Pick { deal: 0, part: 0, line: 1, count: 1 },
  ]
  split = merged([any_of(["a", "b"]), any_of(["a", "b"], 2)]).split(picks)
  expect split.map(pick => (pick.part, pick.line, pick.count)) == [(0, 0, 2), (1, 0, 3), (1, 1, 1)]
}
