// Finds the best plan for a group of rival deals as a linear program in whole numbers.
//
// The variables are each deal's number of sets, and the units that each part takes of each line.
// Their sizes hardly matter to the work, so this suits many units of a few products, where
// search.stet would try every count. It's slow with many products, as each adds rows and columns.
import ./branching { best_whole_values }
import ./budget { Budget, TooComplex }
import ./contenders { Contender, Need }
import ./deals { Pick }
import ./groups { Group }
import ./order { Line, Quantity }
import ./simplex { Range, Term, Variable }

// A larger group would use up the limit on its first few solutions.
const max_sources = 1000

// The sums of sets are only added for this many deals, since there's one for each subset of them.
const max_summed_deals = 6

// The variable that holds how many units of a line go to one part of a deal.
data Take { variable: Size, deal: Size, part: Size, line: Size }

// The variable that holds how many sets a deal forms from its units of `cents` or more, and the
// units in each set.
data Sets { variable: Size, size: Int, cents: i128 }

type Program {
  variables: List<Variable> = [],
  takes: List<Take> = [],
  sets: List<List<Sets>> = [],  // for each deal, from the dearest price down
}

pub fn solved_plan(group: Group, edit budget: Budget) -> List<Pick> {
  if group.source_count() > max_sources { fail TooComplex {} }
  var program = Program {}
  for rival in group.rivals { program.add_deal(rival, group.basket) }
  for at, line in group.basket {
    terms = program.takes.filter(each => each.line == at).map(each => one_of(each.variable))
    program.add_sum(terms, line.quantity)
  }

  if program.sets.size <= max_summed_deals { program.add_sums_of_sets(group.basket) }
  values = best_whole_values(program.variables, edit budget)
  program.takes.filter(each => values[each.variable] > 0).map(each => Pick {
    deal: each.deal,
    part: each.part,
    line: each.line,
    count: values[each.variable],
  })
}

// A set is valued as if each part were filled from its cheapest line, and dearer units add to that.
fn Program.add_deal(edit self, deal: Contender, basket: [Line]) {
  most_sets = deal.most_sets(basket)
  least_saving = match deal.charge {
    :fixed(price) =>
      deal.parts.sum(part => lowest_cents(part, basket) * part.quantity) - price.units
    :dearest(pay_for) => lowest_cents(deal.parts[0], basket) * (deal.parts[0].quantity - pay_for)
  }

  sets = @add_free(most_sets, least_saving, priority: 2)
  size = deal.parts.sum(part => Int(part.quantity))
  var by_price = List<Sets>()
  for at, part in deal.parts {
    var taken = List<Term>()
    for position, source in part.sources {
      cents = i128(basket[source.line].price.units)
      gain = if deal.charge is :fixed(_) { cents - lowest_cents(part, basket) } else { 0 }
      variable = @add_free(source.most, gain)
      @takes.push(Take { variable, deal: deal.deal, part: at, line: source.line })
      taken.push(one_of(variable))
      if deal.charge is :dearest(pay_for) and part.sources.get(position + 1) is some(next) {
        drop = cents - basket[next.line].price.units
        if drop > 0 {
          so_far = @add_free_units(taken, part.quantity, pay_for, most_sets, drop)
          by_price.push(Sets { variable: so_far, size, cents })
        }
      }
    }

    taken.push(Term { variable: sets, factor: -part.quantity })
    @add_sum(taken, 0)
  }

  lowest = deal.parts.map(part => lowest_cents(part, basket)).min() else panic("a deal has a part")
  by_price.push(Sets { variable: sets, size, cents: lowest })
  @sets.push(by_price)
}

// A multi-buy's sets are formed from the dearest unit down. So wherever the price drops from one of
// its lines to the next, each free unit among those taken so far is worth that drop more.
//
// Those are the free units of the `sets` that have reached theirs, less any that the last of them
// is `short` of. This returns the variable for those sets.
fn Program.add_free_units(
  edit self,
  taken: [Term],
  buy: Quantity,
  pay_for: Quantity,
  most_sets: Int,
  drop: i128,
) -> Size {
  free_in_set = buy - pay_for
  sets = @add_free(most_sets, drop * free_in_set, priority: 1)
  var left_over = copy taken
  left_over.push(Term { variable: sets, factor: -buy })
  if free_in_set > 1 {
    short = @add_free(free_in_set - 1, -drop)
    left_over.push(one_of(short))
  }

  @add_sum(left_over, buy - 1)
  sets
}

// When deals save the same, a split on one's sets only moves a fraction of a set to another, and
// would be repeated hundreds of times. A split on the units that they take together settles it at
// once. These sums rule nothing out, and are only there to be split on.
//
// Multi-buys tie in the same way at each price, so each price has its own sums.
fn Program.add_sums_of_sets(edit self, basket: [Line]) {
  var sums = Set<List<Term>>()
  for line in reverse basket {
    rivals = @sets.filter_map(deal => deal.last_where(sets => sets.cents >= line.price.units))
    for subset in 1..1 << rivals.size {
      if sum_of_sets(rivals, subset) is some(terms) { sums.add(terms) }
    }
  }

  for terms in sums {
    most = terms.sum(term => term.factor * @variables[term.variable].range.high)
    @add_sum(terms, most, priority: 2 + terms.size)
  }
}

// The units in the sets of the rivals whose bits are in `subset`, divided by the factor that their
// sizes share. It's none if there's just one of them, or no such factor.
fn sum_of_sets(rivals: [Sets], subset: Int) -> List<Term>? {
  var members = List<Sets>(), common = 0
  for at, sets in rivals {
    if ((subset >> at) & 1) == 0 { continue }
    members.push(sets)
    common = common.gcd(sets.size)
  }

  if members.size == 1 or common == 1 { return none }
  members.map(sets => Term { variable: sets.variable, factor: sets.size / common })
}

fn Program.add_free(edit self, most: Int, gain: i128, priority: Int = 0) -> Size {
  @variables.push(Variable { range: Range { low: 0, high: most }, gain, priority })
  @variables.size - 1
}

fn Program.add_sum(edit self, take terms: List<Term>, most: Int, priority: Int = 0) {
  @variables.push(Variable { range: Range { low: 0, high: most }, terms, priority })
}

fn one_of(variable: Size) -> Term { Term { variable, factor: 1 } }

fn lowest_cents(part: Need, basket: [Line]) -> i128 {
  basket[part.sources[part.sources.size - 1].line].price.units
}
