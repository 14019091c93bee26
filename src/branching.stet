// Finds a linear program's best solution in whole numbers, by branch and bound.
//
// If the best solution has a fraction in it, that variable's range is split in two around the
// fraction, and each half is solved in turn. A half is only dropped when its ceiling can't beat a
// whole solution that's already known.
import ./budget { Budget, allocated, halvings }
import ./simplex { Range, Split, Tableau, Variable }

// Some ranges still to be tried, and the most that they could gain.
data Branch { ranges: List<Range>, ceiling: i128, depth: Int }

// Each variable's value. Setting them all to zero has to be a solution.
pub fn best_whole_values(variables: [Variable], edit budget: Budget) -> List<Int> {
  branch_bytes = 80 + allocated(16 * variables.size)
  var tableau = Tableau(in_lowest_terms(variables), edit budget), queue = Heap<Branch>()
  var best = List.filled(variables.size, 0), best_gain = i128(0)
  whole = variables.map(variable => variable.range)
  budget.hold(branch_bytes)
  queue.push(Branch { ranges: whole, ceiling: i128.max_value(), depth: 0 }, is_ahead_of)
  while queue.pop(is_ahead_of) is some(branch) and branch.ceiling > best_gain {
    budget.release(branch_bytes)
    budget.spend(40 * halvings(queue.size))
    ceiling = tableau.solve(branch.ranges, best_gain, edit budget) else continue
    splits = tableau.splits(branch.ranges, edit budget)
    if splits.max_by(split => (promise(split), variables[split.variable].priority)) is some(split) {
      budget.hold(2 * branch_bytes)
      var below = copy branch.ranges, above = copy branch.ranges
      below[split.variable].high = split.floor
      above[split.variable].low = split.floor + 1
      queue.push(Branch { ranges: below, ceiling, depth: branch.depth + 1 }, is_ahead_of)
      queue.push(Branch { ranges: above, ceiling, depth: branch.depth + 1 }, is_ahead_of)
    } else {
      best = tableau.values(branch.ranges).map(value => Int(value.floor()))
      best_gain = ceiling
    }
  }

  best
}

// If every gain is a multiple of 500, a ceiling has to beat the best by 500 to matter.
fn in_lowest_terms(variables: [Variable]) -> List<Variable> {
  var common = i128(0)
  for variable in variables {
    var other = variable.gain.abs()
    while other != 0 { (common, other) = (other, common % other) }
  }

  variables.map(variable => Variable { ..variable, gain: variable.gain / max(common, 1) })
}

// A split helps most if both of its halves have a lower ceiling. This only affects the speed.
fn promise(split: Split) -> F64 { (split.loss_below + 0.001) * (split.loss_above + 0.001) }

// Many branches tie, so going deepest first reaches a whole solution without trying the rest.
fn is_ahead_of(a: Branch, b: Branch) -> Bool { (a.ceiling, a.depth) > (b.ceiling, b.depth) }
