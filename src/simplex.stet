// Solves a linear program exactly, by the dual simplex method.
//
// Every variable has a range, so any choice of columns gives a ceiling on the total gain: put each
// column at the end of its range that gains more. That may leave a row outside its own range. Each
// pivot swaps such a row for a column, and lowers the ceiling as little as it can, until all fit.
//
// Rows are whole numbers over a denominator, so nothing is rounded. If those grow too large, the
// program counts as too complex.
import ./budget { Budget, TooComplex, allocated }

pub data Range { low: Int, high: Int }
pub data Term { variable: Size, factor: Int }

// A variable that's the sum of its terms, or is free to choose if it has none. Terms can only name
// free variables, and only those have a gain, which is what each unit adds to the total.
pub data Variable {
  range: Range,
  gain: i128 = 0,
  terms: List<Term> = [],
  priority: Int = 0,  // of splits that look as good, branching.stet takes the highest
}

pub data Fraction { numerator: i128, denominator: Int }

pub fn Fraction.floor(self) -> i128 { @numerator.floor_div(@denominator) }

// Two products of these fit in an i128, and so does their sum.
type Entry = Int where -(1 << 62) < it < 1 << 62

fn entry(value: i128) -> Entry { Entry.of(value) else fail TooComplex {} }

// The sum of each entry times its column's variable, over a positive denominator.
data Row { entries: List<Entry>, denominator: Entry }

// A variable that's at one end of its range.
data Column { variable: Size, is_high: Bool }

pub type Tableau { columns: List<Column>, rows: List<Row>, row_variables: List<Size>, total: Row }

pub fn Tableau.new(variables: [Variable], edit budget: Budget) -> Tableau {
  free = List.filled_by(variables.size, at => Size(at)).filter(at => variables[at].terms.is_empty())
  budget.hold(allocated(8 * free.size) * (variables.size - free.size))
  var rows = List<Row>(), row_variables = List<Size>()
  for at, variable in variables {
    if variable.terms.is_empty() { continue }
    var entries = List.filled(free.size, Entry(0))
    for term in variable.terms {
      entries[free.partition_point(each => each < term.variable)] += term.factor
    }

    rows.push(Row { entries, denominator: 1 })
    row_variables.push(at)
  }

  Tableau {
    columns: free.map(variable => Column { variable, is_high: false }),
    rows,
    row_variables,
    total: Row { entries: free.map(at => entry(variables[at].gain)), denominator: 1 },
  }
}

// The most that can be gained within these ranges, rounded down, or none if that's no more than
// `to_beat` or nothing fits them. It starts from the last solution, so a small change is quick.
pub fn Tableau.solve(edit self, ranges: [Range], to_beat: i128, edit budget: Budget) -> i128? {
  var pivots = 0
  loop {
    budget.spend(100 + (@rows.size + 4) * (@columns.size + 8))
    for at, gain in @total.entries {
      if gain != 0 { @columns[at].is_high = gain > 0 }
    }

    ends = @ends(ranges)
    ceiling = @total.value(ends).floor()
    if ceiling <= to_beat { return none }

    // Mending the worst row first is quick, but can go in circles. Bland's rule never does.
    by_blands_rule = pivots > @rows.size + @columns.size
    breach = @breach(ranges, ends, by_blands_rule) else return ceiling
    column = try @cheapest_column(breach, ranges)
    @pivot(breach, column, edit budget)
    pivots += 1
  }
}

// Each variable's value in the last solution, which has to have been for these ranges.
pub fn Tableau.values(self, ranges: [Range]) -> List<Fraction> {
  ends = @ends(ranges)
  var values = List.filled(ranges.size, Fraction { numerator: 0, denominator: 1 })
  for at, column in @columns { values[column.variable].numerator = ends[at] }
  for at, row in @rows { values[@row_variables[at]] = row.value(ends) }
  values
}

// A variable whose value is between `floor` and the next whole number, and about how far the
// ceiling would fall if it had to be on either side.
pub data Split { variable: Size, floor: Int, loss_below: F64, loss_above: F64 }

// One for each value in the last solution that isn't a whole number.
pub fn Tableau.splits(self, ranges: [Range], edit budget: Budget) -> List<Split> {
  budget.spend(100 + 3 * (@rows.size + 1) * (@columns.size + 8))
  ends = @ends(ranges)
  var splits = List<Split>()
  for at, row in @rows {
    value = row.value(ends)
    remainder = Int(value.numerator.floor_mod(row.denominator))
    if remainder == 0 { continue }
    splits.push(Split {
      variable: @row_variables[at],
      floor: Int(value.floor()),
      loss_below: @loss(Breach { row: at, is_too_high: true }, remainder, ranges),
      loss_above: @loss(
        Breach { row: at, is_too_high: false },
        row.denominator - remainder,
        ranges,
      ),
    })
  }

  splits
}

// What one pivot would lose, to move a row's numerator this far.
fn Tableau.loss(self, breach: Breach, distance: Int, ranges: [Range]) -> F64 {
  column = @cheapest_column(breach, ranges) else return F64.infinity()
  moved = F64(distance) / F64(@rows[breach.row].entries[column].abs())
  moved * F64(@total.entries[column].abs()) / F64(@total.denominator)
}

fn Tableau.ends(self, ranges: [Range]) -> List<Int> {
  @columns.map(column => {
    range = ranges[column.variable]
    if column.is_high { range.high } else { range.low }
  })
}

fn Row.value(self, ends: [Int]) -> Fraction {
  var numerator = i128(0)
  for at, factor in @entries { numerator += i128(factor) * ends[at] }
  Fraction { numerator, denominator: @denominator }
}

// A row that's outside its range.
data Breach { row: Size, is_too_high: Bool }

// Bland's rule takes the first variable, and otherwise it's the one that's furthest out.
fn Tableau.breach(self, ranges: [Range], ends: [Int], by_blands_rule: Bool) -> Breach? {
  var found: Breach? = none, top_rank = i128.min_value()
  for at, row in @rows {
    range = ranges[@row_variables[at]]
    numerator = row.value(ends).numerator
    above = numerator - i128(range.high) * row.denominator
    excess = max(above, i128(range.low) * row.denominator - numerator)
    if excess <= 0 { continue }
    rank = if by_blands_rule { -i128(@row_variables[at]) } else { excess / row.denominator }
    if rank > top_rank {
      found = Breach { row: at, is_too_high: above > 0 }
      top_rank = rank
    }
  }

  found
}

// The column that can move the row toward its range for the least gain lost, or none if none can.
// Of those that tie, it's the first variable.
fn Tableau.cheapest_column(self, breach: Breach, ranges: [Range]) -> Size? {
  entries = @rows[breach.row].entries
  var cheapest: Size? = none
  for at, column in @columns {
    range = ranges[column.variable]
    would_raise = (entries[at] > 0) != column.is_high
    if entries[at] == 0 or range.low == range.high or would_raise == breach.is_too_high { continue }
    if cheapest is some(best) {
      loss = i128(@total.entries[at].abs()) * entries[best].abs()
      least = i128(@total.entries[best].abs()) * entries[at].abs()
      if (loss, column.variable) > (least, @columns[best].variable) { continue }
    }

    cheapest = at
  }

  cheapest
}

// Swaps the row's variable, which stops at the end of its range, for the column's.
fn Tableau.pivot(edit self, breach: Breach, column: Size, edit budget: Budget) {
  solved = @rows[breach.row].solved_for(column)
  for at in 0..@rows.size {
    if at != breach.row { @rows[at].substitute(column, solved, edit budget) }
  }

  @total.substitute(column, solved, edit budget)
  @rows[breach.row] = solved
  leaving = Column { variable: @row_variables[breach.row], is_high: breach.is_too_high }
  @row_variables[breach.row] = replace(edit @columns[column], leaving).variable
}

// The same equation, with this column's variable and the row's own on each other's sides.
fn Row.solved_for(self, column: Size) -> Row {
  sign = @entries[column].sign()
  var entries = @entries.map(factor => Entry(-sign * factor))
  entries[column] = sign * @denominator
  Row { entries, denominator: @entries[column].abs() }
}

fn Row.substitute(edit self, column: Size, solved: Row, edit budget: Budget) {
  factor = replace(edit @entries[column], 0)
  if factor == 0 { return }
  budget.spend(20 + 5 * @entries.size)
  @denominator = entry(i128(@denominator) * solved.denominator)
  var common = Int(@denominator)
  for at in 0..@entries.size {
    @entries[at] =
      entry(i128(@entries[at]) * solved.denominator + i128(factor) * solved.entries[at])
    if common > 1 and @entries[at] != 0 { common = common.gcd(@entries[at]) }
  }

  if common == 1 { return }
  @denominator /= common
  for edit each in @entries {
    if each != 0 { each /= common }
  }
}
