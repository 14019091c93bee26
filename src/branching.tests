import random
import ./budget { max_steps }
import ./simplex { Term }

const free_count = 4
const most_each = 4

// Gains and factors may be negative, and some sums have to be exactly zero.
fn random_program(edit rng: random.Rng) -> List<Variable> {
  scale = rng.between(1, 3)
  free = List.filled_by(free_count, _ => Variable {
    range: Range { low: 0, high: rng.between(0, most_each) },
    gain: scale * rng.between(-5, 20),
  })

  free + List.filled_by(rng.between(1, 3), _ => Variable {
    range: Range { low: -rng.between(0, 1) * 9, high: rng.between(0, 3) * 5 },
    terms: List.filled_by(free_count, variable => Term { variable, factor: rng.between(-3, 7) }),
  })
}

// What these values of the free variables gain, or none if anything is out of range.
fn gain_of(values: [Int], program: [Variable]) -> i128? {
  var gain = i128(0)
  for at, variable in program {
    value = values.get(at) else variable.terms.sum(term => term.factor * values[term.variable])
    if not variable.range.low <= value <= variable.range.high { return none }
    gain += variable.gain * value
  }

  gain
}

test "no other whole values gain more" (seed: u64) {
  var rng = random.new(seed), budget = Budget(max_steps)
  program = random_program(edit rng)
  base = most_each + 1
  gains = List.filled_by(base.pow(free_count), digits => {
    gain_of(List.filled_by(free_count, at => digits / base.pow(at) % base), program) else 0
  })

  expect gain_of(best_whole_values(program, edit budget)[..free_count], program) == gains.max()
}
