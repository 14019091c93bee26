// The limit on the work of pricing a basket.
//
// The code counts its own steps and bytes, and never asks the clock or the allocator, so a sale
// gets the same result on any machine. The costs that it passes here were measured, to make a step
// about a nanosecond. slow/limits.py checks them.

pub const max_steps = 6_300_000_000
const max_bytes = 1_600_000_000

pub data TooComplex {}

pub type Budget { limit: Int, pub readonly steps: Int, bytes: Int }

pub fn Budget.new(limit: Int) -> Budget { Budget { limit, steps: 0, bytes: 0 } }

pub fn Budget.steps_left(self) -> Int { @limit - @steps }

// Running out uses up what was left, so that a budget can't be tried again and again for nothing.
pub fn Budget.spend(edit self, steps: Int) {
  if steps > @steps_left() {
    @steps = @limit
    fail TooComplex {}
  }

  @steps += steps
}

// Counts memory that's about to be used. Filling it takes time too.
pub fn Budget.hold(edit self, bytes: Int) {
  if bytes > max_bytes - @bytes { fail TooComplex {} }
  @spend(bytes * 2 / 3)
  @bytes += bytes
}

pub fn Budget.release(edit self, bytes: Int) { @bytes -= bytes }

// The memory for a list whose items take this many bytes. The allocator rounds a short one up, by
// as much as a half.
pub fn allocated(bytes: Int) -> Int {
  if bytes <= 2048 { min(bytes * 3 / 2, 2048) } else { bytes }
}

// About how many times a count can be halved, for the cost of a sort, a heap or a binary search.
pub fn halvings(count: Int) -> Int { 64 - Int(u64(count).leading_zeros()) }

test "steps can be spent up to the limit, and no further" {
  var budget = Budget(10)
  budget.spend(7)
  budget.spend(3)
  expect budget.spend(1) fails TooComplex {}
}

test "a budget that has run out stays out" {
  var budget = Budget(10)
  expect budget.spend(11) fails TooComplex {}
  expect budget.spend(1) fails TooComplex {}
}

test "memory counts until it's released" {
  var budget = Budget(max_steps)
  budget.hold(max_bytes)
  expect budget.hold(1) fails TooComplex {}
  budget.release(1)
  budget.hold(1)
}
