import random
import ./layout

const chip = Chip { banks: 3, bank_size: 10 }

type SmallSizes = List<SmallSize> where it.size <= 7
type SmallSize = Int where 2 <= it <= 8

fn unmarked(sizes: [BankSize]) -> List<Variable> {
  sizes.map(size => Variable { name: "", size, line: 1 })
}

// Tries every bank for every variable.
fn can_fit(sizes: [BankSize], room: [Int]) -> Bool {
  size = sizes.first() else return true
  for bank, free in room {
    var left = copy room
    left[bank] -= size
    if free >= size and can_fit(sizes[1..], left) { return true }
  }

  false
}

test "variables are packed whenever they can be" (small_sizes: SmallSizes) {
  sizes = small_sizes.map(size => BankSize(size))
  if can_fit(sizes, [10, 10, 10]) {
    expect layout.lay_out(chip, sizes, pack(chip, unmarked(sizes))) is not none
  } else {
    expect pack(chip, unmarked(sizes)) fails :too_many_bytes | :no_arrangement
  }
}

test "and on other chips, whose banks they nearly fill" (seed: u64) {
  var rng = random.new(seed), sizes = List<BankSize>()
  other = Chip { banks: rng.between(2, 4), bank_size: rng.between(1, 24) }
  while sizes.size < 9 {
    size = BankSize(rng.between(1, other.bank_size))
    if size > spare_bytes_of(other, sizes) { break }
    sizes.push(size)
  }

  if can_fit(sizes, List.filled(other.banks, Int(other.bank_size))) {
    expect layout.lay_out(other, sizes, pack(other, unmarked(sizes))) is not none
  } else {
    expect pack(other, unmarked(sizes)) fails :no_arrangement
  }
}

test "a fit that neither the declared order nor largest-first finds" {
  expect pack(Chip { banks: 2, bank_size: 10 }, unmarked([5, 4, 4, 3, 2, 2])) == [0, 1, 1, 0, 0, 1]
}

test "full banks that were cut into pieces are put back together" (seed: u64) {
  largest = Chip { banks: 8, bank_size: 256 }
  var rng = random.new(seed), sizes = List<BankSize>()
  for _ in 0..8 {
    (first, second) = (rng.between(60, 100), rng.between(60, 100))
    sizes.extend([BankSize(first), BankSize(second), BankSize(256 - first - second)])
  }

  rng.shuffle(edit sizes)
  expect layout.lay_out(largest, sizes, pack(largest, unmarked(sizes))) is not none
}

test "each reason for having no room" {
  expect pack(chip, unmarked([1, 11])) fails :too_large(1)
  expect pack(chip, unmarked([10, 10, 10, 1])) fails :too_many_bytes
  expect pack(chip, unmarked([6, 6, 6, 6]), max_steps: 0) fails :no_arrangement
  expect pack(chip, unmarked([7, 7, 7, 4])) fails :no_arrangement
  expect pack(chip, unmarked([7, 7, 7, 4]), max_steps: 2) fails :gave_up
}

test "many small arrays don't swamp the search" {
  largest = Chip { banks: 8, bank_size: 256 }
  sizes: List<BankSize> = [
    60, 14, 4, 1, 1, 90, 60, 18, 106, 8, 7, 1, 7, 12, 1, 110, 60, 75, 60, 65, 1, 71, 6, 2, 2, 1, 85,
    79, 75, 68, 71, 12, 2, 2, 2, 75, 65, 13, 80, 106, 12, 65, 99, 72, 3, 68, 5, 72, 1, 11, 62,
  ]
  expect layout.lay_out(largest, sizes, pack(largest, unmarked(sizes))) is not none
}

fn declared(lines: Str) -> List<Variable> { firmware.parse("{lines}\nhalt").variables }

test "the declared order shares the marked variables, and no others" {
  sharing = Chip { banks: 2, bank_size: 5, shared: 3 }
  expect in_declared_order(sharing, declared("var a\nvar b[2] shared\nvar c[2]\nvar d"))
    == [0, none, 1, 0]
  expect in_declared_order(sharing, declared("var a[2]\nvar b[2]\nvar c")) is none
  expect in_declared_order(sharing, declared("var a[4] shared")) is none
}

test "the first marked variable that doesn't fit is named, whatever else is wrong" {
  variables = declared("var a[99]\nvar b shared\nvar c[2] shared\nvar d shared")
  expect pack(chip, variables) fails :marked_left_over(1)
  expect pack(Chip { ..chip, shared: 2 }, variables) fails :marked_left_over(2)
  expect pack(Chip { ..chip, shared: 3 }, variables) fails :marked_left_over(3)
}
