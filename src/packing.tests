import random
import ./layout
import ./model
import ./parser

const chip = Chip { banks: 3, bank_size: 10 }

type SmallSizes = List<SmallSize> where it.size <= 7
type SmallSize = Int where 2 <= it <= 8

fn unmarked(sizes: [BankSize]) -> List<Variable> {
  sizes.map(size => Variable { name: "", size, line: 1 })
}

test "variables are packed whenever they can be" (small_sizes: SmallSizes) {
  sizes = small_sizes.map(size => BankSize(size))
  if model.can_fit(sizes, [10, 10, 10]) {
    expect layout.lay_out(chip, sizes, pack(chip, unmarked(sizes))) is not none
  } else {
    expect pack(chip, unmarked(sizes)) fails :too_many_bytes | :no_arrangement
  }
}

test "variables that nearly fill the banks of any small chip are packed if they can be" (
  seed: u64,
) {
  var rng = random.new(seed), sizes = List<BankSize>()
  other = Chip { banks: rng.between(2, 4), bank_size: rng.between(1, 24) }
  while sizes.size < 9 {
    size = BankSize(rng.between(1, other.bank_size))
    if size > room.spare_bytes(other, sizes) { break }
    sizes.push(size)
  }

  if model.can_fit(sizes, List.filled(other.banks, Int(other.bank_size))) {
    expect layout.lay_out(other, sizes, pack(other, unmarked(sizes))) is not none
  } else {
    expect pack(other, unmarked(sizes)) fails :no_arrangement
  }
}

test "a fit that neither the declared order nor largest-first finds" {
  expect pack(Chip { banks: 2, bank_size: 10 }, unmarked([5, 4, 4, 3, 2, 2])) == [0, 1, 1, 0, 0, 1]
}

test "full banks that were cut into pieces are put back together" (seed: u64) {
  largest = Chip { banks: 8, bank_size: 256 }
  var rng = random.new(seed), sizes = List<BankSize>()
  for _ in 0..8 {
    (first, second) = (rng.between(60, 100), rng.between(60, 100))
    sizes.extend([BankSize(first), BankSize(second), BankSize(256 - first - second)])
  }

  rng.shuffle(edit sizes)
  expect layout.lay_out(largest, sizes, pack(largest, unmarked(sizes))) is not none
}

test "each reason for having no room" {
  expect pack(chip, unmarked([1, 11])) fails :too_large(1)
  expect pack(chip, unmarked([10, 10, 10, 1])) fails :too_many_bytes
  expect pack(chip, unmarked([6, 6, 6, 6]), max_steps: 0) fails :no_arrangement
  expect pack(chip, unmarked([7, 7, 7, 4])) fails :no_arrangement
  expect pack(chip, unmarked([7, 7, 7, 4]), max_steps: 2) fails :gave_up
}

test "many small arrays don't swamp the search" {
  largest = Chip { banks: 8, bank_size: 256 }
  sizes: List<BankSize> = [
    60, 14, 4, 1, 1, 90, 60, 18, 106, 8, 7, 1, 7, 12, 1, 110, 60, 75, 60, 65, 1, 71, 6, 2, 2, 1, 85,
    79, 75, 68, 71, 12, 2, 2, 2, 75, 65, 13, 80, 106, 12, 65, 99, 72, 3, 68, 5, 72, 1, 11, 62,
  ]
  expect layout.lay_out(largest, sizes, pack(largest, unmarked(sizes))) is not none
}

test "the first marked variable that doesn't fit is named, whatever else is wrong" {
  variables = parser.parse("var a[99]\nvar b shared\nvar c[2] shared\nvar d shared\nhalt").variables
  expect pack(chip, variables) fails :marked_left_over(1)
  expect pack(Chip { ..chip, shared: 2 }, variables) fails :marked_left_over(2)
  expect pack(Chip { ..chip, shared: 3 }, variables) fails :marked_left_over(3)
}

// The search is rarely needed, so each seed tries many chips.
test "with shared bytes too, variables are packed whenever they can be" (seed: u64) {
  var rng = random.new(seed)
  for _ in 0..20 {
    (own, shared) = (rng.between(1, 16), rng.between(1, 24))
    sharing = Chip { banks: rng.between(2, 3), bank_size: own + shared, shared }
    var variables = List<Variable>(), sizes = List<BankSize>(), shared_room = shared
    while sizes.size < 8 and room.spare_bytes(sharing, sizes) > 0 {
      size =
        BankSize(rng.between(1, min([own, shared][rng.below(2)], room.spare_bytes(sharing, sizes))))
      is_marked = size <= shared_room and rng.chance(0.1)
      if is_marked { shared_room -= size }
      variables.push(Variable { name: "", size, is_marked, line: 1 })
      sizes.push(size)
    }

    others = variables.filter(it => not it.is_marked).map(it => it.size)
    if model.can_fit(others, List.filled(sharing.banks, own) + [shared_room]) {
      homes = pack(sharing, variables)
      expect layout.lay_out(sharing, sizes, homes) is not none
      for i, variable in variables { expect homes[i] is none or not variable.is_marked }
    } else {
      expect pack(sharing, variables) fails :too_large(_) | :no_arrangement
    }
  }
}

test "a fit that needs a smaller array to be shared, and not the largest" {
  expect pack(Chip { banks: 2, bank_size: 16, shared: 6 }, unmarked([6, 5, 5, 4, 3, 3]))
    == [0, 1, 1, 0, none, none]
  expect pack(Chip { banks: 2, bank_size: 15, shared: 5 }, unmarked([6, 5, 4, 4, 4, 2]))
    == [0, none, 0, 1, 1, 1]
}

// The search may give up if arrays fill every byte, so the seeds are fixed. It did on the first of
// them when it left the shared bytes for last.
test "full banks and shared bytes that were cut into pieces are put back together" {
  seeds: List<u64> = [12227558241492276846] + List.filled_by(20, i => u64(i))
  var rng = random.new(seeds[each(0..seeds.size)]), sizes = List<BankSize>()
  largest = Chip { banks: 8, bank_size: 256, shared: rng.between(6, 250) }
  for bytes in List.filled(8, Int(largest.own_size())) + [largest.shared] {
    (first, second) = (rng.between(bytes / 4, bytes * 2 / 5), rng.between(bytes / 4, bytes * 2 / 5))
    sizes.extend([BankSize(first), BankSize(second), BankSize(bytes - first - second)])
  }

  rng.shuffle(edit sizes)
  expect layout.lay_out(largest, sizes, pack(largest, unmarked(sizes))) is not none
}

// Cuts `bytes` into about `count` variables. Each is within `unevenness` of an even share.
fn pieces_of(bytes: Size, count: Size, unevenness: F64, edit rng: random.Rng) -> List<Variable> {
  var sizes = List<BankSize>(), left = Int(bytes)
  for remaining in reverse 1..=min(count, bytes) {
    even = left / remaining
    spread = (F64(even) * unevenness).to_int() else panic("it's at most a bank")
    size = if remaining == 1 { left } else { rng.between(even - spread, even + spread) }
    if size == 0 { continue }
    sizes.push(size)
    left -= size
  }

  unmarked(sizes)
}

// With no steps, the promise can't rest on a search that happens to end in time.
test "variables that leave a sixteenth of every bank empty are never refused" (seed: u64) {
  set_time_limit(120s)
  var rng = random.new(seed)
  for _ in 0..50 {
    bank_size = [256, rng.between(1, 256)][rng.below(2)]
    shared = [0, rng.below(bank_size)][rng.below(2)]
    roomy = Chip { banks: [8, rng.between(2, 8)][rng.below(2)], bank_size, shared }
    (count, unevenness) = (rng.between(2, 7), [0.05, 0.2, 0.9][rng.below(3)])
    var variables = pieces_of(shared, rng.between(1, 12), unevenness, edit rng)
    for edit variable in variables { variable.is_marked = rng.chance(0.1) }
    for _ in 0..roomy.banks {
      bytes = roomy.own_size() - roomy.own_size() / 16
      variables.append(
        pieces_of(bytes, [count, rng.between(1, 14)][rng.below(2)], unevenness, edit rng)
      )
    }

    rng.shuffle(edit variables)
    homes = pack(roomy, variables, max_steps: 0)
    expect layout.lay_out(roomy, variables.map(it => it.size), homes) is not none
    for i, variable in variables { expect homes[i] is none or not variable.is_marked }
  }
}
