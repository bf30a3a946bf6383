// Finds some way to fit the variables into the banks, with no thought for switches.
import ./firmware { Variable }
import ./isa { Bank, BankSize, Chip, Home }

pub type NoRoom =
  | marked_left_over(variable: Size)  // The first marked variable that doesn't fit.
  | too_large(variable: Size)
  | too_many_bytes
  | no_arrangement
  | gave_up

// Enough for about a second. Bin packing is NP-hard, so without a limit a build could hang.
const max_search_steps = 1_000_000_000

// Shares the marked variables, and puts each of the others in the first bank that has room, as a
// tool that doesn't plan ahead would.
pub fn in_declared_order(chip: Chip, variables: [Variable]) -> List<Home>? {
  unmarked = find_unmarked(variables)
  banks = first_fit(chip.without_shared(), unmarked.map(i => variables[i].size), [])
  if banks.size < unmarked.size or marked_bytes(variables) > chip.shared { return none }
  homes_of(variables.size, unmarked, banks)
}

pub fn marked_bytes(variables: [Variable]) -> Size {
  variables.sum(variable => if variable.is_marked { Int(variable.size) } else { 0 })
}

fn find_unmarked(variables: [Variable]) -> List<Size> {
  List.filled_by(variables.size, i => Size(i)).filter(i => not variables[i].is_marked)
}

// The variables at `positions` are in `banks`, and the others are shared.
fn homes_of(count: Size, positions: [Size], banks: [Bank]) -> List<Home> {
  var homes: List<Home> = List.filled(count, none)
  for i, bank in banks { homes[positions[i]] = bank }
  homes
}

// Extends the banks of the first few variables, and stops at a variable that has no room.
fn first_fit(chip: Chip, sizes: [BankSize], take placed: List<Bank>) -> List<Bank> {
  var room = List.filled(chip.banks, Int(chip.bank_size)), banks = placed
  for i, size in sizes {
    if i == banks.size { banks.push(room.find_where(free => free >= size) else break) }
    room[banks[i]] -= size
  }

  banks
}

// Returns a home for each variable. Only `gave_up` leaves it open whether they could fit.
pub fn pack(chip: Chip, variables: [Variable], max_steps: Size = max_search_steps) -> List<Home>
    fails NoRoom {
  claim if succeeds and in_declared_order(chip, variables) is some(declared) { result == declared }

  if in_declared_order(chip, variables) is some(homes) { return homes }
  rest = without_marked(chip, variables).without_shared()
  if variables.find_where(it => not it.is_marked and it.size > rest.bank_size) is some(variable) {
    fail :too_large(variable)
  }

  order = find_unmarked(variables).sorted_by(i => -variables[i].size)
  sizes = order.map(i => variables[i].size)
  if spare_bytes_of(rest, sizes) < 0 { fail :too_many_bytes }
  homes_of(variables.size, order, pack_sorted(rest, sizes, max_steps))
}

// Returns the memory that the marked variables leave for the others.
fn without_marked(chip: Chip, variables: [Variable]) -> Chip fails NoRoom {
  var left = chip.shared
  for i, variable in variables {
    if not variable.is_marked { continue }
    if variable.size > left { fail :marked_left_over(i) }
    left -= variable.size
  }

  Chip { banks: chip.banks, bank_size: chip.own_size() + left, shared: left }
}

// Small variables can be arranged in so many ways that they'd swamp the search. So it's only given
// the largest few, and more of them each time that the rest don't fit in the gaps.
fn pack_sorted(chip: Chip, sizes: [BankSize], max_steps: Size) -> List<Bank> fails NoRoom {
  var banks = first_fit(chip, sizes, []), steps_left = Int(max_steps)
  while banks.size < sizes.size {
    largest = sizes[..banks.size + 1]
    var search = Search { chip, sizes: largest, banks: List.filled(largest.size, none), steps_left }
    if search.has_too_many_large_arrays()
        or not search.open_bank(0, spare_bytes_of(chip, largest)) {
      fail :no_arrangement
    }

    steps_left = search.steps_left
    found = search.banks.map(bank => bank else panic("a search that succeeds places everything"))
    banks = first_fit(chip, sizes, found)
  }

  banks
}

fn spare_bytes_of(chip: Chip, sizes: [BankSize]) -> Int {
  chip.banks * chip.bank_size - sizes.sum(size => Int(size))
}

// A backtracking search that fills one bank at a time. Its lists have the largest variable first.
type Search { chip: Chip, sizes: List<BankSize>, banks: List<Bank?>, steps_left: Int }

// A bank holds only so many arrays of at least a given size. The search is slow to discover that.
fn Search.has_too_many_large_arrays(self) -> Bool {
  for rank, size in @sizes {
    if rank >= @chip.banks * (@chip.bank_size / size) { return true }
  }

  false
}

// Returns whether what's left fits in the banks from `bank` on, which would leave `spare_bytes`.
fn Search.open_bank(edit self, bank: Size, spare_bytes: Size) -> Bool fails NoRoom {
  // The empty banks are all alike, so the largest variable may as well go in this one.
  largest = @banks.find(none) else return true
  @banks[largest] = Bank(bank)
  if @fill_bank(bank, @chip.bank_size - @sizes[largest], largest + 1, spare_bytes) { return true }
  @banks[largest] = none
  false
}

// Tries each way to use the bank's remaining `room` for variables from rank `first` on.
fn Search.fill_bank(edit self, bank: Bank, room: Size, first: Size, spare_bytes: Size) -> Bool
    fails NoRoom {
  @steps_left -= @sizes.size - first + 1
  if @steps_left < 0 { fail :gave_up }

  var tried_size: BankSize? = none
  for rank in first..@sizes.size {
    size = @sizes[rank]
    if @banks[rank] is not none or size > room or size == tried_size { continue }
    tried_size = size
    @banks[rank] = bank
    if @fill_bank(bank, room - size, rank + 1, spare_bytes) { return true }
    @banks[rank] = none
  }

  // It never helps to leave a bank that could still take a variable.
  tried_size is none and room <= spare_bytes and @open_bank(bank + 1, spare_bytes - room)
}
