// Finds some way to fit the variables into the banks, with no thought for switches.
import ./isa { Bank, BankSize, Chip, Home }

pub type NoRoom = too_many_bytes | too_large(variable: Size) | no_arrangement | gave_up

// Enough for about a second. Bin packing is NP-hard, so without a limit a build could hang.
const max_search_steps = 1_000_000_000

// Puts each variable in the first bank that has room, as a tool that doesn't plan ahead would.
pub fn in_declared_order(chip: Chip, sizes: [BankSize]) -> List<Home>? {
  banks = first_fit(chip, sizes, [])
  if banks.size == sizes.size { banks.map(bank => some(bank)) } else { none }
}

// Extends the banks of the first few variables, and stops at a variable that has no room.
fn first_fit(chip: Chip, sizes: [BankSize], take placed: List<Bank>) -> List<Bank> {
  var room = List.filled(chip.banks, Int(chip.bank_size)), banks = placed
  for i, size in sizes {
    if i == banks.size { banks.push(room.find_where(free => free >= size) else break) }
    room[banks[i]] -= size
  }

  banks
}

// Returns a bank for each variable. Only `gave_up` leaves it open whether they could fit.
pub fn pack(chip: Chip, sizes: [BankSize], max_steps: Size = max_search_steps) -> List<Home>
    fails NoRoom {
  claim if succeeds and in_declared_order(chip, sizes) is some(declared) { result == declared }

  if sizes.find_where(size => size > chip.bank_size) is some(variable) { fail :too_large(variable) }
  if spare_bytes_of(chip, sizes) < 0 { fail :too_many_bytes }
  if in_declared_order(chip, sizes) is some(banks) { return banks }

  order = List.filled_by(sizes.size, i => i).sorted_by(i => -sizes[i])
  var banks: List<Home> = List.filled(sizes.size, none)
  for rank, bank in pack_sorted(chip, order.map(i => sizes[i]), max_steps) {
    banks[order[rank]] = bank
  }

  banks
}

// Small variables can be arranged in so many ways that they'd swamp the search. So it's only given
// the largest few, and more of them each time that the rest don't fit in the gaps.
fn pack_sorted(chip: Chip, sizes: [BankSize], max_steps: Size) -> List<Bank> fails NoRoom {
  var banks = first_fit(chip, sizes, []), steps_left = Int(max_steps)
  while banks.size < sizes.size {
    largest = sizes[..banks.size + 1]
    var search = Search { chip, sizes: largest, banks: List.filled(largest.size, none), steps_left }
    if search.has_too_many_large_arrays()
        or not search.open_bank(0, spare_bytes_of(chip, largest)) {
      fail :no_arrangement
    }

    steps_left = search.steps_left
    found = search.banks.map(bank => bank else panic("a search that succeeds places everything"))
    banks = first_fit(chip, sizes, found)
  }

  banks
}

fn spare_bytes_of(chip: Chip, sizes: [BankSize]) -> Int {
  chip.banks * chip.bank_size - sizes.sum(size => Int(size))
}

// A backtracking search that fills one bank at a time. Its lists have the largest variable first.
type Search { chip: Chip, sizes: List<BankSize>, banks: List<Bank?>, steps_left: Int }

// A bank holds only so many arrays of at least a given size. The search is slow to discover that.
fn Search.has_too_many_large_arrays(self) -> Bool {
  for rank, size in @sizes {
    if rank >= @chip.banks * (@chip.bank_size / size) { return true }
  }

  false
}

// Returns whether what's left fits in the banks from `bank` on, which would leave `spare_bytes`.
fn Search.open_bank(edit self, bank: Size, spare_bytes: Size) -> Bool fails NoRoom {
  // The empty banks are all alike, so the largest variable may as well go in this one.
  largest = @banks.find(none) else return true
  @banks[largest] = Bank(bank)
  if @fill_bank(bank, @chip.bank_size - @sizes[largest], largest + 1, spare_bytes) { return true }
  @banks[largest] = none
  false
}

// Tries each way to use the bank's remaining `room` for variables from rank `first` on.
fn Search.fill_bank(edit self, bank: Bank, room: Size, first: Size, spare_bytes: Size) -> Bool
    fails NoRoom {
  @steps_left -= @sizes.size - first + 1
  if @steps_left < 0 { fail :gave_up }

  var tried_size: BankSize? = none
  for rank in first..@sizes.size {
    size = @sizes[rank]
    if @banks[rank] is not none or size > room or size == tried_size { continue }
    tried_size = size
    @banks[rank] = bank
    if @fill_bank(bank, room - size, rank + 1, spare_bytes) { return true }
    @banks[rank] = none
  }

  // It never helps to leave a bank that could still take a variable.
  tried_size is none and room <= spare_bytes and @open_bank(bank + 1, spare_bytes - room)
}
