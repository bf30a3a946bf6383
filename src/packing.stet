// Finds some way to fit the variables into the banks, with no thought for switches.
import ./isa { Bank, BankSize, Chip }

pub type NoRoom = too_many_bytes | too_large(variable: Size) | no_arrangement | gave_up

// Enough for about a second. Bin packing is NP-hard, so without a limit a build could hang.
const max_search_steps = 200_000_000

// Puts each variable in the first bank that has room, as a tool that doesn't plan ahead would.
pub fn in_declared_order(chip: Chip, sizes: [BankSize]) -> List<Bank>? {
  var room = List.filled(chip.banks, Int(chip.bank_size)), banks = List<Bank>()
  for size in sizes {
    bank = try room.find_where(free => free >= size)
    room[bank] -= size
    banks.push(bank)
  }

  banks
}

// Returns a bank for each variable. Only `gave_up` leaves it open whether they could fit.
pub fn pack(chip: Chip, sizes: [BankSize], max_steps: Size = max_search_steps) -> List<Bank>
    fails NoRoom {
  if sizes.find_where(size => size > chip.bank_size) is some(variable) { fail :too_large(variable) }
  spare_bytes = chip.banks * chip.bank_size - sizes.sum(size => Int(size))
  if spare_bytes < 0 { fail :too_many_bytes }
  if in_declared_order(chip, sizes) is some(banks) { return banks }

  order = List.filled_by(sizes.size, i => i).sorted_by(i => -sizes[i])
  var search = Search {
    chip,
    sizes: order.map(i => sizes[i]),
    banks: List.filled(sizes.size, none),
    steps_left: max_steps,
  }

  if search.has_too_many_large_arrays() or not search.open_bank(0, spare_bytes) {
    fail :no_arrangement
  }

  var banks = List.filled(sizes.size, Bank(0))
  for rank, variable in order {
    banks[variable] = search.banks[rank] else panic("a search that succeeds places everything")
  }

  banks
}

// A backtracking search that fills one bank at a time. Its lists have the largest variable first.
type Search { chip: Chip, sizes: List<BankSize>, banks: List<Bank?>, steps_left: Int }

// A bank holds only so many arrays of at least a given size. The search is slow to discover that.
fn Search.has_too_many_large_arrays(self) -> Bool {
  for rank, size in @sizes {
    if rank >= @chip.banks * (@chip.bank_size / size) { return true }
  }

  false
}

// Returns whether what's left fits in the banks from `bank` on, which would leave `spare_bytes`.
fn Search.open_bank(edit self, bank: Size, spare_bytes: Size) -> Bool fails NoRoom {
  // The empty banks are all alike, so the largest variable may as well go in this one.
  largest = @banks.find(none) else return true
  @banks[largest] = Bank(bank)
  if @fill_bank(bank, @chip.bank_size - @sizes[largest], largest + 1, spare_bytes) { return true }
  @banks[largest] = none
  false
}

// Tries each way to use the bank's remaining `room` for variables from rank `first` on.
fn Search.fill_bank(edit self, bank: Bank, room: Size, first: Size, spare_bytes: Size) -> Bool
    fails NoRoom {
  @steps_left -= @sizes.size - first + 1
  if @steps_left < 0 { fail :gave_up }

  var tried_size: BankSize? = none
  for rank in first..@sizes.size {
    size = @sizes[rank]
    if @banks[rank] is not none or size > room or size == tried_size { continue }
    tried_size = size
    @banks[rank] = bank
    if @fill_bank(bank, room - size, rank + 1, spare_bytes) { return true }
    @banks[rank] = none
  }

  // It never helps to leave a bank that could still take a variable.
  tried_size is none and room <= spare_bytes and @open_bank(bank + 1, spare_bytes - room)
}
