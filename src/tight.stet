// A backtracking search that tries every way to fit the variables, however tight, until it runs out
// of steps. It fills one home at a time. roomy.stet has the search that never gives up.
import ./isa { BankSize, Chip, Home }
import ./room

pub data OutOfSteps {}

// Its lists have the largest variable first.
type TightSearch {
  chip: Chip,
  sizes: List<BankSize>,
  is_placed: List<Bool>,
  homes: List<Home>,  // These are only filled in once everything fits, which is faster.
  steps_left: Int,
}

// `sizes` has the largest first. Returns a home for each, or none, and then there's no fit at all.
pub fn fit(chip: Chip, sizes: [BankSize], edit steps_left: Int) -> List<Home>? fails OutOfSteps {
  var search = TightSearch {
    chip,
    sizes,
    homes: List.filled(sizes.size, none),
    is_placed: List.filled(sizes.size, false),
    steps_left,
  }

  if not search.run() { return none }

  steps_left = search.steps_left
  search.homes
}

// A bank holds only so many arrays of at least a given size. The search is slow to discover that.
fn TightSearch.has_too_many_large_arrays(self) -> Bool {
  for rank, size in @sizes {
    if rank >= @chip.banks * (@chip.own_size() / size) + @chip.shared / size { return true }
  }

  false
}

// Returns whether everything fits. The shared bytes are filled first, since they're unlike the
// banks, and the search needs to know early how many bytes they waste.
fn TightSearch.run(edit self) -> Bool fails OutOfSteps {
  if @has_too_many_large_arrays() { return false }
  spare_bytes = room.spare_bytes(@chip, @sizes)
  if @chip.shared == 0 { return @open_bank(0, spare_bytes) }
  @fill_home(none, @chip.shared, 0, spare_bytes)
}

// Returns whether what's left fits in the banks from `bank` on, which would leave `spare_bytes`.
fn TightSearch.open_bank(edit self, bank: Size, spare_bytes: Size) -> Bool fails OutOfSteps {
  // The empty banks are all alike, so the largest variable may as well go in this one.
  largest = @is_placed.find(false) else return true
  if @sizes[largest] > @chip.own_size() { return false }
  @is_placed[largest] = true
  if @fill_home(bank, @chip.own_size() - @sizes[largest], largest + 1, spare_bytes) {
    @homes[largest] = bank
    return true
  }

  @is_placed[largest] = false
  false
}

// Tries each way to use the home's `free` bytes for variables from rank `first` on.
fn TightSearch.fill_home(edit self, home: Home, free: Size, first: Size, spare_bytes: Size) -> Bool
    fails OutOfSteps {
  @steps_left -= @sizes.size - first + 1
  if @steps_left < 0 { fail OutOfSteps {} }

  var tried_size: BankSize? = none
  for rank in first..@sizes.size {
    size = @sizes[rank]
    if @is_placed[rank] or size > free or size == tried_size { continue }
    tried_size = size
    @is_placed[rank] = true
    if @fill_home(home, free - size, rank + 1, spare_bytes) {
      @homes[rank] = home
      return true
    }

    @is_placed[rank] = false

    // What's too large for a bank can't be left out of the shared bytes.
    if size > @chip.own_size() { return false }
  }

  // It never helps to leave a home that could still take a variable.
  next_bank = if home is some(bank) { bank + 1 } else { 0 }
  tried_size is none and free <= spare_bytes and @open_bank(next_bank, spare_bytes - free)
}
