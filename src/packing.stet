// Finds some way to fit the variables into the chip, with no thought for switches. It tries the
// cheapest ways first:
//
//   1. the declared order
//   2. first fit, with the largest variables first
//   3. the search in roomy.stet, which never gives up, but may miss a tight fit
//   4. the search in tight.stet, which misses nothing, but may give up
import ./declared_order
import ./firmware { Variable }
import ./isa { BankSize, Chip, Home }
import ./marked
import ./room
import ./roomy
import ./tight

pub type NoRoom =
  | marked_left_over(variable: Size)  // The first marked variable that doesn't fit.
  | too_large(variable: Size)
  | too_many_bytes
  | no_arrangement
  | gave_up

// Enough for a few seconds. Bin packing is NP-hard, so without a limit a build could hang.
const max_search_steps = 1_000_000_000

// Returns a home for each variable. Only `gave_up` leaves it open whether they could fit, and it
// never fails if they'd fit with a sixteenth of each bank's own bytes empty.
pub fn pack(chip: Chip, variables: [Variable], max_steps: Size = max_search_steps) -> List<Home>
    fails NoRoom {
  claim if succeeds and declared_order.place(chip, variables) is some(declared) {
    result == declared
  }

  if declared_order.place(chip, variables) is some(homes) { return homes }
  rest = marked.memory_left(chip, variables) catch e { fail :marked_left_over(e.variable) }

  // The banks' own bytes are tried first, so that shared bytes can't lose a fit or change one.
  pack_unmarked(chip.without_shared(), variables, max_steps) catch reason {
    if rest.shared == 0 { fail reason }
    pack_unmarked(rest, variables, max_steps)
  }
}

// The marked variables are shared, but take none of this chip's bytes.
fn pack_unmarked(chip: Chip, variables: [Variable], max_steps: Size) -> List<Home> fails NoRoom {
  max_size = max(chip.own_size(), chip.shared)
  if variables.find_where(it => not it.is_marked and it.size > max_size) is some(variable) {
    fail :too_large(variable)
  }

  order = marked.find_others(variables).sorted_by(i => -variables[i].size)
  homes = pack_sorted(chip, order.map(i => variables[i].size), max_steps)
  marked.all_homes(variables, order, homes)
}

fn pack_sorted(chip: Chip, sizes: [BankSize], max_steps: Size) -> List<Home> fails NoRoom {
  if room.spare_bytes(chip, sizes) < 0 { fail :too_many_bytes }
  if largest_first(chip, sizes, largest => roomy.fit(chip, largest)) is some(homes) { return homes }

  var steps_left = Int(max_steps)
  found = largest_first(chip, sizes, largest => tight.fit(chip, largest, edit steps_left)) catch _ {
    fail :gave_up
  }

  found else fail :no_arrangement
}

// Small variables can be arranged in so many ways that they'd swamp a search. So it's only given
// the largest few, and more of them each time that the rest don't fit in the gaps.
fn largest_first<E>(
  chip: Chip,
  sizes: [BankSize],
  search: fn([BankSize]) -> List<Home>? fails E,
) -> List<Home>? {
  var homes = room.first_fit(chip, sizes, [])
  while homes.size < sizes.size {
    homes = room.first_fit(chip, sizes, try search(sizes[..homes.size + 1]))
  }

  homes
}

pub proof fn shared_bytes_change_no_fit(chip: Chip, variables: [Variable]) {
  require every variable in variables { not variable.is_marked }
  claim if pack(chip.without_shared(), variables) returns homes { pack(chip, variables) == homes }
}
