// Finds some way to fit the variables into the chip, with no thought for switches.
import ./firmware { Variable }
import ./isa { BankSize, Chip, Home }
import ./room
import ./roomy
import ./tight

pub type NoRoom =
  | marked_left_over(variable: Size)  // The first marked variable that doesn't fit.
  | too_large(variable: Size)
  | too_many_bytes
  | no_arrangement
  | gave_up

// Enough for a few seconds. Bin packing is NP-hard, so without a limit a build could hang.
const max_search_steps = 1_000_000_000

// Shares the marked variables, and puts each of the others in the first bank that has room, as a
// tool that doesn't plan ahead would.
pub fn in_declared_order(chip: Chip, variables: [Variable]) -> List<Home>? {
  if marked_bytes(variables) > chip.shared { return none }
  first_fit_unmarked(chip.without_shared(), variables)
}

fn first_fit_unmarked(chip: Chip, variables: [Variable]) -> List<Home>? {
  unmarked = find_unmarked(variables)
  homes = room.first_fit(chip, unmarked.map(i => variables[i].size), [])
  if homes.size < unmarked.size { return none }
  homes_of(variables.size, unmarked, homes)
}

pub fn marked_bytes(variables: [Variable]) -> Size {
  claim if (every variable in variables { not variable.is_marked }) { result == 0 }

  variables.sum(variable => if variable.is_marked { Int(variable.size) } else { 0 })
}

fn find_unmarked(variables: [Variable]) -> List<Size> {
  List.filled_by(variables.size, i => Size(i)).filter(i => not variables[i].is_marked)
}

// The variables at `positions` have the `chosen` homes, and the others are shared.
fn homes_of(count: Size, positions: [Size], chosen: [Home]) -> List<Home> {
  var homes: List<Home> = List.filled(count, none)
  for i, home in chosen { homes[positions[i]] = home }
  homes
}

// Returns a home for each variable. Only `gave_up` leaves it open whether they could fit, and it
// never fails if they'd fit with a sixteenth of each bank's own bytes empty.
pub fn pack(chip: Chip, variables: [Variable], max_steps: Size = max_search_steps) -> List<Home>
    fails NoRoom {
  claim if succeeds and in_declared_order(chip, variables) is some(declared) { result == declared }

  if in_declared_order(chip, variables) is some(homes) { return homes }
  rest = without_marked(chip, variables)

  // The banks' own bytes are tried first, so that shared bytes can't lose a fit or change one.
  pack_unmarked(chip.without_shared(), variables, max_steps) catch reason {
    if rest.shared == 0 { fail reason }
    pack_unmarked(rest, variables, max_steps)
  }
}

pub proof fn shared_bytes_change_no_fit(chip: Chip, variables: [Variable]) {
  require every variable in variables { not variable.is_marked }
  claim if pack(chip.without_shared(), variables) returns homes { pack(chip, variables) == homes }
}

// The marked variables are shared, but take none of this chip's bytes.
fn pack_unmarked(chip: Chip, variables: [Variable], max_steps: Size) -> List<Home> fails NoRoom {
  max_size = max(chip.own_size(), chip.shared)
  if variables.find_where(it => not it.is_marked and it.size > max_size) is some(variable) {
    fail :too_large(variable)
  }

  order = find_unmarked(variables).sorted_by(i => -variables[i].size)
  homes = pack_sorted(chip, order.map(i => variables[i].size), max_steps)
  homes_of(variables.size, order, homes)
}

// Returns the memory that the marked variables leave for the others.
fn without_marked(chip: Chip, variables: [Variable]) -> Chip fails NoRoom {
  claim if (every variable in variables { not variable.is_marked }) { succeeds and result == chip }

  var left = chip.shared
  for i, variable in variables {
    if not variable.is_marked { continue }
    if variable.size > left { fail :marked_left_over(i) }
    left -= variable.size
  }

  Chip { banks: chip.banks, bank_size: chip.own_size() + left, shared: left }
}

fn pack_sorted(chip: Chip, sizes: [BankSize], max_steps: Size) -> List<Home> fails NoRoom {
  if room.spare_bytes(chip, sizes) < 0 { fail :too_many_bytes }
  if largest_first(chip, sizes, largest => roomy.fit(chip, largest)) is some(homes) { return homes }

  var steps_left = Int(max_steps)
  found = largest_first(chip, sizes, largest => tight.fit(chip, largest, edit steps_left)) catch _ {
    fail :gave_up
  }

  found else fail :no_arrangement
}

// Small variables can be arranged in so many ways that they'd swamp a search. So it's only given
// the largest few, and more of them each time that the rest don't fit in the gaps.
fn largest_first<E>(
  chip: Chip,
  sizes: [BankSize],
  search: fn([BankSize]) -> List<Home>? fails E,
) -> List<Home>? {
  var homes = room.first_fit(chip, sizes, [])
  while homes.size < sizes.size {
    homes = room.first_fit(chip, sizes, try search(sizes[..homes.size + 1]))
  }

  homes
}
