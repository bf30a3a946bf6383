// The placement of a tool that doesn't plan ahead. The search starts from it if it fits, and the
// report compares the build with it.
import ./firmware { Variable }
import ./isa { Chip, Home }
import ./marked
import ./room

// Shares the marked variables, and puts each of the others in the first bank that has room.
pub fn place(chip: Chip, variables: [Variable]) -> List<Home>? {
  if marked.total_bytes(variables) > chip.shared { return none }
  place_unmarked(chip.without_shared(), variables)
}

fn place_unmarked(chip: Chip, variables: [Variable]) -> List<Home>? {
  unmarked = marked.find_others(variables)
  homes = room.first_fit(chip, unmarked.map(i => variables[i].size), [])
  if homes.size < unmarked.size { return none }
  marked.all_homes(variables, unmarked, homes)
}
