// The variables that are marked `shared`. They take their bytes first, and no search moves them.
import ./firmware { Variable }
import ./isa { Chip, Home }

// The first marked variable that doesn't fit.
pub data LeftOver { variable: Size }

pub fn total_bytes(variables: [Variable]) -> Size {
  claim if (every variable in variables { not variable.is_marked }) { result == 0 }

  variables.sum(variable => if variable.is_marked { Int(variable.size) } else { 0 })
}

// Returns the memory that the marked variables leave for the others.
pub fn memory_left(chip: Chip, variables: [Variable]) -> Chip fails LeftOver {
  claim if (every variable in variables { not variable.is_marked }) { succeeds and result == chip }

  var left = chip.shared
  for i, variable in variables {
    if not variable.is_marked { continue }
    if variable.size > left { fail LeftOver { variable: i } }
    left -= variable.size
  }

  Chip { banks: chip.banks, bank_size: chip.own_size() + left, shared: left }
}

// Returns the positions of the variables that aren't marked.
pub fn find_others(variables: [Variable]) -> List<Size> {
  List.filled_by(variables.size, i => Size(i)).filter(i => not variables[i].is_marked)
}

// Returns a home for every variable. Those at the positions in `others` get the `chosen` ones, and
// the marked ones are shared.
pub fn all_homes(variables: [Variable], others: [Size], chosen: [Home]) -> List<Home> {
  var homes: List<Home> = List.filled(variables.size, none)
  for i, home in chosen { homes[others[i]] = home }
  homes
}
