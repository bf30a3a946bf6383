// Which variables are used close together, and what it costs to part them.
//
// A demand needs no switch exactly when its variable shares a bank with all that can come just
// before it. So each demand makes a group of variables, which costs words if it's split.
import random
import ./firmware { Firmware }
import ./isa { Bank, Chip }
import ./switches { Demand }

pub data Group { members: List<Size>, words: Size }

// Reset counts as one more variable, which comes last and takes no bytes.
pub data Affinity {
  chip: Chip,
  sizes: List<Size>,  // For each variable.
  groups: List<Group>,
  groups_of: List<List<Size>>,  // For each variable.
}

pub fn Affinity.new(source: Firmware, chip: Chip, demands: [Demand]) -> Affinity {
  sizes = source.variables.map(variable => Size(variable.size)) + [0]

  // A group that no bank can hold costs the same wherever its members are.
  groups = find_groups(source, demands)
    .filter(group => group.members.sum(member => sizes[member]) <= chip.bank_size)

  var groups_of = List.filled(sizes.size, List<Size>())
  for index, group in groups {
    for member in group.members { groups_of[member].push(index) }
  }

  Affinity { chip, sizes, groups, groups_of }
}

fn find_groups(source: Firmware, demands: [Demand]) -> List<Group> {
  var words_by_members = Map<List<Size>, Int>()
  for demand in demands {
    var members = demand.previous
    members.add(demand.variable)
    if demand.may_be_first { members.add(source.variables.size) }
    if members.count() < 2 { continue }

    // A switch also widens each skip in the run before it.
    words = 1 + firmware.skips_before(source.statements, demand.at)
    words_by_members.get_or_insert(members.list(), 0) += words
  }

  words_by_members.map((members, words) => Group { members, words })
}

// Fills one bank after another, always with the variable that has the greatest share of its ties to
// those already there. Returns none if some are left over.
pub fn Affinity.grow_banks(self, edit rng: random.Rng) -> List<Bank>? {
  ties = @groups_of.map(groups => F64(1 + groups.sum(group => @groups[group].words)))
  var banks = List.filled(@sizes.size, Bank(0))
  var unplaced = List.filled_by(@sizes.size, variable => Size(variable))
  rng.shuffle(edit unplaced)

  for bank in 0..@chip.banks {
    var room = Int(@chip.bank_size), pull = List.filled(@sizes.size, 0.0)
    while unplaced.find_max_by(it => (@sizes[it] <= room, pull[it] / ties[it], @sizes[it]))
          is some(best)
        and @sizes[unplaced[best]] <= room {
      variable = unplaced.remove(best)
      banks[variable] = bank
      room -= @sizes[variable]
      for index in @groups_of[variable] {
        group = @groups[index]
        for member in group.members {
          pull[member] += F64(group.words) / F64(group.members.size - 1)
        }
      }
    }
  }

  if unplaced.is_empty() { banks } else { none }
}
