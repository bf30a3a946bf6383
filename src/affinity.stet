// Which variables are used close together, and what it costs to part them.
//
// A demand needs no switch exactly when its variable shares a bank with all that can come just
// before it. So each demand makes a group of variables, which costs words if it's split.
import random
import ./firmware { Firmware }
import ./isa { Bank, Chip, Home }
import ./switches

pub data Group { members: List<Size>, words: Size }

// Shared variables are left out, and the others are numbered in order. Reset counts as one more
// variable, which comes last and takes no bytes.
pub data Affinity {
  chip: Chip,
  sizes: List<Size>,  // For each variable.
  groups: List<Group>,
  groups_of: List<List<Size>>,  // For each variable.
}

pub fn Affinity.new(source: Firmware, chip: Chip, homes: [Home]) -> Affinity {
  require chip.shared == 0

  var sizes = List<Size>(), numbers = List<Size>()
  for i, variable in source.variables {
    numbers.push(sizes.size)
    if homes[i] is not none { sizes.push(variable.size) }
  }

  numbers.push(sizes.size)
  sizes.push(0)

  // A group that no bank can hold costs the same wherever its members are.
  groups = find_groups(source, homes)
    .map(group => Group { ..group, members: group.members.map(member => numbers[member]) })
    .filter(group => group.members.sum(member => sizes[member]) <= chip.bank_size)

  var groups_of = List.filled(sizes.size, List<Size>())
  for index, group in groups {
    for member in group.members { groups_of[member].push(index) }
  }

  Affinity { chip, sizes, groups, groups_of }
}

// Returns a bank for each of an Affinity's variables. The last of them stands for reset.
pub fn to_banks(homes: [Home]) -> List<Bank> { homes.filter_map(home => home) + [isa.reset_bank] }

// Undoes `to_banks`, for the variables that aren't shared in `start`. A search moves reset like any
// other variable, so the banks are renumbered to make its bank the one that reset really selects.
pub fn to_homes(banks: [Bank], start: [Home]) -> List<Home> {
  var homes = copy start, used = 0
  for edit home in homes {
    if home is none { continue }
    home = banks[used]
    used += 1
  }

  isa.swap_with_reset_bank(homes, banks[used])
}

fn find_groups(source: Firmware, homes: [Home]) -> List<Group> {
  var words_by_members = Map<List<Size>, Int>()
  for demand in switches.find_demands(source, homes) {
    var members = copy demand.previous
    members.add(demand.variable)
    if demand.may_be_first { members.add(source.variables.size) }
    if members.count() < 2 { continue }

    // A switch also widens each skip in the run before it.
    words = 1 + firmware.skips_before(source.statements, demand.at)
    words_by_members.get_or_insert(members.list(), 0) += words
  }

  words_by_members.map((members, words) => Group { members, words })
}

// Grows one bank after another, and returns none if some variables are left over.
pub fn Affinity.grow_banks(self, edit rng: random.Rng) -> List<Bank>? {
  var banks = List.filled(@sizes.size, Bank(0))
  var unplaced = List.filled_by(@sizes.size, variable => Size(variable))
  rng.shuffle(edit unplaced)

  for bank in 0..@chip.banks {
    fillers = unplaced.filter(it => @is_filler(it))
    others = unplaced.filter(it => not @is_filler(it))
    later_room = (@chip.banks - bank - 1) * @chip.bank_size

    var chosen = @fill(@chip.bank_size, others)
    chosen.truncate(@count_to_keep(chosen, others, later_room))
    chosen.extend(@fill(@chip.bank_size - @bytes_of(chosen), fillers))

    for variable in chosen { banks[variable] = bank }
    unplaced.retain(it => not chosen.has(it))
  }

  if unplaced.is_empty() { banks } else { none }
}

// A variable with no ties can go anywhere, so it waits for a gap, unless it's too large to count on
// finding one.
fn Affinity.is_filler(self, variable: Size) -> Bool {
  @groups_of[variable].is_empty() and @sizes[variable] <= @chip.bank_size / 8
}

fn Affinity.bytes_of(self, variables: [Size]) -> Size { variables.sum(it => @sizes[it]) }

// Picks candidates until no more fit in `bytes`, always the one that has the greatest share of its
// ties to those already picked. Returns them in that order.
fn Affinity.fill(self, bytes: Size, candidates: [Size]) -> List<Size> {
  ties = @groups_of.map(groups => F64(1 + groups.sum(group => @groups[group].words)))
  var room = Int(bytes), pull = List.filled(@sizes.size, 0.0)
  var left = copy candidates, picked = List<Size>()
  while left.find_max_by(it => (@sizes[it] <= room, pull[it] / ties[it], @sizes[it])) is some(best)
      and @sizes[left[best]] <= room {
    variable = left.remove(best)
    picked.push(variable)
    room -= @sizes[variable]
    for index in @groups_of[variable] {
      group = @groups[index]
      for member in group.members {
        pull[member] += F64(group.words) / F64(group.members.size - 1)
      }
    }
  }

  picked
}

// A full bank tends to end partway through a task, and annealing can't move that many variables at
// once. So this finds where to stop: the point in `picked` that splits the fewest words for each
// byte kept, among those where the rest of the candidates would fit in `later_room`.
fn Affinity.count_to_keep(self, picked: [Size], candidates: [Size], later_room: Size) -> Size {
  var outside = List.filled(@groups.size, 0)  // For each group, its members that have no bank yet.
  for variable in candidates {
    for index in @groups_of[variable] { outside[index] += 1 }
  }

  // A group with a member in an earlier bank is split whatever happens here.
  is_whole = List.filled_by(@groups.size, index => outside[index] == @groups[index].members.size)
  min_bytes = max(@bytes_of(candidates) - later_room, 1)
  var bytes = 0, split_words = 0, best = picked.size, best_rate = F64.infinity()
  for i, variable in picked {
    bytes += @sizes[variable]
    for index in @groups_of[variable] {
      if not is_whole[index] { continue }
      group = @groups[index]
      if outside[index] == group.members.size { split_words += group.words }
      outside[index] -= 1
      if outside[index] == 0 { split_words -= group.words }
    }

    if bytes < min_bytes { continue }
    rate = F64(split_words) / F64(bytes)
    if rate <= best_rate { (best, best_rate) = (i + 1, rate) }
  }

  best
}
