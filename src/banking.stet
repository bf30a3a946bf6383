// Chooses the banks of the variables that aren't shared, by annealing. It never changes which are
// shared, so it can price a move from the fixed groups of affinity.stet.
import random
import ./affinity { Affinity }
import ./annealing
import ./isa { Bank }

const first_temperature = 1.2

// A unit of work is a try, a variable's move, or that move's effect on one group.
const stage_work_per_member = 100
const max_stage_work = 500_000

// One change in this many goes to any bank, so that empty banks get tried too.
const goes_anywhere_one_in = 8

// A group only stops costing words once it's all in one bank, so one change in this many moves it
// whole.
const moves_group_one_in = 4

// `start` has a bank for each variable and for reset, and fits the chip. So does the result.
pub fn anneal(ties: Affinity, start: [Bank], edit rng: random.Rng) -> List<Bank> {
  var partition = Partition.new(ties, start), best = copy start, best_cost = partition.cost
  members = ties.groups.sum(group => group.members.size)
  stage_work = min(members * stage_work_per_member, max_stage_work)
  for stage in 0..annealing.stages {
    temperature = annealing.temperature(first_temperature, stage)
    while best_cost > 0 and partition.work < (stage + 1) * stage_work {
      partition.try_a_change(ties, temperature, edit rng)
      if partition.cost < best_cost { (best, best_cost) = (partition.banks, partition.cost) }
    }
  }

  best
}

// The variables' banks, and running totals that make a move cheap to price.
type Partition {
  banks: List<Bank>,  // For each variable.
  slots: List<Size>,  // Each variable's position among its bank's residents.
  residents: List<List<Size>>,  // For each bank.
  room: List<Int>,  // For each bank. It's negative only partway through a change.
  elsewhere: List<[u16; isa.max_banks]>,  // For each group and bank, the members not in that bank.
  cost: Int,  // The words of the groups that are split.
  work: Int = 0,
  undo_log: List<(Size, Bank)> = [],
}

fn Partition.new(ties: Affinity, banks: [Bank]) -> Partition {
  var residents = List.filled(ties.chip.banks, List<Size>()), slots = List<Size>()
  var room = List.filled(ties.chip.banks, Int(ties.chip.bank_size))
  for variable, bank in banks {
    slots.push(residents[bank].size)
    residents[bank].push(variable)
    room[bank] -= ties.sizes[variable]
  }

  var elsewhere = ties.groups.map(group => [u16(group.members.size); isa.max_banks]), cost = 0
  for index, group in ties.groups {
    for member in group.members { elsewhere[index][banks[member]] -= 1 }
    if not elsewhere[index].has(0) { cost += group.words }
  }

  Partition { banks, slots, residents, room, elsewhere, cost }
}

// Moves one member of a group, or all of them, usually to the bank of another. Undoes that if it
// can't be made to fit, or costs too much for the temperature.
fn Partition.try_a_change(edit self, ties: Affinity, temperature: F64, edit rng: random.Rng) {
  old_cost = @cost
  @work += 1
  @undo_log.clear()

  members = ties.groups[rng.below(ties.groups.size)].members
  host = members[rng.below(members.size)]
  bank = if rng.below(goes_anywhere_one_in) == 0 {
    Bank(rng.below(ties.chip.banks))
  } else {
    @banks[host]
  }

  if rng.below(moves_group_one_in) == 0 {
    for member in members { @move(ties, member, bank) }
  } else {
    @move(ties, members[rng.below(members.size)], bank)
  }

  is_kept =
    @make_room(ties, bank, edit rng) and annealing.accepts(@cost - old_cost, temperature, edit rng)
  if is_kept { return }
  while @undo_log.pop() is some((variable, old_bank)) { @put(ties, variable, old_bank) }
}

// Evicts random variables from the fullest bank, and returns whether every bank then fits. It may
// take one for each byte too many, and two more in case an eviction overfills another bank.
fn Partition.make_room(edit self, ties: Affinity, bank: Bank, edit rng: random.Rng) -> Bool {
  var fullest = bank
  for _ in 0..2 - @room[bank] {
    if @room[fullest] >= 0 { break }
    emptiest = @room.find_max_by(room => room) else panic("a chip has banks")
    @move(ties, @residents[fullest][rng.below(@residents[fullest].size)], emptiest)
    fullest = @room.find_min_by(room => room) else panic("a chip has banks")
  }

  @room[fullest] >= 0
}

fn Partition.move(edit self, ties: Affinity, variable: Size, bank: Bank) {
  if @banks[variable] == bank { return }
  @undo_log.push((variable, @banks[variable]))
  @put(ties, variable, bank)
}

fn Partition.put(edit self, ties: Affinity, variable: Size, new_bank: Bank) {
  old_bank = @banks[variable]
  for group in ties.groups_of[variable] {
    edit elsewhere = @elsewhere[group]
    if elsewhere[old_bank] == 0 { @cost += ties.groups[group].words }
    elsewhere[old_bank] += 1
    elsewhere[new_bank] -= 1
    if elsewhere[new_bank] == 0 { @cost -= ties.groups[group].words }
  }

  slot = @slots[variable]
  _ = @residents[old_bank].swap_remove(slot)
  if @residents[old_bank].get(slot) is some(moved) { @slots[moved] = slot }
  @slots[variable] = @residents[new_bank].size
  @residents[new_bank].push(variable)

  @banks[variable] = new_bank
  @room[old_bank] += ties.sizes[variable]
  @room[new_bank] -= ties.sizes[variable]
  @work += 1 + ties.groups_of[variable].size
}
