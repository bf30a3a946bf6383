// Chooses which variables are shared, by simulated annealing. It moves them between the banks too,
// since what's worth sharing depends on which are together.
import random
import ./firmware { Firmware }
import ./isa { Bank, Chip, Home }
import ./switches
import ./tally { Tally }

// Temperatures are in words, and fall by the same ratio at each stage.
const stages = 50
const stages_per_ranking = 5
const first_temperature = 1.0
const last_temperature = 0.1

// The work is that of the tally, and some for each move. Counting work and not time gives the same
// image on any machine.
const work_per_move = 20

// A shared variable may save hundreds of words, so it takes far more heat to trade it for better
// ones than the banks could stand. A rough pass gives that heat to changes in what's shared.
pub table Pass | stage_work_per_access: Size | max_stage_work: Size {
  rough        | 2000                        | 1_500_000
  fine         | 1000                        | 750_000
}

data Temperature { banks: F64, sharing: F64 }

// `start` has a home for each variable, fits the chip and shares the marked variables. So does the
// result.
pub fn anneal(source: Firmware, chip: Chip, start: [Home], pass: Pass) -> List<Home> {
  var rng = random.new(0)
  usage = Usage.new(source, edit rng)
  var plan = Plan.new(source, chip, start), best = copy start, best_words = plan.tally.words
  stage_work = min(usage.accesses.size * pass.stage_work_per_access, pass.max_stage_work)
  hottest = first_temperature + if pass is :rough { F64(usage.most_accesses()) / 4.0 } else { 0.0 }
  for stage in 0..stages {
    temperature = Temperature {
      banks: cooled(first_temperature, stage),
      sharing: cooled(hottest, stage),
    }

    work_limit = (stage + 1) * stage_work
    if stage % stages_per_ranking == 0 and plan.work() < work_limit {
      plan.rank_shared(usage, edit rng)
    }

    while best_words > 0 and plan.work() < work_limit {
      plan.try_a_change(usage, temperature, edit rng)
      if plan.tally.words < best_words { (best, best_words) = (plan.tally.homes, plan.tally.words) }
    }
  }

  best
}

fn cooled(first: F64, stage: Size) -> F64 {
  first * (last_temperature / first).pow(F64(stage) / F64(stages - 1))
}

// Where the variables that aren't marked are used.
data Usage {
  accesses: List<Size>,         // The variable of each access, in order.
  positions: List<List<Size>>,  // For each variable, where it is in `accesses`.
  handovers: List<Handover>,    // For each demand.
}

// The statement `at` demands the bank of `variable`, and `previous` is one that can come before it.
data Handover { at: Size, variable: Size, previous: Size }

fn Usage.new(source: Firmware, edit rng: random.Rng) -> Usage {
  homes = source.variables.map(it => if it.is_marked { none } else { some(Bank(0)) })
  accesses = source.statements.filter_map(it => it.variable).filter(it => homes[it] is not none)
  var positions = List.filled(homes.size, List<Size>())
  for position, variable in accesses { positions[variable].push(position) }
  handovers = switches.find_demands(source, homes).map(demand => Handover {
    at: demand.at,
    variable: demand.variable,
    previous: rng.choice(demand.previous.list()) else demand.variable,
  })

  Usage { accesses, positions, handovers }
}

fn Usage.most_accesses(self) -> Size { @positions.map(it => it.size).max() else 0 }

// A bin is a bank's number, or `shared_bin`. The marked variables never move, so they aren't among
// the residents. A change's newcomers come last, and aren't evicted by it.
type Plan {
  tally: Tally,
  shared_bin: Size,
  sizes: List<Size>,  // For each variable.
  bins: List<Size>,  // For each variable.
  residents: List<List<Size>>,  // For each bin.
  room: List<Int>,  // For each bin. It's negative only partway through a change.
  newcomers: [Size; isa.max_banks + 1] = [0; isa.max_banks + 1],  // For each bin.
  undo_log: List<Seat> = [],
  move_count: Int = 0,
}

// `slot` is the variable's position among the bin's residents.
data Seat { variable: Size, bin: Size, slot: Size }

fn Plan.new(source: Firmware, chip: Chip, homes: [Home]) -> Plan {
  bins = homes.map(home => if home is some(bank) { Size(bank) } else { Size(chip.banks) })
  var residents = List.filled(chip.banks + 1, List<Size>())
  var room = List.filled(chip.banks, Int(chip.own_size())) + [chip.shared]
  for i, variable in source.variables {
    if not variable.is_marked { residents[bins[i]].push(i) }
    room[bins[i]] -= variable.size
  }

  sizes = source.variables.map(variable => Size(variable.size))
  tally = Tally.new(source.statements, homes)
  Plan { tally, shared_bin: chip.banks, sizes, bins, residents, room }
}

fn Plan.work(self) -> Int { @tally.work + @move_count * work_per_move }

// Sorts the shared variables by the words that each saves for a byte, with the least last.
fn Plan.rank_shared(edit self, usage: Usage, edit rng: random.Rng) {
  words = @tally.words
  var savings = List.filled(@sizes.size, 0.0)
  for variable in copy @residents[@shared_bin] {
    @tally.move(variable, Bank(@bank_near(usage, variable, edit rng)))
    @tally.recount()
    savings[variable] = F64(@tally.words - words) / F64(@sizes[variable])
    @tally.move(variable, none)
  }

  @tally.recount()
  @residents[@shared_bin].sort_by(variable => -savings[variable])
}

// Moves a variable, or a few that are used in a row, usually to the shared bytes or to the bank of
// a neighbor. Undoes that if it can't be made to fit, or costs too much for the temperature.
fn Plan.try_a_change(edit self, usage: Usage, temperature: Temperature, edit rng: random.Rng) {
  old_words = @tally.words
  @move_count += 1
  @undo_log.clear()
  @newcomers = [0; isa.max_banks + 1]

  variable = @pick_variable(usage, edit rng)
  old_bin = @bins[variable]
  bin = match rng.below(8) {
    0 => rng.below(@shared_bin)
    1..=3 if old_bin != @shared_bin => @shared_bin
    else => @bank_near(usage, variable, edit rng)
  }

  @move(variable, bin)
  if rng.below(4) == 0 { @move_neighbors(usage, variable, old_bin, edit rng) }
  if @make_room(usage, bin, edit rng) {
    if rng.below(2) == 0 and @has_changed_sharing() { @fill_shared(usage, edit rng) }
    @tally.recount()
    heat = if @has_changed_sharing() { temperature.sharing } else { temperature.banks }
    extra_words = @tally.words - old_words
    if extra_words <= 0 or rng.chance((-F64(extra_words) / heat).exp()) { return }
  }

  while @undo_log.pop() is some(seat) { _ = @put(seat) }
  @tally.recount()
}

// Returns a variable that's used, and often one on either side of a switch. That finds a routine
// that every task calls, though few statements have its variables.
fn Plan.pick_variable(self, usage: Usage, edit rng: random.Rng) -> Size {
  var handover = usage.handovers[rng.below(usage.handovers.size)]
  retries = [0, 32][rng.below(2)]
  for _ in 0..retries {
    if @tally.has_switch_near(handover.at) { break }
    handover = usage.handovers[rng.below(usage.handovers.size)]
  }

  if rng.below(2) == 0 { handover.variable } else { handover.previous }
}

fn Plan.has_changed_sharing(self) -> Bool {
  @undo_log.any(seat => seat.bin == @shared_bin or @bins[seat.variable] == @shared_bin)
}

// Returns the bank of another variable that's used just before or after this one, or else any bank.
fn Plan.bank_near(self, usage: Usage, variable: Size, edit rng: random.Rng) -> Size {
  position = rng.choice(usage.positions[variable]) else return rng.below(@shared_bin)
  step = [-1, 1][rng.below(2)]
  for distance in 1..16 {
    other = usage.accesses.get(position + step * distance) else break
    if other != variable and @bins[other] != @shared_bin { return @bins[other] }
  }

  rng.below(@shared_bin)
}

// A trip to another bank is only saved if all of its variables move. So this brings along those
// that are used around one of the variable's accesses, usually only as far as they're in `old_bin`.
fn Plan.move_neighbors(
  edit self,
  usage: Usage,
  variable: Size,
  old_bin: Size,
  edit rng: random.Rng,
) {
  position = rng.choice(usage.positions[variable]) else panic("a variable that's picked is used")
  bin = @bins[variable]
  reach = 2 << rng.below(7)
  takes_any_bank = rng.below(4) == 0
  for step in [-1, 1] {
    for distance in 1..=rng.below(reach + 1) {
      other = usage.accesses.get(position + step * distance) else break
      if @bins[other] == old_bin or (takes_any_bank and @bins[other] != @shared_bin) {
        @move(other, bin)
      }

      if @bins[other] != bin and @bins[other] != @shared_bin { break }
    }
  }
}

// Evicts variables from the fullest bin, and returns whether every bin then fits. It may take two
// for each byte too many and two more, since an eviction can overfill another bin.
fn Plan.make_room(edit self, usage: Usage, bin: Size, edit rng: random.Rng) -> Bool {
  // The last shared variables save the least, or else came since they were ranked.
  evicts_last = rng.below(2) == 0
  may_overfill = rng.below(2) == 0
  var fullest = bin
  for _ in 0..2 - 2 * @room[bin] {
    settled = @residents[fullest].size - @newcomers[fullest]
    if @room[fullest] >= 0 or settled == 0 { break }
    slot = if evicts_last and fullest == @shared_bin { settled - 1 } else { rng.below(settled) }
    variable = @residents[fullest][slot]

    near = @bank_near(usage, variable, edit rng)
    goes_near = near != fullest and (may_overfill or @room[near] >= @sizes[variable])
    emptiest = @room.find_max_by(room => room) else panic("a chip has banks")
    @move(variable, if goes_near { near } else { emptiest })
    fullest = @room.find_min_by(room => room) else panic("a chip has banks")
  }

  @room[fullest] >= 0
}

// An array may be worth trading for several variables, though not for any one of them.
fn Plan.fill_shared(edit self, usage: Usage, edit rng: random.Rng) {
  for _ in 0..min(4 * @room[@shared_bin], 32) {
    variable = @pick_variable(usage, edit rng)
    if @sizes[variable] <= @room[@shared_bin] { @move(variable, @shared_bin) }
  }
}

fn Plan.move(edit self, variable: Size, bin: Size) {
  if @bins[variable] == bin { return }
  old_seat = @put(Seat { variable, bin, slot: @residents[bin].size })
  @undo_log.push(old_seat)
  @newcomers[bin] += 1
}

// Returns the seat that the variable has left.
fn Plan.put(edit self, seat: Seat) -> Seat {
  Seat { variable, bin, slot } = seat
  old_bin = @bins[variable]
  old_slot = @residents[old_bin].find(variable) else panic("a variable is in its bin")
  _ = @residents[old_bin].remove(old_slot)
  @residents[bin].insert(slot, variable)

  @bins[variable] = bin
  @room[old_bin] += @sizes[variable]
  @room[bin] -= @sizes[variable]
  @tally.move(variable, if bin == @shared_bin { none } else { bin })
  @move_count += 1
  Seat { variable, bin: old_bin, slot: old_slot }
}
