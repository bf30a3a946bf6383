// Chooses which variables are shared, by annealing. It moves them between the banks too, since
// what's worth sharing depends on which are together.
import random
import ./annealing
import ./firmware { Firmware }
import ./isa { Bank, BankCount, Chip, Home }
import ./room { PerHome, Room }
import ./switches
import ./tally { Tally }

// The numbers here only steer the search. Other values would give code that's just as right, but
// not the same images.
const first_temperature = 1.0

// Ranking moves every shared variable out and back, which is too much work for each stage.
const stages_per_ranking = 5

// The work is that of the tally, and some for each move.
const work_per_move = 20

// A shared variable may save hundreds of words, so it takes far more heat to trade it for better
// ones than the banks could stand. A rough pass gives that heat to changes in what's shared.
pub table Pass | stage_work_per_access: Size | max_stage_work: Size {
  rough        | 2000                        | 1_500_000
  fine         | 1000                        | 750_000
}

// That heat is a share of the busiest variable's accesses, as a guess at the most that one saves.
const accesses_per_degree = 4.0

// Of every `destination_odds` changes, one goes to any bank, so that empty banks get tried too, and
// `sharing_odds` go to the shared bytes. The others go to a neighbor's bank.
const destination_odds = 8
const sharing_odds = 3

// Moving neighbors too is more work, so only one change in this many does. One in so many of those
// takes them from any bank, which can gather a task that has been scattered.
const moves_neighbors_one_in = 4
const takes_any_bank_one_in = 4

// A trip to a bank may be of any length, so the reach is 2, 4, 8 and so on, up to 128 accesses.
const reach_choices = 7

// Switches get rare as the placement gets better, so it may take this many picks to come on one.
const picks_to_find_a_switch = 32

// An access that's further off than this says little about where a variable belongs.
const max_neighbor_distance = 15

// A pick may be shared already or too large, so a free byte gets a few. The limit keeps a change
// cheap when many bytes are free.
const picks_per_free_byte = 4
const max_picks_to_fill = 32

data Temperature { banks: F64, sharing: F64 }

// `start` has a home for each variable, fits the chip and shares the marked variables. So does the
// result.
pub fn anneal(source: Firmware, chip: Chip, start: [Home], pass: Pass) -> List<Home> {
  var rng = random.new(0)
  usage = Usage.new(source, edit rng)
  var plan = Plan.new(source, chip, start), best = copy start, best_words = plan.tally.words
  stage_work = min(usage.accesses.size * pass.stage_work_per_access, pass.max_stage_work)
  extra_heat = if pass is :rough { F64(usage.most_accesses()) / accesses_per_degree } else { 0.0 }
  for stage in 0..annealing.stages {
    temperature = Temperature {
      banks: annealing.temperature(first_temperature, stage),
      sharing: annealing.temperature(first_temperature + extra_heat, stage),
    }

    work_limit = (stage + 1) * stage_work
    if stage % stages_per_ranking == 0 and plan.work() < work_limit {
      plan.rank_shared(usage, edit rng)
    }

    while best_words > 0 and plan.work() < work_limit {
      plan.try_a_change(usage, temperature, edit rng)
      if plan.tally.words < best_words { (best, best_words) = (plan.tally.homes, plan.tally.words) }
    }
  }

  best
}

// Where the variables that aren't marked are used.
data Usage {
  accesses: List<Size>,         // The variable of each access, in order.
  positions: List<List<Size>>,  // For each variable, where it is in `accesses`.
  handovers: List<Handover>,    // For each demand.
}

// The statement `at` demands the bank of `variable`, and `previous` is one that can come before it.
data Handover { at: Size, variable: Size, previous: Size }

fn Usage.new(source: Firmware, edit rng: random.Rng) -> Usage {
  homes = source.variables.map(it => if it.is_marked { none } else { some(Bank(0)) })
  accesses = source.statements.filter_map(it => it.variable).filter(it => homes[it] is not none)
  var positions = List.filled(homes.size, List<Size>())
  for position, variable in accesses { positions[variable].push(position) }
  handovers = switches.find_demands(source, homes).map(demand => Handover {
    at: demand.at,
    variable: demand.variable,
    previous: rng.choice(demand.previous.list()) else demand.variable,
  })

  Usage { accesses, positions, handovers }
}

fn Usage.most_accesses(self) -> Size { @positions.map(it => it.size).max() else 0 }

// The marked variables never move, so they aren't among the residents. A change's newcomers come
// last, and aren't evicted by it.
type Plan {
  tally: Tally,  // It has each variable's home.
  bank_count: BankCount,
  sizes: List<Size>,  // For each variable.
  residents: PerHome<List<Size>>,
  newcomers: PerHome<Size>,
  room: Room,  // A home is only overfull partway through a change.
  undo_log: List<Seat> = [],
  move_count: Int = 0,
}

// `slot` is the variable's position among the home's residents.
data Seat { variable: Size, home: Home, slot: Size }

fn Plan.new(source: Firmware, chip: Chip, homes: [Home]) -> Plan {
  var residents = PerHome { banks: List.filled(chip.banks, List<Size>()), shared: List<Size>() }
  var room = Room.new(chip)
  for i, variable in source.variables {
    if not variable.is_marked { residents.at(homes[i]).push(i) }
    room.use(homes[i], variable.size)
  }

  Plan {
    tally: Tally.new(source.statements, homes),
    bank_count: chip.banks,
    sizes: source.variables.map(variable => Size(variable.size)),
    residents,
    newcomers: PerHome { banks: List.filled(chip.banks, Size(0)), shared: 0 },
    room,
  }
}

fn Plan.home(self, variable: Size) -> Home { @tally.homes[variable] }

fn Plan.work(self) -> Int { @tally.work + @move_count * work_per_move }

// Sorts the shared variables by the words that each saves for a byte, with the least last.
fn Plan.rank_shared(edit self, usage: Usage, edit rng: random.Rng) {
  words = @tally.words
  var savings = List.filled(@sizes.size, 0.0)
  for variable in copy @residents.shared {
    @tally.move(variable, @bank_near(usage, variable, edit rng))
    @tally.recount()
    savings[variable] = F64(@tally.words - words) / F64(@sizes[variable])
    @tally.move(variable, none)
  }

  @tally.recount()
  @residents.shared.sort_by(variable => -savings[variable])
}

// Moves a variable, or a few that are used in a row, usually to the shared bytes or to the bank of
// a neighbor. Undoes that if it can't be made to fit, or costs too much for the temperature.
fn Plan.try_a_change(edit self, usage: Usage, temperature: Temperature, edit rng: random.Rng) {
  old_words = @tally.words
  @move_count += 1
  @undo_log.clear()
  @newcomers.banks.fill(0)
  @newcomers.shared = 0

  variable = @pick_variable(usage, edit rng)
  old_home = @home(variable)
  home: Home = match rng.below(destination_odds) {
    0 => rng.below(@bank_count)
    draw if draw <= sharing_odds and old_home is not none => none
    else => @bank_near(usage, variable, edit rng)
  }

  @move(variable, home)
  if rng.below(moves_neighbors_one_in) == 0 { @move_neighbors(usage, variable, old_home, edit rng) }
  if @make_room(usage, home, edit rng) {
    if flip_coin(edit rng) and @has_changed_sharing() { @fill_shared(usage, edit rng) }
    @tally.recount()
    heat = if @has_changed_sharing() { temperature.sharing } else { temperature.banks }
    if annealing.accepts(@tally.words - old_words, heat, edit rng) { return }
  }

  while @undo_log.pop() is some(seat) { _ = @put(seat) }
  @tally.recount()
}

// Returns a variable that's used, and often one on either side of a switch. That finds a routine
// that every task calls, though few statements have its variables.
fn Plan.pick_variable(self, usage: Usage, edit rng: random.Rng) -> Size {
  var handover = usage.handovers[rng.below(usage.handovers.size)]
  retries = if flip_coin(edit rng) { 0 } else { picks_to_find_a_switch }
  for _ in 0..retries {
    if @tally.has_switch_near(handover.at) { break }
    handover = usage.handovers[rng.below(usage.handovers.size)]
  }

  if flip_coin(edit rng) { handover.variable } else { handover.previous }
}

fn Plan.has_changed_sharing(self) -> Bool {
  @undo_log.any(seat => seat.home is none or @home(seat.variable) is none)
}

// Returns the bank of another variable that's used just before or after this one, or else any bank.
fn Plan.bank_near(self, usage: Usage, variable: Size, edit rng: random.Rng) -> Bank {
  position = rng.choice(usage.positions[variable]) else return rng.below(@bank_count)
  step = if flip_coin(edit rng) { -1 } else { 1 }
  for distance in 1..=max_neighbor_distance {
    other = usage.accesses.get(position + step * distance) else break
    if other != variable and @home(other) is some(bank) { return bank }
  }

  rng.below(@bank_count)
}

// A trip to another bank is only saved if all of its variables move. So this brings along those
// that are used around one of the variable's accesses, usually only as far as they're in
// `old_home`.
fn Plan.move_neighbors(
  edit self,
  usage: Usage,
  variable: Size,
  old_home: Home,
  edit rng: random.Rng,
) {
  position = rng.choice(usage.positions[variable]) else panic("a variable that's picked is used")
  home = @home(variable)
  reach = 2 << rng.below(reach_choices)
  takes_any_bank = rng.below(takes_any_bank_one_in) == 0
  for step in [-1, 1] {
    for distance in 1..=rng.below(reach + 1) {
      other = usage.accesses.get(position + step * distance) else break
      if @home(other) == old_home or (takes_any_bank and @home(other) is not none) {
        @move(other, home)
      }

      if @home(other) != home and @home(other) is not none { break }
    }
  }
}

// Evicts variables from the fullest home, and returns whether every home then fits. It may take two
// for each byte too many and two more, since an eviction can overfill another home.
fn Plan.make_room(edit self, usage: Usage, home: Home, edit rng: random.Rng) -> Bool {
  // The last shared variables save the least, or else came since they were ranked.
  evicts_last = flip_coin(edit rng)
  may_overfill = flip_coin(edit rng)
  var fullest = home
  for _ in 0..2 - 2 * @room.at(home) {
    settled = @residents.at(fullest).size - @newcomers.at(fullest)
    if @room.at(fullest) >= 0 or settled == 0 { break }
    slot = if evicts_last and fullest is none { settled - 1 } else { rng.below(settled) }
    variable = @residents.at(fullest)[slot]

    near = @bank_near(usage, variable, edit rng)
    goes_near = near != fullest and (may_overfill or @room.at(near) >= @sizes[variable])
    @move(variable, if goes_near { near } else { @room.emptiest() })
    fullest = @room.fullest()
  }

  @room.at(fullest) >= 0
}

// An array may be worth trading for several variables, though not for any one of them.
fn Plan.fill_shared(edit self, usage: Usage, edit rng: random.Rng) {
  for _ in 0..min(picks_per_free_byte * @room.at(none), max_picks_to_fill) {
    variable = @pick_variable(usage, edit rng)
    if @sizes[variable] <= @room.at(none) { @move(variable, none) }
  }
}

fn Plan.move(edit self, variable: Size, home: Home) {
  if @home(variable) == home { return }
  old_seat = @put(Seat { variable, home, slot: @residents.at(home).size })
  @undo_log.push(old_seat)
  @newcomers.at(home) += 1
}

// Returns the seat that the variable has left.
fn Plan.put(edit self, seat: Seat) -> Seat {
  Seat { variable, home, slot } = seat
  old_home = @home(variable)
  old_slot = @residents.at(old_home).find(variable) else panic("a variable is in its home")
  _ = @residents.at(old_home).remove(old_slot)
  @residents.at(home).insert(slot, variable)

  @room.release(old_home, @sizes[variable])
  @room.use(home, @sizes[variable])
  @tally.move(variable, home)
  @move_count += 1
  Seat { variable, home: old_home, slot: old_slot }
}

// Where neither of two ways is always the better, each is taken half of the time.
fn flip_coin(edit rng: random.Rng) -> Bool { rng.below(2) == 0 }
