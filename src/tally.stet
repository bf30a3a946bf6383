// Keeps count of the words that switches add, as variables move between banks and shared bytes.
//
// Sharing a variable ties together whatever comes before and after it, so a move can't be priced
// from fixed groups as in banking.stet. This solves the same problem as switches.stet, but after
// a move it only works out again the part that the move can reach.
import bitset { BitSet }
import ./firmware { Statement }
import ./flow
import ./isa { Home }
import ./switches

// A bit for each bank that can be the last one demanded, and one for a path that demands none.
type Banks = u16

const unchanged: Banks = 1 << isa.max_banks

// Each statement has three sets of banks: what it demands, and the two that flow.stet describes.
// They come after two that never change.
const at_reset = 0
const no_demand = 1

fn demanded(at: Size) -> Size { 3 * at + 2 }
fn arriving(at: Size) -> Size { 3 * at + 3 }
fn returning(at: Size) -> Size { 3 * at + 4 }
fn statement_of(set: Size) -> Size { (set - 2) / 3 }

// The set `joined` has what can be last on a path that goes by the set `first`, then by `second`.
data Rule { joined: Size, first: Size, second: Size }

// A run is a statement that isn't a skip, together with the skips just before it. It's named by its
// first statement.
pub type Tally {
  pub readonly homes: List<Home>,
  pub readonly words: Int = 0,  // As of the last `recount`.
  pub readonly work: Int = 0,   // The rules and statements that have been looked at.
  statements: List<Statement>,
  is_target: List<Bool>,         // For each statement.
  run_of: List<Size>,            // For each statement.
  runs_using: List<List<Size>>,  // For each variable.
  run_words: List<Int>,
  stale_runs: BitSet,
  sets: List<Banks>,
  rules_for: List<List<Rule>>,   // For each set, the rules that add to it.
  rules_from: List<List<Rule>>,  // For each set, the rules that read it.
  stale_sets: List<Size>,
  grown_sets: List<Size> = [],
}

pub fn Tally.new(statements: [Statement], homes: [Home]) -> Tally {
  var run_of = List<Size>(), runs_using = List.filled(homes.size, List<Size>())
  for at, statement in statements {
    is_guarded = at > 0 and statements[at - 1].instruction is :skip(_, _)
    run_of.push(if is_guarded { run_of[at - 1] } else { at })
    if statement.variable is some(variable) { runs_using[variable].push(run_of[at]) }
  }

  var sets = List.filled(demanded(statements.size), Banks(0))
  sets[at_reset] = 1
  sets[no_demand] = unchanged
  var rules_for = List.filled(sets.size, List<Rule>()), rules_from = rules_for
  for rule in find_rules(statements) {
    rules_for[rule.joined].push(rule)
    rules_from[rule.first].push(rule)
    rules_from[rule.second].push(rule)
  }

  var tally = Tally {
    homes,
    statements,
    is_target: switches.find_targets(statements),
    run_of,
    runs_using,
    run_words: List.filled(statements.size, 0),
    stale_runs: BitSet.of(run_of),
    stale_sets: List.filled_by(statements.size, at => arriving(at))
      + List.filled_by(statements.size, at => returning(at)),
    sets,
    rules_for,
    rules_from,
  }

  tally.recount()
  tally
}

fn find_rules(statements: [Statement]) -> List<Rule> {
  var rules: List<Rule> = [Rule { joined: arriving(0), first: at_reset, second: no_demand }]
  for at, statement in statements {
    var effect = demanded(at), nexts = flow.successors(statement.instruction, at)
    if statement.instruction is :call(target) {
      rules.push(Rule { joined: arriving(target), first: arriving(at), second: no_demand })
      (effect, nexts) = (returning(target), [at + 1])
    } else if statement.instruction is :ret {
      rules.push(Rule { joined: returning(at), first: no_demand, second: no_demand })
    }

    for next in nexts {
      rules.push(Rule { joined: arriving(next), first: arriving(at), second: effect })
      rules.push(Rule { joined: returning(at), first: effect, second: returning(next) })
    }
  }

  rules
}

// Whether the statement's run had a switch at the last `recount`.
pub fn Tally.has_switch_near(self, at: Size) -> Bool { @run_words[@run_of[at]] > 0 }

pub fn Tally.move(edit self, variable: Size, home: Home) {
  @homes[variable] = home
  for run in @runs_using[variable] { @stale_runs.add(run) }
  @work += 1 + @runs_using[variable].size
}

// Brings `words` up to date with the moves.
pub fn Tally.recount(edit self) {
  var from = 0
  while @stale_runs.first_from(from) is some(run) {
    @update_demands(run)
    from = run + 1
  }

  @empty_stale_sets()
  @refill_stale_sets()

  for run in @stale_runs.iter() {
    words = @count_run(run)
    @words += words - @run_words[run]
    @run_words[run] = words
  }

  @stale_runs.clear()
}

fn Tally.update_demands(edit self, run: Size) {
  var can_move = true, first_demand = unchanged, at = run
  while @run_of.get(at) == run {
    if at > run and @is_target[at] { can_move = false }
    var demand = unchanged
    if switches.bank_needed(@statements[at], @homes) is some(bank) {
      if can_move { first_demand = 1 << bank } else { demand = 1 << bank }
      can_move = false
    }

    if at > run { @set_demand(at, demand) }
    at += 1
  }

  @set_demand(run, first_demand)
}

fn Tally.set_demand(edit self, at: Size, demand: Banks) {
  @work += 1
  if @sets[demanded(at)] == demand { return }
  @sets[demanded(at)] = demand
  @stale_sets.push(demanded(at))
}

// Empties each set that a changed demand may have reached. If they were only worked out again, a
// bank could keep itself alive around a loop.
fn Tally.empty_stale_sets(edit self) {
  var done = 0
  while @stale_sets.get(done) is some(set) {
    done += 1
    @work += @rules_from[set].size
    for rule in @rules_from[set] {
      is_reached = rule.second == set or (@sets[rule.second] & unchanged) != 0
      if is_reached and @sets[rule.joined] != 0 {
        @sets[rule.joined] = 0
        @stale_sets.push(rule.joined)
      }
    }
  }
}

fn Tally.refill_stale_sets(edit self) {
  for set in @stale_sets {
    @stale_runs.add(@run_of[statement_of(set)])
    @work += apply(@rules_for[set], edit @sets, edit @grown_sets)
  }

  @stale_sets.clear()
  while @grown_sets.pop() is some(set) {
    @work += apply(@rules_from[set], edit @sets, edit @grown_sets)
  }
}

// Returns the work that it took.
fn apply(rules: [Rule], edit sets: [Banks], edit grown: List<Size>) -> Size {
  for rule in rules {
    (first, second) = (sets[rule.first], sets[rule.second])
    if first == 0 { continue }
    found = if (second & unchanged) == 0 { second } else { (second ^ unchanged) | first }
    if (found & ~sets[rule.joined]) == 0 { continue }
    sets[rule.joined] |= found
    grown.push(rule.joined)
  }

  rules.size
}

// Returns the run's switches, and one more word for each skip before the last of them.
fn Tally.count_run(self, run: Size) -> Int {
  var switch_count = 0, wide_skips = 0, at = run
  while @run_of.get(at) == run {
    demand = @sets[demanded(at)]
    if demand != unchanged and (@sets[arriving(at)] & ~demand) != 0 {
      switch_count += 1
      wide_skips = at - run
    }

    at += 1
  }

  switch_count + wide_skips
}
