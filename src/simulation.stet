// The proof that an image, run on the emulator, does what its firmware means. Nothing calls this.
//
// The theorems come first. The functions after them only step the emulator, and their ProofOnly
// state is where the firmware has got to. Their claims are conditional, since the emulator carries
// on after X has left its array, and the two then part.
import ./firmware { Firmware }
import ./isa { Chip, Instruction }
import ./layout { Place }
import ./machine { Ending, Event, Fault, Machine }
import ./meaning { State, Stop }
import ./program { Program }
import ./safety { Evidence }
import ./startup
import ./translation

// What `build` guarantees of its result.
pub spec fn is_correct(built: Program, evidence: [Evidence]) -> Bool {
  built.is_faithful()
    and safety.is_safe(built, evidence)
    and layout.is_sound(built.image.chip, built.source.variables.map(it => it.size), built.places)
}

// Runs the image from reset, one statement's words for each of `inputs`, so this covers every run
// of every length. It reads and writes just what the firmware does, and ends in the same way.
// A run in which X leaves its array is covered up to that statement, by a shorter `inputs`.
pub fn image_does_what_firmware_says(
  built: Program,
  evidence: [Evidence],
  inputs: [u8],
) -> (List<Event>, Ending) {
  proved require is_correct(built, evidence)
  spec meant = meaning.run(built.source, inputs)
  claim never panics
  claim if meant.stop != :outside_array {
    result.0 == meant.events and ends_alike(meant.stop, result.1)
  }

  var mite = Machine.new(built.image.chip), events = List<Event>(), ending = Ending.out_of_steps
  for done, input in inputs {
    spec so_far = meaning.run(built.source, inputs[..done])

    invariant if so_far.stop != :outside_array {
      events == so_far.events and ends_alike(so_far.stop, ending)
    }

    invariant if so_far.stop is none { corresponds(built, evidence, so_far.state, mite) }

    if ending is not :out_of_steps { continue }
    event = run_statement(edit mite, built, evidence, proof_only(so_far.state), input) catch fault {
      ending = :faulted(mite.pc, fault)
      continue
    }

    if event is :halted { ending = :halted } else { events.push(event) }
  }

  (events, ending)
}

// Runs the image from reset, through its startup code. That reads and writes nothing, and arrives
// at the first statement of `written` with every variable's starting value in its bytes.
pub fn image_sets_starting_values(
  written: Firmware,
  built: Program,
  evidence: [Evidence],
) -> Machine fails Fault {
  proved require is_correct(built, evidence), startup.is_prepended(built.source, written)
  claim never panics
  claim succeeds
    and result.pc == built.starts[built.source.statements.size - written.statements.size]
  claim succeeds and result.x == 0 and result.stack.is_empty()
  claim succeeds and every i, variable in written.variables {
    every element in 0..variable.size {
      result.memory[position(built.image.chip, built.places[i], element)]
        == (variable.values.get(element) else 0)
    }
  }

  var mite = Machine.new(built.image.chip)
  spec var state = meaning.reset()
  for done in 0..built.source.statements.size - written.statements.size {
    invariant state.at == done and corresponds(built, evidence, state, mite)
    invariant startup.is_partway(built.source, state)

    proof startup.step_stays_partway(built.source, written, state)
    event = run_statement(edit mite, built, evidence, proof_only(state), 0)
    spec state = state.after(built.source, 0) catch _ { state }
    if event is not :nothing { panic("startup code has no event") }
  }

  mite
}

spec fn ends_alike(stop: Stop?, ending: Ending) -> Bool {
  match stop {
    none => ending is :out_of_steps
    some(:halted) => ending is :halted
    some(:stack_overflow) => ending is :faulted(_, :stack_overflow)
    some(:stack_underflow) => ending is :faulted(_, :stack_underflow)
    some(:outside_array | :malformed) => false
  }
}

// The machine is at the start of the firmware's next statement, and holds the same values.
spec fn corresponds(built: Program, evidence: [Evidence], state: State, mite: Machine) -> Bool {
  is_start(built, state.at, mite.pc)
    and safety.covers(evidence, mite.pc, mite.bank, mite.stack)
    and holds_the_same(built, state, mite)
}

spec fn holds_the_same(built: Program, state: State, mite: Machine) -> Bool {
  mite.chip == built.image.chip
    and mite.a == state.a
    and mite.x == state.x
    and mite.stack.size == state.stack.size
    and (every depth, back in state.stack { is_start(built, back, mite.stack[depth]) })
    and has_same_bytes(built, state.memory, mite.memory)
}

spec fn is_start(built: Program, at: Int, address: Int) -> Bool {
  0 <= at < built.source.statements.size and at < built.starts.size and built.starts[at] == address
}

spec fn has_same_bytes(built: Program, written: SpecMap<(Int, Int), u8>, memory: [u8]) -> Bool {
  every variable, place in built.places {
    every element in 0..place.end - place.start {
      memory.get(position(built.image.chip, place, element))
        == (written.get((variable, element)) else 0)
    }
  }
}

spec fn position(chip: Chip, place: Place, element: Int) -> Int {
  (place.bank else 0) * chip.bank_size + place.start + element
}

// Runs a statement's switch if it has one, its own word, and the jump of a wide skip.
fn run_statement(
  edit mite: Machine,
  built: Program,
  evidence: [Evidence],
  state: ProofOnly<State>,
  input: u8,
) -> Event fails Fault {
  spec is_ready = is_correct(built, evidence) and corresponds(built, evidence, state, old mite)
  spec after = state.after(built.source, input)
  claim if is_ready and after returns next {
    succeeds and result == state.event(built.source) and corresponds(built, evidence, next, mite)
  }

  claim if is_ready and after fails :halted { succeeds and result is :halted }
  claim if is_ready and after fails :stack_overflow { fails :stack_overflow }
  claim if is_ready and after fails :stack_underflow { fails :stack_underflow }
  claim if is_ready { after never fails :malformed }

  run_switch(edit mite, built, evidence, state)
  event = run_own_word(edit mite, built, evidence, state, input)
  run_leftover_jump(edit mite, built, evidence)
  event
}

// The machine is at the word that does the work of the firmware's next statement.
spec fn is_at_own_word(built: Program, state: State, mite: Machine) -> Bool {
  0 <= state.at < built.source.statements.size
    and translation.has_its_words(
      built.source.statements[state.at],
      state.at,
      built.places,
      built.image.code,
      built.starts,
    )
    and mite.pc == translation.own_address(built.image.code, built.starts[state.at])
    and if built.source.statements[state.at].variable is some(variable) {
      variable < built.places.size
        and if built.places[variable].bank is some(bank) { mite.bank == bank }
    }
}

fn run_switch(edit mite: Machine, built: Program, evidence: [Evidence], state: ProofOnly<State>)
    fails Fault {
  claim if is_correct(built, evidence) and corresponds(built, evidence, state, old mite) {
    succeeds
      and is_at_own_word(built, state, mite)
      and holds_the_same(built, state, mite)
      and safety.covers(evidence, mite.pc, mite.bank, mite.stack)
  }

  if built.image.code.get(mite.pc) is some(:select(_)) { step_quietly(edit mite, built.image.code) }
}

// The address is the start of the statement `at`, or a wide skip's jump to it.
spec fn leads_to(built: Program, at: Int, address: Int) -> Bool {
  is_start(built, at, address)
    or (not built.starts.has(address)
      and built.image.code.get(address) is some(:jump(target))
      and is_start(built, at, target))
}

fn run_own_word(
  edit mite: Machine,
  built: Program,
  evidence: [Evidence],
  state: ProofOnly<State>,
  input: u8,
) -> Event fails Fault {
  spec is_ready = is_correct(built, evidence)
    and is_at_own_word(built, state, old mite)
    and holds_the_same(built, state, old mite)
  spec after = state.after(built.source, input)
  claim if is_ready and after succeeds { succeeds and result == state.event(built.source) }
  claim if is_ready and succeeds and after returns next { leads_to(built, next.at, mite.pc) }
  claim if is_ready and succeeds and after returns next { holds_the_same(built, next, mite) }
  claim if is_ready and after fails :halted { succeeds and result is :halted }
  claim if is_ready and after fails :stack_overflow { fails :stack_overflow }
  claim if is_ready and after fails :stack_underflow { fails :stack_underflow }
  claim if is_ready { after never fails :malformed }
  claim if succeeds
      and safety.is_safe(built, evidence)
      and safety.covers(evidence, old mite.pc, old mite.bank, old mite.stack) {
    safety.covers(evidence, mite.pc, mite.bank, mite.stack)
  }

  proof if is_ready {
    only_the_first_word_is_a_start(built, state.at)
    statement = built.source.statements[state.at]
    if statement.instruction is :update(_, cell)
        and state.locate(built.source, statement, cell) returns found {
      write_leaves_other_bytes(built, state.memory, mite.memory, found.0, found.1)
    }
  }

  event = mite.step(built.image.code)
  if event is :wants_input { mite.give_input(input) }
  event
}

fn run_leftover_jump(edit mite: Machine, built: Program, evidence: [Evidence]) fails Fault {
  claim every state: State {
    if safety.is_safe(built, evidence)
        and leads_to(built, state.at, old mite.pc)
        and holds_the_same(built, state, old mite)
        and safety.covers(evidence, old mite.pc, old mite.bank, old mite.stack) {
      succeeds and corresponds(built, evidence, state, mite)
    }
  }

  if built.image.code.get(mite.pc) is some(:jump(_)) and not built.starts.has(mite.pc) {
    step_quietly(edit mite, built.image.code)
  }
}

// The theorem is proved not to panic, so no event is lost here.
fn step_quietly(edit mite: Machine, code: [Instruction]) fails Fault {
  if mite.step(code) is not :nothing { panic("a switch or a jump has no event") }
}

proof fn only_the_first_word_is_a_start(built: Program, at: Int) {
  require built.is_faithful(), 0 <= at < built.source.statements.size
  claim every address in built.starts[at] + 1..built.starts[at + 1] {
    not built.starts.has(address)
  }
}

proof fn write_leaves_other_bytes(
  built: Program,
  written: SpecMap<(Int, Int), u8>,
  memory: [u8],
  variable: Int,
  element: Int,
) {
  require layout.is_sound(built.image.chip, built.source.variables.map(it => it.size), built.places)
  require has_same_bytes(built, written, memory)
  require 0 <= variable < built.places.size, 0 <= element < built.source.variables[variable].size
  claim every value: u8 {
    has_same_bytes(
      built,
      written.with_entry((variable, element), value),
      memory.with_item_at(position(built.image.chip, built.places[variable], element), value),
    )
  }
}
