// The whole pass, from parsed firmware to an image.
import ./declared_order
import ./emit
import ./firmware { Firmware, Statement }
import ./image { Image }
import ./isa { Bank, BankCount, Chip, Home }
import ./layout
import ./nesting { Nesting }
import ./packing
import ./placement { Placement }
import ./program { Program }
import ./safety { Evidence }
import ./simulation
import ./startup
import ./switches

pub type WordCount = Int where 1 <= it <= isa.max_words

pub data TooLong { words: Size }

pub data Cost { switches: Size, words: Size }

pub data Build {
  program: Program,
  evidence: List<Evidence>,
  naive: Cost,       // With a switch for every access, as if no variable were shared.
  unplanned: Cost?,  // With only the switches needed, if the variables fit in their declared order.
  nesting: Nesting,
}

// It uses no clock or other port, so the same firmware and chip always give the same image.
pub fn build(written: Firmware, chip: Chip, max_words: WordCount) -> Build
    fails packing.NoRoom | TooLong uses nothing {
  // What it's built from: this firmware after its startup code, for this chip.
  claim if succeeds {
    startup.prepend(written) == result.program.source and result.program.image.chip == chip
  }

  claim if succeeds { startup.is_prepended(result.program.source, written) }

  // What the image does. `is_correct` says that the code is faithful, that each access has its bank
  // and that the layout is sound. These and the claims above are all that the theorems in
  // simulation.stet, safety.stet and nesting.stet ask for.
  claim if succeeds { simulation.is_correct(result.program, result.evidence) }
  claim if succeeds and result.nesting is :fits(depths) {
    nesting.rules_out_overflow(result.program.image.code, depths)
  }

  // Where the switches and the marked variables are.
  claim if succeeds { emit.no_switch_follows_a_skip(result.program.image.code) }
  claim if succeeds {
    every i, variable in written.variables {
      if variable.is_marked { result.program.places[i].bank is none }
    }
  }

  // How long the code is.
  claim if succeeds { result.program.image.code.size <= max_words }
  claim if succeeds and result.unplanned is some(cost) {
    result.program.image.code.size <= cost.words
  }

  claim if succeeds {
    placement.choose(result.program.source, chip) returns found
      and found.words == result.program.image.code.size
  }

  // When it's refused: only if no chip could hold it, if there's no room, or if the placement that
  // was found makes too many words.
  claim if fails and startup.prepend(written) is some(whole) {
    placement.choose(whole, chip) fails
      or (placement.choose(whole, chip) returns found and found.words > max_words)
  }

  source = startup.prepend(written)
    else fail TooLong { words: startup.words_if_too_long(written, chip) }
  statements = source.statements
  sizes = source.variables.map(variable => variable.size)
  Placement { homes, words } = placement.choose(source, chip)
  places = layout.lay_out(chip, sizes, homes) else panic("the homes were chosen to fit")
  for i, variable in source.variables {
    if variable.is_marked and homes[i] is not none { panic("a marked variable wasn't shared") }
  }

  if words > max_words { fail TooLong { words } }

  assembly = emit.emit(statements, places, switches.where_needed(statements, homes))
  image = Image { chip, code: assembly.code }
  program = Program { source, image, origins: assembly.origins, starts: assembly.starts, places }
  evidence = safety.find_evidence(assembly.code)
  if not safety.is_safe(program, evidence) { panic("an access may have the wrong bank selected") }

  none_shared: List<Home> = List.filled(sizes.size, 0)
  naive = cost_of(statements, switches.for_every_access(statements, none_shared))
  unplanned = declared_order.place(chip, source.variables)
    .map(declared => cost_of(statements, switches.where_needed(statements, declared)))
  Build { program, evidence, naive, unplanned, nesting: nesting.analyze(assembly.code) }
}

// A theorem, which nothing has to call. Firmware with no marked variable that builds for a chip
// with only the banks' own bytes also builds with shared bytes added, and is no longer.
pub fn shared_bytes_cost_no_words(source: Firmware, chip: Chip, max_words: WordCount) -> Bool {
  proved require every variable in source.variables { not variable.is_marked }
  claim result

  proof if startup.prepend(source) is some(whole) {
    placement.shared_bytes_cost_no_words(whole, chip)
  }

  plain = build(source, chip.without_shared(), max_words) catch _ { return true }
  built = build(source, chip, max_words) catch _ { return false }
  built.program.image.code.size <= plain.program.image.code.size
}

// Another theorem. Firmware that builds for a chip also builds with more banks, and is no longer.
pub fn more_banks_cost_no_words(
  source: Firmware,
  chip: Chip,
  more_banks: BankCount,
  max_words: WordCount,
) -> Bool {
  proved require more_banks >= chip.banks
  claim result

  small = build(source, chip, max_words) catch _ { return true }
  large = build(source, chip.with_banks(more_banks), max_words) catch _ { return false }
  large.program.image.code.size <= small.program.image.code.size
}

fn cost_of(statements: [Statement], chosen: [Bank?]) -> Cost {
  Cost {
    switches: chosen.count(bank => bank is not none),
    words: emit.count_words(statements, chosen),
  }
}
