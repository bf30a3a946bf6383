import random
import ./helpers { built_from, run_image }
import ./interpreter
import ./machine
import ./model
import ./parser
import ./report
import ./samples { Sample, small_chip }

// A statement takes from one to three of the machine's steps, after `startup_words` of them.
fn expect_same_run(
  text: Text,
  image: Image,
  input: [u8],
  max_steps: Size,
  startup_words: Size = 0,
) {
  expected = interpreter.run(text, input, max_steps)
  (output, ending) = run_image(image, input, startup_words + 3 * max_steps)
  match expected.ending {
    :halted => expect ending == :halted
    :out_of_input => expect ending == :out_of_input
    :stack_overflow => expect ending is :faulted(_, :stack_overflow)
    :stack_underflow => expect ending is :faulted(_, :stack_underflow)
    :out_of_steps => {
      (early_output, early_ending) = run_image(image, input, startup_words + max_steps)
      expect early_ending == :out_of_steps and expected.output.starts_with(early_output)
    }
    :outside_array => {}
  }

  if expected.ending is :out_of_steps | :outside_array {
    expect output.starts_with(expected.output)
  } else {
    expect output == expected.output
  }
}

test "the image does what the firmware says" (seed: u64, has_recursion: Bool) {
  text = samples.tangled(seed, has_recursion)
  built = built_from(text, small_chip).program
  var rng = random.new(seed)
  expect_same_run(text, built.image, List.filled_by(20, _ => u8(rng.below(4))), 500)
}

test "the image does what the firmware says, on any chip" (seed: u64) {
  sample = samples.short(seed)
  expect_same_run(
    sample.text,
    built_from(sample.text, sample.chip).program.image,
    sample.input,
    1000,
  )
}

test "so does an image that needs every bit of an address" {
  set_time_limit(120s)
  sample = samples.long(u64(each(0..8)))
  image = built_from(sample.text, sample.chip).program.image
  expect image.code.size > isa.max_words / 2
  expect_same_run(sample.text, image, sample.input, 20_000)
}

test "every path brings each access its variable's bank" (seed: u64, has_recursion: Bool) {
  source = parser.parse(samples.tangled(seed, has_recursion))
  built = build(source, small_chip, isa.max_words).program
  for address, banks in model.possible_banks(built.image.code) {
    if built.image.code[address].cell() is none { continue }
    variable = source.statements[built.origins[address]].variable else panic("it's an access")
    expect banks.all(bank => bank == built.places[variable].bank)
  }
}

test "some path brings each switch another bank" (seed: u64) {
  built = built_from(samples.tangled(seed, false), small_chip).program
  for address, banks in model.possible_banks(built.image.code) {
    if built.image.code[address] is :select(bank) { expect banks.any(other => other != bank) }
  }
}

test "the two ways of following paths agree where there's no recursion" (seed: u64) {
  built = built_from(samples.tangled(seed, false), small_chip).program
  expect model.possible_banks_at_any_depth(built.image.code)
    == model.possible_banks(built.image.code)
}

fn expect_just_the_needed_switches(built: Program) {
  for address, banks in model.possible_banks_at_any_depth(built.image.code) {
    instruction = built.image.code[address]
    if instruction is :select(bank) { expect banks.any(other => other != bank) }
    if instruction.cell() is none { continue }
    variable = built.source.statements[built.origins[address]].variable else panic("it's an access")
    home = built.places[variable].bank else continue
    expect banks.all(bank => bank == home)
  }
}

test "no switch is missing or needless, with recursion or on any chip" (seed: u64) {
  expect_just_the_needed_switches(built_from(samples.tangled(seed, true), small_chip).program)
  sample = samples.short(seed)
  expect_just_the_needed_switches(built_from(sample.text, sample.chip).program)
}

test "nor in long firmware" {
  set_time_limit(120s)
  sample = samples.long(u64(each(8..12)))
  expect_just_the_needed_switches(built_from(sample.text, sample.chip).program)
}

// A switch is for the first access from there on that isn't to a shared byte, with only skips and
// their jumps in between.
fn expect_no_switch_for_shared_bytes(built: Program) {
  chip = built.image.chip
  for address, instruction in built.image.code {
    if instruction is not :select(_) { continue }
    served = built.image.code[address + 1..].first_where(word => {
      is_own = word.cell() is some(cell) and cell.offset < chip.bank_size - chip.shared
      is_own or word is not :skip(_, _) | :jump(_)
    })

    expect served?.cell() is some(cell) and cell.offset < chip.bank_size - chip.shared
  }
}

// Returns the address of the sample's own first instruction.
fn first_address(built: Program, sample: Sample) -> Size {
  built.starts[built.source.statements.size - interpreter.Interpreter.new(sample.text).lines.size]
}

fn expect_a_right_build(sample: Sample, max_steps: Size) {
  built = built_from(sample.text, sample.chip).program
  expect_same_run(sample.text, built.image, sample.input, max_steps, first_address(built, sample))
  expect_just_the_needed_switches(built)
  expect_no_switch_for_shared_bytes(built)

  var next_shared = sample.chip.bank_size - sample.chip.shared
  for i, variable in built.source.variables {
    if built.places[i].bank is not none {
      expect not variable.is_marked
      continue
    }

    expect built.places[i].start == next_shared
    next_shared += variable.size
  }
}

test "with shared bytes, the image does what the firmware says, with just the needed switches" (
  seed: u64,
) {
  set_time_limit(120s)
  expect_a_right_build(samples.short_with_shared(seed), 1000)
}

test "so does tangled firmware with shared bytes" (seed: u64, has_recursion: Bool) {
  set_time_limit(120s)
  var rng = random.new(seed)
  shared = rng.between(1, 6)
  chip = Chip { banks: 3, bank_size: 3 + shared, shared }
  text = samples.tangled(seed, has_recursion)
  expect_a_right_build(Sample { text, chip, input: List.filled_by(20, _ => u8(rng.below(4))) }, 500)
}

test "so does long firmware with shared bytes" {
  set_time_limit(120s)
  expect_a_right_build(samples.long_with_shared(u64(each(0..3))), 20_000)
}

test "firmware that just fits in its words still does with shared bytes added" (seed: u64) {
  set_time_limit(120s)
  source = parser.parse(samples.tangled(seed, true))
  words = build(source, small_chip, isa.max_words).program.image.code.size
  shared = Int(seed % 12) + 1
  chip = Chip { banks: small_chip.banks, bank_size: small_chip.bank_size + shared, shared }
  expect build(source, chip, words).program.image.code.size <= words
}

test "firmware that just fits in its words still does with more banks" (seed: u64) {
  set_time_limit(120s)
  sample = samples.of_any_kind(seed)
  words = built_from(sample.text, sample.chip).program.image.code.size
  chip = sample.chip.with_banks(min(sample.chip.banks + 1 + Int(seed % 3), isa.max_banks))
  built = build(parser.parse(sample.text), chip, words).program
  expect built.image.chip == chip and built.image.code.size <= words
  expect_same_run(sample.text, built.image, sample.input, 500)
}

test "the size that savings are counted from is a real build's" (seed: u64) {
  source = parser.parse(samples.tangled(seed, true))
  built = build(source, small_chip, isa.max_words)
  banks = built.program.places.map(place => place.bank)
  chosen = switches.for_every_access(source.statements, banks)
  code = emit.emit(source.statements, built.program.places, chosen).code

  expect built.naive.words == code.size
  expect built.naive.switches == source.statements.count(it => it.variable is not none)
  expect built.naive.words >= built.program.image.code.size
}

// A change to samples.tests that draws other firmware needs a new total, from a
// program that passes this.
test "on the whole, code is no longer than it was" {
  var words = 0
  for seed in 0..20 {
    sample = samples.short(u64(seed))
    words += built_from(samples.tangled(u64(seed), true), small_chip).program.image.code.size
    words += built_from(sample.text, sample.chip).program.image.code.size
  }

  expect words <= 3512
}

test "with starting values, the image does what the firmware says" (seed: u64) {
  set_time_limit(120s)
  expect_a_right_build(samples.with_any_values(seed), 500)
}

test "every variable has its starting value at the first instruction" (seed: u64) {
  set_time_limit(120s)
  sample = samples.with_any_values(seed)
  built = built_from(sample.text, sample.chip).program
  first = first_address(built, sample)
  var mite = machine.Machine.new(sample.chip)
  for _ in 0..first { expect mite.step(built.image.code) == :nothing }
  expect mite.pc == first and mite.x == 0 and mite.stack.is_empty()

  meant = interpreter.Interpreter.new(sample.text).memory
  for i, place in built.places {
    bank = mite.memory[(place.bank else 0) * sample.chip.bank_size..]
    expect bank[place.start..place.end].map(it => Int(it)) == meant[built.source.variables[i].name]
  }
}

test "starting values of zero change neither the image, the listing nor the report" (seed: u64) {
  set_time_limit(120s)
  sample = samples.of_any_kind(seed)
  plain = built_from(sample.text, sample.chip)
  zeroed = built_from(samples.with_values(sample.text, seed, limit: 1), sample.chip)
  expect image.encode(zeroed.program.image) == image.encode(plain.program.image)
  expect report.listing(zeroed.program) == report.listing(plain.program)
  expect report.summary(zeroed) == report.summary(plain)
}
