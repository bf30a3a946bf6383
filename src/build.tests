// Builds random firmware. warning.tests, shared_bytes.tests, starting_values.tests and
// refusals.tests each have one more subject.
import random
import ./checks { expect_just_the_needed_switches, expect_same_run }
import ./helpers { built_from }
import ./model
import ./parser
import ./samples { small_chip }

// What the image does

test "the image does what tangled firmware says" (seed: u64, has_recursion: Bool) {
  text = samples.tangled(seed, has_recursion)
  built = built_from(text, small_chip).program
  var rng = random.new(seed)
  expect_same_run(text, built.image, List.filled_by(20, _ => u8(rng.below(4))), 500)
}

test "the image does what the firmware says, on any chip" (seed: u64) {
  sample = samples.short(seed)
  expect_same_run(
    sample.text,
    built_from(sample.text, sample.chip).program.image,
    sample.input,
    1000,
  )
}

test "an image that needs every bit of an address does what its firmware says" {
  set_time_limit(120s)
  sample = samples.long(u64(each(0..8)))
  image = built_from(sample.text, sample.chip).program.image
  expect image.code.size > isa.max_words / 2
  expect_same_run(sample.text, image, sample.input, 20_000)
}

// Where the switches are

test "every path brings each access its variable's bank" (seed: u64, has_recursion: Bool) {
  source = parser.parse(samples.tangled(seed, has_recursion))
  built = build(source, small_chip, isa.max_words).program
  for address, banks in model.possible_banks(built.image.code) {
    if built.image.code[address].cell() is none { continue }
    variable = source.statements[built.origins[address]].variable else panic("it's an access")
    expect banks.all(bank => bank == built.places[variable].bank)
  }
}

test "some path brings each switch another bank" (seed: u64) {
  built = built_from(samples.tangled(seed, false), small_chip).program
  for address, banks in model.possible_banks(built.image.code) {
    if built.image.code[address] is :select(bank) { expect banks.any(other => other != bank) }
  }
}

test "no switch is missing or needless, with recursion or on any chip" (seed: u64) {
  expect_just_the_needed_switches(built_from(samples.tangled(seed, true), small_chip).program)
  sample = samples.short(seed)
  expect_just_the_needed_switches(built_from(sample.text, sample.chip).program)
}

test "no switch is missing or needless in long firmware" {
  set_time_limit(120s)
  sample = samples.long(u64(each(8..12)))
  expect_just_the_needed_switches(built_from(sample.text, sample.chip).program)
}

test "the two ways of following paths agree where there's no recursion" (seed: u64) {
  built = built_from(samples.tangled(seed, false), small_chip).program
  expect model.possible_banks_at_any_depth(built.image.code)
    == model.possible_banks(built.image.code)
}

// How long the code is

test "firmware that just fits in its words still does with more banks" (seed: u64) {
  set_time_limit(120s)
  sample = samples.of_any_kind(seed)
  words = built_from(sample.text, sample.chip).program.image.code.size
  chip = sample.chip.with_banks(min(sample.chip.banks + 1 + Int(seed % 3), isa.max_banks))
  built = build(parser.parse(sample.text), chip, words).program
  expect built.image.chip == chip and built.image.code.size <= words
  expect_same_run(sample.text, built.image, sample.input, 500)
}

test "the size that savings are counted from is a real build's" (seed: u64) {
  source = parser.parse(samples.tangled(seed, true))
  built = build(source, small_chip, isa.max_words)
  banks = built.program.places.map(place => place.bank)
  chosen = switches.for_every_access(source.statements, banks)
  code = emit.emit(source.statements, built.program.places, chosen).code

  expect built.naive.words == code.size
  expect built.naive.switches == source.statements.count(it => it.variable is not none)
  expect built.naive.words >= built.program.image.code.size
}

// A change to samples.tests that draws other firmware needs a new total, from a
// program that passes this.
test "on the whole, code is no longer than it was" {
  var words = 0
  for seed in 0..20 {
    sample = samples.short(u64(seed))
    words += built_from(samples.tangled(u64(seed), true), small_chip).program.image.code.size
    words += built_from(sample.text, sample.chip).program.image.code.size
  }

  expect words <= 3512
}
