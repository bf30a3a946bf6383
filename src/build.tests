import random
import ./machine
import ./model { small_chip }

fn run(image: Image, input: [u8], max_steps: Size) -> (List<u8>, Bool) {
  var output = List<u8>(), used = 0
  ending = machine.run(
    image,
    max_steps,
    () => {
      used += 1
      input.get(used - 1)
    },
    byte => output.push(byte),
  )

  (output, ending is not :out_of_steps)
}

test "the image does what the firmware says" (seed: u64, has_recursion: Bool) {
  source = firmware.parse(model.random_source(seed, has_recursion))
  built = build(source, small_chip, isa.max_words).program
  var rng = random.new(seed)
  input = List.filled_by(20, _ => u8(rng.below(4)))

  // A statement takes from one to three of the machine's steps.
  (expected, has_ended) = model.interpret(source, input, 500)
  if has_ended {
    expect run(built.image, input, 1500) == (expected, true)
  } else {
    expect run(built.image, input, 1500).0.starts_with(expected)
    expect expected.starts_with(run(built.image, input, 500).0)
  }
}

test "every path brings each access its variable's bank" (seed: u64, has_recursion: Bool) {
  source = firmware.parse(model.random_source(seed, has_recursion))
  built = build(source, small_chip, isa.max_words).program
  for address, banks in model.possible_banks(built.image.code) {
    if built.image.code[address].cell() is none { continue }
    variable = source.statements[built.origins[address]].variable else panic("it's an access")
    expect banks.all(bank => bank == built.places[variable].bank)
  }
}

test "some path brings each switch another bank" (seed: u64) {
  built = build(firmware.parse(model.random_source(seed, false)), small_chip, isa.max_words).program
  for address, banks in model.possible_banks(built.image.code) {
    if built.image.code[address] is :select(bank) { expect banks.any(other => other != bank) }
  }
}

test "switches count against program memory" {
  source = firmware.parse("var a[4]\nvar b\ninc a\ninc b\nhalt")
  expect build(source, small_chip, 4).program.image.code.size == 4
  expect build(source, small_chip, 3) fails TooLong { words: 4 }
}

test "the size that savings are counted from is a real build's" (seed: u64) {
  source = firmware.parse(model.random_source(seed, true))
  built = build(source, small_chip, isa.max_words)
  banks = built.program.places.map(place => place.bank)
  chosen = switches.for_every_demand(source.statements.size, switches.find_demands(source), banks)
  code = emit.emit(source.statements, built.program.places, chosen).code

  expect built.naive.words == code.size
  expect built.naive.switches == source.statements.count(it => it.variable is not none)
  expect built.naive.words >= built.program.image.code.size
}
