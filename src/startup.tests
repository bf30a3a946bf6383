import ./helpers { built_from }
import ./model
import ./parser
import ./samples

fn clears_a(code: Str) -> Bool {
  statements(parser.parse("var n = 5\n{code}\nhalt\nhalt")).size == 3
}

test "A is cleared for just the instructions that read it" {
  setter = each("in", "load 1", "load n")
  for mnemonic in samples.computes + samples.updates + samples.skips + ["index"] {
    ignores_a = ["load", "index", "inc", "dec", "skipz", "skipnz"].has(mnemonic)
    expect clears_a("{mnemonic} n") == not ignores_a
    expect not clears_a("{setter}\n{mnemonic} n")
  }
}

test clears_a {
  "out"                                   => true
  "index 1\ninc n\nout"                   => true
  "skipz n\nin\nout"                      => true
  "jump on\nin\non: out"                  => true
  "jump on\nout\non: in\nout"             => false
  "call r\nin\nr: out\nret"               => true
  "call r\nout\nr: inc n\nret"            => true
  "call r\nout\nr: in\nret"               => false
  "call r\nout\nr: skipz n\nin\nret"      => true
  "call r\nin\ncall r\nout\nhalt\nr: ret" => false
  "call stop\nout\nstop: halt"            => false
}

test "nothing is added if every value is zero, even if A is read" {
  expect statements(parser.parse("var a = 0\nvar b[2] = 0 0\nout\nhalt")).is_empty()
}

// With `bank 1` in place of each instruction that sets A, bank 0 is selected just while it's unset.
test "A is cleared just when some path reads it first" (seed: u64, has_recursion: Bool) {
  text = samples.tangled(seed, has_recursion)
  code = parser.parse(text).statements.map(statement => statement.instruction)
  mnemonics = code.map(instruction => Text(instruction.disassemble().cut(' ').0))
  marked = List.filled_by(code.size, at => {
    if ["load", "in"].has(mnemonics[at]) { Instruction.select(1) } else { code[at] }
  })

  readers = ["add", "store", "out", "skipeq", "skipne", "skiplt", "skipge", "skipany", "skipnone"]
  var is_read = false
  for at, banks in model.possible_banks_at_any_depth(marked) {
    if banks.has(0) and readers.has(mnemonics[at]) { is_read = true }
  }

  expect clears_a(text) == is_read
}

test "counting the startup code and the firmware apart gives the size of real code" (seed: u64) {
  set_time_limit(120s)
  sample = samples.with_any_values(seed)
  built = built_from(sample.text, sample.chip).program
  homes = built.places.map(place => place.bank)
  expect count_in_two_parts(parser.parse(sample.text), homes) == built.image.code.size
}
