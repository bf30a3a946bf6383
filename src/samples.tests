// Draws random firmware of two kinds. A `short` or `long` sample is for any chip, has every
// instruction, and is orderly enough that most of it runs. `tangled` firmware is small, and its
// jumps and calls can land anywhere.
import random
import ./interpreter
import ./isa { Chip }

pub data Sample { text: Text, chip: Chip, input: List<u8> }

pub const computes: List<Text> = ["load", "add", "sub", "and", "or", "xor", "shl", "shr"]
pub const updates: List<Text> = ["store", "inc", "dec"]

pub const skips: List<Text> = [
  "skipeq", "skipne", "skiplt", "skipge", "skipany", "skipnone", "skipz", "skipnz",
]

// A routine has `length` steps, and a step is usually one instruction. `wildness` is the chance of
// one that may end the run or trap it.
data Shape { routines: Size, length: Size, wildness: F64, has_shared: Bool = false }

data Variable { size: Size, is_marked: Bool }

// `sizes` is for the variables v0, v1 and so on.
type Writer { rng: random.Rng, sizes: List<Size>, shape: Shape }

pub fn short(seed: u64) -> Sample {
  write(seed, Shape { routines: 4, length: 20, wildness: 0.02 })
}

pub fn long(seed: u64) -> Sample {
  write(seed, Shape { routines: 40, length: 45, wildness: 0.0 })
}

pub fn short_with_shared(seed: u64) -> Sample {
  write(seed, Shape { routines: 4, length: 20, wildness: 0.02, has_shared: true })
}

pub fn long_with_shared(seed: u64) -> Sample {
  write(seed, Shape { routines: 40, length: 45, wildness: 0.0, has_shared: true })
}

// Firmware of either kind, for a chip with shared bytes or without.
pub fn of_any_kind(seed: u64) -> Sample {
  var rng = random.new(seed)
  match rng.below(4) {
    0 => short(seed)
    1 => short_with_shared(seed)
    else => {
      shared = rng.below(2)
      Sample {
        text: tangled(seed, rng.chance(0.5)),
        chip: Chip { banks: 3, bank_size: 4 + shared, shared },
        input: List.filled_by(20, _ => u8(rng.below(4))),
      }
    }
  }
}

pub fn with_any_values(seed: u64) -> Sample {
  sample = of_any_kind(seed)
  Sample { ..sample, text: with_values(sample.text, seed) }
}

// Gives most of the variables some starting values, each below `limit`. Most of a long array's are
// zero, so that the firmware still fits the largest chip.
pub fn with_values(text: Text, seed: u64, limit: Size = 256) -> Text {
  var rng = random.new(seed), changed = ""
  for line in text.lines() {
    changed.add(line)
    if line.starts_with("var ") and rng.chance(0.7) {
      size = line.cut('[').1?.cut(']').0.to_int() else 1
      changed.add(" =")
      for _ in 0..[size, rng.between(1, size)][rng.below(2)] {
        changed.add(
          " {if rng.below(size + 2) < 8 and rng.chance(0.8) { rng.below(limit) } else { 0 }}"
        )
      }
    }

    changed.add("\n")
  }

  changed
}

// The main loop calls each routine in turn.
fn write(seed: u64, shape: Shape) -> Sample {
  Shape { routines, length, .. } = shape
  var rng = random.new(seed)
  bank_size = [rng.between(1, 8), rng.between(1, 256), 256][rng.below(3)]
  var chip = Chip { banks: rng.between(2, 8), bank_size }
  if shape.has_shared { chip = with_shared_bytes(edit rng, chip) }
  variables = random_variables(edit rng, chip)
  sizes = variables.map(variable => variable.size)
  input = rng.bytes(routines * length / 2)

  var writer = Writer { rng, sizes, shape }, text = ""
  for i, variable in variables {
    text.add("var v{i}[{variable.size}]{if variable.is_marked { " shared" } else { "" }}\n")
  }

  text.add("top: in\n")
  for routine in 0..routines { text.add("call r{routine}_0\n") }
  text.add("jump top\n")
  for routine in 0..routines {
    for step in 0..length {
      text.add("r{routine}_{step}: {writer.step(routine, step)}\n")
    }

    text.add("r{routine}_{length}: out\nret\n")
  }

  Sample { text, chip, input }
}

fn with_shared_bytes(edit rng: random.Rng, chip: Chip) -> Chip {
  bank_size = max(chip.bank_size, 2)
  most = [min(4, bank_size - 1), bank_size - 1][rng.below(2)]
  Chip { banks: chip.banks, bank_size, shared: rng.between(1, most) }
}

// Cuts up to three variables from each bank and from the shared bytes, so they're sure to fit.
fn random_variables(edit rng: random.Rng, chip: Chip) -> List<Variable> {
  var variables = List<Variable>()
  for _ in 0..chip.banks {
    variables.append(cut(edit rng, chip.bank_size - chip.shared))
  }

  if chip.shared > 0 {
    for variable in cut(edit rng, chip.shared) {
      variables.push(Variable { ..variable, is_marked: rng.chance(0.3) })
    }
  }

  rng.shuffle(edit variables)
  variables
}

fn cut(edit rng: random.Rng, bytes: Size) -> List<Variable> {
  var variables = List<Variable>(), room = Int(bytes)
  for _ in 0..rng.between(1, 3) {
    if room == 0 { break }
    size = [1, rng.between(1, room), room][rng.below(3)]
    variables.push(Variable { size, is_marked: false })
    room -= size
  }

  variables
}

// Between steps X is usually 0 or 1, which is inside any array of two bytes or more. A step of
// several lines begins with `out`, so that a skip before it does no harm.
fn Writer.step(edit self, routine: Size, step: Size) -> Text {
  if @rng.chance(@shape.wildness) { return @wild_step() }
  if @rng.below(2 * @shape.length) == 0 and routine + 1 < @shape.routines {
    return "call r{@rng.between(routine + 1, @shape.routines - 1)}_0"
  }

  variable = @rng.below(@sizes.size)
  element = @rng.below(@sizes[variable])
  match @rng.below(32) {
    0..=7 => "{@one_of(computes)} {@operand()}"
    8..=12 => "{@one_of(updates)} {@cell()}"
    13..=19 => "{@one_of(skips)} {@operand()}"
    20 | 21 => "in"
    22 => "index {@rng.below(2)}"
    23 => "out\nand 1\nstore v{variable}[{element}]\nindex v{variable}[{element}]"
    24 => "out\nindex {element}\n{@one_of(computes + updates)} v{variable}[x]\nindex 0"
    25 => "jump r{routine}_{min(step + @rng.between(1, 4), @shape.length)}"
    26 => "out\nin\nskipge 64\njump r{routine}_{@rng.between(max(step - 4, 0), step)}"
    else => "out"
  }
}

fn Writer.wild_step(edit self) -> Text {
  anywhere = "r{@rng.below(@shape.routines)}_{@rng.between(0, @shape.length)}"
  @one_of(["halt", "ret", "jump {anywhere}", "call {anywhere}", "index {@cell()}"])
}

fn Writer.operand(edit self) -> Text {
  match @rng.below(4) {
    0 => "{@rng.below(10)}"
    1 => "{@rng.below(256)}"
    else => @cell()
  }
}

// An array's ends are favored, so that what's stored is often read again.
fn Writer.cell(edit self) -> Text {
  variable = @rng.below(@sizes.size)
  size = @sizes[variable]
  match @rng.below(3) {
    0 if size > 1 => "v{variable}[x]"
    1 => "v{variable}[{size - 1}]"
    else => "v{variable}"
  }
}

fn Writer.one_of(edit self, choices: [Text]) -> Text { choices[@rng.below(choices.size)] }

// Whatever `tangled` declares fits in this chip, but never in one bank.
pub const small_chip = Chip { banks: 3, bank_size: 4 }

const tangled_variables: Text = "var a\nvar list[3]\nvar b\nvar c\nvar pair[2]\nvar d\nvar e\n"
const tangled_cells: List<Text> = ["a", "b", "c", "d", "e", "list[2]", "list[x]", "pair", "pair[x]"]
pub const tangled_routines = 4

// Every line has a label, so a jump can land anywhere, such as behind a skip or in another routine.
// Without recursion, control only passes to later routines.
pub fn tangled(seed: u64, has_recursion: Bool) -> Text {
  var rng = random.new(seed), source = tangled_variables
  length = rng.between(2, 12)
  for routine in 0..tangled_routines {
    for line in 0..length {
      source.add("r{routine}_{line}: ")
      source.add(tangled_line(edit rng, routine, length, has_recursion))
      source.add("\n")
    }

    source.add("r{routine}_{length}: out\n")
    source.add(if routine == 0 { "in\njump r0_0\n" } else { "ret\n" })
  }

  source
}

fn tangled_line(edit rng: random.Rng, routine: Int, length: Int, has_recursion: Bool) -> Text {
  cell = tangled_cells[rng.below(tangled_cells.size)]
  skip = isa.Test.all[rng.below(isa.Test.all.size)].mnemonic
  other = rng.between(if has_recursion { 1 } else { routine + 1 }, tangled_routines + 1)
  match rng.below(20) {
    0 => "in"
    1 => "out"
    2 => "index {rng.below(2)}"
    3 | 4 => "store {cell}"
    5 => "inc {cell}"
    6 => "dec {cell}"
    7 => "load {cell}"
    8 | 9 => "add {cell}"
    10 | 11 => "{skip} {cell}"
    12 | 13 => "{skip} {rng.below(4)}"
    14 => "jump r{routine}_{rng.between(0, length)}"
    15 if routine > 0 => "ret"
    16 if routine > 0 and other < tangled_routines => "jump r{other}_{rng.below(length)}"
    17..=19 if other < tangled_routines => "call r{other}_0"
    else => "out"
  }
}

// If the samples stopped early, the tests that run them would pass and show little.
test "the samples run every instruction, with every kind of operand" {
  var seen = Set<(Text, Text)>(), endings = Set<interpreter.Ending>()
  for seed in 0..100 {
    sample = short(u64(seed))
    lines = interpreter.Interpreter.new(sample.text).lines
    found = interpreter.run(sample.text, sample.input, 1000)
    endings.add(found.ending)
    for at in found.executed { seen.add((lines[at].mnemonic, kind_of(lines[at].operand))) }
  }

  for kind in ["number", "direct", "indexed"] {
    for mnemonic in computes + skips + ["index"] { expect seen.has((mnemonic, kind)) }
  }

  for mnemonic in updates {
    expect seen.has((mnemonic, "direct")) and seen.has((mnemonic, "indexed"))
  }

  expect endings.has(:halted) and endings.has(:out_of_input) and endings.has(:stack_overflow)
}

fn kind_of(operand: Str) -> Text {
  if operand.ends_with("[x]") {
    "indexed"
  } else if operand.starts_with("v") {
    "direct"
  } else {
    "number"
  }
}

test "the long samples run most of their instructions" {
  sample = long(u64(each(0..8)))
  expect interpreter.run(sample.text, sample.input, 20_000).executed.size > 1500
}
