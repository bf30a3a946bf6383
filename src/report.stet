// What a build prints.
import unicode
import ./build { Build, Cost }
import ./isa { Home }
import ./machine
import ./program { Program }

pub fn summary(built: Build) -> Text { "{bank_usage(built.program)}\n{savings(built)}" }

fn bank_usage(program: Program) -> Text {
  chip = program.image.chip
  var rows =
    List.filled_by(chip.banks, bank => usage(program, "bank {bank}", bank, chip.own_size()))
  if chip.shared > 0 { rows.push(usage(program, "shared", none, chip.shared)) }
  unicode.format_table(rows, [:left, :right, :left])
}

fn usage(program: Program, title: Str, home: Home, bytes: Size) -> List<Text> {
  var names = List<Text>(), used = 0
  for i, variable in program.source.variables {
    if program.places[i].bank != home { continue }
    names.push(if variable.size > 1 { "{variable.name}[{variable.size}]" } else { variable.name })
    used += variable.size
  }

  [title, "{used}/{bytes} bytes", names.join(" ")]
}

fn savings(built: Build) -> Text {
  code = built.program.image.code
  actual = Cost { switches: code.count(instruction => instruction is :select(_)), words: code.size }
  var rows: List<List<Text>> = [["", "switches", "words"]]
  rows.push(row("a switch for every access", built.naive))
  if built.unplanned is some(cost) { rows.push(row("variables in declared order", cost)) }
  rows.push(row("this build", actual))

  saved = built.naive.words - actual.words
  percent = 100.0 * F64(saved) / F64(built.naive.words)
  noun = if built.naive.words == 1 { "word" } else { "words" }
  unicode.format_table(rows, [:left, :right, :right])
    + "\nsaved {saved} of {built.naive.words} {noun} ({percent.to_fixed(1)}%)\n"
}

fn row(title: Str, cost: Cost) -> List<Text> { [title, "{cost.switches}", "{cost.words}"] }

// `calls` are the addresses of calls that can overflow the stack.
pub fn overflow_warning(program: Program, calls: [Size]) -> Text {
  lines = calls.map(call => "{program.source.statements[program.origins[call]].line}")
  "warning: calls can nest more than {machine.stack_depth} deep, at lines {lines.join(", ")}"
}

// One line for each word, with its address and code in hex, and the line that it was made for.
pub fn listing(program: Program) -> Text {
  var rows = List<List<Text>>()
  for address, instruction in program.image.code {
    statement = program.source.statements[program.origins[address]]
    var origin = "; line {statement.line}"
    if instruction.cell() is not none and statement.variable is some(variable) {
      origin.add(", {program.source.variables[variable].name}")
    }

    rows.push([
      address.hex(3),
      Int(isa.encode(instruction)).hex(4),
      instruction.disassemble(),
      origin,
    ])
  }

  unicode.format_table(rows, [])
}
