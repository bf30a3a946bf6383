import random

test "every kind of line" {
  source = """
    ; A comment, and then a blank line.

    const count = 3
    var log[count]
    top: load ';'    ; a quoted semicolon starts no comment
      skiplt later;nor does one need a space
    again:
      store log[2]
      xor 0xfF
      inc log[x]
      index count
      call again
      add ' '
      jump top\r
    var later
    """

  parsed = parse(source)
  expect parsed.variables
    == [Variable { name: "log", size: 3, line: 4 }, Variable { name: "later", size: 1, line: 15 }]
  expect parsed.statements == [
    Statement { line: 5, instruction: :compute(:load, :literal(';')) },
    Statement { line: 6, instruction: :skip(:less, :memory(Cell { offset: 0 })), variable: 1 },
    Statement { line: 8, instruction: :update(:store, Cell { offset: 2 }), variable: 0 },
    Statement { line: 9, instruction: :compute(:bit_xor, :literal(255)) },
    Statement {
      line: 10,
      instruction: :update(:increment, Cell { offset: 0, is_indexed: true }),
      variable: 0,
    },
    Statement { line: 11, instruction: :compute(:index, :literal(3)) },
    Statement { line: 12, instruction: :call(2) },
    Statement { line: 13, instruction: :compute(:add, :literal(' ')) },
    Statement { line: 14, instruction: :jump(0) },
  ]
}

const var_form = "expected var NAME[SIZE] shared = VALUE ..., with only NAME required"

test "a variable can be marked as shared, and that can still be a name" {
  expect parse("var a shared\nvar log[4] shared ; a comment\nvar shared\nhalt").variables == [
    Variable { name: "a", size: 1, is_marked: true, line: 1 },
    Variable { name: "log", size: 4, is_marked: true, line: 2 },
    Variable { name: "shared", size: 1, line: 3 },
  ]

  expect parse("var shared shared\ninc shared\nhalt").variables[0].is_marked
  expect parse("const shared = 2\nvar a[shared] shared\nhalt").variables[0].size == 2
  expect complaint("shared: jump shared") == "none"
  expect complaint(each("var shared a", "var a shared shared", "var a Shared")) == "1: {var_form}"
}

test "a variable can have starting values" {
  source = """
    const full = 255
    var limit = 200 ; a comment
    var marks[6] = '-' 0 0x23 ' ' ';'
    var ticks shared = full
    var log[2] shared = '=' 0
    var shared = 1
    halt
    """

  expect parse(source).variables == [
    Variable { name: "limit", size: 1, values: [200], line: 2 },
    Variable { name: "marks", size: 6, values: ['-', 0, 0x23, ' ', ';'], line: 3 },
    Variable { name: "ticks", size: 1, is_marked: true, values: [255], line: 4 },
    Variable { name: "log", size: 2, is_marked: true, values: ['=', 0], line: 5 },
    Variable { name: "shared", size: 1, values: [1], line: 6 },
  ]
}

test "starting values are refused at their line" {
  malformed = each("var", "var a =", "var a shared = ; 1", "var a =1", "var a= 1", "var = 1")
  expect complaint("in\n{malformed}\nhalt") == "2: {var_form}"
  expect complaint("var a = 1\nvar b[2] = 1 2 0\nhalt") == "2: `b` has 2 bytes, but 3 values"
  expect complaint("var a = 0 0") == "1: `a` has 1 byte, but 2 values"
  expect complaint("var a\nvar b = 255\nvar c = 256\nhalt") == "3: `256` isn't from 0 to 255"
  expect complaint("var a = -1") == "1: can't read `-1` as a number"
  expect complaint("var a = late\nconst late = 1\nhalt")
    == "1: `late` has to be declared before this line"
  expect complaint("var a\nvar b = a") == "2: can't read `a` as a number"
  expect complaint("var a[2] = 1 shared") == "1: {var_form}"
  expect complaint("var a = 1") == "1: there are no instructions"
}

fn complaint(source: [u8]) -> Text {
  _ = parse(source) catch mistake { return "{mistake.line}: {mistake.message}" }
  "none"
}

test complaint {
  ""                          => "1: there are no instructions"
  "in\nout"                   => "2: end with a jump, ret or halt that can't be skipped"
  "skipeq 1\nhalt"            => "2: end with a jump, ret or halt that can't be skipped"
  "jump end\nend:"            => "1: no instruction follows `end`"
  "var a\ncall a"             => "2: `a` isn't a label"
  "var a\na: halt"            => "2: `a` is already declared"
  "var x"                     => "1: `x` can't be a name"
  "2go: halt"                 => "1: `2go` can't be a name"
  "var a b"                   => "1: {var_form}"
  "var a=5"                   => "1: {var_form}"
  "var a[2]=3"                => "1: {var_form}"
  "var a[]"                   => "1: {var_form}"
  "const a 1"                 => "1: expected const NAME = VALUE"
  "var a[0]"                  => "1: an array has 1 to 256 bytes"
  "var a[257]"                => "1: an array has 1 to 256 bytes"
  "var a[2"                   => "1: expected ] at the end of `a[2`"
  "var a[2]\nload a[2]"       => "2: `a[2]` is past the end of `a`"
  "load a"                    => "1: `a` isn't declared"
  "load a[1]"                 => "1: `a` isn't a variable"
  "load 256"                  => "1: `256` isn't from 0 to 255"
  "load -1"                   => "1: can't read `-1` as a number"
  "load 99999999999999999999" => "1: can't read `99999999999999999999` as a number"
  "load '['\nhalt"            => "none"
  "\u{FEFF}halt"              => "none"
  "in\r\r\n\u{C}\nhalt\r"     => "none"
  "store 1"                   => "1: store needs a variable"
  "bank 1"                    => "1: leave bank switches out, since they're added for you"
  "load"                      => "1: `load` isn't an instruction"
  "fly 1"                     => "1: `fly 1` isn't an instruction"
  "top: var b"                => "1: `var b` isn't an instruction"
  "a: b: halt"                => "1: `b: halt` isn't an instruction"
  ['\n', 0xFF]                => "2: this line isn't UTF-8"
}

test "a var line whose parts run together, or are out of order, is shown the whole form" {
  name = each("a", "a[2]", "a['=']", "a[']']", "a[n]")
  value = each("5", "'='", "']'", "n")
  expect complaint("const n = 2\nvar {name} shared = {value}\nhalt") == "none"

  rest = each(
    "={value}",
    "= {value}",
    " ={value}",
    "={value} shared",
    " shared={value}",
    " = {value} shared",
    " = shared {value}",
    " shared = {value} shared",
  )

  expect complaint("const n = 2\nvar {name}{rest}\nhalt") == "2: {var_form}"
}

test "a var line whose brackets are empty, or run into the next word, is shown the whole form" {
  name = each("a[]", "a[]shared", "a[2]shared")
  expect complaint("var {name}{each("", " shared", " = 1 2")}\nhalt") == "1: {var_form}"
}

test "a constant that's called shared is a value, and nothing else of that name is" {
  expect parse("const shared = 7\nvar a[2] = 5 shared\nhalt").variables
    == [Variable { name: "a", size: 2, values: [5, 7], line: 2 }]
  expect complaint("var a[2] = 5 shared\nconst shared = 7\nhalt")
    == "1: `shared` has to be declared before this line"

  other = each("var shared", "shared: in")
  expect complaint("{other}\nvar a = 5 shared\nhalt") == "2: {var_form}"
  expect complaint("var a = 5 shared\n{other}\nhalt") == "1: {var_form}"
}

// Each of these needs `n` to be a constant already.
const early_uses: List<Text> = ["var a = n", "var a[2] shared = 1 n", "var a[n]", "const m = n"]

test "a name is only called undeclared if no line declares it" {
  use = early_uses[each(0..early_uses.size)]
  between = each("", "in\n", "fly away\nvar\n", "; var n\nvar nn\njump n\n")
  expect complaint("{use}\n{between}halt") == "1: `n` isn't declared"
  for constant in [
    "const n = 2",
    "  const n = 999 ; too large",
    "const n=2",
    "const n = 2\nvar n",
  ] {
    expect complaint("{use}\n{between}{constant}\nhalt")
      == "1: `n` has to be declared before this line"
  }

  for other in ["var n", "var n[2] shared = 1", "n:", "n: out"] {
    expect complaint("{other}\n{use}\nhalt") == "2: can't read `n` as a number"
    expect complaint("{use}\n{between}{other}\nhalt") == "1: can't read `n` as a number"
  }
}

test "a name that's used on the line that declares it isn't called undeclared" {
  expect complaint("\u{FEFF}const n = n\nhalt") == "1: `n` has to be declared before this line"
  expect complaint(each("var n = n", "var n[n]")) == "1: can't read `n` as a number"
}

test "an unknown instruction is reported ahead of its operand" {
  mnemonic = each("fly", "var", "const", "b:", "halt", "in", "LOAD")
  operand = each("1", "a", "top", "missing", "256", "a[9]", "a[", "missing[1]", "'ab'")
  expect complaint("var a\ntop: {mnemonic} {operand}\nhalt")
    == "2: `{mnemonic} {operand}` isn't an instruction"
}

test "the longest firmware" {
  expect complaint("halt\n".repeat(4096)) == "none"
  expect complaint("halt\n".repeat(4097)) == "4097: no Mite holds more than 4096 instructions"
}

test "every byte can be written in each way, as a value or as an index" {
  for value in 0..=255 {
    var ways: List<Text> = ["{value}", "0x{value.hex(2)}", "named"]
    if 32 <= value < 127 { ways.push("'{Char(u8(value))}'") }
    for way in ways {
      parsed = parse("const named = {value}\nvar a\nvar b[256]\nadd {way}\ninc b[{way}]\nhalt")
      expect parsed.statements[0].instruction == :compute(:add, :literal(u8(value)))
      expect parsed.statements[1].instruction == :update(:increment, Cell { offset: u8(value) })
      expect parsed.statements[1].variable == 1
    }
  }
}

test "a carriage return doesn't hide the instruction after a comment" {
  expect complaint("load 1 ; on\rload 0\nout\nhalt") == "1: end each line with LF or CR LF"
}

// Unicode's line breaks. An editor may start a new line at any of them.
const usual_breaks: List<Text> = ["\n", "\r\n"]
const rare_breaks: List<Text> = ["\r", "\u{B}", "\u{C}", "\u{85}", "\u{2028}", "\u{2029}"]

test "firmware has every instruction that an editor shows, or is refused" (seed: u64) {
  var rng = random.new(seed), source = "", is_usual = true
  count = rng.between(1, 8)
  for i in 0..count {
    source.add("add {i}")
    source.add(["", " ", ";", " ; 200 °C … ';'", "\n; add 9"][rng.below(5)])
    if rng.below(count) == 0 {
      source.add(rare_breaks[rng.below(rare_breaks.size)])
      is_usual = false
    } else {
      source.add(usual_breaks[rng.below(usual_breaks.size)])
    }
  }

  parsed = parse("{source}out\nhalt") catch _ {
    expect not is_usual
    return
  }

  expect parsed.statements.map(statement => statement.instruction)
    == List.filled_by(count, i => Instruction.compute(:add, :literal(u8(i)))) + [:output, :halt]
}
