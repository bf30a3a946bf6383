// Reads the text of firmware.
import ./firmware { Firmware, Statement, Variable }
import ./isa { Address, BankSize, Cell, Compute, Instruction, Operand, Test, Update }

pub data Mistake { line: Size, message: Text }

const byte_order_mark = "\u{FEFF}"
const var_usage = "expected var NAME[SIZE] shared = VALUE ..., with only NAME required"

type Kind = constant | variable | label
type Operation = compute(Compute) | skip(Test) | update(Update)

// The value is a constant's byte, or the position of a variable or of a label's instruction. It's
// none until the line that declares the name has been read.
data Meaning { kind: Kind, value: Size? = none }

// An instruction that's waiting for the names that are declared after it.
data Pending { line: Size, words: List<Str> }

type Parser {
  names: Map<Text, Meaning>,  // Every name, even one whose line is yet to come.
  line: Size = 0,
  variables: List<Variable> = [],
}
  claim every _, meaning in @names {
    if meaning.kind is :variable and meaning.value is some(it) { it < @variables.size }
  }

pub fn parse(source: [u8]) -> Firmware fails Mistake {
  text = source.strip_prefix(byte_order_mark) else source
  var parser = Parser { names: find_names(text) }, pending = List<Pending>()
  for bytes in text.split('\n') {
    parser.line += 1
    line = bytes.utf8() else fail parser.mistake("this line isn't UTF-8")
    if has_inner_break(line) { fail parser.mistake("end each line with LF or CR LF") }
    words = split_words(line)
    rest = parser.declare_names(words, pending.size)
    if rest.is_empty() { continue }
    if pending.size == isa.max_words {
      fail parser.mistake("no Mite holds more than {isa.max_words} instructions")
    }

    pending.push(Pending { line: parser.line, words: rest })
  }

  var statements = List<Statement>()
  for each_pending in pending {
    invariant every statement in statements {
      if statement.instruction is :jump(target) | :call(target) { target < pending.size }
    }

    parser.line = each_pending.line
    statements.push(parser.statement(each_pending.words, pending.size))
  }

  check_end(statements)
  Firmware.new(parser.variables, statements)
}

// Returns the kind of name that a line declares, and the word for that name, which is empty if it's
// missing. The rest of the line isn't checked.
fn find_declaration(words: [Str]) -> (Kind, Str)? {
  match try words.first() {
    "const" => (:constant, words.get(1) else "")
    "var" => (:variable, words.get(1) else "")
    first => (:label, try first.strip_suffix(":"))
  }
}

// Returns what each name is first declared as, even by a line that has a mistake. That lets a
// refusal tell a name that's declared too late from one that's never declared.
fn find_names(source: [u8]) -> Map<Text, Meaning> {
  var names = Map<Text, Meaning>()
  for bytes in source.split('\n') {
    line = bytes.utf8_lossy()
    words = split_words(line)
    (kind, word) = find_declaration(words) else continue
    _ = names.get_or_insert(word.cut('[').0.cut('=').0, Meaning { kind })
  }

  names
}

// Some editors show such a line as two and some as one, so it's unclear where a comment would end.
fn has_inner_break(line: Str) -> Bool {
  for character in line.trim().chars {
    if character is '\r' | '\u{B}' | '\u{C}' | '\u{85}' | '\u{2028}' | '\u{2029}' { return true }
  }

  false
}

// Splits a line at its spaces, and leaves out its comment. A quoted character does neither.
fn split_words(line: Str) -> List<Str> {
  var words = List<Str>(), rest = line.trim_start()
  while not rest.is_empty() and rest[0] != ';' {
    var size = 0
    while rest.get(size) is some(byte) and not byte.is_space() and byte != ';' {
      size += if rest.bytes[size..] is ['\'', _, '\'', ..] { 3 } else { 1 }
    }

    words.push(rest[..size])
    rest = rest[size..].trim_start()
  }

  words
}

fn check_end(statements: [Statement]) fails Mistake {
  last = statements.last() else fail Mistake { line: 1, message: "there are no instructions" }
  may_be_skipped = statements is [.., previous, _] and previous.instruction is :skip(_, _)
  if may_be_skipped or last.instruction is not :jump(_) | :ret | :halt {
    fail Mistake { line: last.line, message: "end with a jump, ret or halt that can't be skipped" }
  }
}

fn Parser.mistake(self, message: Str) -> Mistake { Mistake { line: @line, message } }

// Records the names that a line declares, and returns the words of its instruction, if it has one.
fn Parser.declare_names(edit self, words: [Str], position: Size) -> [Str] fails Mistake {
  (kind, name) = find_declaration(words) else return words
  match kind {
    :constant => {
      [_, _, "=", value] = words else fail @mistake("expected const NAME = VALUE")
      @declare(name, :constant, @byte(value))
    }
    :variable => @declare_variable(words[1..])
    :label => {
      @declare(name, :label, position)
      return words[1..]
    }
  }

  words[..0]
}

fn Parser.declare_variable(edit self, words: [Str]) fails Mistake {
  is_marked = words is [_, "shared", ..]
  written = match words {
    [_] | [_, "shared"] => words[..0]
    [_, "=", _, ..] => words[2..]
    [_, "shared", "=", _, ..] => words[3..]
    else => fail @mistake(var_usage)
  }

  is_mark_misplaced = written.has("shared") and @names.get("shared")?.kind != :constant
  if is_mark_misplaced or is_misshapen(words[0]) { fail @mistake(var_usage) }

  (name, subscript) = @split_subscript(words[0])
  number = if subscript is some(text) { @number(text) } else { 1 }
  size = BankSize.of(number) else fail @mistake("an array has 1 to 256 bytes")
  values = written.map(word => @byte(word))
  if values.size > size {
    fail @mistake("`{name}` has {size.with_noun("byte", "bytes")}, but {values.size} values")
  }

  @variables.push(Variable { name, size, is_marked, values, line: @line })
  @declare(name, :variable, @variables.size - 1)
}

// Whether a variable's NAME[SIZE] has empty brackets, or runs on into the rest of its line.
fn is_misshapen(word: Str) -> Bool {
  // SIZE can be a quoted character, as in a['=']. That's a number and not punctuation, so a digit
  // stands in for it. Leaving it out would make the brackets look empty.
  unquoted = word.replace("'='", "0").replace("']'", "0")
  unquoted.has('=') or unquoted.ends_with("[]") or (unquoted.has(']') and not word.ends_with("]"))
}

fn Parser.declare(edit self, name: Str, kind: Kind, value: Size) fails Mistake {
  proved require if kind is :variable { value < @variables.size }

  if not is_name(name) { fail @mistake("`{name}` can't be a name") }
  if @names.get(name)?.value is not none { fail @mistake("`{name}` is already declared") }
  @names[name] = Meaning { kind, value }
}

// Returns none unless the name has been declared as that kind by now.
fn Parser.look_up(self, name: Str, kind: Kind) -> Size? {
  meaning = try @names.get(name)
  if meaning.kind == kind { meaning.value } else { none }
}

// x stands for the index register.
fn is_name(word: Str) -> Bool {
  word.bytes is [first, ..]
    and not first.is_digit()
    and word.bytes.all(byte => byte.is_letter() or byte.is_digit() or byte == '_')
    and word != "x"
}

fn Parser.statement(self, words: [Str], statement_count: Size) -> Statement fails Mistake {
  claim if succeeds { result.is_inside(@variables) }
  claim if succeeds and result.instruction is :jump(target) | :call(target) {
    target < statement_count
  }

  instruction: Instruction = match words {
    ["in"] => :input
    ["out"] => :output
    ["ret"] => :ret
    ["halt"] => :halt
    ["jump", label] => :jump(@target(label, statement_count))
    ["call", label] => :call(@target(label, statement_count))
    ["bank", ..] => fail @mistake("leave bank switches out, since they're added for you")
    [mnemonic, operand] if find_operation(mnemonic) is some(operation) =>
      return @statement_with_operand(operation, operand)
    else => fail @mistake("`{words.join(" ")}` isn't an instruction")
  }

  Statement { instruction, line: @line }
}

fn find_operation(mnemonic: Str) -> Operation? {
  if Compute.all.first_where(it => it.mnemonic == mnemonic) is some(row) { return :compute(row) }
  if Test.all.first_where(it => it.mnemonic == mnemonic) is some(row) { return :skip(row) }
  :update(try Update.all.first_where(it => it.mnemonic == mnemonic))
}

fn Parser.statement_with_operand(self, operation: Operation, word: Str) -> Statement fails Mistake {
  (operand, variable) = @operand(word)
  instruction: Instruction = match operation {
    :compute(row) => :compute(row, operand)
    :skip(row) => :skip(row, operand)
    :update(row) => {
      :memory(cell) = operand else fail @mistake("{row.mnemonic} needs a variable")
      :update(row, cell)
    }
  }

  Statement { instruction, variable, line: @line }
}

fn Parser.target(self, name: Str, statement_count: Size) -> Address fails Mistake {
  position = @look_up(name, :label) else fail @mistake("`{name}` isn't a label")
  if position >= statement_count { fail @mistake("no instruction follows `{name}`") }
  position
}

// Returns the operand, and its variable if it has one.
fn Parser.operand(self, word: Str) -> (Operand, Size?) fails Mistake {
  if word.starts_with("'") { return (:literal(@byte(word)), none) }
  (name, subscript) = @split_subscript(word)
  variable = @look_up(name, :variable) else {
    if subscript is not none { fail @mistake("`{name}` isn't a variable") }
    return (:literal(@byte(word)), none)
  }

  if subscript == "x" {
    return (:memory(Cell { offset: 0, is_indexed: true }), variable)
  }

  element = if subscript is some(text) { @number(text) } else { 0 }
  if element >= @variables[variable].size { fail @mistake("`{word}` is past the end of `{name}`") }
  (:memory(Cell { offset: u8(element) }), variable)
}

// Splits "name[subscript]" into its two parts.
fn Parser.split_subscript(self, word: Str) -> (Str, Str?) fails Mistake {
  from word

  (name, some(rest)) = word.cut('[') else return (word, none)
  (name, rest.strip_suffix("]") else fail @mistake("expected ] at the end of `{word}`"))
}

fn Parser.byte(self, word: Str) -> u8 fails Mistake {
  u8.of(@number(word)) else fail @mistake("`{word}` isn't from 0 to 255")
}

fn Parser.number(self, word: Str) -> Int fails Mistake {
  if word.bytes is ['\'', character, '\''] { return character }
  if @look_up(word, :constant) is some(value) { return value }
  if is_name(word) {
    meaning = @names.get(word) else fail @mistake("`{word}` isn't declared")
    if meaning.kind is :constant {
      fail @mistake("`{word}` has to be declared before this line")
    }
  }

  value = if word.strip_prefix("0x") is some(hex) {
    hex.parse_digits(16)
  } else {
    word.parse_digits(10)
  }

  value else fail @mistake("can't read `{word}` as a number")
}
