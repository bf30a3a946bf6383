// Runs firmware straight from its text, as README.md describes it. It has no banks, and shares
// nothing with the program, so that a slip in the parser or the emulator shows up as a difference.

pub type Ending =
  | halted
  | out_of_input
  | out_of_steps
  | stack_overflow
  | stack_underflow
  | outside_array  // What happens next depends on the placement.

pub data Run {
  output: List<u8> = [],
  ending: Ending = :out_of_steps,
  executed: Set<Size> = Set(),  // Positions among the instructions.
}

// The operand is empty if there's none.
pub data Line { mnemonic: Text, operand: Text }

pub type Interpreter {
  pub readonly lines: List<Line> = [],
  labels: Map<Text, Size> = Map(),
  pub readonly memory: Map<Text, List<Int>> = Map(),
  a: Int = 0,
  x: Int = 0,
}

// This takes variables, labels and instructions, with numbers in decimal.
pub fn Interpreter.new(text: Text) -> Interpreter {
  var interpreter = Interpreter {}
  for line in text.lines() {
    var words = line.words().list()
    if words is ["var", word, ..] {
      (name, size) = split_subscript(word, "1")
      var bytes = (line.cut('=').1 else "").words().map(value => number(value))
      bytes.grow_to(number(size), 0)
      interpreter.memory[name] = bytes
      continue
    }

    if words[0].strip_suffix(":") is some(label) {
      interpreter.labels[label] = interpreter.lines.size
      _ = words.remove(0)
    }

    interpreter.lines.push(Line { mnemonic: words[0], operand: words.get(1) else "" })
  }

  interpreter
}

fn split_subscript(word: Str, otherwise: Str) -> (Text, Text) {
  (name, subscript) = word.trim_suffix("]").cut('[')
  (name, subscript else otherwise)
}

fn number(word: Str) -> Int { word.to_int() else panic("it's a number") }

pub fn run(text: Text, input: [u8], max_steps: Size) -> Run {
  var interpreter = Interpreter.new(text), found = Run {}
  var at = 0, used = 0, stack = List<Int>()
  for _ in 0..max_steps {
    line = copy interpreter.lines[at]
    found.executed.add(at)
    at += 1
    match line.mnemonic {
      "halt" => return Run { ..found, ending: :halted }
      "jump" => at = interpreter.labels[line.operand]
      "call" => {
        if stack.size == 8 { return Run { ..found, ending: :stack_overflow } }
        stack.push(at)
        at = interpreter.labels[line.operand]
      }
      "ret" => at = stack.pop() else return Run { ..found, ending: :stack_underflow }
      "in" => {
        interpreter.a = input.get(used) else return Run { ..found, ending: :out_of_input }
        used += 1
      }
      "out" => found.output.push(u8(interpreter.a))
      else => {
        value = interpreter.read(line.operand) else return Run { ..found, ending: :outside_array }
        if line.mnemonic.starts_with("skip") {
          at += Int(skips(line.mnemonic, interpreter.a, value))
        } else {
          interpreter.apply(line, value)
        }
      }
    }
  }

  found
}

fn Interpreter.locate(self, operand: Str) -> (Text, Int) {
  (name, subscript) = split_subscript(operand, "0")
  (name, if subscript == "x" { @x } else { number(subscript) })
}

fn Interpreter.read(self, operand: Str) -> Int? {
  if operand.to_int() is some(literal) { return literal }
  (name, element) = @locate(operand)
  @memory[name].get(element)
}

fn Interpreter.write(edit self, operand: Str, value: Int) {
  (name, element) = @locate(operand)
  @memory[name][element] = value.floor_mod(256)
}

fn Interpreter.apply(edit self, line: Line, value: Int) {
  match line.mnemonic {
    "load" => @a = value
    "index" => @x = value
    "add" => @a = (@a + value) % 256
    "sub" => @a = (@a + 256 - value) % 256
    "and" => @a &= value
    "or" => @a |= value
    "xor" => @a ^= value
    "shl" => for _ in 0..value { @a = @a * 2 % 256 }
    "shr" => for _ in 0..value { @a /= 2 }
    "store" => @write(line.operand, @a)
    "inc" => @write(line.operand, value + 1)
    "dec" => @write(line.operand, value - 1)
    else => panic("README.md has no such instruction")
  }
}

fn skips(mnemonic: Str, a: Int, value: Int) -> Bool {
  match mnemonic {
    "skipeq" => a == value
    "skipne" => a != value
    "skiplt" => a < value
    "skipge" => a >= value
    "skipany" => (a & value) != 0
    "skipnone" => (a & value) == 0
    "skipz" => value == 0
    "skipnz" => value != 0
    else => panic("README.md has no such skip")
  }
}
