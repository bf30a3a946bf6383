// The instruction set of the Mite, an invented 8-bit controller, and its encoding in 16-bit words.
//
// In hex, a word's first digit is its form:
//
//   0000 halt     100n bank n      4onn compute, literal    8tnn skip, literal
//   0001 ret      2aaa jump        5onn compute, direct     9tnn skip, direct    Dunn update, direct
//   0002 in       3aaa call        6onn compute, indexed    Atnn skip, indexed   Eunn update, indexed
//   0003 out
//
// o, t and u are rows of the tables below, counted from 0, so a new row has to go last.
must not panic

// The largest member of the family. The widths of a word's fields set these.
pub const max_banks = 8
pub const max_bank_size = 256
pub const max_words = 4096

pub type BankCount = Int where 2 <= it <= max_banks
pub type BankSize = Int where 1 <= it <= max_bank_size
pub type SharedSize = Int where 0 <= it < max_bank_size
pub type Bank = Int where 0 <= it < max_banks
pub type Address = Int where 0 <= it < max_words

// The data memory of one member of the family. The last `shared` offsets of every bank reach the
// same bytes, and the offsets below them are the bank's own.
pub data Chip { banks: BankCount, bank_size: BankSize, shared: SharedSize = 0 }
  where shared < bank_size

pub fn Chip.own_size(self) -> BankSize { @bank_size - @shared }

// The chip that has only the banks' own bytes.
pub fn Chip.without_shared(self) -> Chip {
  claim result.banks == @banks and result.bank_size + @shared == @bank_size and result.shared == 0

  Chip { banks: @banks, bank_size: @own_size() }
}

pub fn Chip.with_banks(self, banks: BankCount) -> Chip { Chip { ..self, banks } }

// A variable's bank, or none if it's in the shared bytes.
pub type Home = Bank?

pub const reset_bank: Bank = 0  // The one that's selected when the chip starts.

// Swaps the numbers of `bank` and the reset bank. The same variables are still together.
pub fn swap_with_reset_bank(homes: [Home], bank: Bank) -> List<Home> {
  homes.map(home => if home == bank {
    reset_bank
  } else if home == reset_bank {
    bank
  } else {
    home
  })
}

// Each of these leaves its answer in the register A, except `index`, which loads X.
pub table Compute | mnemonic: Str {
  load            | "load"
  index           | "index"
  add             | "add"
  subtract        | "sub"
  bit_and         | "and"
  bit_or          | "or"
  bit_xor         | "xor"
  shift_left      | "shl"
  shift_right     | "shr"
}

// Each of these changes a byte of memory.
pub table Update | mnemonic: Str {
  store          | "store"
  increment      | "inc"
  decrement      | "dec"
}

// When its test passes, a skip passes over exactly one word.
pub table Test | mnemonic: Str | opposite: Test {
  equal        | "skipeq"      | :unequal
  unequal      | "skipne"      | :equal
  less         | "skiplt"      | :at_least
  at_least     | "skipge"      | :less
  any_bits     | "skipany"     | :no_bits
  no_bits      | "skipnone"    | :any_bits
  zero         | "skipz"       | :nonzero
  nonzero      | "skipnz"      | :zero
}

pub fn Test.passes(self, a: u8, operand: u8) -> Bool {
  match self {
    :equal => a == operand
    :unequal => a != operand
    :less => a < operand
    :at_least => a >= operand
    :any_bits => (a & operand) != 0
    :no_bits => (a & operand) == 0
    :zero => operand == 0
    :nonzero => operand != 0
  }
}

pub proof fn opposite_disagrees(condition: Test, a: u8, operand: u8) {
  claim condition.opposite.passes(a, operand) != condition.passes(a, operand)
}

// A shared byte, or one of whichever bank is selected. If it's indexed, X is added to the offset.
pub data Cell { offset: u8, is_indexed: Bool = false }

pub type Operand = literal(u8) | memory(Cell)

pub type Instruction =
  | compute(Compute, Operand)
  | update(Update, Cell)
  | skip(Test, Operand)
  | select(Bank)
  | jump(Address)
  | call(Address)
  | ret
  | input
  | output
  | halt

// Returns the memory that the instruction reads or writes.
pub fn Instruction.cell(self) -> Cell? {
  match self {
    :compute(_, :memory(cell)) | :update(_, cell) | :skip(_, :memory(cell)) => cell
    :compute(_, :literal(_)) | :skip(_, :literal(_)) => none
    :select(_) | :jump(_) | :call(_) | :ret | :input | :output | :halt => none
  }
}

pub fn Instruction.disassemble(self) -> Text {
  match self {
    :compute(operation, operand) => "{operation.mnemonic} {operand.disassemble()}"
    :update(operation, cell) => "{operation.mnemonic} {Operand.memory(cell).disassemble()}"
    :skip(condition, operand) => "{condition.mnemonic} {operand.disassemble()}"
    :select(bank) => "bank {bank}"
    :jump(target) => "jump {target.hex(3)}"
    :call(target) => "call {target.hex(3)}"
    :ret => "ret"
    :input => "in"
    :output => "out"
    :halt => "halt"
  }
}

fn Operand.disassemble(self) -> Text {
  match self {
    :literal(value) => "{value}"
    :memory(cell) => if cell.is_indexed { "[{cell.offset}+x]" } else { "[{cell.offset}]" }
  }
}

pub fn encode(instruction: Instruction) -> u16 {
  claim decode(result) == instruction

  match instruction {
    :halt => 0x0000
    :ret => 0x0001
    :input => 0x0002
    :output => 0x0003
    :select(bank) => u16(0x1000 + bank)
    :jump(target) => u16(0x2000 + target)
    :call(target) => u16(0x3000 + target)
    :compute(operation, operand) => u16(0x4000 + 0x100 * Int(operation) + operand_bits(operand))
    :skip(condition, operand) => u16(0x8000 + 0x100 * Int(condition) + operand_bits(operand))
    :update(operation, cell) => u16(0xC000 + 0x100 * Int(operation) + operand_bits(:memory(cell)))
  }
}

fn operand_bits(operand: Operand) -> Int {
  match operand {
    :literal(value) => value
    :memory(cell) => Int(cell.offset) + if cell.is_indexed { 0x2000 } else { 0x1000 }
  }
}

// Returns none if the word isn't an instruction.
pub fn decode(word: u16) -> Instruction? {
  form = Int(word) / 0x1000
  rest = Int(word) % 0x1000
  row = rest / 0x100
  byte = u8(rest % 0x100)
  cell = Cell { offset: byte, is_indexed: form % 4 == 2 }
  operand: Operand = if form % 4 == 0 { :literal(byte) } else { :memory(cell) }

  match form {
    0x0 if rest == 0 => :halt
    0x0 if rest == 1 => :ret
    0x0 if rest == 2 => :input
    0x0 if rest == 3 => :output
    0x1 => :select(try Bank.of(rest))
    0x2 => :jump(rest)
    0x3 => :call(rest)
    0x4..=0x6 => :compute(try Compute.all.get(row), operand)
    0x8..=0xA => :skip(try Test.all.get(row), operand)
    0xD | 0xE => :update(try Update.all.get(row), cell)
    else => none
  }
}
