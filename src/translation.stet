// What it takes for code to be a translation of firmware: which words may stand for a statement.
// It leaves open where the switches go, which is for safety.stet to judge.
import ./firmware { Statement }
import ./isa { Cell, Instruction, Operand }
import ./layout { Place }

// The words for statement i are those from `starts[i]` up to `starts[i + 1]`, and there are no
// others.
pub spec fn is_faithful(
  statements: [Statement],
  places: [Place],
  code: [Instruction],
  starts: [Size],
) -> Bool {
  starts.size == statements.size + 1
    and starts[0] == 0
    and starts[statements.size] == code.size
    and every i, statement in statements { has_its_words(statement, i, places, code, starts) }
}

// Each word is put down to the statement that it's for.
pub spec fn origins_agree(origins: [Size], starts: [Size]) -> Bool {
  every i in 0..starts.size - 1 {
    every address in starts[i]..starts[i + 1] { address < origins.size and origins[address] == i }
  }
}

// A statement has at most one switch, and then its own word. A skip has to land on the statement
// after next, either by passing over a statement of one word, or as its opposite over a jump.
pub spec fn has_its_words(
  statement: Statement,
  i: Int,
  places: [Place],
  code: [Instruction],
  starts: [Size],
) -> Bool {
  if not (0 <= i < starts.size - 1 and starts[i] < starts[i + 1] <= code.size) { return false }
  at = own_address(code, starts[i])
  next = starts[i + 1]
  if at == next { return false }
  :skip(condition, named) = statement.instruction
    else return next == at + 1 and does_the_same(code[at], statement, places, starts)

  i + 2 < starts.size
    and code[at] is :skip(tested, operand)
    and is_same_operand(operand, named, statement, places)
    and if next == at + 1 {
      tested == condition and starts[i + 2] == next + 1
    } else {
      next == at + 2
        and tested == condition.opposite
        and code[at + 1] is :jump(target)
        and target == starts[i + 2]
    }
}

// The address of the word that does the work of the statement that begins at `start`.
pub spec fn own_address(code: [Instruction], start: Int) -> Int {
  if 0 <= start < code.size and code[start] is :select(_) { start + 1 } else { start }
}

// The word has the statement's operation, and its operand or target.
pub spec fn does_the_same(
  word: Instruction,
  statement: Statement,
  places: [Place],
  starts: [Size],
) -> Bool {
  match statement.instruction {
    :compute(operation, named) => word is :compute(done, operand)
      and done == operation
      and is_same_operand(operand, named, statement, places)
    :update(operation, named) => word is :update(done, cell)
      and done == operation
      and is_same_cell(cell, named, statement, places)
    :skip(condition, named) => word is :skip(tested, operand)
      and tested == condition
      and is_same_operand(operand, named, statement, places)
    :jump(label) => word is :jump(target) and label < starts.size and target == starts[label]
    :call(label) => word is :call(target) and label < starts.size and target == starts[label]
    :select(_) | :ret | :input | :output | :halt => word == statement.instruction
  }
}

spec fn is_same_operand(
  operand: Operand,
  named: Operand,
  statement: Statement,
  places: [Place],
) -> Bool {
  match named {
    :literal(_) => operand == named
    :memory(named_cell) =>
      operand is :memory(cell) and is_same_cell(cell, named_cell, statement, places)
  }
}

spec fn is_same_cell(cell: Cell, named: Cell, statement: Statement, places: [Place]) -> Bool {
  statement.variable is some(variable)
    and variable < places.size
    and cell.offset == places[variable].start + named.offset
    and cell.is_indexed == named.is_indexed
}
