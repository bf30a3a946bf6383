// Turns statements into the controller's code, given the variables' places and the switches to add.
//
// A skip passes over one word, so it can't guard a statement that takes more. It's widened instead:
//
//     skipz a              skipnz a
//     store b      =>      jump next
//                          bank 1
//                          store b
//                    next:
import ./firmware { Statement }
import ./isa { Address, Bank, Cell, Instruction, Operand }
import ./layout { Place }
import ./translation

pub data Assembly {
  code: List<Instruction>,
  origins: List<Size>,  // For each word, the position of the statement that it was made for.
  starts: List<Size>,   // For each statement, its first address, and then the end.
}

pub spec fn no_switch_follows_a_skip(code: [Instruction]) -> Bool {
  every address in 1..code.size {
    not (code[address - 1] is :skip(_, _) and code[address] is :select(_))
  }
}

// `switches` has, for each statement, the bank to select just before it, if any.
pub fn emit(statements: [Statement], places: [Place], switches: [Bank?]) -> Assembly {
  require switches.size == statements.size
  proved require firmware.keeps_control(statements)
  claim no_switch_follows_a_skip(result.code)
  claim translation.is_faithful(statements, places, result.code, result.starts)
  claim result.code.size == count_words(statements, switches)
  claim translation.origins_agree(result.origins, result.starts)
  claim every word in result.code {
    if word is :select(bank) { switches.has(bank) }
  }

  is_wide = find_wide_skips(statements, switches)
  starts = start_addresses(switches, is_wide)
  var code = List<Instruction>(), origins = List<Size>()
  for i, statement in statements {
    invariant code.size == starts[i] and origins.size == code.size
    invariant every j in 0..i {
      translation.has_its_words(statements[j], j, places, code, starts)
    }

    invariant every j in 0..i {
      every address in starts[j]..starts[j + 1] { origins[address] == j }
    }

    if switches[i] is some(bank) { code.push(:select(bank)) }
    instruction = relocate(statement, places, starts)
    if is_wide[i] and instruction is :skip(condition, operand) {
      code.push(:skip(condition.opposite, operand))
      code.push(:jump(starts[i + 2]))
    } else {
      code.push(instruction)
    }

    origins.grow_to(code.size, i)
  }

  Assembly { code, origins, starts }
}

// Returns how many words `emit` would make, even if that's too many for it to address.
pub fn count_words(statements: [Statement], switches: [Bank?]) -> Size {
  start_addresses(switches, find_wide_skips(statements, switches))[statements.size]
}

// This goes backward, since a wide skip is itself too long for a skip before it.
fn find_wide_skips(statements: [Statement], switches: [Bank?]) -> List<Bool> {
  require switches.size == statements.size
  claim result.size == statements.size
  claim every i in 0..statements.size {
    result[i]
      == (statements[i].instruction is :skip(_, _)
        and i + 1 < statements.size
        and (switches[i + 1] is not none or result[i + 1]))
  }

  var is_wide = List.filled(statements.size, false)
  for i in reverse 1..statements.size {
    is_long = switches[i] is not none or is_wide[i]
    is_wide[i - 1] = is_long and statements[i - 1].instruction is :skip(_, _)
  }

  is_wide
}

// Returns each statement's first address, which is its switch's if it has one, and then the end.
fn start_addresses(switches: [Bank?], is_wide: [Bool]) -> List<Size> {
  claim result.size == switches.size + 1 and result[0] == 0
  claim every i in 0..switches.size {
    result[i + 1] == result[i] + 1 + Int(switches[i] is not none) + Int(is_wide[i])
  }

  var starts: List<Size> = [0]
  for i, switch in switches {
    starts.push(starts[i] + 1 + Int(switch is not none) + Int(is_wide[i]))
  }

  starts
}

fn relocate(statement: Statement, places: [Place], starts: [Size]) -> Instruction {
  claim translation.does_the_same(result, statement, places, starts)

  match statement.instruction {
    :compute(operation, :memory(cell)) =>
      :compute(operation, :memory(place_cell(cell, statement, places)))
    :skip(condition, :memory(cell)) =>
      :skip(condition, :memory(place_cell(cell, statement, places)))
    :update(operation, cell) => :update(operation, place_cell(cell, statement, places))
    :jump(target) => :jump(starts[target])
    :call(target) => :call(starts[target])
    :compute(_, :literal(_)) | :skip(_, :literal(_)) => statement.instruction
    :select(_) | :ret | :input | :output | :halt => statement.instruction
  }
}

fn place_cell(cell: Cell, statement: Statement, places: [Place]) -> Cell {
  variable = statement.variable else panic("a statement with a cell has a variable")
  Cell { ..cell, offset: u8(places[variable].start + cell.offset) }
}
