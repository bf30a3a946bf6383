// The code that gives variables their starting values. It goes before the firmware's own
// statements, and every later pass treats it just like them.
import ./firmware { Firmware, Statement }
import ./flow
import ./isa { Cell, Instruction }

// Returns none if that would push a label past the last address of the largest chip.
pub fn prepend(source: Firmware) -> Firmware? { source.opening_with(statements(source)) }

pub fn statements(source: Firmware) -> List<Statement> {
  var added = List<Statement>()
  for i, variable in source.variables {
    for element, value in variable.values {
      if value == 0 { continue }
      added.push(load(value, variable.line))
      added.push(Statement {
        instruction: :update(:store, Cell { offset: u8(element) }),
        variable: i,
        line: variable.line,
      })
    }
  }

  // The chip starts with zero in A, and firmware may count on that.
  if added.last()?.line is some(line) and may_read_first_a(source) { added.push(load(0, line)) }
  added
}

fn load(value: u8, line: Size) -> Statement {
  Statement { instruction: :compute(:load, :literal(value)), line }
}

// Whether some path reads A before anything has set it.
fn may_read_first_a(source: Firmware) -> Bool {
  (unset, set) = (0, 1)
  code = source.statements.map(statement => statement.instruction)
  marks: List<Size?> = code.map(it => if it is :compute(:load, _) | :input { set } else { none })
  for at, arriving in flow.analyze(code, marks, unset, 2).arriving {
    if arriving.has(unset) and reads_a(code[at]) { return true }
  }

  false
}

fn reads_a(instruction: Instruction) -> Bool {
  match instruction {
    :compute(operation, _) => operation is not :load | :index
    :update(operation, _) => operation is :store
    :skip(condition, _) => condition is not :zero | :nonzero
    :output => true
    :select(_) | :jump(_) | :call(_) | :ret | :input | :halt => false
  }
}
