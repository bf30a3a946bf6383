// The code that gives variables their starting values. It goes before the firmware's own
// statements, and every later pass treats it just like them.
import ./firmware { Firmware, Statement }
import ./isa { Cell }

// Returns none if that would push a label past the last address of the largest chip.
pub fn prepend(source: Firmware) -> Firmware? { source.opening_with(statements(source)) }

pub fn statements(source: Firmware) -> List<Statement> {
  var added = List<Statement>()
  for i, variable in source.variables {
    for element, value in variable.values {
      if value == 0 { continue }
      added.push(load(value, variable.line))
      added.push(Statement {
        instruction: :update(:store, Cell { offset: u8(element) }),
        variable: i,
        line: variable.line,
      })
    }
  }

  added
}

fn load(value: u8, line: Size) -> Statement {
  Statement { instruction: :compute(:load, :literal(value)), line }
}
