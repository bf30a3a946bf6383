// The code that gives variables their starting values. It goes before the firmware's own
// statements, and every later pass treats it just like them.
import ./declared_order
import ./firmware { Firmware, Statement, Variable }
import ./flow
import ./isa { Cell, Chip, Home, Instruction }
import ./meaning { State }
import ./packing
import ./placement
import ./switches

// Returns none if that would push a label past the last address of the largest chip.
pub fn prepend(source: Firmware) -> Firmware? {
  claim if result is some(whole) { is_prepended(whole, source) }
  claim if is_all_zero(source.variables) { result == source }
  claim if result is none {
    statements(source).size + source.statements.size > isa.max_words
  }

  source.opening_with(statements(source))
}

pub fn statements(source: Firmware) -> List<Statement> {
  claim sets_values(result, source.variables)
  claim if is_all_zero(source.variables) { result.is_empty() }

  var added = List<Statement>()
  for i, variable in source.variables {
    invariant every j in 0..i {
      every element, value in source.variables[j].values {
        value == 0 or has_store(added, j, element)
      }
    }

    for element, value in variable.values {
      invariant every at in 0..added.size { is_load_or_right_store(added, at, source.variables) }

      if value == 0 { continue }
      added.push(load(value, variable.line))
      added.push(Statement {
        instruction: :update(:store, Cell { offset: u8(element) }),
        variable: i,
        line: variable.line,
      })
    }
  }

  // The chip starts with zero in A, and firmware may count on that.
  if added.last()?.line is some(line) and may_read_first_a(source) { added.push(load(0, line)) }
  added
}

fn load(value: u8, line: Size) -> Statement {
  Statement { instruction: :compute(:load, :literal(value)), line }
}

// Whether some path reads A before anything has set it.
fn may_read_first_a(source: Firmware) -> Bool {
  (unset, set) = (0, 1)
  code = source.statements.map(statement => statement.instruction)
  marks: List<Size?> = code.map(it => if it is :compute(:load, _) | :input { set } else { none })
  for at, arriving in flow.analyze(code, marks, unset, 2).arriving {
    if arriving.has(unset) and reads_a(code[at]) { return true }
  }

  false
}

fn reads_a(instruction: Instruction) -> Bool {
  match instruction {
    :compute(operation, _) => operation is not :load | :index
    :update(operation, _) => operation is :store
    :skip(condition, _) => condition is not :zero | :nonzero
    :output => true
    :select(_) | :jump(_) | :call(_) | :ret | :input | :halt => false
  }
}

// Returns the size to report when `prepend` returns none. The search then can't see the startup
// code, so the declared order may do better.
pub fn words_if_too_long(source: Firmware, chip: Chip) -> Size fails packing.NoRoom {
  words = count_in_two_parts(source, placement.choose(source, chip).homes)
  declared = declared_order.place(chip, source.variables) else return words
  min(words, count_in_two_parts(source, declared))
}

// Counts the startup code and the firmware just as any code is counted, but each by itself.
fn count_in_two_parts(source: Firmware, homes: [Home]) -> Size {
  added = statements(source)
  halt = source.with_only_a_halt()
  alone = halt.opening_with(added) else panic("a halt has no label to push")
  added_words = placement.count_words(alone, homes) - halt.statements.size

  // The startup code has no branches, so the firmware starts with the last bank that it needed. A
  // count starts from reset, so that bank is given reset's number.
  last_bank = added.filter_map(it => switches.bank_needed(it, homes)).last() else isa.reset_bank
  added_words + placement.count_words(source, isa.swap_with_reset_bank(homes, last_bank))
}

// `whole` is `written`, after code that sets its starting values.
pub spec fn is_prepended(whole: Firmware, written: Firmware) -> Bool {
  whole.ends_with(written)
    and sets_values(
      whole.statements[..whole.statements.size - written.statements.size],
      written.variables,
    )
}

spec fn is_all_zero(variables: [Variable]) -> Bool {
  every variable in variables {
    every value in variable.values { value == 0 }
  }
}

// The code only loads numbers and stores starting values, and it stores all that aren't zero.
spec fn sets_values(code: [Statement], variables: [Variable]) -> Bool {
  (every at in 0..code.size { is_load_or_right_store(code, at, variables) })
    and every i, variable in variables {
      every element, value in variable.values { value == 0 or has_store(code, i, element) }
    }
}

spec fn is_load_or_right_store(code: [Statement], at: Int, variables: [Variable]) -> Bool {
  0 <= at < code.size and match code[at].instruction {
    :compute(:load, :literal(_)) => true
    :update(:store, cell) => not cell.is_indexed
      and code[at].variable is some(i)
      and i < variables.size
      and cell.offset < variables[i].values.size
      and at > 0
      and code[at - 1].instruction is :compute(:load, :literal(value))
      and value == variables[i].values[cell.offset]
    else => false
  }
}

spec fn has_store(code: [Statement], variable: Int, element: Int) -> Bool {
  any statement in code {
    statement.variable == variable
      and statement.instruction is :update(:store, cell)
      and cell.offset == element
  }
}

// The startup code has run as far as `state.at`, and has changed only A and the bytes it stored.
pub spec fn is_partway(whole: Firmware, state: State) -> Bool {
  0 <= state.at <= whole.statements.size
    and state.x == 0
    and state.stack.size == 0
    and (if state.at > 0
        and whole.statements[state.at - 1].instruction is :compute(:load, :literal(value)) {
          state.a == value
        })
    and every i, variable in whole.variables {
      every element in 0..variable.size {
        state.byte(i, element)
          == if has_store(whole.statements[..state.at], i, element) {
            variable.values.get(element) else 0
          } else {
            0
          }
      }
    }
}

pub proof fn step_stays_partway(whole: Firmware, written: Firmware, state: State) {
  require is_prepended(whole, written), is_partway(whole, state)
  require state.at < whole.statements.size - written.statements.size
  claim state.event(whole) is :nothing
  claim state.after(whole, 0) returns next and next.at == state.at + 1 and is_partway(whole, next)
}
