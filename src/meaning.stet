// What firmware means, as README.md describes it, with no banks and no addresses. Only proofs use
// this. It mustn't call the emulator's arithmetic or `Test.passes`, since it's what they're held
// to.
import ./firmware { Firmware, Statement }
import ./isa { Cell, Compute, Operand, Test }
import ./machine { Event }

pub spec data State {
  at: Int,  // The position of the next statement.
  a: u8,
  x: u8,
  stack: List<Int>,                 // The statements to return to, with the latest last.
  memory: SpecMap<(Int, Int), u8>,  // What's been written, by variable and element.
}

// Why firmware goes no further.
pub type Stop =
  | halted
  | stack_overflow
  | stack_underflow
  | outside_array  // X has left its array, so the rest depends on the placement.
  | malformed      // A statement or a variable is missing, which the parser rules out.

// `events` has one for each statement that was completed.
pub spec data Run { state: State, events: List<Event>, stop: Stop? }

// Runs one statement for each of `inputs`, from reset. If that's `in`, it reads that byte.
pub spec fn run(source: Firmware, inputs: [u8]) -> Run {
  input = inputs.last() else return Run { state: reset(), events: [], stop: none }
  so_far = run(source, inputs[..inputs.size - 1])
  if so_far.stop is not none { return so_far }
  state = so_far.state.after(source, input) catch stop { return Run { ..so_far, stop } }
  Run { state, events: so_far.events + [so_far.state.event(source)], stop: none }
}

pub spec fn reset() -> State {
  State { at: 0, a: 0, x: 0, stack: [], memory: SpecMap<(Int, Int), u8>() }
}

pub spec fn State.byte(self, variable: Int, element: Int) -> u8 {
  @memory.get((variable, element)) else 0
}

// What the world outside sees of the next statement.
pub spec fn State.event(self, source: Firmware) -> Event {
  match source.statements.get(@at)?.instruction {
    some(:input) => :wants_input
    some(:output) => :wrote(@a)
    else => :nothing
  }
}

// Returns the state after the next statement.
pub spec fn State.after(self, source: Firmware, input: u8) -> State fails Stop {
  // Nothing is promised after this stop, so it must never be an excuse for a fixed index.
  claim if fails :outside_array {
    source.statements.get(@at)?.instruction.cell() is some(cell) and cell.is_indexed and @x > 0
  }

  statement = source.statements.get(@at) else fail :malformed
  next = State { ..self, at: @at + 1 }
  match statement.instruction {
    :compute(operation, operand) => {
      value = @read(source, statement, operand)
      if operation is :index { return State { ..next, x: value } }
      State { ..next, a: computed(operation, @a, value) }
    }
    :update(operation, cell) => {
      (variable, element) = @locate(source, statement, cell)
      value = match operation {
        :store => @a
        :increment => (@byte(variable, element) + 1) % 256
        :decrement => (@byte(variable, element) + 255) % 256
      }

      State { ..next, memory: @memory.with_entry((variable, element), value) }
    }
    :skip(condition, operand) => if skips(condition, @a, @read(source, statement, operand)) {
      State { ..self, at: @at + 2 }
    } else {
      next
    }
    :jump(target) => State { ..self, at: target }
    :call(target) => {
      if @stack.size >= 8 { fail :stack_overflow }
      State { ..self, at: target, stack: @stack + [@at + 1] }
    }
    :ret => {
      back = @stack.last() else fail :stack_underflow
      State { ..self, at: back, stack: @stack[..@stack.size - 1] }
    }
    :input => State { ..next, a: input }
    :output | :select(_) => next
    :halt => fail :halted
  }
}

spec fn State.read(self, source: Firmware, statement: Statement, operand: Operand) -> u8
    fails Stop {
  match operand {
    :literal(value) => value
    :memory(cell) => {
      (variable, element) = @locate(source, statement, cell)
      @byte(variable, element)
    }
  }
}

// Returns the variable and its element.
pub spec fn State.locate(self, source: Firmware, statement: Statement, cell: Cell) -> (Int, Int)
    fails Stop {
  variable = statement.variable else fail :malformed
  declared = source.variables.get(variable) else fail :malformed
  element = cell.offset + if cell.is_indexed { Int(@x) } else { 0 }
  if element >= declared.size { fail :outside_array }
  (variable, element)
}

// Returns the new A.
pub spec fn computed(operation: Compute, a: u8, value: u8) -> u8 {
  match operation {
    :load => value
    :index => a
    :add => (a + value) % 256
    :subtract => (a + 256 - value) % 256
    :bit_and => a & value
    :bit_or => a | value
    :bit_xor => a ^ value
    :shift_left => (a << min(value, 8)) % 256
    :shift_right => a / (1 << min(value, 8))
  }
}

spec fn skips(condition: Test, a: u8, value: u8) -> Bool {
  match condition {
    :equal => a == value
    :unequal => a != value
    :less => a < value
    :at_least => a >= value
    :any_bits => (a & value) != 0
    :no_bits => (a & value) == 0
    :zero => value == 0
    :nonzero => value != 0
  }
}
