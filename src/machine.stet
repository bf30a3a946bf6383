// An emulator of the Mite.
import ./image { Image }
import ./isa { Bank, Cell, Chip, Compute, Instruction, Operand }
import ./meaning

pub const stack_depth = 8

pub type Machine {
  pub readonly pc: Size = 0,
  pub readonly bank: Bank = 0,
  pub readonly stack: List<Size> = [],  // Return addresses, with the latest last.
  pub readonly a: u8 = 0,
  pub readonly x: u8 = 0,
  pub readonly chip: Chip,
  pub readonly memory: List<u8>,  // One bank after another. The shared bytes are kept in bank 0.
}
  claim @bank < @chip.banks and @memory.size == @chip.banks * @chip.bank_size

// What a step needs from the world outside.
pub type Event = nothing | wants_input | wrote(u8) | halted

pub table Fault   | message: Str {
  no_instruction  | "there's no instruction here"
  no_such_bank    | "the chip has no such bank"
  outside_bank    | "the access is past the end of the bank"
  stack_overflow  | "calls are nested too deeply for the stack"
  stack_underflow | "there's no call to return from"
}

// The machine as it comes out of reset, with bank 0 selected and zero in every byte.
pub fn Machine.new(chip: Chip) -> Machine {
  Machine { chip, memory: List.filled(chip.banks * chip.bank_size, u8(0)) }
}

// Answers a `wants_input`.
pub fn Machine.give_input(edit self, byte: u8) { @a = byte }

// Runs one instruction. After a fault or a halt, `pc` is still that instruction's address.
pub fn Machine.step(edit self, code: [Instruction]) -> Event fails Fault {
  instruction = code.get(@pc) else fail :no_instruction
  var next = @pc + 1, event = Event.nothing
  match instruction {
    :compute(operation, operand) => @compute(operation, @read(operand))
    :update(operation, cell) => {
      at = @locate(cell)
      @memory[at] = match operation {
        :store => @a
        :increment => @memory[at] +% 1
        :decrement => @memory[at] -% 1
      }
    }
    :skip(condition, operand) => if condition.passes(@a, @read(operand)) { next += 1 }
    :select(bank) => {
      if bank >= @chip.banks { fail :no_such_bank }
      @bank = bank
    }
    :jump(target) => next = target
    :call(target) => {
      if @stack.size >= stack_depth { fail :stack_overflow }
      @stack.push(next)
      next = target
    }
    :ret => next = @stack.pop() else fail :stack_underflow
    :input => event = :wants_input
    :output => event = :wrote(@a)
    :halt => return :halted
  }

  @pc = next
  event
}

fn Machine.compute(edit self, operation: Compute, value: u8) {
  claim @a == meaning.computed(operation, old @a, value)

  match operation {
    :load => @a = value
    :index => @x = value
    :add => @a = @a +% value
    :subtract => @a = @a -% value
    :bit_and => @a &= value
    :bit_or => @a |= value
    :bit_xor => @a ^= value
    :shift_left => @a = if value < 8 { @a <<% value } else { 0 }
    :shift_right => @a = if value < 8 { @a >> value } else { 0 }
  }
}

fn Machine.read(self, operand: Operand) -> u8 fails Fault {
  match operand {
    :literal(value) => value
    :memory(cell) => @memory[@locate(cell)]
  }
}

fn Machine.locate(self, cell: Cell) -> Size fails Fault {
  offset = Int(cell.offset) + if cell.is_indexed { Int(@x) } else { 0 }
  if offset >= @chip.bank_size { fail :outside_bank }
  if offset >= @chip.own_size() { offset } else { @bank * @chip.bank_size + offset }
}

pub type Ending = halted | out_of_input | out_of_steps | faulted(address: Size, Fault)

// Runs the image from reset. `receive` returns none when the input has ended.
pub fn run<E>(
  image: Image,
  max_steps: Size?,
  receive: fn() -> u8? fails E,
  send: fn(u8) fails E,
) -> Ending fails E {
  var machine = Machine.new(image.chip), steps = 0
  while steps != max_steps {
    event = machine.step(image.code) catch fault { return :faulted(machine.pc, fault) }
    match event {
      :nothing => {}
      :wants_input => machine.give_input(receive() else return :out_of_input)
      :wrote(byte) => send(byte)
      :halted => return :halted
    }

    steps += 1
  }

  :out_of_steps
}
