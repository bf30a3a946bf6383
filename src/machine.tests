import ./helpers { run_image }
import ./isa { Test }

// Runs the code for up to 100 steps, on a chip with 2 banks of 4 bytes.
fn try_code(
  code: [Instruction],
  input: [u8] = [],
  shared: isa.SharedSize = 0,
) -> (List<u8>, Ending) {
  run_image(Image { chip: Chip { banks: 2, bank_size: 4, shared }, code }, input, 100)
}

fn load(value: u8) -> Instruction { :compute(:load, :literal(value)) }

fn computed(a: u8, operation: Compute, value: u8) -> u8 {
  try_code([load(a), :compute(operation, :literal(value)), :output]).0[0]
}

test computed {
  1, :load, 2             => 2
  1, :index, 2            => 1
  200, :add, 100          => 44
  1, :subtract, 2         => 255
  0b1100, :bit_and, 0b110 => 0b0100
  0b1100, :bit_or, 0b110  => 0b1110
  0b1100, :bit_xor, 0b110 => 0b1010
  0x81, :shift_left, 1    => 2
  0xFF, :shift_left, 8    => 0
  0x81, :shift_right, 7   => 1
  0xFF, :shift_right, 200 => 0
}

fn skips(a: u8, condition: Test, value: u8) -> Bool {
  try_code([load(a), :skip(condition, :literal(value)), :halt, :output, :halt]).0.size == 1
}

test skips {
  3, :equal, 3    => true
  3, :equal, 4    => false
  3, :less, 200   => true
  3, :less, 3     => false
  3, :any_bits, 6 => true
  3, :any_bits, 4 => false
  3, :zero, 0     => true
  0, :zero, 3     => false
}

test "each bank has its own bytes" {
  cell = Cell { offset: 3 }
  expect try_code([
    load(7),
    :update(:store, cell),
    :update(:increment, cell),
    :select(1),
    :update(:decrement, cell),
    :compute(:load, :memory(cell)),
    :output,
    :select(0),
    :compute(:index, :literal(2)),
    :compute(:load, :memory(Cell { offset: 1, is_indexed: true })),
    :output,
    :halt,
  ]) == ([255, 8], :halted)
}

test "the last offsets reach the same bytes from every bank, which start at zero" {
  (shared, offset) = (each(0..4), each(0..4))
  cell = Cell { offset: u8(offset) }
  count: List<Instruction> = [:update(:increment, cell), :compute(:load, :memory(cell)), :output]
  code = count + [:select(1)] + count + [:select(0)] + count + [:halt]
  expect try_code(code, shared: shared).0
    == if offset + shared >= 4 { [1, 2, 3] } else { [1, 1, 2] }
}

test "X past a bank's own bytes reaches the shared ones, and past those it faults" {
  indexed = Cell { offset: 1, is_indexed: true }
  code: List<Instruction> = [
    :select(1),
    :compute(:index, :literal(2)),
    :update(:decrement, indexed),
    :select(0),
    :compute(:load, :memory(Cell { offset: 3 })),
    :output,
    :compute(:index, :literal(3)),
    :update(:decrement, indexed),
  ]
  expect try_code(code, shared: 2) == ([255], :faulted(7, :outside_bank))
}

test "a call returns, and the run stops when the input ends" {
  expect try_code([:call(2), :jump(0), :input, :output, :ret], [5, 6]) == ([5, 6], :out_of_input)
}

test "faults, and the limit on steps" {
  far = Cell { offset: 255, is_indexed: true }
  expect try_code([load(1)]).1 == :faulted(1, :no_instruction)
  expect try_code([:select(2)]).1 == :faulted(0, :no_such_bank)
  expect try_code([:update(:store, Cell { offset: 4 })]).1 == :faulted(0, :outside_bank)
  expect try_code([:compute(:index, :literal(1)), :update(:store, far)]).1
    == :faulted(1, :outside_bank)
  expect try_code([:ret]).1 == :faulted(0, :stack_underflow)
  expect try_code([:output, :call(0)]) == (List.filled(9, u8(0)), :faulted(1, :stack_overflow))
  expect try_code([:output, :jump(0)]) == (List.filled(50, u8(0)), :out_of_steps)
}
