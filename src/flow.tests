// Tracks the selected bank, which is 0 at reset.
fn banks_arriving(code: [Instruction]) -> List<List<Size>> {
  marks: List<Size?> = code.map(it => if it is :select(bank) { Size(bank) } else { none })
  analyze(code, marks, 0, 8).arriving.map(set => set.list())
}

const branch = Instruction.skip(:equal, :literal(0))

test "paths meet after a skip, and at the top of a loop" {
  expect banks_arriving([branch, :select(1), :halt]) == [[0], [0], [0, 1]]
  expect banks_arriving([:output, :select(1), :jump(0), :halt]) == [[0, 1], [0, 1], [1], []]
}

test "a routine that selects nothing gives each caller its own bank back" {
  expect banks_arriving([:call(4), :select(1), :call(4), :halt, :ret])
    == [[0], [0], [1], [1], [0, 1]]
}

test "a routine that may select a bank returns with either" {
  expect banks_arriving([:call(2), :halt, branch, :select(2), :ret])[1] == [0, 2]
}

test "nothing follows a call that can't return" {
  expect banks_arriving([:call(3), :select(1), :halt, :jump(3)]) == [[0], [], [], [0]]
}

test "a recursive routine's later switch counts" {
  code: List<Instruction> = [:call(2), :halt, branch, :ret, :select(1), :call(2), :select(2), :ret]
  expect banks_arriving(code) == [[0], [0, 2], [0, 1], [0, 1], [0, 1], [1], [1, 2], [2]]
}
