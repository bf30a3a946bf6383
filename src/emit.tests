import ./parser

const places = [Place { bank: 0, start: 0, end: 1 }, Place { bank: 1, start: 5, end: 8 }]
const a = Cell { offset: 0 }
const b = Cell { offset: 5 }

fn assemble(source: Str, switches: [Bank?]) -> Assembly {
  statements = parser.parse("var a\nvar b[3]\n{source}").statements
  assembly = emit(statements, places, switches)
  expect count_words(statements, switches) == assembly.code.size
  assembly
}

test "offsets are moved to their variable, and a jump lands on its target's switch" {
  expect assemble("inc a\ntop: add b[2]\ncall end\nend: jump top", [0, 1, none, none]) == Assembly {
    code: [
      :select(0),
      :update(:increment, a),
      :select(1),
      :compute(:add, :memory(Cell { offset: 7 })),
      :call(5),
      :jump(2),
    ],
    origins: [0, 0, 1, 1, 2, 3],
    starts: [0, 2, 4, 5, 6],
  }
}

test "a skip is left alone if it guards one word" {
  expect assemble("skipz b\ninc b\nhalt", [1, none, none]).code
    == [:select(1), :skip(:zero, :memory(b)), :update(:increment, b), :halt]
}

test "a switch widens every skip in the run before it" {
  expect assemble("skipeq 1\nskipz a\ninc b\nhalt", [none, none, 1, none]).code == [
    :skip(:unequal, :literal(1)),
    :jump(4),
    :skip(:nonzero, :memory(a)),
    :jump(6),
    :select(1),
    :update(:increment, b),
    :halt,
  ]
}
