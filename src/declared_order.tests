import ./parser

fn declared(lines: Str) -> List<Variable> { parser.parse("{lines}\nhalt").variables }

test "the declared order shares the marked variables, and no others" {
  sharing = Chip { banks: 2, bank_size: 5, shared: 3 }
  expect place(sharing, declared("var a\nvar b[2] shared\nvar c[2]\nvar d")) == [0, none, 1, 0]
  expect place(sharing, declared("var a[2]\nvar b[2]\nvar c")) is none
  expect place(sharing, declared("var a[4] shared")) is none
}
