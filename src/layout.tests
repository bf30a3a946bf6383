const chip = Chip { banks: 2, bank_size: 4 }

test "a bank can be filled to its last byte" {
  expect lay_out(chip, [3, 2, 1], [1, 0, 1]) == [
    Place { bank: 1, start: 0, end: 3 },
    Place { bank: 0, start: 0, end: 2 },
    Place { bank: 1, start: 3, end: 4 },
  ]
}

test "an overfull or missing bank is refused" {
  expect lay_out(chip, [3, 2], [1, 1]) is none
  expect lay_out(chip, [1], [2]) is none
}

test "shared variables follow each other from the first shared offset, and none straddles it" {
  sharing = Chip { banks: 2, bank_size: 5, shared: 3 }
  expect lay_out(sharing, [2, 2, 1], [none, 1, none]) == [
    Place { bank: none, start: 2, end: 4 },
    Place { bank: 1, start: 0, end: 2 },
    Place { bank: none, start: 4, end: 5 },
  ]

  expect lay_out(sharing, [3], [0]) is none
  expect lay_out(sharing, [2, 2], [none, none]) is none
  expect lay_out(chip, [1], [none]) is none
}
