const chip = Chip { banks: 2, bank_size: 4 }

test "a bank can be filled to its last byte" {
  expect lay_out(chip, [3, 2, 1], [1, 0, 1]) == [
    Place { bank: 1, start: 0, end: 3 },
    Place { bank: 0, start: 0, end: 2 },
    Place { bank: 1, start: 3, end: 4 },
  ]
}

test "an overfull or missing bank is refused" {
  expect lay_out(chip, [3, 2], [1, 1]) is none
  expect lay_out(chip, [1], [2]) is none
}
