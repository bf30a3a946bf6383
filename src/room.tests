const chip = Chip { banks: 2, bank_size: 7, shared: 3 }

test "first fit tries the banks in order and then the shared bytes, until a variable fits nowhere" {
  expect first_fit(chip, [3, 3, 1, 3, 2, 1], []) == [0, 1, 0, none]
}

test "first fit keeps the homes that it's given" {
  expect first_fit(chip, [3, 4, 3, 1], [none, 1]) == [none, 1, 0, 0]
}
