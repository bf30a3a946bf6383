import ./parser

const chip = Chip { banks: 2, bank_size: 2 }

fn affinity_of(code: Str, homes: [Home] = [0, 0, 0, 0]) -> Affinity {
  source = parser.parse("var a\nvar b\nvar c\nvar d\n{code}\nhalt")
  Affinity.new(source, chip, homes)
}

test "a group costs a word for each switch, and one for each skip that's widened" {
  expect affinity_of("inc a\ninc b\ninc b\ninc a\nskipz a\ninc c").groups == [
    Group { members: [0, 4], words: 1 },
    Group { members: [0, 1], words: 2 },
    Group { members: [0, 2], words: 2 },
  ]
}

test "a group that no bank can hold is left out" {
  expect affinity_of("skipz a\ninc b\ninc c").groups.map(group => group.members) == [[0, 4], [0, 1]]
}

test "a shared variable is left out, and those on either side of it are tied" {
  ties = affinity_of("inc a\ninc b\ninc c\nskipz b\ninc d", [0, none, 0, 0])
  expect ties.sizes == [1, 1, 1, 0]
  expect ties.groups == [
    Group { members: [0, 3], words: 1 },
    Group { members: [0, 1], words: 1 },
    Group { members: [1, 2], words: 1 },
  ]
}

test "banks grow around the variables that are used together" (seed: u64) {
  var rng = random.new(seed)
  banks = affinity_of("inc a\ninc c\ninc a\ninc c\ninc b\ninc d\ninc b\ninc d").grow_banks(edit rng)
  expect banks is some([a, b, c, d, _]) and a == c and b == d and a != b
}

// a and b are used together, and so are c and d. e isn't used at all.
test "a bank stops between two tasks, and what has no ties fills the gap" (seed: u64) {
  variables = "var a[3]\nvar b[3]\nvar c\nvar d[5]\nvar e\n"
  source = parser.parse("{variables}{"inc a\ninc b\n".repeat(4)}{"inc c\ninc d\n".repeat(4)}halt")
  ties = Affinity.new(source, Chip { banks: 3, bank_size: 8 }, [0, 0, 0, 0, 0])
  var rng = random.new(seed)
  expect ties.grow_banks(edit rng) is some([a, b, c, d, e, _]) and a == b and c == d and e == 0
}

test "banks become homes again, with reset's bank as bank 0" {
  start: List<Home> = [1, none, 0, 2]
  expect to_banks(start) == [1, 0, 2, 0]
  expect to_homes(to_banks(start), start) == start
  expect to_homes([1, 0, 2, 2], start) == [1, none, 2, 0]
}
