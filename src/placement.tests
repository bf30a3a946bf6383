// Most of these judge `improve_banks_and_sharing` by itself, on just the chip that they name.
// That's only part of what `build` runs: `choose` also searches with fewer banks, and skips this
// step on a chip with a bank to spare, which could hide a poor result here.
import random
import ./isa { Bank }
import ./layout
import ./packing
import ./parser
import ./samples { small_chip }

// Returns the size of the code with the homes that `pack` finds, and after improving them.
fn words_before_and_after_improving(source: Firmware, chip: Chip) -> (Size, Size) {
  sizes = source.variables.map(variable => variable.size)
  start = packing.pack(chip, source.variables)
  homes = improve_banks_and_sharing(source, chip, start)
  expect layout.lay_out(chip, sizes, homes) is not none
  (count_words(source, start), count_words(source, homes))
}

test "improving the homes keeps them fitting, and never makes the code longer" (seed: u64) {
  source = parser.parse(samples.tangled(seed, true))
  (before, after) = words_before_and_after_improving(source, small_chip)
  expect after <= before
}

test "four tasks whose variables were declared in turn get a bank each" {
  var text = ""
  for i in 0..8 {
    for task in 0..4 { text.add("var v{task}_{i}\n") }
  }

  for task in reverse 0..4 {
    for i in 0..24 { text.add("inc v{task}_{i * 3 % 8}\n") }
  }

  source = parser.parse("{text}halt")
  expect words_before_and_after_improving(source, Chip { banks: 4, bank_size: 8 }).1 == 97 + 3
}

// One task for each bank, run one after another. A task has from half to seven eighths of a bank,
// and uses only its own variables, though maybe not all of them.
fn separate_tasks(seed: u64, chip: Chip) -> Firmware {
  var rng = random.new(seed), declarations = List<Text>(), code = ""
  unused_share = [0.0, 0.15][rng.below(2)]
  for task in 0..chip.banks {
    var room = rng.between(chip.bank_size / 2, chip.bank_size * 7 / 8), accesses = List<Text>()
    while room > 0 {
      name = "v{task}_{room}"
      size = min([1, 1, 1, 1, 2, 4][rng.below(6)], room)
      room -= size
      declarations.push("var {name}[{size}]\n")
      if not rng.chance(unused_share) { accesses.grow_by(rng.between(2, 5), "inc {name}\n") }
    }

    rng.shuffle(edit accesses)
    code.add(accesses.join(""))
  }

  rng.shuffle(edit declarations)
  parser.parse("{declarations.join("")}{code}halt")
}

// The search doesn't promise the best, so the seeds are fixed.
test "tasks that could have a bank each need no more switches than that, with room to spare" {
  set_time_limit(120s)
  (banks, bank_size) = each((2, 256), (4, 32), (4, 128), (8, 64))
  chip = Chip { banks, bank_size }
  source = separate_tasks(u64(each(0..4)), chip)
  expect words_before_and_after_improving(source, chip).1 - source.statements.size <= chip.banks - 1
}

// Tries every home for every variable, after the first few, which have the `chosen` ones.
fn fewest_words(source: Firmware, chip: Chip, chosen: [Home] = []) -> Size? {
  _ = try layout.lay_out(chip, source.variables[..chosen.size].map(it => it.size), chosen)
  if chosen.size == source.variables.size { return count_words(source, chosen) }
  homes = List.filled_by(chip.banks, bank => some(Bank(bank))) + [none]
  homes.filter_map(home => fewest_words(source, chip, chosen + [home])).min()
}

// The search doesn't promise the best, so the seeds are fixed.
test "on small firmware, no placement is better" {
  source = parser.parse(samples.tangled(u64(each(0..40)), true))
  expect words_before_and_after_improving(source, small_chip).1 == fewest_words(source, small_chip)
}

// The variables fill 10 of 32 bytes, so only the searches with up to four banks are made. The
// search doesn't promise the best, so the seeds are fixed.
test "on a chip that's mostly empty, choose's placement is as good as any in four banks" {
  set_time_limit(120s)
  source = parser.parse(samples.tangled(u64(each(0..10)), true))
  best = fewest_words(source, Chip { banks: 4, bank_size: 4 }) else panic("it fits in three")
  expect choose(source, Chip { banks: 8, bank_size: 4 }).words <= best
}

// These only fit as a, d and a two-byte array in one bank, and the rest in the other.
test "arrays that only fit apart from those they're used with are still placed" {
  arrays = "var a[5]\nvar b[4]\nvar c[4]\nvar d[3]\nvar e[2]\nvar f[2]\n"
  source = parser.parse("{arrays}inc a\ninc b\ninc a\ninc b\ninc c\ninc d\ninc e\ninc f\nhalt")
  chip = Chip { banks: 2, bank_size: 10 }
  var rng = random.new(0)
  expect Affinity.new(source, chip, [0, 0, 0, 0, 0, 0]).grow_banks(edit rng) is none
  expect words_before_and_after_improving(source, chip).1 == fewest_words(source, chip)
}

// The search doesn't promise the best, so the seeds are fixed. The last two chips are full.
test "with shared bytes too, no placement of small firmware is better" {
  set_time_limit(120s)
  source = parser.parse(samples.tangled(u64(each(0..12)), true))
  (banks, own, shared) = each((3, 4, 1), (3, 3, 2), (2, 4, 2), (3, 2, 4))
  chip = Chip { banks, bank_size: own + shared, shared }
  expect words_before_and_after_improving(source, chip).1 == fewest_words(source, chip)
}

// Returns the names of the variables that improving the homes leaves shared.
fn shared_after_improving(text: Str, chip: Chip) -> List<Text> {
  source = parser.parse(text)
  var names = List<Text>()
  for i, home in improve_banks_and_sharing(source, chip, packing.pack(chip, source.variables)) {
    if home is none { names.push(source.variables[i].name) }
  }

  names
}

test "the most used variable isn't shared if another saves more" {
  first = "inc busy\ninc busy\ninc a\ninc busy\ninc flag\n".repeat(10)
  second = "inc b\ninc c\ninc b\ninc flag\n".repeat(10)
  text = "var busy\nvar a\nvar b\nvar c\nvar flag\n{first}{second}halt"
  expect shared_after_improving(text, Chip { banks: 2, bank_size: 3, shared: 1 }) == ["flag"]
}

// Each task's array fills a bank, and is too large to share.
fn log_and_flags(log_trips: Size) -> Text {
  var text = "var a[4]\nvar b[4]\nvar log[2]\nvar up\nvar down\n"
  for task in ["a", "b"] {
    text.add("inc log\ninc {task}\n".repeat(log_trips))
    text.add("inc up\ninc {task}\ninc down\ninc {task}\n".repeat(20))
  }

  "{text}halt"
}

test "an array is shared, or else two flags, whichever saves more" {
  chip = Chip { banks: 3, bank_size: 6, shared: 2 }
  expect shared_after_improving(log_and_flags(39), chip) == ["up", "down"]
  expect shared_after_improving(log_and_flags(41), chip) == ["log"]
}

// Sharing only some of the arguments would save nothing.
test "the arguments of a routine that every task calls are all shared" {
  set_time_limit(120s)
  var variables = "var p\nvar q[2]\nvar r\n", code = ""
  for task in 0..4 {
    for i in 0..12 { variables.add("var v{task}_{i}\n") }
    for i in 0..36 {
      code.add("inc v{task}_{i * 5 % 12}\n{"call sum\n".repeat(Int(i % 6 == 0))}")
    }
  }

  text = "{variables}{code}halt\nsum: load p\nadd q[1]\nstore r\nret"
  chip = Chip { banks: 4, bank_size: each(16, 20), shared: 4 }
  expect shared_after_improving(text, chip) == ["p", "q", "r"]
}
