import random
import ./layout
import ./model { small_chip }
import ./packing

// Returns the size of the code in the order of declaration, and after placement.
fn sizes_before_and_after(source: Firmware, chip: Chip) -> (Size, Size) {
  sizes = source.variables.map(variable => variable.size)
  start = packing.pack(chip, source.variables)
  banks = improve(source, chip, start)
  expect layout.lay_out(chip, sizes, banks) is not none
  (count_words(source, start), count_words(source, banks))
}

test "placement fits, and never makes the code longer" (seed: u64) {
  source = firmware.parse(model.random_source(seed, true))
  (before, after) = sizes_before_and_after(source, small_chip)
  expect after <= before
}

test "four tasks whose variables were declared in turn get a bank each" {
  var text = ""
  for i in 0..8 {
    for task in 0..4 { text.add("var v{task}_{i}\n") }
  }

  for task in reverse 0..4 {
    for i in 0..24 { text.add("inc v{task}_{i * 3 % 8}\n") }
  }

  source = firmware.parse("{text}halt")
  expect sizes_before_and_after(source, Chip { banks: 4, bank_size: 8 }).1 == 97 + 3
}

// One task for each bank, run one after another. A task has from half to seven eighths of a bank,
// and uses only its own variables, though maybe not all of them.
fn separate_tasks(seed: u64, chip: Chip) -> Firmware {
  var rng = random.new(seed), declarations = List<Text>(), code = ""
  unused_share = [0.0, 0.15][rng.below(2)]
  for task in 0..chip.banks {
    var room = rng.between(chip.bank_size / 2, chip.bank_size * 7 / 8), accesses = List<Text>()
    while room > 0 {
      name = "v{task}_{room}"
      size = min([1, 1, 1, 1, 2, 4][rng.below(6)], room)
      room -= size
      declarations.push("var {name}[{size}]\n")
      if not rng.chance(unused_share) { accesses.grow_by(rng.between(2, 5), "inc {name}\n") }
    }

    rng.shuffle(edit accesses)
    code.add(accesses.join(""))
  }

  rng.shuffle(edit declarations)
  firmware.parse("{declarations.join("")}{code}halt")
}

// The search doesn't promise the best, so the seeds are fixed.
test "tasks that could have a bank each need no more switches than that, with room to spare" {
  set_time_limit(120s)
  (banks, bank_size) = each((2, 256), (4, 32), (4, 128), (8, 64))
  chip = Chip { banks, bank_size }
  source = separate_tasks(u64(each(0..4)), chip)
  expect sizes_before_and_after(source, chip).1 - source.statements.size <= chip.banks - 1
}

// Tries every bank for every variable.
fn fewest_words(source: Firmware, chip: Chip) -> Size? {
  sizes = source.variables.map(variable => variable.size)
  List
    .filled_by(
      chip.banks.pow(sizes.size),
      choice => List.filled_by(
        sizes.size,
        i => some(Bank(choice / chip.banks.pow(i) % chip.banks)),
      ),
    )
    .filter(banks => layout.lay_out(chip, sizes, banks) is not none)
    .map(banks => count_words(source, banks))
    .min()
}

// The search doesn't promise the best, so the seeds are fixed.
test "on small firmware, no placement is better" {
  source = firmware.parse(model.random_source(u64(each(0..40)), true))
  expect sizes_before_and_after(source, small_chip).1 == fewest_words(source, small_chip)
}

// These only fit as a, d and a two-byte array in one bank, and the rest in the other.
test "arrays that only fit apart from those they're used with are still placed" {
  arrays = "var a[5]\nvar b[4]\nvar c[4]\nvar d[3]\nvar e[2]\nvar f[2]\n"
  source = firmware.parse("{arrays}inc a\ninc b\ninc a\ninc b\ninc c\ninc d\ninc e\ninc f\nhalt")
  chip = Chip { banks: 2, bank_size: 10 }
  var rng = random.new(0)
  expect Affinity.new(source, chip, [0, 0, 0, 0, 0, 0]).grow_banks(edit rng) is none
  expect sizes_before_and_after(source, chip).1 == fewest_words(source, chip)
}
