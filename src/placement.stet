// Chooses the variables' homes so that the code is short.
//
// Finding the very best is hypergraph partitioning, which is NP-hard, so this takes the best of a
// few good tries.
import random
import ./affinity { Affinity }
import ./annealing
import ./emit
import ./firmware { Firmware }
import ./isa { Bank, Chip, Home }
import ./packing
import ./sharing
import ./switches

const tries = 4

// `start` has a home for each variable, fits the chip and shares the marked variables. So does the
// result, which never makes longer code, and is the same on every run.
pub fn improve(source: Firmware, chip: Chip, start: [Home]) -> List<Home> {
  claim count_words(source, result) <= count_words(source, start)

  // This is all that's done for a chip with no shared bytes, so having some can't cost words.
  banked = improve_banks(source, chip.without_shared(), start)
  if packing.marked_bytes(source.variables) == chip.shared { return banked }

  // The banks were chosen around variables that may now be shared, so they're chosen again.
  rough = sharing.anneal(source, chip, banked, :rough)
  fine = sharing.anneal(source, chip, improve_banks(source, chip.without_shared(), rough), :fine)
  if count_words(source, fine) < count_words(source, banked) { fine } else { banked }
}

// Leaves the shared variables where they are. `chip` has only the banks' own bytes.
fn improve_banks(source: Firmware, chip: Chip, start: [Home]) -> List<Home> {
  claim count_words(source, result) <= count_words(source, start)

  ties = Affinity.new(source, chip, start)
  var rng = random.new(0), best = copy start
  for _ in 0..tries {
    grown = ties.grow_banks(edit rng) else (best.filter_map(home => home) + [0])
    homes = with_banks(start, with_reset_in_bank_0(annealing.anneal(ties, grown, edit rng)))
    if count_words(source, homes) < count_words(source, best) { best = homes }
  }

  best
}

// Returns the size of the code if the variables have these homes.
pub fn count_words(source: Firmware, homes: [Home]) -> Size {
  emit.count_words(source.statements, switches.where_needed(source.statements, homes))
}

// Gives `banks`, in order, to the variables that aren't shared.
fn with_banks(take homes: List<Home>, banks: [Bank]) -> List<Home> {
  var placed = homes, used = 0
  for edit home in placed {
    if home is none { continue }
    home = banks[used]
    used += 1
  }

  placed
}

// Drops the last variable, which stands for reset, and swaps its bank's number with 0.
fn with_reset_in_bank_0(banks: [Bank]) -> List<Bank> {
  reset = banks[banks.size - 1]
  banks[..banks.size - 1].map(bank => if bank == reset {
    0
  } else if bank == 0 {
    reset
  } else {
    bank
  })
}
