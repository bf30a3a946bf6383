// Chooses the variables' banks so that the code is short.
//
// Finding the very best is hypergraph partitioning, which is NP-hard, so this takes the best of a
// few good tries.
import random
import ./affinity { Affinity }
import ./annealing
import ./emit
import ./firmware { Firmware }
import ./isa { Bank, Chip }
import ./switches

const tries = 4

// `start` has a bank for each variable, and fits the chip. The result fits too, never makes longer
// code, and is the same on every run.
pub fn improve(source: Firmware, chip: Chip, start: [Bank]) -> List<Bank> {
  claim count_words(source, result) <= count_words(source, start)

  ties = Affinity.new(source, chip, switches.find_demands(source))
  var rng = random.new(0), best = copy start
  for _ in 0..tries {
    grown = ties.grow_banks(edit rng) else (copy best + [0])
    banks = with_reset_in_bank_0(annealing.anneal(ties, grown, edit rng))
    if count_words(source, banks) < count_words(source, best) { best = banks }
  }

  best
}

// Returns the size of the code if the variables are in these banks.
pub fn count_words(source: Firmware, banks: [Bank]) -> Size {
  emit.count_words(source.statements, switches.where_needed(source.statements, banks))
}

// Drops the last variable, which stands for reset, and swaps its bank's number with 0.
fn with_reset_in_bank_0(banks: [Bank]) -> List<Bank> {
  reset = banks[banks.size - 1]
  banks[..banks.size - 1].map(bank => if bank == reset {
    0
  } else if bank == 0 {
    reset
  } else {
    bank
  })
}
