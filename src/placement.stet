// Chooses the variables' homes so that the code is short.
//
// Finding the very best is hypergraph partitioning, which is NP-hard, so this takes the best of a
// few good tries. Each of these calls the next, and the proofs come last:
//
//   choose                     takes the best of the searches, one for each count of banks
//   search_one_count           finds any fit, by packing.stet, and has it improved
//   improve_banks_and_sharing  also changes which variables are shared, by sharing.stet
//   improve_banks_only         moves the others between the banks, by banking.stet
import parallel
import random
import ./affinity { Affinity }
import ./banking
import ./declared_order
import ./emit
import ./firmware { Firmware }
import ./isa { Chip, Home }
import ./marked
import ./packing
import ./sharing
import ./switches

const tries = 4

// A home for each variable, and the size of the code that they lead to.
pub data Placement { homes: List<Home>, words: Size }

type Outcome = placed(Placement) | refused(packing.NoRoom)

// A search may do better with fewer banks, so there's one for each count, up to the chip's. A tie
// goes to the most banks, and so a refusal is the whole chip's.
pub fn choose(source: Firmware, chip: Chip) -> Placement fails packing.NoRoom {
  // It's the shortest that any of those searches found, and only fails if they all did.
  claim every banks in 2..=chip.banks {
    if search_one_count(source, chip.with_banks(banks)) is :placed(found) {
      succeeds and result.words <= found.words
    }
  }

  claim if succeeds {
    any banks in 2..=chip.banks {
      search_one_count(source, chip.with_banks(banks)) == :placed(result)
    }
  }

  claim if succeeds { result.words == count_words(source, result.homes) }
  claim if declared_order.place(chip, source.variables) is some(declared) {
    succeeds and result.words <= count_words(source, declared)
  }

  outcomes = parallel.filled_by(chip.banks - 1, unused => {
    search_one_count(source, chip.with_banks(chip.banks - unused))
  })

  // The first claim takes a long search without this.
  prove every banks in 2..=chip.banks {
    outcomes[chip.banks - banks] == search_one_count(source, chip.with_banks(banks))
  }

  best = outcomes.min_by(it => if it is :placed(found) { found.words } else { Int.max_value() })
  match best else panic("a chip has at least two banks") {
    :placed(found) => found
    :refused(reason) => fail reason
  }
}

// Fits the variables into just this chip's count of banks, and then improves on that fit.
fn search_one_count(source: Firmware, chip: Chip) -> Outcome {
  claim if packing.pack(chip, source.variables) returns start {
    result is :placed(found)
      and found.words == count_words(source, found.homes)
      and found.words
        == if has_spare_bank(source, chip) {
          count_words(source, start)
        } else {
          count_words(source, improve_banks_and_sharing(source, chip, start))
        }
  } else {
    result is :refused(_)
  }

  var homes = packing.pack(chip, source.variables) catch reason { return :refused(reason) }
  if not has_spare_bank(source, chip) { homes = improve_banks_and_sharing(source, chip, homes) }
  :placed(Placement { homes, words: count_words(source, homes) })
}

// If the variables fill at most half of the banks' bytes, then in any placement some two banks
// could be merged, which never adds a switch. So that's left to the search with one bank fewer.
fn has_spare_bank(source: Firmware, chip: Chip) -> Bool {
  bytes = source.variables.sum(it => if it.is_marked { 0 } else { Int(it.size) })
  chip.banks > 2 and 2 * bytes <= chip.banks * chip.own_size()
}

// `start` has a home for each variable, fits the chip and shares the marked variables. So does the
// result, which never makes longer code, and is the same on every run.
fn improve_banks_and_sharing(source: Firmware, chip: Chip, start: [Home]) -> List<Home> {
  claim count_words(source, result) <= count_words(source, start)

  // Only the banks are chosen if no shared bytes are left, and having some can't cost words.
  spec plain = improve_banks_only(source, chip.without_shared(), start)
  claim if marked.total_bytes(source.variables) == chip.shared { result == plain }
  claim count_words(source, result) <= count_words(source, plain)

  banked = improve_banks_only(source, chip.without_shared(), start)
  if marked.total_bytes(source.variables) == chip.shared { return banked }

  // The banks were chosen around variables that may now be shared, so they're chosen again.
  rough = sharing.anneal(source, chip, banked, :rough)
  fine =
    sharing.anneal(source, chip, improve_banks_only(source, chip.without_shared(), rough), :fine)
  if count_words(source, fine) < count_words(source, banked) { fine } else { banked }
}

// Leaves the shared variables where they are. `chip` has only the banks' own bytes.
fn improve_banks_only(source: Firmware, chip: Chip, start: [Home]) -> List<Home> {
  claim count_words(source, result) <= count_words(source, start)

  ties = Affinity.new(source, chip, start)
  var rng = random.new(0), best = copy start
  for _ in 0..tries {
    grown = ties.grow_banks(edit rng) else affinity.to_banks(best)
    homes = affinity.to_homes(banking.anneal(ties, grown, edit rng), start)
    if count_words(source, homes) < count_words(source, best) { best = homes }
  }

  best
}

// Returns the size of the code if the variables have these homes.
pub fn count_words(source: Firmware, homes: [Home]) -> Size {
  emit.count_words(source.statements, switches.where_needed(source.statements, homes))
}

pub proof fn shared_bytes_cost_no_words(source: Firmware, chip: Chip) {
  require every variable in source.variables { not variable.is_marked }
  claim if choose(source, chip.without_shared()) returns _ { choose(source, chip) never fails }
  claim if choose(source, chip.without_shared()) returns plain
      and choose(source, chip) returns found {
    found.words <= plain.words
  }

  // Each is the shortest of its searches, so it's enough to compare those, count by count.
  prove every banks in 2..=chip.banks {
    if search_one_count(source, chip.without_shared().with_banks(banks)) returns :placed(plain)
        and search_one_count(source, chip.with_banks(banks)) returns outcome {
      outcome is :placed(found) and found.words <= plain.words
    }
  } by {
    shared_bytes_cost_a_search_no_words(source, chip.with_banks(banks))
  }
}

proof fn shared_bytes_cost_a_search_no_words(source: Firmware, chip: Chip) {
  require every variable in source.variables { not variable.is_marked }
  claim if search_one_count(source, chip.without_shared()) returns :placed(plain)
      and search_one_count(source, chip) returns outcome {
    outcome is :placed(found) and found.words <= plain.words
  }

  // Both start from the same homes, and improving them can always fall back on the same banks.
  packing.shared_bytes_change_no_fit(chip, source.variables)
}
