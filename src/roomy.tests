import random
import ./layout
import ./model

test "the roomy search's homes fit, and it only finds none if no placement is roomy" (seed: u64) {
  var rng = random.new(seed)
  for _ in 0..50 {
    (own, shared) = (rng.between(4, 128), [0, rng.below(128)][rng.below(2)])
    chip = Chip { banks: rng.between(2, 3), bank_size: own + shared, shared }
    roomy = List.filled(chip.banks, own - own / 16) + [shared]
    var sizes = List<BankSize>(), spare = roomy.sum()
    while sizes.size < 10 and spare > 0 {
      size = min(rng.between(own / 4, own * 2 / 3), spare)
      sizes.push(size)
      spare -= size
    }

    sizes.sort_by(size => -size)
    if fit(chip, sizes) is some(homes) {
      expect homes.size == sizes.size and layout.lay_out(chip, sizes, homes) is not none
    } else {
      expect not model.can_fit(sizes, roomy)
    }
  }
}

// Most fits have room to spare, so the test above would seldom notice classes that are too wide.
test "in a roomy bank, equal arrays can all be traded for the largest of their class" {
  chip = Chip { banks: 2, bank_size: each(1..=256) }
  for size in 1..=chip.bank_size {
    count = roomy_bytes(chip) / size
    for larger in size..=chip.bank_size {
      if find_classes(chip, [larger, size]).size > 1 { break }
      expect count * larger <= chip.bank_size
    }
  }
}
