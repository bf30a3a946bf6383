import ./helpers { built_from }
import ./samples { small_chip }

fn passes(built: Program) -> Bool { is_safe(built, find_evidence(built.image.code)) }

test "taking out any switch, or changing its bank, is noticed" (seed: u64) {
  built = built_from(samples.tangled(seed, true), small_chip).program
  expect passes(built)
  for address, instruction in built.image.code {
    :select(bank) = instruction else continue
    for replacement in [Instruction.output, :select((bank + 1) % small_chip.banks)] {
      var damaged = copy built
      damaged.image.code[address] = replacement
      expect not passes(damaged)
    }
  }
}

test "an access to the wrong byte of the right bank is noticed" {
  var built = built_from("var a[2]\ninc a\nhalt", small_chip).program
  expect passes(built)
  built.image.code[0] = :update(:increment, isa.Cell { offset: 1 })
  expect not passes(built)
}

test "evidence that leaves out a bank that can be selected is refused" {
  built =
    built_from("var a[4]\nvar b\ninc a\ncall sub\ninc a\nhalt\nsub: inc b\nret", small_chip).program
  var evidence = find_evidence(built.image.code)
  expect is_safe(built, evidence)
  if each(true, false) {
    evidence[each(0..evidence.size)].selected = [false; max_banks]
  } else {
    evidence[each(5..evidence.size)].returned = [[false; max_banks]; max_banks]
  }

  expect not is_safe(built, evidence)
}
