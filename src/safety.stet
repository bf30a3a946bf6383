// The last check of a build: every access has its variable's bank selected, unless that's shared,
// whichever path leads there. It reads the finished code, and trusts none of the passes that made
// it. The analysis only proposes evidence, and `no_run_uses_a_wrong_bank` proves that evidence
// which passes is enough.
import bitset { BitSet }
import ./flow
import ./isa { Bank, Instruction, max_banks }
import ./machine { Machine }
import ./program { Program }

type Banks = [Bool; max_banks]

// What's said to hold at one address.
pub data Evidence {
  selected: Banks,               // The banks that can be selected on arrival.
  returned: [Banks; max_banks],  // For each of those, the banks that its routine can return with.
}

pub fn find_evidence(code: [Instruction]) -> List<Evidence> {
  marks: List<Size?> = code.map(it => if it is :select(bank) { Size(bank) } else { none })
  found = flow.analyze(code, marks, 0, max_banks)
  List.filled_by(code.size, at => {
    var evidence = Evidence {
      selected: to_banks(found.arriving[at]),
      returned: [[false; max_banks]; max_banks],
    }

    for bank in 0..max_banks {
      evidence.returned[bank] = to_banks(found.join(BitSet.of([bank]), found.returning[at]))
    }

    evidence
  })
}

fn to_banks(set: BitSet) -> Banks {
  var banks = [false; max_banks]
  for bank in set.iter() { banks[bank] = true }
  banks
}

pub fn is_safe(built: Program, evidence: [Evidence]) -> Bool {
  evidence.size == built.image.code.size
    and allows(evidence, 0, 0)
    and every at in 0..evidence.size {
      every bank in 0..max_banks {
        not evidence[at].selected[bank]
          or (built.accesses_rightly(at, bank)
            and covers_step(evidence, built.image.code[at], at, bank))
      }
    }
}

fn allows(evidence: [Evidence], at: Int, bank: Bank) -> Bool {
  0 <= at < evidence.size and evidence[at].selected[bank]
}

// Whether the evidence allows for all that can come of running the instruction with `bank`
// selected.
fn covers_step(evidence: [Evidence], instruction: Instruction, at: Size, bank: Bank) -> Bool {
  require at < evidence.size

  exits = evidence[at].returned[bank]
  match instruction {
    :halt => true
    :ret => exits[bank]
    :select(new_bank) => continues(evidence, at + 1, new_bank, exits)
    :jump(target) => continues(evidence, target, bank, exits)
    :skip(_, _) =>
      continues(evidence, at + 1, bank, exits) and continues(evidence, at + 2, bank, exits)
    :call(target) => allows(evidence, target, bank) and every after in 0..max_banks {
      not evidence[target].returned[bank][after] or continues(evidence, at + 1, after, exits)
    }
    :compute(_, _) | :update(_, _) | :input | :output => continues(evidence, at + 1, bank, exits)
  }
}

// Whether a routine may go on at `at` with `bank`, and then only return with one of `exits`.
fn continues(evidence: [Evidence], at: Int, bank: Bank, exits: Banks) -> Bool {
  allows(evidence, at, bank)
    and every exit in 0..max_banks { not evidence[at].returned[bank][exit] or exits[exit] }
}

// The evidence allows this state, and each that a `ret` could lead to, all the way down the stack.
pub spec fn covers(evidence: [Evidence], at: Size, bank: Bank, stack: [Size]) -> Bool {
  at < evidence.size
    and evidence[at].selected[bank]
    and (stack.size == 0 or every exit in 0..max_banks {
      if evidence[at].returned[bank][exit] {
        covers(evidence, stack[stack.size - 1], exit, stack[..stack.size - 1])
      }
    })
}

// A theorem about the emulator, which nothing has to call. It takes one step for each of `inputs`,
// and a step that wants input gets that byte, so this covers every run of every length.
pub fn no_run_uses_a_wrong_bank(built: Program, evidence: [Evidence], inputs: [u8]) -> Bool {
  proved require is_safe(built, evidence)
  claim result

  var mite = Machine.new(built.image.chip)
  for input in inputs {
    invariant covers(evidence, mite.pc, mite.bank, mite.stack)

    if not built.accesses_rightly(mite.pc, mite.bank) { return false }
    event = mite.step(built.image.code) catch _ { break }
    if event is :wants_input { mite.give_input(input) }
  }

  true
}
