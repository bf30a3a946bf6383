// Random firmware, and plain models that say what should become of it.
import random
import ./isa { Chip, Instruction }

// Whatever `random_source` declares fits in this chip, but never in one bank.
pub const small_chip = Chip { banks: 3, bank_size: 4 }

const variables: Text = "var a\nvar list[3]\nvar b\nvar c\nvar pair[2]\nvar d\nvar e\n"
const cells: List<Text> = ["a", "b", "c", "d", "e", "list[2]", "list[x]", "pair", "pair[x]"]
const routine_count = 4

// Every line has a label, so a jump can land anywhere, such as behind a skip or in another routine.
// Without recursion, control only passes to later routines.
pub fn random_source(seed: u64, has_recursion: Bool) -> Text {
  var rng = random.new(seed), source = variables
  length = rng.between(2, 12)
  for routine in 0..routine_count {
    for line in 0..length {
      source.add("r{routine}_{line}: ")
      source.add(random_line(edit rng, routine, length, has_recursion))
      source.add("\n")
    }

    source.add("r{routine}_{length}: out\n")
    source.add(if routine == 0 { "in\njump r0_0\n" } else { "ret\n" })
  }

  source
}

fn random_line(edit rng: random.Rng, routine: Int, length: Int, has_recursion: Bool) -> Text {
  cell = cells[rng.below(cells.size)]
  skip = isa.Test.all[rng.below(isa.Test.all.size)].mnemonic
  other = rng.between(if has_recursion { 1 } else { routine + 1 }, routine_count + 1)
  match rng.below(20) {
    0 => "in"
    1 => "out"
    2 => "index {rng.below(2)}"
    3 | 4 => "store {cell}"
    5 => "inc {cell}"
    6 => "dec {cell}"
    7 => "load {cell}"
    8 | 9 => "add {cell}"
    10 | 11 => "{skip} {cell}"
    12 | 13 => "{skip} {rng.below(4)}"
    14 => "jump r{routine}_{rng.between(0, length)}"
    15 if routine > 0 => "ret"
    16 if routine > 0 and other < routine_count => "jump r{other}_{rng.below(length)}"
    17..=19 if other < routine_count => "call r{other}_0"
    else => "out"
  }
}

// Follows every path, with its whole stack, and returns the banks that can be selected at each
// address. Paths that nest calls more than four deep are left out, which takes recursion.
pub fn possible_banks(code: [Instruction]) -> List<Set<Int>> {
  var banks = List.filled(code.size, Set<Int>()), seen = Set<(Int, Int, List<Int>)>()
  var pending: List<(Int, Int, List<Int>)> = [(0, 0, [])]
  while pending.pop() is some(state) {
    (at, bank, stack) = state
    if stack.size > routine_count or not seen.add(state) { continue }
    banks[at].add(bank)
    match code[at] {
      :select(other) => pending.push((at + 1, other, stack))
      :skip(_, _) => pending.extend([(at + 1, bank, stack), (at + 2, bank, stack)])
      :jump(target) => pending.push((target, bank, stack))
      :call(target) => pending.push((target, bank, stack + [at + 1]))
      :ret => if stack.last() is some(back) { pending.push((back, bank, stack[..stack.size - 1])) }
      :halt => {}
      else => pending.push((at + 1, bank, stack))
    }
  }

  banks
}

// A routine's address, and the bank that it was called with.
type Entry = (Int, Int)

// Gives the same as `possible_banks`, but with no limit on how deep calls nest. In place of a stack
// it keeps the latest entry, and pairs each call of an entry with each of its returns.
pub fn possible_banks_at_any_depth(code: [Instruction]) -> List<Set<Int>> {
  var banks = List.filled(code.size, Set<Int>()), seen = Set<(Entry, Int, Int)>()
  var calls = Map<Entry, List<(Entry, Int)>>(), returns = Map<Entry, List<Int>>()
  var pending: List<(Entry, Int, Int)> = [((0, 0), 0, 0)]
  while pending.pop() is some(state) {
    (entry, at, bank) = state
    if not seen.add(state) { continue }
    banks[at].add(bank)
    match code[at] {
      :select(other) => pending.push((entry, at + 1, other))
      :skip(_, _) => pending.extend([(entry, at + 1, bank), (entry, at + 2, bank)])
      :jump(target) => pending.push((entry, target, bank))
      :call(target) => {
        callee: Entry = (target, bank)
        pending.push((callee, target, bank))
        calls.get_or_insert(callee, []).push((entry, at + 1))
        for after in returns.get_or_insert(callee, []) { pending.push((entry, at + 1, after)) }
      }
      :ret => {
        returns.get_or_insert(entry, []).push(bank)
        for (caller, back) in calls.get_or_insert(entry, []) { pending.push((caller, back, bank)) }
      }
      :halt => {}
      else => pending.push((entry, at + 1, bank))
    }
  }

  banks
}
