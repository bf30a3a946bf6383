// Slow, plain models that try everything. They mustn't call the code that they check.
import ./isa { BankSize, Instruction }
import ./samples

// Follows every path, with its whole stack, and returns the banks that can be selected at each
// address. Paths that nest calls more than four deep are left out, which takes recursion.
pub fn possible_banks(code: [Instruction]) -> List<Set<Int>> {
  var banks = List.filled(code.size, Set<Int>()), seen = Set<(Int, Int, List<Int>)>()
  var pending: List<(Int, Int, List<Int>)> = [(0, 0, [])]
  while pending.pop() is some(state) {
    (at, bank, stack) = state
    if stack.size > samples.tangled_routines or not seen.add(state) { continue }
    banks[at].add(bank)
    match code[at] {
      :select(other) => pending.push((at + 1, other, stack))
      :skip(_, _) => pending.extend([(at + 1, bank, stack), (at + 2, bank, stack)])
      :jump(target) => pending.push((target, bank, stack))
      :call(target) => pending.push((target, bank, stack + [at + 1]))
      :ret => if stack.last() is some(back) { pending.push((back, bank, stack[..stack.size - 1])) }
      :halt => {}
      else => pending.push((at + 1, bank, stack))
    }
  }

  banks
}

// A routine's address, and the bank that it was called with.
type Entry = (Int, Int)

// Gives the same as `possible_banks`, but with no limit on how deep calls nest. In place of a stack
// it keeps the latest entry, and pairs each call of an entry with each of its returns.
pub fn possible_banks_at_any_depth(code: [Instruction]) -> List<Set<Int>> {
  var banks = List.filled(code.size, Set<Int>()), seen = Set<(Entry, Int, Int)>()
  var calls = Map<Entry, List<(Entry, Int)>>(), returns = Map<Entry, List<Int>>()
  var pending: List<(Entry, Int, Int)> = [((0, 0), 0, 0)]
  while pending.pop() is some(state) {
    (entry, at, bank) = state
    if not seen.add(state) { continue }
    banks[at].add(bank)
    match code[at] {
      :select(other) => pending.push((entry, at + 1, other))
      :skip(_, _) => pending.extend([(entry, at + 1, bank), (entry, at + 2, bank)])
      :jump(target) => pending.push((entry, target, bank))
      :call(target) => {
        callee: Entry = (target, bank)
        pending.push((callee, target, bank))
        calls.get_or_insert(callee, []).push((entry, at + 1))
        for after in returns.get_or_insert(callee, []) { pending.push((entry, at + 1, after)) }
      }
      :ret => {
        returns.get_or_insert(entry, []).push(bank)
        for (caller, back) in calls.get_or_insert(entry, []) { pending.push((caller, back, bank)) }
      }
      :halt => {}
      else => pending.push((entry, at + 1, bank))
    }
  }

  banks
}

// Tries every home for every variable, but only one of the homes that have the same room. `room`
// has the free bytes of each.
pub fn can_fit(sizes: [BankSize], room: [Int]) -> Bool {
  size = sizes.first() else return true
  for home, free in room {
    if free < size or room[..home].has(free) { continue }
    var left = copy room
    left[home] -= size
    if can_fit(sizes[1..], left) { return true }
  }

  false
}
