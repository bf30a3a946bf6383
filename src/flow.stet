// Tracks something through branches and calls, such as the selected bank or the last variable used.
//
// Some instructions have a mark, which is a small number. The analysis finds which marks can be the
// last that control passed on its way to each instruction. A path may take either side of any skip,
// but a `ret` only goes back to its own call, so one caller's marks don't leak to another.
import bitset { BitSet }
import ./isa { Instruction }

pub data Flow {
  // For each instruction, the marks that can be the last before it. It's empty if none can reach
  // it.
  arriving: List<BitSet>,

  // For each instruction, the marks that can be the last between it and its routine's `ret`. It
  // also has `unchanged` if some path has no mark, and is empty if the routine can't return.
  returning: List<BitSet>,

  unchanged: Size,
}

// Every mark is less than `mark_count`. A call has no mark, and control can't leave the code.
pub fn analyze(code: [Instruction], marks: [Size?], mark_at_reset: Size, mark_count: Size) -> Flow {
  empty = List.filled(code.size, BitSet.new())
  var flow = Flow { arriving: empty, returning: empty, unchanged: mark_count }
  flow.find_returning(code, marks)
  flow.find_arriving(code, marks, mark_at_reset)
  flow
}

// Returns the marks that can be last, if a path that ends with one of `first` goes on by `second`.
pub fn Flow.join(self, first: BitSet, take second: BitSet) -> BitSet {
  if first.is_empty() { return first }
  var joined = second
  if joined.remove(@unchanged) { joined.add_all(first) }
  joined
}

// Returns the addresses that can come next, and for a call, both its target and its return address.
pub fn successors(instruction: Instruction, at: Size) -> List<Size> {
  match instruction {
    :skip(_, _) => [at + 1, at + 2]
    :jump(target) => [target]
    :call(target) => [target, at + 1]
    :ret | :halt => []
    :compute(_, _) | :update(_, _) | :select(_) | :input | :output => [at + 1]
  }
}

fn Flow.find_returning(edit self, code: [Instruction], marks: [Size?]) {
  var predecessors = List.filled(code.size, List<Size>()), pending = BitSet.new()
  for at, instruction in code {
    for next in successors(instruction, at) { predecessors[next].push(at) }
    if instruction is :ret { pending.add(at) }
  }

  while pending.last() is some(at) {
    pending.remove(at)
    var found = BitSet.new()
    match code[at] {
      :ret => found.add(@unchanged)
      :call(target) => found = @join(@returning[target], @returning[at + 1])
      else => for next in successors(code[at], at) { found.add_all(@returning[next]) }
    }

    if marks[at] is some(mark) { found = @join(BitSet.of([mark]), found) }
    if grow(edit @returning[at], found) {
      for previous in predecessors[at] { pending.add(previous) }
    }
  }
}

fn Flow.find_arriving(edit self, code: [Instruction], marks: [Size?], mark_at_reset: Size) {
  @arriving[0].add(mark_at_reset)
  var pending = BitSet.of([0])
  while pending.first_from(0) is some(at) {
    pending.remove(at)
    leaving = if marks[at] is some(mark) { BitSet.of([mark]) } else { copy @arriving[at] }
    if code[at] is :call(target) {
      returned = @join(leaving, @returning[target])
      if grow(edit @arriving[target], leaving) { pending.add(target) }
      if grow(edit @arriving[at + 1], returned) { pending.add(at + 1) }
    } else {
      for next in successors(code[at], at) {
        if grow(edit @arriving[next], leaving) { pending.add(next) }
      }
    }
  }
}

// Adds `more` to the set, and returns whether any of it was new.
fn grow(edit set: BitSet, more: BitSet) -> Bool {
  if set.has_all(more) { return false }
  set.add_all(more)
  true
}
