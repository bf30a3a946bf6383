// Finds whether some path makes a call while the stack is full. The paths are those of flow.stet.
import ./flow
import ./isa { Instruction }
import ./machine { stack_depth }

// What the search has found out about one address.
data Evidence {
  can_return: Bool,                  // Whether some path leads on to its routine's `ret`.
  reached: [Bool; stack_depth + 1],  // For each number of open calls, whether a path arrives so.
}

// Returns the addresses of the calls that fill the stack and of the one that overflows it,
// outermost first. Of several such lists, it's the lowest.
pub fn find_overflow(code: [Instruction]) -> List<Size>? {
  marks: List<Size?> = List.filled(code.size, none)
  var evidence = flow.analyze(code, marks, 0, 1).returning
    .map(ways => Evidence { can_return: not ways.is_empty(), reached: [false; stack_depth + 1] })

  search(code, edit evidence, 0, 0)
}

// Returns the rest of the lowest list, for the routine at `entry` with `depth` calls open.
fn search(code: [Instruction], edit evidence: [Evidence], entry: Size, depth: Size) -> List<Size>? {
  for (call, target) in new_calls(code, edit evidence, entry, depth).sorted() {
    if depth == stack_depth { return [call] }
    if search(code, edit evidence, target, depth + 1) is some(inner) { return [call] + inner }
  }

  none
}

// Returns the address and the target of each call that the routine at `entry` can make itself.
// Code that was reached at this depth before is left out, since it led to no overflow. So each
// address is visited once for each depth, however many chains of calls lead there.
fn new_calls(
  code: [Instruction],
  edit evidence: [Evidence],
  entry: Size,
  depth: Size,
) -> List<(Size, Size)> {
  var calls = List<(Size, Size)>(), pending: List<Size> = [entry]
  while pending.pop() is some(at) {
    if evidence[at].reached[depth] { continue }
    evidence[at].reached[depth] = true
    if code[at] is :call(target) {
      calls.push((at, target))
      if evidence[target].can_return { pending.push(at + 1) }
    } else {
      pending.append(flow.successors(code[at], at))
    }
  }

  calls
}
