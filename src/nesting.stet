// Finds whether some path makes a call while the stack is full. The paths are those of flow.stet.
// A search that finds none leaves evidence, which is checked, and `no_run_overflows` proves that
// evidence which passes is enough.
import ./flow
import ./image { Image }
import ./isa { Instruction }
import ./machine { Machine, stack_depth }

// What the search has found out about one address.
pub data Evidence {
  can_return: Bool,                  // Whether some path leads on to its routine's `ret`.
  reached: [Bool; stack_depth + 1],  // For each number of open calls, whether a path arrives so.
}

// `calls` has the addresses of the calls that fill the stack and of the one that overflows it,
// outermost first. Of several such lists, it's the lowest.
pub type Nesting = fits(List<Evidence>) | too_deep(calls: List<Size>)

pub fn analyze(code: [Instruction]) -> Nesting {
  claim if result is :fits(evidence) { rules_out_overflow(code, evidence) }

  marks: List<Size?> = List.filled(code.size, none)
  var evidence = flow.analyze(code, marks, 0, 1).returning
    .map(ways => Evidence { can_return: not ways.is_empty(), reached: [false; stack_depth + 1] })

  if search(code, edit evidence, 0, 0) is some(calls) { return :too_deep(calls) }
  if not rules_out_overflow(code, evidence) { panic("the search may have missed an overflow") }
  :fits(evidence)
}

// Returns the rest of the lowest list, for the routine at `entry` with `depth` calls open.
fn search(code: [Instruction], edit evidence: [Evidence], entry: Size, depth: Size) -> List<Size>? {
  for (call, target) in new_calls(code, edit evidence, entry, depth).sorted() {
    if depth == stack_depth { return [call] }
    if search(code, edit evidence, target, depth + 1) is some(inner) { return [call] + inner }
  }

  none
}

// Returns the address and the target of each call that the routine at `entry` can make itself.
// Code that was reached at this depth before is left out, since it led to no overflow. So each
// address is visited once for each depth, however many chains of calls lead there.
fn new_calls(
  code: [Instruction],
  edit evidence: [Evidence],
  entry: Size,
  depth: Size,
) -> List<(Size, Size)> {
  var calls = List<(Size, Size)>(), pending: List<Size> = [entry]
  while pending.pop() is some(at) {
    if evidence[at].reached[depth] { continue }
    evidence[at].reached[depth] = true
    if code[at] is :call(target) {
      calls.push((at, target))
      if evidence[target].can_return { pending.push(at + 1) }
    } else {
      pending.append(flow.successors(code[at], at))
    }
  }

  calls
}

pub fn rules_out_overflow(code: [Instruction], evidence: [Evidence]) -> Bool {
  evidence.size == code.size and allows(evidence, 0, 0) and every at in 0..code.size {
    every depth in 0..stack_depth + 1 {
      not allows(evidence, at, depth) or covers_step(evidence, code[at], at, depth)
    }
  }
}

fn allows(evidence: [Evidence], at: Int, depth: Int) -> Bool {
  0 <= at < evidence.size and 0 <= depth <= stack_depth and evidence[at].reached[depth]
}

// Whether the evidence allows for all that can come of running the instruction with `depth` calls
// open.
fn covers_step(evidence: [Evidence], instruction: Instruction, at: Size, depth: Size) -> Bool {
  require at < evidence.size

  can_return = evidence[at].can_return
  goes_on = continues(evidence, at + 1, depth, can_return)
  match instruction {
    :halt => true
    :ret => can_return
    :jump(target) => continues(evidence, target, depth, can_return)
    :skip(_, _) => goes_on and continues(evidence, at + 2, depth, can_return)
    :call(target) =>
      allows(evidence, target, depth + 1) and (goes_on or not evidence[target].can_return)
    :compute(_, _) | :update(_, _) | :select(_) | :input | :output => goes_on
  }
}

// Whether a routine may go on at `at`, and then only return if `can_return` says so.
fn continues(evidence: [Evidence], at: Int, depth: Int, can_return: Bool) -> Bool {
  allows(evidence, at, depth) and (can_return or not evidence[at].can_return)
}

// The evidence allows this state, and each that a `ret` could lead to, all the way down the stack.
spec fn covers(evidence: [Evidence], at: Size, stack: [Size]) -> Bool {
  at < evidence.size
    and stack.size <= stack_depth
    and evidence[at].reached[stack.size]
    and if stack.size > 0 and evidence[at].can_return {
      covers(evidence, stack[stack.size - 1], stack[..stack.size - 1])
    }
}

// A theorem about the emulator, which nothing has to call. It takes one step for each of `inputs`,
// and a step that wants input gets that byte, so this covers every run of every length.
pub fn no_run_overflows(image: Image, evidence: [Evidence], inputs: [u8]) -> Bool {
  proved require rules_out_overflow(image.code, evidence)
  claim result

  var mite = Machine.new(image.chip)
  for input in inputs {
    invariant covers(evidence, mite.pc, mite.stack)

    event = mite.step(image.code) catch fault { return fault is not :stack_overflow }
    if event is :wants_input { mite.give_input(input) }
  }

  true
}
