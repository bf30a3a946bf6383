import random
import ./firmware { Statement }
import ./helpers { built_from }
import ./parser
import ./samples { small_chip }

// The lines of the calls that overflow the stack, in the image that's built from `text`.
fn deep_lines(text: Str) -> List<Size>? {
  built = built_from(text, small_chip)
  :too_deep(calls) = built.nesting else return none
  calls.map(call => built.program.source.statements[built.program.origins[call]].line)
}

// Routines r1 and so on, of two lines each. A call of r1 opens `depth` calls, counting itself.
fn chain(depth: Size) -> Text {
  var text = ""
  for i in 1..depth { text.add("r{i}: call r{i + 1}\nret\n") }
  "{text}r{depth}: out\nret\n"
}

test "eight calls fit, and a ninth doesn't" {
  expect deep_lines("call r1\nhalt\n{chain(8)}") is none
  expect deep_lines("call r1\nhalt\n{chain(each(9, 10, 30))}") == [1, 3, 5, 7, 9, 11, 13, 15, 17]
}

test "a jump into a routine, or running on into one, adds no depth" {
  expect deep_lines("call first\nhalt\nfirst: {each("jump r1", "out")}\n{chain(8)}") is none
}

test "a ret goes back to its own call, and with none open the path ends" {
  expect deep_lines("call leaf\nhalt\ncall leaf\nagain: call again\nleaf: ret") is none
  expect deep_lines("ret\nagain: call again\nret") is none
}

test "nothing follows recursion that has no way out" {
  expect deep_lines("jump start\nlow: call low\nret\nstart: call start\njump low")
    == List.filled(9, 4)
}

test "a path goes on after a call that overflows, to a lower line" {
  expect deep_lines("jump start\nlow: call low\nret\nstart: call r1\njump low\n{chain(12)}")
    == List.filled(9, 2)
}

test "the list starts with the outermost call, even if the recursion has a lower line" {
  expect deep_lines("jump start\nlow: call low\nret\nstart: call low\nhalt")
    == [4, 2, 2, 2, 2, 2, 2, 2, 2]
}

test "a routine that fits under one caller is looked at again under a deeper one" {
  expect deep_lines("call r1\ncall outer\nhalt\nouter: call r1\nret\n{chain(8)}")
    == [2, 4, 6, 8, 10, 12, 14, 16, 18]
}

test "the lines are the source's, whatever switches and wide skips come before them" {
  expect deep_lines("var a[4]\nvar b[4]\n\ntop: skipz a\ninc b\n; again\ncall top\nret")
    == List.filled(9, 7)
}

// Routines in any order, which mostly call the next, so that the depth is often close to the limit.
// Every line has a label, so a jump or a call can land anywhere.
fn nested_source(seed: u64) -> Text {
  var rng = random.new(seed), routines = List<Text>()
  count = rng.between(8, 12)
  for routine in 0..count {
    var text = ""
    sure_call = rng.below(4)
    for line in 0..4 {
      anywhere = "r{rng.below(count)}_{rng.below(4)}"
      inward = if routine + 1 < count { "call r{routine + 1}_0" } else { "out" }
      odd = ["halt", "ret", "jump {anywhere}", "call {anywhere}"][rng.below(4)]
      instruction = match rng.below(16) {
        _ if line == sure_call => inward
        0 => inward
        1 => odd
        2 => "jump r{routine}_{rng.below(4)}"
        3..=8 => "skipz {["a", "b", "0"][rng.below(3)]}"
        else => "inc {["a", "b"][rng.below(2)]}"
      }

      text.add("r{routine}_{line}: {instruction}\n")
    }

    routines.push(text + if rng.below(12) == 0 { "out\n" } else { "out\nret\n" })
  }

  rng.shuffle(edit routines)
  "var a[4]\nvar b[4]\njump r0_0\n{routines.join("")}halt\n"
}

// A model of the warning as README.md describes it. It follows every path of the source with its
// whole stack, and keeps the lowest list of nine. It steps over a ninth call if that can return.
fn lowest_list(statements: [Statement]) -> List<Size>? {
  returns = returning_statements(statements)
  var lists = List<List<Size>>(), seen = Set<(Size, List<Size>)>()
  var pending: List<(Size, List<Size>)> = [(0, [])]
  while pending.pop() is some(state) {
    (at, open) = state
    if not seen.add(state) { continue }
    match statements[at].instruction {
      :call(target) if open.size == 8 => {
        lists.push((open + [at]).map(call => statements[call].line))
        if returns[target] { pending.push((at + 1, open)) }
      }
      :call(target) => pending.push((target, open + [at]))
      :ret => if open.last() is some(call) { pending.push((call + 1, open[..open.size - 1])) }
      :skip(_, _) => pending.extend([(at + 1, open), (at + 2, open)])
      :jump(target) => pending.push((target, open))
      :halt => {}
      else => pending.push((at + 1, open))
    }
  }

  lists.sorted().first()
}

// For each statement, whether some path from it comes to a `ret` with no more calls open.
fn returning_statements(statements: [Statement]) -> List<Bool> {
  var returns = List.filled(statements.size, false)
  for _ in statements {
    for at, statement in statements {
      returns[at] = match statement.instruction {
        :ret => true
        :halt => false
        :call(target) => returns[target] and returns[at + 1]
        :jump(target) => returns[target]
        :skip(_, _) => returns[at + 1] or returns[at + 2]
        else => returns[at + 1]
      }
    }
  }

  returns
}

test "the list of calls is the lowest that any path of the source has open" (seed: u64) {
  text = nested_source(seed)
  expect deep_lines(text) == lowest_list(parser.parse(text).statements)
}

// If nearly all of it fitted or nearly none, the test above would pass and show little.
test "the random firmware often fits, and often overflows with and without recursion" {
  found = List.filled_by(100, seed => deep_lines(nested_source(u64(seed))))
  lists = found.filter_map(lines => lines)
  expect found.size - lists.size >= 10
  expect lists.count(lines => Set.of(lines).size == 9) >= 10
  expect lists.count(lines => Set.of(lines).size < 9) >= 10
}

// The four lines are entered with seven calls open, so they can overflow with or without recursion.
test "the list of calls is the lowest for every routine of four lines" {
  var choices: List<Text> = ["ret", "halt", "skipeq 0"], start = ""
  for line in 0..4 { choices.extend(["jump s{line}", "call s{line}"]) }
  for i in 0..7 { start.add("r{i}: call r{i + 1}\nret\n") }
  first = each(choices)
  for second in choices {
    for third in choices {
      for fourth in choices {
        text = "{start}r7:\ns0: {first}\ns1: {second}\ns2: {third}\ns3: {fourth}\nret\nret"
        statements = parser.parse(text).statements
        expect lowest_list(statements) == match analyze(statements.map(it => it.instruction)) {
          :fits(_) => none
          :too_deep(calls) => calls.map(call => statements[call].line)
        }
      }
    }
  }
}

test "evidence that leaves out a depth or a return is refused" {
  code = parser.parse("call r1\nhalt\n{chain(8)}").statements.map(it => it.instruction)
  :fits(found) = analyze(code) else panic("eight calls fit")
  expect rules_out_overflow(code, found)
  var evidence = found
  if each(true, false) {
    evidence[each(0..code.size)].reached = [false; stack_depth + 1]
  } else {
    evidence[each(2..code.size)].can_return = false
  }

  expect not rules_out_overflow(code, evidence)
}

test "evidence that allows everything doesn't pass recursion" {
  everything = Evidence { can_return: true, reached: [true; stack_depth + 1] }
  expect not rules_out_overflow([:call(0), :ret], [everything, everything])
}
