// The stack warning, as the command prints it. nesting.tests has the search for it.
import server/scenarios { CommandResult, run_command, write_file }
import ./main { build_source, refusal, with_tool }

// What a build prints if the firmware has no variables.
fn plain_summary(words: Size) -> Text {
  count = "{words}".pad_start(7)
  """
    bank 0  0/32 bytes
    bank 1  0/32 bytes
    bank 2  0/32 bytes
    bank 3  0/32 bytes

                                 switches  words
    a switch for every access           0{count}
    variables in declared order         0{count}
    this build                          0{count}

    saved 0 of {words} words (0.0%)

    """
}

fn warning(path: Str, lines: Str) -> Text {
  "banker: {path}: warning: calls can nest more than 8 deep, at lines {lines}\n"
}

fn warned(words: Size, lines: Str) -> CommandResult {
  CommandResult { stdout: plain_summary(words), stderr: warning("a.mite", lines) }
}

// r1 calls r2, and so on as far as r8, whose lines are left to the test.
const seven_routines = """
  r1: call r2\nret\nr2: call r3\nret\nr3: call r4\nret\nr4: call r5\nret
  r5: call r6\nret\nr6: call r7\nret\nr7: call r8\nret
  """

const nine_routines = "{seven_routines}\nr8: call r9\nret\nr9: load 'k'\nout\nret\n"
const nine_deep = "call r1\nhalt\n{nine_routines}"

test "nine calls get a warning, and an image that faults" with scenarios {
  with_tool(() => {
    expect build_source(nine_deep) == warned(21, "1, 3, 5, 7, 9, 11, 13, 15, 17")
    expect run_command("run a.bin")
      == refusal(1, "fault at 010: calls are nested too deeply for the stack")
  })
}

test "eight calls and a jump get no warning" with scenarios {
  with_tool(() => {
    source = "call r1\nhalt\n{seven_routines}\nr8: jump tail\ntail: load 'k'\nout\nret\n"
    expect build_source(source) == CommandResult { stdout: plain_summary(20) }
    expect run_command("run a.bin") == CommandResult { stdout: "k" }
  })
}

test "a rare path gets the warning, if its lines are the lowest" with scenarios {
  with_tool(() => {
    expect build_source("top: in\ncall r2\nskipne 255\ncall r1\ncall r1\njump top\n{nine_routines}")
      == warned(25, "4, 7, 9, 11, 13, 15, 17, 19, 21")
  })
}

test "a routine that's left by a jump back to its caller gets the warning" with scenarios {
  with_tool(() => {
    source = "; wait is left by a jump\ntop: call wait\nhalt\nwait: in\nskipeq 'q'\njump top\nret\n"
    expect build_source(source) == warned(6, "2, 2, 2, 2, 2, 2, 2, 2, 2")
  })
}

test "recursion that stays shallow gets the warning, and still runs" with scenarios {
  with_tool(() => {
    expect build_source("load 2\ncall down\nhalt\ndown: skipne 0\nret\nsub 1\ncall down\nret\n")
      == warned(8, "2, 7, 7, 7, 7, 7, 7, 7, 7")
    expect run_command("run a.bin") == CommandResult {}
  })
}

test "recursion after a call that can't return gets no warning" with scenarios {
  with_tool(() => {
    expect build_source("call stop\ncall again\nhalt\nstop: halt\nagain: call again\nret\n")
      == CommandResult { stdout: plain_summary(6) }
  })
}

test "a build that writes no image gives no warning" with scenarios {
  with_tool(() => {
    expect build_source(nine_deep, "--words 20")
      == refusal(1, "a.mite: the code needs 21 words, but the chip has 20")
    expect run_command("build a.mite -o a.mite")
      == refusal(2, "the image would replace the firmware")
    expect run_command("build a.mite -o missing/a.bin")
      == refusal(2, `"missing/a.bin": no such file or folder`)
  })
}

test "the warning has the path as it was given, and the source's lines" with scenarios {
  with_tool(() => {
    write_file("a.mite", "var a[32]\nvar b\n\ntop: skipz a\ninc b\n; again\ncall top\nret")
    path = each("./a.mite", ".//a.mite", "././a.mite")
    expect run_command("build {path} -o a.bin --listing").stderr
      == warning(path, "7, 7, 7, 7, 7, 7, 7, 7, 7")
  })
}

test "shared bytes leave the stack warning as it is" with scenarios {
  with_tool(() => {
    source = "var a[28]\nvar b[28]\nvar s shared\ntop: inc a\nskipz s\ninc b\ncall top\nret"
    expect build_source(source, "--shared 4").stderr
      == warning("a.mite", "7, 7, 7, 7, 7, 7, 7, 7, 7")
  })
}

test "starting values leave the stack warning's lines as they are" with scenarios {
  with_tool(() => {
    expect build_source("{nine_deep}var a[2] = 1 2").stderr
      == warning("a.mite", "1, 3, 5, 7, 9, 11, 13, 15, 17")
  })
}
