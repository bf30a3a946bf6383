// These tests run the real main on a simulated machine.
import server/scenarios { CommandResult, read_file, run_command, write_file }
import ./isa { Instruction }

fn with_tool(scene: fn()) { scenarios.run(main, autostart: false, scene) }

fn refusal(exit_code: u8, message: Str) -> CommandResult {
  CommandResult { exit_code, stderr: "banker: {message}\n" }
}

fn write_image(code: [Instruction]) {
  write_file("a.bin", image.encode(image.Image { chip: Chip { banks: 2, bank_size: 4 }, code }))
}

test "run connects an image to standard input and output" with scenarios {
  with_tool(() => {
    write_image([:input, :compute(:add, :literal(1)), :output, :jump(0)])
    expect run_command("run a.bin", input: "HAL") == CommandResult { stdout: "IBM" }
  })
}

test "run says why it stopped" with scenarios {
  with_tool(() => {
    expect run_command("run a.bin") == refusal(2, `"a.bin": no such file or folder`)
    write_file("a.bin", "hello")
    expect run_command("run a.bin") == refusal(1, "a.bin: this isn't a Mite image")
    write_image([:jump(1), :ret])
    expect run_command("run a.bin") == refusal(1, "fault at 001: there's no call to return from")
    write_image([:jump(0)])
    expect run_command("run a.bin --max-steps 50")
      == refusal(1, "still running after --max-steps instructions")
  })
}

fn build_source(source: Str, options: Str = "") -> CommandResult {
  write_file("a.mite", source)
  run_command("build a.mite -o a.bin {options}")
}

const swapper = """
  var first[32]
  var second
  top: in
    store first
    in
    store second
    out
    load first
    out
    jump top
  """

test "what build writes can be run" with scenarios {
  with_tool(() => {
    expect build_source(swapper).exit_code == 0
    expect run_command("run a.bin", input: "abcd") == CommandResult { stdout: "badc" }
  })
}

test "build and run carry all eight bits of a byte" with scenarios {
  with_tool(() => {
    expect build_source("top: in\nxor 0x80\nout\njump top").exit_code == 0
    expect run_command("run a.bin", input: "\u{FEFF}\u{80}").stdout == "o;?B\u{0}"
    expect run_command("run a.bin", input: "o;?B\u{0}").stdout == "\u{FEFF}\u{80}"
  })
}

test "build says why it refuses, and leaves the old image" with scenarios {
  with_tool(() => {
    write_file("a.bin", "old")
    expect build_source("in\nstore a") == refusal(1, "a.mite:2: `a` isn't declared")
    expect build_source("var a[33]\nhalt")
      == refusal(1, "a.mite: `a` needs 33 bytes, but a bank has 32")
    expect build_source("var a\nvar b\nvar c\nhalt", "--banks 2 --bank-size 1")
      == refusal(1, "a.mite: the variables need 3 bytes, but the chip has 2 banks of 1")
    expect build_source("var a[20]\nvar b[20]\nvar c[20]\nhalt", "--banks 2")
      == refusal(1, "a.mite: the arrays can't fit in 2 banks of 32 bytes unless one straddles two")
    expect build_source("in\nout\nhalt", "--words 2")
      == refusal(1, "a.mite: the code needs 3 words, but the chip has 2")
    expect build_source("halt", each("--banks 9", "--bank-size 0", "--words 4097")).exit_code == 2
    expect read_file("a.bin") == "old"

    expect run_command("build a.mite -o ./a.mite")
      == refusal(2, "the image would replace the firmware")
    expect read_file("a.mite") == "halt"
  })
}

test "the listing comes before the summary, if it's asked for" with scenarios {
  with_tool(() => {
    summary = build_source("halt").stdout
    expect summary.starts_with("bank 0")
    expect build_source("halt", "--listing").stdout == "000  0000  halt  ; line 1\n\n{summary}"
  })
}

const oven: [u8] = embed "../examples/oven.mite"

test "the oven works on any chip that it fits" with scenarios {
  with_tool(() => {
    write_file("oven.mite", oven)
    chip = each(
      "--bank-size 8",
      "--banks 5 --bank-size 4",
      "--banks 2 --bank-size 256",
      "--bank-size 10 --shared 2",
      "--bank-size 16 --shared 15",
    )

    expect run_command("build oven.mite -o oven.bin {chip}").exit_code == 0
    expect run_command("run oven.bin", input: "180\n180\n180\n180\n200\n200\n160\n139\n")
      == CommandResult { stdout: "045 #\n090 #\n135 #\n180 #\n185 -\n190 -\n185 -\n174 #\n" }
  })
}

test "the README's example" with scenarios {
  with_tool(() => {
    write_file("oven.mite", oven)
    expect run_command("build oven.mite -o oven.bin --bank-size 8").stdout
      .ends_with("saved 42 of 145 words (29.0%)\n")

    shared = run_command("build oven.mite -o oven.bin --bank-size 10 --shared 2").stdout
    expect shared.contains("shared  2/2 bytes  heater_on starts\n")
    expect shared.ends_with("saved 45 of 145 words (31.0%)\n")
  })
}

// With a bank for each task, that's 609 instructions and 3 switches.
test "four tasks that fit small banks also fit larger ones" with scenarios {
  var source = ""
  for i in 0..19 {
    for task in 0..4 { source.add("var v{task}_{i}\n") }
  }

  for task in 0..4 {
    for stride in 1..=8 {
      for i in 0..19 { source.add("inc v{task}_{i * stride % 19}\n") }
    }
  }

  with_tool(() => {
    built = build_source("{source}halt", "--words 612 --bank-size {each(19, 32)}")
    expect built.stderr == "" and built.exit_code == 0
  })
}

// What a build prints if the firmware has no variables.
fn plain_summary(words: Size) -> Text {
  count = "{words}".pad_start(7)
  """
    bank 0  0/32 bytes
    bank 1  0/32 bytes
    bank 2  0/32 bytes
    bank 3  0/32 bytes

                                 switches  words
    a switch for every access           0{count}
    variables in declared order         0{count}
    this build                          0{count}

    saved 0 of {words} words (0.0%)

    """
}

fn warning(path: Str, lines: Str) -> Text {
  "banker: {path}: warning: calls can nest more than 8 deep, at lines {lines}\n"
}

fn warned(words: Size, lines: Str) -> CommandResult {
  CommandResult { stdout: plain_summary(words), stderr: warning("a.mite", lines) }
}

// r1 calls r2, and so on as far as r8, whose lines are left to the test.
const seven_routines = """
  r1: call r2\nret\nr2: call r3\nret\nr3: call r4\nret\nr4: call r5\nret
  r5: call r6\nret\nr6: call r7\nret\nr7: call r8\nret
  """

const nine_routines = "{seven_routines}\nr8: call r9\nret\nr9: load 'k'\nout\nret\n"
const nine_deep = "call r1\nhalt\n{nine_routines}"

test "nine calls get a warning, and an image that faults" with scenarios {
  with_tool(() => {
    expect build_source(nine_deep) == warned(21, "1, 3, 5, 7, 9, 11, 13, 15, 17")
    expect run_command("run a.bin")
      == refusal(1, "fault at 010: calls are nested too deeply for the stack")
  })
}

test "eight calls and a jump get no warning" with scenarios {
  with_tool(() => {
    source = "call r1\nhalt\n{seven_routines}\nr8: jump tail\ntail: load 'k'\nout\nret\n"
    expect build_source(source) == CommandResult { stdout: plain_summary(20) }
    expect run_command("run a.bin") == CommandResult { stdout: "k" }
  })
}

test "a rare path gets the warning, if its lines are the lowest" with scenarios {
  with_tool(() => {
    expect build_source("top: in\ncall r2\nskipne 255\ncall r1\ncall r1\njump top\n{nine_routines}")
      == warned(25, "4, 7, 9, 11, 13, 15, 17, 19, 21")
  })
}

test "so does a routine that's left by a jump back to its caller" with scenarios {
  with_tool(() => {
    source = "; wait is left by a jump\ntop: call wait\nhalt\nwait: in\nskipeq 'q'\njump top\nret\n"
    expect build_source(source) == warned(6, "2, 2, 2, 2, 2, 2, 2, 2, 2")
  })
}

test "so does recursion that stays shallow, and it still runs" with scenarios {
  with_tool(() => {
    expect build_source("load 2\ncall down\nhalt\ndown: skipne 0\nret\nsub 1\ncall down\nret\n")
      == warned(8, "2, 7, 7, 7, 7, 7, 7, 7, 7")
    expect run_command("run a.bin") == CommandResult {}
  })
}

test "recursion after a call that can't return gets no warning" with scenarios {
  with_tool(() => {
    expect build_source("call stop\ncall again\nhalt\nstop: halt\nagain: call again\nret\n")
      == CommandResult { stdout: plain_summary(6) }
  })
}

test "a build that writes no image gives no warning" with scenarios {
  with_tool(() => {
    expect build_source(nine_deep, "--words 20")
      == refusal(1, "a.mite: the code needs 21 words, but the chip has 20")
    expect run_command("build a.mite -o a.mite")
      == refusal(2, "the image would replace the firmware")
    expect run_command("build a.mite -o missing/a.bin")
      == refusal(2, `"missing/a.bin": no such file or folder`)
  })
}

test "the warning has the path as it was given, and the source's lines" with scenarios {
  with_tool(() => {
    write_file("a.mite", "var a[32]\nvar b\n\ntop: skipz a\ninc b\n; again\ncall top\nret")
    path = each("./a.mite", ".//a.mite", "././a.mite")
    expect run_command("build {path} -o a.bin --listing").stderr
      == warning(path, "7, 7, 7, 7, 7, 7, 7, 7, 7")
  })
}

const tasks_code = """
  inc heat\ntop: in\nstore key\ninc heat\ninc heat\nload heat\nadd key\nstore limit\nsub heat\nout
  load limit\nadd heat\ninc fan\nload key\nadd fan\nstore speed\ninc speed\nload speed\nout
  jump top
  """

test "the variable that saves the most is shared" with scenarios {
  with_tool(() => {
    source = "var heat\nvar fan\nvar key\nvar limit\nvar speed\n{tasks_code}"
    expect build_source(source, "--banks 2 --bank-size 3 --shared 1").stdout == """
      bank 0  2/2 bytes  heat limit
      bank 1  2/2 bytes  fan speed
      shared  1/1 bytes  key

                                 switches  words
      a switch for every access        16     36
      this build                        2     22

      saved 14 of 36 words (38.9%)

      """

    expect run_command("run a.bin", input: "Aa") == CommandResult { stdout: "ACad" }
  })
}

test "a marked variable is shared, though another would save more" with scenarios {
  with_tool(() => {
    source = "var heat\nvar fan\nvar key\nvar limit\nvar speed shared\n{tasks_code}"
    expect build_source(source, "--banks 2 --bank-size 3 --shared 1").stdout == """
      bank 0  2/2 bytes  heat limit
      bank 1  2/2 bytes  fan key
      shared  1/1 bytes  speed

                                   switches  words
      a switch for every access          16     36
      variables in declared order         8     28
      this build                          5     25

      saved 11 of 36 words (30.6%)

      """

    expect run_command("run a.bin", input: "Aa") == CommandResult { stdout: "ACad" }
  })
}

test "a switch goes before a skip that reads a shared variable" with scenarios {
  with_tool(() => {
    variables = "var a\nvar b\nvar ready shared\nvar shared shared\n"
    source = "{variables}inc a\nskipz ready\ninc b\nskipz b\ninc shared\nhalt\n"
    expect build_source(source, "--banks 2 --bank-size 3 --shared 2 --listing").stdout == """
      000  d100  inc [0]    ; line 5, a
      001  1001  bank 1     ; line 6
      002  9601  skipz [1]  ; line 6, ready
      003  d100  inc [0]    ; line 7, b
      004  9600  skipz [0]  ; line 8, b
      005  d102  inc [2]    ; line 9, shared
      006  0000  halt       ; line 10

      bank 0  1/1 bytes  a
      bank 1  1/1 bytes  b
      shared  2/2 bytes  ready shared

                                   switches  words
      a switch for every access           5     13
      variables in declared order         1      7
      this build                          1      7

      saved 6 of 13 words (46.2%)

      """
  })
}

test "marked variables that don't fit are refused at the first one's line" with scenarios {
  with_tool(() => {
    source = "var a shared\nvar b\nvar log[2] shared\nvar c shared\ninc a\nhalt\n"
    expect build_source(source, "--banks 2 --bank-size 8 --shared 2") == refusal(
      1,
      "a.mite:3: with `log`, the variables marked shared need 3 bytes, but the chip shares 2",
    )

    expect build_source(source) == refusal(
      1,
      "a.mite:1: with `a`, the variables marked shared need 1 byte, but the chip shares 0",
    )

    expect read_file("a.bin") is none
  })
}

test "--shared goes from 0 to one less than --bank-size" with scenarios {
  with_tool(() => {
    for good in ["0", "31", "255 --bank-size 256"] {
      expect build_source("halt", "--shared {good}").exit_code == 0
    }

    for bad in ["4 --banks 2 --bank-size 4", "32", "256 --bank-size 256", "-1", "some"] {
      refused = build_source("halt", "--shared {bad}")
      expect refused.exit_code == 2 and refused.stdout == "" and refused.stderr.contains("--shared")
    }
  })
}

test "an array that's too large for a bank's own bytes can be shared" with scenarios {
  with_tool(() => {
    code = "index 2\ninc a[1]\ninc log[x]\ninc a\ninc b[1]\ninc log\ninc b\nhalt\n"
    source = "var a[2]\nvar log[3]\nvar b[2]\n{code}"
    expect build_source(source, "--banks 2 --bank-size 5 --shared 3").stdout == """
      bank 0  2/2 bytes  a[2]
      bank 1  2/2 bytes  b[2]
      shared  3/3 bytes  log[3]

                                 switches  words
      a switch for every access         6     14
      this build                        1      9

      saved 5 of 14 words (35.7%)

      """
  })
}

test "a refusal for lack of room gives the own and the shared bytes separately" with scenarios {
  with_tool(() => {
    bank = "2 own bytes plus 2 shared"
    expect build_source("var log[3]\ninc log\nhalt\n", "--banks 2 --bank-size 4 --shared 2")
      == refusal(1, "a.mite: `log` needs 3 bytes, but a bank has {bank}")
    expect build_source(
      "var a[2]\nvar b[2]\nvar c[2]\nvar d\nhalt",
      "--banks 2 --bank-size 4 --shared 2",
    ) == refusal(1, "a.mite: the variables need 7 bytes, but the chip has 2 banks of {bank}")

    chip = "--banks 2 --bank-size 5 --shared 4"
    roomy = "1 own byte plus 4 shared"
    expect build_source("var log[4]\nvar a shared\nhalt", chip) == refusal(
      1,
      "a.mite: `log` needs 4 bytes, but a bank has {roomy}, of which marked variables take 1",
    )

    expect build_source("var a[3]\nvar b[2]\nhalt", chip) == refusal(
      1,
      "a.mite: the arrays can't fit in 2 banks of {roomy} bytes unless one straddles two",
    )
  })
}

test "shared bytes leave the stack warning as it is" with scenarios {
  with_tool(() => {
    source = "var a[28]\nvar b[28]\nvar s shared\ntop: inc a\nskipz s\ninc b\ncall top\nret"
    expect build_source(source, "--shared 4").stderr
      == warning("a.mite", "7, 7, 7, 7, 7, 7, 7, 7, 7")
  })
}

test "variables have their starting values, and the loop doesn't set them again" with scenarios {
  with_tool(() => {
    source = """
      const first = 'a'\nvar letter = first\nvar marks[4] = '-' 0 0x23\nvar level = 0
      in\ntop: and 3\nstore level\nindex level\nload marks[x]\nskipnz marks[x]\nload '.'\nout
      load letter\nout\ninc letter\nin\njump top
      """

    expect build_source(source, "--banks 2 --bank-size 8").stdout == """
      bank 0  6/8 bytes  letter marks[4] level
      bank 1  0/8 bytes

                                   switches  words
      a switch for every access           9     28
      variables in declared order         0     19
      this build                          0     19

      saved 9 of 28 words (32.1%)

      """

    expect run_command("run a.bin", input: "0123") == CommandResult { stdout: "-a.b#c.d" }
  })
}

test "the listing has each starting byte's load and store, at its var's line" with scenarios {
  with_tool(() => {
    source = "var low[2] = 0 65\nvar high[2] = 90\nload high\nout\nload low[1]\nout\nhalt\n"
    expect build_source(source, "--banks 2 --bank-size 2 --listing").stdout == """
      000  4041  load 65    ; line 1
      001  d001  store [1]  ; line 1, low
      002  405a  load 90    ; line 2
      003  1001  bank 1     ; line 2
      004  d000  store [0]  ; line 2, high
      005  5000  load [0]   ; line 3, high
      006  0003  out        ; line 4
      007  1000  bank 0     ; line 5
      008  5001  load [1]   ; line 5, low
      009  0003  out        ; line 6
      00a  0000  halt       ; line 7

      bank 0  2/2 bytes  low[2]
      bank 1  2/2 bytes  high[2]

                                   switches  words
      a switch for every access           4     13
      variables in declared order         2     11
      this build                          2     11

      saved 2 of 13 words (15.4%)

      """

    expect run_command("run a.bin") == CommandResult { stdout: "ZA" }
  })
}

test "the README's starting values" with scenarios {
  with_tool(() => {
    source = "var limit = 200\nvar marks[4] = '-' 0 0x23\nload marks[2]\nout\nhalt\n"
    expect build_source(source, "--listing").stdout.starts_with("""
      000  40c8  load 200   ; line 1
      001  d000  store [0]  ; line 1, limit
      002  402d  load 45    ; line 2
      003  d001  store [1]  ; line 2, marks
      004  4023  load 35    ; line 2
      005  d003  store [3]  ; line 2, marks
      006  5003  load [3]   ; line 3, marks
      """)
  })
}

test "a shared variable can have a starting value" with scenarios {
  with_tool(() => {
    source = "var ticks shared = 3\nvar step = 2\nin\nadd ticks\nadd step\nout\nhalt\n"
    expect build_source(source, "--banks 2 --bank-size 2 --shared 1").stdout == """
      bank 0  1/1 bytes  step
      bank 1  0/1 bytes
      shared  1/1 bytes  ticks

                                   switches  words
      a switch for every access           4     13
      variables in declared order         0      9
      this build                          0      9

      saved 4 of 13 words (30.8%)

      """

    expect run_command("run a.bin", input: "a") == CommandResult { stdout: "f" }
  })
}

test "build refuses bad starting values, and counts good ones against --words" with scenarios {
  with_tool(() => {
    expect build_source("var a = 1\nvar b[2] = 1 2 0\nhalt\n")
      == refusal(1, "a.mite:2: `b` has 2 bytes, but 3 values")
    expect build_source("var a\nvar b = 255\nvar c = 256\nhalt\n")
      == refusal(1, "a.mite:3: `256` isn't from 0 to 255")
    expect build_source("var a = 65\nload a\nout\nhalt\n", "--words 4")
      == refusal(1, "a.mite: the code needs 5 words, but the chip has 4")
    expect run_command("build a.mite -o a.bin --words 5").exit_code == 0
  })
}

test "a jump or a call to the first instruction doesn't set the values again" with scenarios {
  with_tool(() => {
    source = "top: in\nload n\nout\ninc n\n{each("jump", "call")} top\nhalt\nvar n = 'a'"
    expect build_source(source).exit_code == 0
    expect run_command("run a.bin", input: "...") == CommandResult { stdout: "abc" }
  })
}

test "starting values leave the stack warning's lines as they are" with scenarios {
  with_tool(() => {
    expect build_source("{nine_deep}var a[2] = 1 2").stderr
      == warning("a.mite", "1, 3, 5, 7, 9, 11, 13, 15, 17")
  })
}

test "A is still zero at the first instruction, and the word for that is counted" with scenarios {
  with_tool(() => {
    built = build_source("var n = 'A'\nvar total = 0\nadd n\nout\nhalt", "--listing").stdout
    expect built.starts_with("""
      000  4041  load 65    ; line 1
      001  d000  store [0]  ; line 1, n
      002  4000  load 0     ; line 1
      003  5200  add [0]    ; line 3, n

      """)

    expect built.ends_with("""
      a switch for every access           2      8
      variables in declared order         0      6
      this build                          0      6

      saved 2 of 8 words (25.0%)

      """)

    expect run_command("run a.bin") == CommandResult { stdout: "A" }
    expect run_command("build a.mite -o a.bin --words 5")
      == refusal(1, "a.mite: the code needs 6 words, but the chip has 5")
  })
}

const threes = "96 96 74 74 73 73 72 72 71 71 70 70 69 69 68 68 67 67 66 66 66 65 65 65"
const fours = "216 208 72 72 69 68 66 65 64 63 62 62 60 59 58 58 57 57 55 55 54 53 52 52 52 51"

test "arrays that fit three or four to a bank are built" with scenarios {
  var source = ""
  for i, size in each(threes, fours).words().list() { source.add("var v{i + 1}[{size}]\n") }

  with_tool(() => {
    chip = "--banks 8 --bank-size 256"
    expect build_source("{source}out\nhalt\n", "{chip} --words 1")
      == refusal(1, "a.mite: the code needs 2 words, but the chip has 1")
    expect run_command("build a.mite -o a.bin {chip}").exit_code == 0
  })
}

test "copies between small arrays take no more words on four banks than on two" with scenarios {
  var source = ""
  for array in "a[8] b[2] c[6] d[4] e[8] f[2] g[6] h[10]".words() { source.add("var {array}\n") }
  copies = [
    ("d", "e", 4),
    ("g", "e", 6),
    ("a", "c", 6),
    ("d", "a", 4),
    ("d", "c", 4),
    ("e", "g", 6),
    ("d", "h", 4),
    ("c", "g", 6),
  ]

  for (origin, target, count) in copies {
    for i in 0..count { source.add("load {origin}[{i}]\nstore {target}[{i}]\n") }
  }

  with_tool(() => {
    chip = each("--banks 2", "")
    expect build_source("{source}halt\n", "--words 88 {chip}")
      == refusal(1, "a.mite: the code needs 89 words, but the chip has 88")
    expect run_command("build a.mite -o a.bin --words 89 {chip}").exit_code == 0
  })
}

test "a refusal names the mistake that was made" with scenarios {
  form = "expected var NAME[SIZE] shared = VALUE ..., with only NAME required"
  (source, message) = each(
    ("var b\nvar a = 5 shared\nhalt\n", form),
    ("var b\nvar a = n\nconst n = 2\nhalt\n", "`n` has to be declared before this line"),
    ("in\ntop: var b\nhalt\n", "`var b` isn't an instruction"),
  )

  with_tool(() => {
    expect build_source(source, "--shared 2") == refusal(1, "a.mite:2: {message}")
  })
}

test "the words saved are written as the table writes them" with scenarios {
  with_tool(() => {
    expect build_source("var a\n{"inc a\n".repeat(1200)}halt\n", "--words 4096").stdout == """
      bank 0  1/32 bytes  a
      bank 1  0/32 bytes
      bank 2  0/32 bytes
      bank 3  0/32 bytes

                                   switches  words
      a switch for every access        1200   2401
      variables in declared order         0   1201
      this build                          0   1201

      saved 1200 of 2401 words (50.0%)

      """
  })
}

test "a skip is widened for a switch, and code that no path reaches gets none" with scenarios {
  with_tool(() => {
    source = """
      var a[2]\nvar b[2]\nin\nstore a\ncall show\nskipz a\ninc b[1]\nload b[1]\ncall show\nadd b
      halt\ninc a\nshow: add '0'\nout\nret
      """

    expect build_source(source, "--banks 2 --bank-size 2 --listing") == CommandResult {
      stdout: """
        000  0002  in          ; line 3
        001  d000  store [0]   ; line 4, a
        002  300d  call 00d    ; line 5
        003  9700  skipnz [0]  ; line 6, a
        004  2007  jump 007    ; line 6
        005  1001  bank 1      ; line 7
        006  d101  inc [1]     ; line 7, b
        007  1001  bank 1      ; line 8
        008  5001  load [1]    ; line 8, b
        009  300d  call 00d    ; line 9
        00a  5200  add [0]     ; line 10, b
        00b  0000  halt        ; line 11
        00c  d100  inc [0]     ; line 12, a
        00d  4230  add 48      ; line 13
        00e  0003  out         ; line 14
        00f  0001  ret         ; line 15

        bank 0  2/2 bytes  a[2]
        bank 1  2/2 bytes  b[2]

                                     switches  words
        a switch for every access           6     20
        variables in declared order         2     16
        this build                          2     16

        saved 4 of 20 words (20.0%)

        """,
    }

    expect run_command("run a.bin", input: "\u{5}") == CommandResult { stdout: "51" }
  })
}

test "a loop starts after the startup code's load 0, and X past the bank faults" with scenarios {
  with_tool(() => {
    source = """
      var letters[3] = 'a' 'b'\ntop: add letters[x]\nout\nin\nsub '0'\nstore letters[2]
      index letters[2]\nload 0\njump top
      """

    expect build_source(source, "--banks 2 --bank-size 3 --listing") == CommandResult {
      stdout: """
        000  4061  load 97    ; line 1
        001  d000  store [0]  ; line 1, letters
        002  4062  load 98    ; line 1
        003  d001  store [1]  ; line 1, letters
        004  4000  load 0     ; line 1
        005  6200  add [0+x]  ; line 2, letters
        006  0003  out        ; line 3
        007  0002  in         ; line 4
        008  4330  sub 48     ; line 5
        009  d002  store [2]  ; line 6, letters
        00a  5102  index [2]  ; line 7, letters
        00b  4000  load 0     ; line 8
        00c  2005  jump 005   ; line 9

        bank 0  3/3 bytes  letters[3]
        bank 1  0/3 bytes

                                     switches  words
        a switch for every access           5     18
        variables in declared order         0     13
        this build                          0     13

        saved 5 of 18 words (27.8%)

        """,
    }

    fault = refusal(1, "fault at 005: the access is past the end of the bank")
    expect run_command("run a.bin", input: "103") == CommandResult { ..fault, stdout: "aba" }
  })
}

test "startup code that pushes a label past the last word is counted in full" with scenarios {
  with_tool(() => {
    source = "var a[4] = 1\nvar b[4] = 2\ninc b\ninc a\njump far\n{"out\n".repeat(4092)}far: halt\n"
    expect build_source(source, "--banks 2 --bank-size 4 --words 4096")
      == refusal(1, "a.mite: the code needs 4102 words, but the chip has 4096")
  })
}

test "arrays that fill every own and shared byte aren't refused for room" with scenarios {
  with_tool(() => {
    source = "var v1[6]\nvar v2[5]\nvar v3[5]\nvar v4[4]\nvar v5[3]\nvar v6[3]\nout\nhalt\n"
    expect build_source(source, "--banks 2 --bank-size 16 --shared 6 --words 1")
      == refusal(1, "a.mite: the code needs 2 words, but the chip has 1")
  })
}

test "an array isn't split between a bank's own bytes and the shared ones" with scenarios {
  with_tool(() => {
    source = "var v1[7]\nvar v2[7]\nvar v3[7]\nvar v4[4]\nhalt\n"
    memory = "3 banks of 10 own bytes plus 2 shared bytes"
    expect build_source(source, "--banks 3 --bank-size 12 --shared 2")
      == refusal(1, "a.mite: the arrays can't fit in {memory} unless one straddles two")
  })
}

test "a size and a starting value can be a quoted = or ]" with scenarios {
  with_tool(() => {
    expect build_source("var a['='] = ']'\nload a\nout\nhalt\n", "--bank-size 64")
      == CommandResult {
        stdout: """
          bank 0  61/64 bytes  a[61]
          bank 1   0/64 bytes
          bank 2   0/64 bytes
          bank 3   0/64 bytes

                                       switches  words
          a switch for every access           2      7
          variables in declared order         0      5
          this build                          0      5

          saved 2 of 7 words (28.6%)

          """,
      }
  })
}
