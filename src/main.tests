// These tests run the real main on a simulated machine.
import server/scenarios { CommandResult, read_file, run_command, write_file }
import ./isa { Instruction }

pub fn with_tool(scene: fn()) { scenarios.run(main, autostart: false, scene) }

pub fn refusal(exit_code: u8, message: Str) -> CommandResult {
  CommandResult { exit_code, stderr: "banker: {message}\n" }
}

fn write_image(code: [Instruction]) {
  write_file("a.bin", image.encode(image.Image { chip: Chip { banks: 2, bank_size: 4 }, code }))
}

test "run connects an image to standard input and output" with scenarios {
  with_tool(() => {
    write_image([:input, :compute(:add, :literal(1)), :output, :jump(0)])
    expect run_command("run a.bin", input: "HAL") == CommandResult { stdout: "IBM" }
  })
}

test "run says why it stopped" with scenarios {
  with_tool(() => {
    expect run_command("run a.bin") == refusal(2, `"a.bin": no such file or folder`)
    write_file("a.bin", "hello")
    expect run_command("run a.bin") == refusal(1, "a.bin: this isn't a Mite image")
    write_image([:jump(1), :ret])
    expect run_command("run a.bin") == refusal(1, "fault at 001: there's no call to return from")
    write_image([:jump(0)])
    expect run_command("run a.bin --max-steps 50")
      == refusal(1, "still running after --max-steps instructions")
  })
}

pub fn build_source(source: Str, options: Str = "") -> CommandResult {
  write_file("a.mite", source)
  run_command("build a.mite -o a.bin {options}")
}

const swapper = """
  var first[32]
  var second
  top: in
    store first
    in
    store second
    out
    load first
    out
    jump top
  """

test "what build writes can be run" with scenarios {
  with_tool(() => {
    expect build_source(swapper).exit_code == 0
    expect run_command("run a.bin", input: "abcd") == CommandResult { stdout: "badc" }
  })
}

test "build and run carry all eight bits of a byte" with scenarios {
  with_tool(() => {
    expect build_source("top: in\nxor 0x80\nout\njump top").exit_code == 0
    expect run_command("run a.bin", input: "\u{FEFF}\u{80}").stdout == "o;?B\u{0}"
    expect run_command("run a.bin", input: "o;?B\u{0}").stdout == "\u{FEFF}\u{80}"
  })
}

test "the listing comes before the summary, if it's asked for" with scenarios {
  with_tool(() => {
    summary = build_source("halt").stdout
    expect summary.starts_with("bank 0")
    expect build_source("halt", "--listing").stdout == "000  0000  halt  ; line 1\n\n{summary}"
  })
}

const oven: [u8] = embed "../examples/oven.mite"

test "the oven works on any chip that it fits" with scenarios {
  with_tool(() => {
    write_file("oven.mite", oven)
    chip = each(
      "--bank-size 8",
      "--banks 5 --bank-size 4",
      "--banks 2 --bank-size 256",
      "--bank-size 10 --shared 2",
      "--bank-size 16 --shared 15",
    )

    expect run_command("build oven.mite -o oven.bin {chip}").exit_code == 0
    expect run_command("run oven.bin", input: "180\n180\n180\n180\n200\n200\n160\n139\n")
      == CommandResult { stdout: "045 #\n090 #\n135 #\n180 #\n185 -\n190 -\n185 -\n174 #\n" }
  })
}

test "the README's example" with scenarios {
  with_tool(() => {
    write_file("oven.mite", oven)
    expect run_command("build oven.mite -o oven.bin --bank-size 8").stdout
      .ends_with("saved 42 of 145 words (29.0%)\n")

    shared = run_command("build oven.mite -o oven.bin --bank-size 10 --shared 2").stdout
    expect shared.contains("shared  2/2 bytes  heater_on starts\n")
    expect shared.ends_with("saved 45 of 145 words (31.0%)\n")
  })
}

// With a bank for each task, that's 609 instructions and 3 switches.
test "four tasks that fit small banks also fit larger ones" with scenarios {
  var source = ""
  for i in 0..19 {
    for task in 0..4 { source.add("var v{task}_{i}\n") }
  }

  for task in 0..4 {
    for stride in 1..=8 {
      for i in 0..19 { source.add("inc v{task}_{i * stride % 19}\n") }
    }
  }

  with_tool(() => {
    built = build_source("{source}halt", "--words 612 --bank-size {each(19, 32)}")
    expect built.stderr == "" and built.exit_code == 0
  })
}

const tasks_code = """
  inc heat\ntop: in\nstore key\ninc heat\ninc heat\nload heat\nadd key\nstore limit\nsub heat\nout
  load limit\nadd heat\ninc fan\nload key\nadd fan\nstore speed\ninc speed\nload speed\nout
  jump top
  """

test "the variable that saves the most is shared" with scenarios {
  with_tool(() => {
    source = "var heat\nvar fan\nvar key\nvar limit\nvar speed\n{tasks_code}"
    expect build_source(source, "--banks 2 --bank-size 3 --shared 1").stdout == """
      bank 0  2/2 bytes  heat limit
      bank 1  2/2 bytes  fan speed
      shared  1/1 bytes  key

                                 switches  words
      a switch for every access        16     36
      this build                        2     22

      saved 14 of 36 words (38.9%)

      """

    expect run_command("run a.bin", input: "Aa") == CommandResult { stdout: "ACad" }
  })
}

test "a marked variable is shared, though another would save more" with scenarios {
  with_tool(() => {
    source = "var heat\nvar fan\nvar key\nvar limit\nvar speed shared\n{tasks_code}"
    expect build_source(source, "--banks 2 --bank-size 3 --shared 1").stdout == """
      bank 0  2/2 bytes  heat limit
      bank 1  2/2 bytes  fan key
      shared  1/1 bytes  speed

                                   switches  words
      a switch for every access          16     36
      variables in declared order         8     28
      this build                          5     25

      saved 11 of 36 words (30.6%)

      """

    expect run_command("run a.bin", input: "Aa") == CommandResult { stdout: "ACad" }
  })
}

test "a switch goes before a skip that reads a shared variable" with scenarios {
  with_tool(() => {
    variables = "var a\nvar b\nvar ready shared\nvar shared shared\n"
    source = "{variables}inc a\nskipz ready\ninc b\nskipz b\ninc shared\nhalt\n"
    expect build_source(source, "--banks 2 --bank-size 3 --shared 2 --listing").stdout == """
      000  d100  inc [0]    ; line 5, a
      001  1001  bank 1     ; line 6
      002  9601  skipz [1]  ; line 6, ready
      003  d100  inc [0]    ; line 7, b
      004  9600  skipz [0]  ; line 8, b
      005  d102  inc [2]    ; line 9, shared
      006  0000  halt       ; line 10

      bank 0  1/1 bytes  a
      bank 1  1/1 bytes  b
      shared  2/2 bytes  ready shared

                                   switches  words
      a switch for every access           5     13
      variables in declared order         1      7
      this build                          1      7

      saved 6 of 13 words (46.2%)

      """
  })
}

test "an array that's too large for a bank's own bytes can be shared" with scenarios {
  with_tool(() => {
    code = "index 2\ninc a[1]\ninc log[x]\ninc a\ninc b[1]\ninc log\ninc b\nhalt\n"
    source = "var a[2]\nvar log[3]\nvar b[2]\n{code}"
    expect build_source(source, "--banks 2 --bank-size 5 --shared 3").stdout == """
      bank 0  2/2 bytes  a[2]
      bank 1  2/2 bytes  b[2]
      shared  3/3 bytes  log[3]

                                 switches  words
      a switch for every access         6     14
      this build                        1      9

      saved 5 of 14 words (35.7%)

      """
  })
}

test "variables have their starting values, and the loop doesn't set them again" with scenarios {
  with_tool(() => {
    source = """
      const first = 'a'\nvar letter = first\nvar marks[4] = '-' 0 0x23\nvar level = 0
      in\ntop: and 3\nstore level\nindex level\nload marks[x]\nskipnz marks[x]\nload '.'\nout
      load letter\nout\ninc letter\nin\njump top
      """

    expect build_source(source, "--banks 2 --bank-size 8").stdout == """
      bank 0  6/8 bytes  letter marks[4] level
      bank 1  0/8 bytes

                                   switches  words
      a switch for every access           9     28
      variables in declared order         0     19
      this build                          0     19

      saved 9 of 28 words (32.1%)

      """

    expect run_command("run a.bin", input: "0123") == CommandResult { stdout: "-a.b#c.d" }
  })
}

test "the listing has each starting byte's load and store, at its var's line" with scenarios {
  with_tool(() => {
    source = "var low[2] = 0 65\nvar high[2] = 90\nload high\nout\nload low[1]\nout\nhalt\n"
    expect build_source(source, "--banks 2 --bank-size 2 --listing").stdout == """
      000  4041  load 65    ; line 1
      001  d001  store [1]  ; line 1, low
      002  405a  load 90    ; line 2
      003  1001  bank 1     ; line 2
      004  d000  store [0]  ; line 2, high
      005  5000  load [0]   ; line 3, high
      006  0003  out        ; line 4
      007  1000  bank 0     ; line 5
      008  5001  load [1]   ; line 5, low
      009  0003  out        ; line 6
      00a  0000  halt       ; line 7

      bank 0  2/2 bytes  low[2]
      bank 1  2/2 bytes  high[2]

                                   switches  words
      a switch for every access           4     13
      variables in declared order         2     11
      this build                          2     11

      saved 2 of 13 words (15.4%)

      """

    expect run_command("run a.bin") == CommandResult { stdout: "ZA" }
  })
}

test "the README's starting values" with scenarios {
  with_tool(() => {
    source = "var limit = 200\nvar marks[4] = '-' 0 0x23\nload marks[2]\nout\nhalt\n"
    expect build_source(source, "--listing").stdout.starts_with("""
      000  40c8  load 200   ; line 1
      001  d000  store [0]  ; line 1, limit
      002  402d  load 45    ; line 2
      003  d001  store [1]  ; line 2, marks
      004  4023  load 35    ; line 2
      005  d003  store [3]  ; line 2, marks
      006  5003  load [3]   ; line 3, marks
      """)
  })
}

test "a shared variable can have a starting value" with scenarios {
  with_tool(() => {
    source = "var ticks shared = 3\nvar step = 2\nin\nadd ticks\nadd step\nout\nhalt\n"
    expect build_source(source, "--banks 2 --bank-size 2 --shared 1").stdout == """
      bank 0  1/1 bytes  step
      bank 1  0/1 bytes
      shared  1/1 bytes  ticks

                                   switches  words
      a switch for every access           4     13
      variables in declared order         0      9
      this build                          0      9

      saved 4 of 13 words (30.8%)

      """

    expect run_command("run a.bin", input: "a") == CommandResult { stdout: "f" }
  })
}

test "a jump or a call to the first instruction doesn't set the values again" with scenarios {
  with_tool(() => {
    source = "top: in\nload n\nout\ninc n\n{each("jump", "call")} top\nhalt\nvar n = 'a'"
    expect build_source(source).exit_code == 0
    expect run_command("run a.bin", input: "...") == CommandResult { stdout: "abc" }
  })
}

test "A is still zero at the first instruction, and the word for that is counted" with scenarios {
  with_tool(() => {
    built = build_source("var n = 'A'\nvar total = 0\nadd n\nout\nhalt", "--listing").stdout
    expect built.starts_with("""
      000  4041  load 65    ; line 1
      001  d000  store [0]  ; line 1, n
      002  4000  load 0     ; line 1
      003  5200  add [0]    ; line 3, n

      """)

    expect built.ends_with("""
      a switch for every access           2      8
      variables in declared order         0      6
      this build                          0      6

      saved 2 of 8 words (25.0%)

      """)

    expect run_command("run a.bin") == CommandResult { stdout: "A" }
    expect run_command("build a.mite -o a.bin --words 5")
      == refusal(1, "a.mite: the code needs 6 words, but the chip has 5")
  })
}

test "copies between small arrays take no more words on four banks than on two" with scenarios {
  var source = ""
  for array in "a[8] b[2] c[6] d[4] e[8] f[2] g[6] h[10]".words() { source.add("var {array}\n") }
  copies = [
    ("d", "e", 4),
    ("g", "e", 6),
    ("a", "c", 6),
    ("d", "a", 4),
    ("d", "c", 4),
    ("e", "g", 6),
    ("d", "h", 4),
    ("c", "g", 6),
  ]

  for (origin, target, count) in copies {
    for i in 0..count { source.add("load {origin}[{i}]\nstore {target}[{i}]\n") }
  }

  with_tool(() => {
    chip = each("--banks 2", "")
    expect build_source("{source}halt\n", "--words 88 {chip}")
      == refusal(1, "a.mite: the code needs 89 words, but the chip has 88")
    expect run_command("build a.mite -o a.bin --words 89 {chip}").exit_code == 0
  })
}

test "the words saved are written as the table writes them" with scenarios {
  with_tool(() => {
    expect build_source("var a\n{"inc a\n".repeat(1200)}halt\n", "--words 4096").stdout == """
      bank 0  1/32 bytes  a
      bank 1  0/32 bytes
      bank 2  0/32 bytes
      bank 3  0/32 bytes

                                   switches  words
      a switch for every access        1200   2401
      variables in declared order         0   1201
      this build                          0   1201

      saved 1200 of 2401 words (50.0%)

      """
  })
}

test "a skip is widened for a switch, and code that no path reaches gets none" with scenarios {
  with_tool(() => {
    source = """
      var a[2]\nvar b[2]\nin\nstore a\ncall show\nskipz a\ninc b[1]\nload b[1]\ncall show\nadd b
      halt\ninc a\nshow: add '0'\nout\nret
      """

    expect build_source(source, "--banks 2 --bank-size 2 --listing") == CommandResult {
      stdout: """
        000  0002  in          ; line 3
        001  d000  store [0]   ; line 4, a
        002  300d  call 00d    ; line 5
        003  9700  skipnz [0]  ; line 6, a
        004  2007  jump 007    ; line 6
        005  1001  bank 1      ; line 7
        006  d101  inc [1]     ; line 7, b
        007  1001  bank 1      ; line 8
        008  5001  load [1]    ; line 8, b
        009  300d  call 00d    ; line 9
        00a  5200  add [0]     ; line 10, b
        00b  0000  halt        ; line 11
        00c  d100  inc [0]     ; line 12, a
        00d  4230  add 48      ; line 13
        00e  0003  out         ; line 14
        00f  0001  ret         ; line 15

        bank 0  2/2 bytes  a[2]
        bank 1  2/2 bytes  b[2]

                                     switches  words
        a switch for every access           6     20
        variables in declared order         2     16
        this build                          2     16

        saved 4 of 20 words (20.0%)

        """,
    }

    expect run_command("run a.bin", input: "\u{5}") == CommandResult { stdout: "51" }
  })
}

test "a loop starts after the startup code's load 0, and X past the bank faults" with scenarios {
  with_tool(() => {
    source = """
      var letters[3] = 'a' 'b'\ntop: add letters[x]\nout\nin\nsub '0'\nstore letters[2]
      index letters[2]\nload 0\njump top
      """

    expect build_source(source, "--banks 2 --bank-size 3 --listing") == CommandResult {
      stdout: """
        000  4061  load 97    ; line 1
        001  d000  store [0]  ; line 1, letters
        002  4062  load 98    ; line 1
        003  d001  store [1]  ; line 1, letters
        004  4000  load 0     ; line 1
        005  6200  add [0+x]  ; line 2, letters
        006  0003  out        ; line 3
        007  0002  in         ; line 4
        008  4330  sub 48     ; line 5
        009  d002  store [2]  ; line 6, letters
        00a  5102  index [2]  ; line 7, letters
        00b  4000  load 0     ; line 8
        00c  2005  jump 005   ; line 9

        bank 0  3/3 bytes  letters[3]
        bank 1  0/3 bytes

                                     switches  words
        a switch for every access           5     18
        variables in declared order         0     13
        this build                          0     13

        saved 5 of 18 words (27.8%)

        """,
    }

    fault = refusal(1, "fault at 005: the access is past the end of the bank")
    expect run_command("run a.bin", input: "103") == CommandResult { ..fault, stdout: "aba" }
  })
}

test "a size and a starting value can be a quoted = or ]" with scenarios {
  with_tool(() => {
    expect build_source("var a['='] = ']'\nload a\nout\nhalt\n", "--bank-size 64")
      == CommandResult {
        stdout: """
          bank 0  61/64 bytes  a[61]
          bank 1   0/64 bytes
          bank 2   0/64 bytes
          bank 3   0/64 bytes

                                       switches  words
          a switch for every access           2      7
          variables in declared order         0      5
          this build                          0      5

          saved 2 of 7 words (28.6%)

          """,
      }
  })
}
