// Building firmware with starting values, first by the command and then with random firmware.
// startup.tests has the startup code by itself.
import server/scenarios { CommandResult, run_command }
import ./checks { expect_a_right_build, first_address }
import ./helpers { built_from }
import ./image
import ./interpreter
import ./machine
import ./main { build_source, refusal, with_tool }
import ./report
import ./samples

test "variables have their starting values, and the loop doesn't set them again" with scenarios {
  with_tool(() => {
    source = """
      const first = 'a'\nvar letter = first\nvar marks[4] = '-' 0 0x23\nvar level = 0
      in\ntop: and 3\nstore level\nindex level\nload marks[x]\nskipnz marks[x]\nload '.'\nout
      load letter\nout\ninc letter\nin\njump top
      """

    expect build_source(source, "--banks 2 --bank-size 8").stdout == """
      bank 0  6/8 bytes  letter marks[4] level
      bank 1  0/8 bytes

                                   switches  words
      a switch for every access           9     28
      variables in declared order         0     19
      this build                          0     19

      saved 9 of 28 words (32.1%)

      """

    expect run_command("run a.bin", input: "0123") == CommandResult { stdout: "-a.b#c.d" }
  })
}

test "a jump or a call to the first instruction doesn't set the values again" with scenarios {
  with_tool(() => {
    source = "top: in\nload n\nout\ninc n\n{each("jump", "call")} top\nhalt\nvar n = 'a'"
    expect build_source(source).exit_code == 0
    expect run_command("run a.bin", input: "...") == CommandResult { stdout: "abc" }
  })
}

test "a shared variable can have a starting value" with scenarios {
  with_tool(() => {
    source = "var ticks shared = 3\nvar step = 2\nin\nadd ticks\nadd step\nout\nhalt\n"
    expect build_source(source, "--banks 2 --bank-size 2 --shared 1").stdout == """
      bank 0  1/1 bytes  step
      bank 1  0/1 bytes
      shared  1/1 bytes  ticks

                                   switches  words
      a switch for every access           4     13
      variables in declared order         0      9
      this build                          0      9

      saved 4 of 13 words (30.8%)

      """

    expect run_command("run a.bin", input: "a") == CommandResult { stdout: "f" }
  })
}

test "a size and a starting value can be a quoted = or ]" with scenarios {
  with_tool(() => {
    expect build_source("var a['='] = ']'\nload a\nout\nhalt\n", "--bank-size 64")
      == CommandResult {
        stdout: """
          bank 0  61/64 bytes  a[61]
          bank 1   0/64 bytes
          bank 2   0/64 bytes
          bank 3   0/64 bytes

                                       switches  words
          a switch for every access           2      7
          variables in declared order         0      5
          this build                          0      5

          saved 2 of 7 words (28.6%)

          """,
      }
  })
}

test "the listing has each starting byte's load and store, at its var's line" with scenarios {
  with_tool(() => {
    source = "var low[2] = 0 65\nvar high[2] = 90\nload high\nout\nload low[1]\nout\nhalt\n"
    expect build_source(source, "--banks 2 --bank-size 2 --listing").stdout == """
      000  4041  load 65    ; line 1
      001  d001  store [1]  ; line 1, low
      002  405a  load 90    ; line 2
      003  1001  bank 1     ; line 2
      004  d000  store [0]  ; line 2, high
      005  5000  load [0]   ; line 3, high
      006  0003  out        ; line 4
      007  1000  bank 0     ; line 5
      008  5001  load [1]   ; line 5, low
      009  0003  out        ; line 6
      00a  0000  halt       ; line 7

      bank 0  2/2 bytes  low[2]
      bank 1  2/2 bytes  high[2]

                                   switches  words
      a switch for every access           4     13
      variables in declared order         2     11
      this build                          2     11

      saved 2 of 13 words (15.4%)

      """

    expect run_command("run a.bin") == CommandResult { stdout: "ZA" }
  })
}

test "A is still zero at the first instruction, and the word for that is counted" with scenarios {
  with_tool(() => {
    built = build_source("var n = 'A'\nvar total = 0\nadd n\nout\nhalt", "--listing").stdout
    expect built.starts_with("""
      000  4041  load 65    ; line 1
      001  d000  store [0]  ; line 1, n
      002  4000  load 0     ; line 1
      003  5200  add [0]    ; line 3, n

      """)

    expect built.ends_with("""
      a switch for every access           2      8
      variables in declared order         0      6
      this build                          0      6

      saved 2 of 8 words (25.0%)

      """)

    expect run_command("run a.bin") == CommandResult { stdout: "A" }
    expect run_command("build a.mite -o a.bin --words 5")
      == refusal(1, "a.mite: the code needs 6 words, but the chip has 5")
  })
}

test "a loop starts after the startup code's load 0, and X past the bank faults" with scenarios {
  with_tool(() => {
    source = """
      var letters[3] = 'a' 'b'\ntop: add letters[x]\nout\nin\nsub '0'\nstore letters[2]
      index letters[2]\nload 0\njump top
      """

    expect build_source(source, "--banks 2 --bank-size 3 --listing") == CommandResult {
      stdout: """
        000  4061  load 97    ; line 1
        001  d000  store [0]  ; line 1, letters
        002  4062  load 98    ; line 1
        003  d001  store [1]  ; line 1, letters
        004  4000  load 0     ; line 1
        005  6200  add [0+x]  ; line 2, letters
        006  0003  out        ; line 3
        007  0002  in         ; line 4
        008  4330  sub 48     ; line 5
        009  d002  store [2]  ; line 6, letters
        00a  5102  index [2]  ; line 7, letters
        00b  4000  load 0     ; line 8
        00c  2005  jump 005   ; line 9

        bank 0  3/3 bytes  letters[3]
        bank 1  0/3 bytes

                                     switches  words
        a switch for every access           5     18
        variables in declared order         0     13
        this build                          0     13

        saved 5 of 18 words (27.8%)

        """,
    }

    fault = refusal(1, "fault at 005: the access is past the end of the bank")
    expect run_command("run a.bin", input: "103") == CommandResult { ..fault, stdout: "aba" }
  })
}

test "with starting values, the image does what the firmware says" (seed: u64) {
  set_time_limit(120s)
  expect_a_right_build(samples.with_any_values(seed), 500)
}

test "every variable has its starting value at the first instruction" (seed: u64) {
  set_time_limit(120s)
  sample = samples.with_any_values(seed)
  built = built_from(sample.text, sample.chip).program
  first = first_address(built, sample)
  var mite = machine.Machine.new(sample.chip)
  for _ in 0..first { expect mite.step(built.image.code) == :nothing }
  expect mite.pc == first and mite.x == 0 and mite.stack.is_empty()

  meant = interpreter.Interpreter.new(sample.text).memory
  for i, place in built.places {
    bank = mite.memory[(place.bank else 0) * sample.chip.bank_size..]
    expect bank[place.start..place.end].map(it => Int(it)) == meant[built.source.variables[i].name]
  }
}

test "starting values of zero change neither the image, the listing nor the report" (seed: u64) {
  set_time_limit(120s)
  sample = samples.of_any_kind(seed)
  plain = built_from(sample.text, sample.chip)
  zeroed = built_from(samples.with_values(sample.text, seed, limit: 1), sample.chip)
  expect image.encode(zeroed.program.image) == image.encode(plain.program.image)
  expect report.listing(zeroed.program) == report.listing(plain.program)
  expect report.summary(zeroed) == report.summary(plain)
}
