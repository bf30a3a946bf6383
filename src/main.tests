// These tests run the real main on a simulated machine. warning.tests, shared_bytes.tests,
// starting_values.tests and refusals.tests do too, each for its own subject.
import server/scenarios { CommandResult, read_file, run_command, write_file }
import ./isa { Instruction }

pub fn with_tool(scene: fn()) { scenarios.run(main, autostart: false, scene) }

pub fn refusal(exit_code: u8, message: Str) -> CommandResult {
  CommandResult { exit_code, stderr: "banker: {message}\n" }
}

pub fn build_source(source: Str, options: Str = "") -> CommandResult {
  write_file("a.mite", source)
  run_command("build a.mite -o a.bin {options}")
}

// Running an image

fn write_image(code: [Instruction]) {
  write_file("a.bin", image.encode(image.Image { chip: Chip { banks: 2, bank_size: 4 }, code }))
}

test "run connects an image to standard input and output" with scenarios {
  with_tool(() => {
    write_image([:input, :compute(:add, :literal(1)), :output, :jump(0)])
    expect run_command("run a.bin", input: "HAL") == CommandResult { stdout: "IBM" }
  })
}

test "run says why it stopped" with scenarios {
  with_tool(() => {
    expect run_command("run a.bin") == refusal(2, `"a.bin": no such file or folder`)
    write_file("a.bin", "hello")
    expect run_command("run a.bin") == refusal(1, "a.bin: this isn't a Mite image")
    write_image([:jump(1), :ret])
    expect run_command("run a.bin") == refusal(1, "fault at 001: there's no call to return from")
    write_image([:jump(0)])
    expect run_command("run a.bin --max-steps 50")
      == refusal(1, "still running after --max-steps instructions")
  })
}

const swapper = """
  var first[32]
  var second
  top: in
    store first
    in
    store second
    out
    load first
    out
    jump top
  """

test "what build writes can be run" with scenarios {
  with_tool(() => {
    expect build_source(swapper).exit_code == 0
    expect run_command("run a.bin", input: "abcd") == CommandResult { stdout: "badc" }
  })
}

test "build and run carry all eight bits of a byte" with scenarios {
  with_tool(() => {
    expect build_source("top: in\nxor 0x80\nout\njump top").exit_code == 0
    expect run_command("run a.bin", input: "\u{FEFF}\u{80}").stdout == "o;?B\u{0}"
    expect run_command("run a.bin", input: "o;?B\u{0}").stdout == "\u{FEFF}\u{80}"
  })
}

// The listing and the report

test "the listing comes before the summary, if it's asked for" with scenarios {
  with_tool(() => {
    summary = build_source("halt").stdout
    expect summary.starts_with("bank 0")
    expect build_source("halt", "--listing").stdout == "000  0000  halt  ; line 1\n\n{summary}"
  })
}

test "a skip is widened for a switch, and code that no path reaches gets none" with scenarios {
  with_tool(() => {
    source = """
      var a[2]\nvar b[2]\nin\nstore a\ncall show\nskipz a\ninc b[1]\nload b[1]\ncall show\nadd b
      halt\ninc a\nshow: add '0'\nout\nret
      """

    expect build_source(source, "--banks 2 --bank-size 2 --listing") == CommandResult {
      stdout: """
        000  0002  in          ; line 3
        001  d000  store [0]   ; line 4, a
        002  300d  call 00d    ; line 5
        003  9700  skipnz [0]  ; line 6, a
        004  2007  jump 007    ; line 6
        005  1001  bank 1      ; line 7
        006  d101  inc [1]     ; line 7, b
        007  1001  bank 1      ; line 8
        008  5001  load [1]    ; line 8, b
        009  300d  call 00d    ; line 9
        00a  5200  add [0]     ; line 10, b
        00b  0000  halt        ; line 11
        00c  d100  inc [0]     ; line 12, a
        00d  4230  add 48      ; line 13
        00e  0003  out         ; line 14
        00f  0001  ret         ; line 15

        bank 0  2/2 bytes  a[2]
        bank 1  2/2 bytes  b[2]

                                     switches  words
        a switch for every access           6     20
        variables in declared order         2     16
        this build                          2     16

        saved 4 of 20 words (20.0%)

        """,
    }

    expect run_command("run a.bin", input: "\u{5}") == CommandResult { stdout: "51" }
  })
}

test "the words saved are written as the table writes them" with scenarios {
  with_tool(() => {
    expect build_source("var a\n{"inc a\n".repeat(1200)}halt\n", "--words 4096").stdout == """
      bank 0  1/32 bytes  a
      bank 1  0/32 bytes
      bank 2  0/32 bytes
      bank 3  0/32 bytes

                                   switches  words
      a switch for every access        1200   2401
      variables in declared order         0   1201
      this build                          0   1201

      saved 1200 of 2401 words (50.0%)

      """
  })
}

// Placement

// With a bank for each task, that's 609 instructions and 3 switches.
test "four tasks that fit small banks also fit larger ones" with scenarios {
  var source = ""
  for i in 0..19 {
    for task in 0..4 { source.add("var v{task}_{i}\n") }
  }

  for task in 0..4 {
    for stride in 1..=8 {
      for i in 0..19 { source.add("inc v{task}_{i * stride % 19}\n") }
    }
  }

  with_tool(() => {
    built = build_source("{source}halt", "--words 612 --bank-size {each(19, 32)}")
    expect built.stderr == "" and built.exit_code == 0
  })
}

test "copies between small arrays take no more words on four banks than on two" with scenarios {
  var source = ""
  for array in "a[8] b[2] c[6] d[4] e[8] f[2] g[6] h[10]".words() { source.add("var {array}\n") }
  copies = [
    ("d", "e", 4),
    ("g", "e", 6),
    ("a", "c", 6),
    ("d", "a", 4),
    ("d", "c", 4),
    ("e", "g", 6),
    ("d", "h", 4),
    ("c", "g", 6),
  ]

  for (origin, target, count) in copies {
    for i in 0..count { source.add("load {origin}[{i}]\nstore {target}[{i}]\n") }
  }

  with_tool(() => {
    chip = each("--banks 2", "")
    expect build_source("{source}halt\n", "--words 88 {chip}")
      == refusal(1, "a.mite: the code needs 89 words, but the chip has 88")
    expect run_command("build a.mite -o a.bin --words 89 {chip}").exit_code == 0
  })
}

// The examples

const oven: [u8] = embed "../examples/oven.mite"
const marks: [u8] = embed "../examples/marks.mite"

test "the oven works on any chip that it fits" with scenarios {
  with_tool(() => {
    write_file("oven.mite", oven)
    chip = each(
      "--bank-size 8",
      "--banks 5 --bank-size 4",
      "--banks 2 --bank-size 256",
      "--bank-size 10 --shared 2",
      "--bank-size 16 --shared 15",
    )

    expect run_command("build oven.mite -o oven.bin {chip}").exit_code == 0
    expect run_command("run oven.bin", input: "180\n180\n180\n180\n200\n200\n160\n139\n")
      == CommandResult { stdout: "045 #\n090 #\n135 #\n180 #\n185 -\n190 -\n185 -\n174 #\n" }
  })
}

test "the oven saves the words that the README shows" with scenarios {
  with_tool(() => {
    write_file("oven.mite", oven)
    expect run_command("build oven.mite -o oven.bin --bank-size 8").stdout
      .ends_with("saved 42 of 145 words (29.0%)\n")

    shared = run_command("build oven.mite -o oven.bin --bank-size 10 --shared 2").stdout
    expect shared.contains("shared  2/2 bytes  heater_on starts\n")
    expect shared.ends_with("saved 45 of 145 words (31.0%)\n")
  })
}

test "starting values get the listing that the README shows" with scenarios {
  with_tool(() => {
    write_file("marks.mite", marks)
    expect run_command("build marks.mite -o marks.bin --listing").stdout.starts_with("""
      000  40c8  load 200   ; line 1
      001  d000  store [0]  ; line 1, limit
      002  402d  load 45    ; line 2
      003  d001  store [1]  ; line 2, marks
      004  4023  load 35    ; line 2
      005  d003  store [3]  ; line 2, marks
      006  5003  load [3]   ; line 3, marks
      """)
  })
}
