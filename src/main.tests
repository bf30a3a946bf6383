// These tests run the real main on a simulated machine.
import server/scenarios { CommandResult, read_file, run_command, write_file }
import ./isa { Instruction }

fn with_tool(scene: fn()) { scenarios.run(main, autostart: false, scene) }

fn refusal(exit_code: u8, message: Str) -> CommandResult {
  CommandResult { exit_code, stderr: "banker: {message}\n" }
}

fn write_image(code: [Instruction]) {
  write_file("a.bin", image.encode(image.Image { chip: Chip { banks: 2, bank_size: 4 }, code }))
}

test "run connects an image to standard input and output" with scenarios {
  with_tool(() => {
    write_image([:input, :compute(:add, :literal(1)), :output, :jump(0)])
    expect run_command("run a.bin", input: "HAL") == CommandResult { stdout: "IBM" }
  })
}

test "run says why it stopped" with scenarios {
  with_tool(() => {
    expect run_command("run a.bin") == refusal(2, `"a.bin": no such file or folder`)
    write_file("a.bin", "hello")
    expect run_command("run a.bin") == refusal(1, "a.bin: this isn't a Mite image")
    write_image([:jump(1), :ret])
    expect run_command("run a.bin") == refusal(1, "fault at 001: there's no call to return from")
    write_image([:jump(0)])
    expect run_command("run a.bin --max-steps 50")
      == refusal(1, "still running after --max-steps instructions")
  })
}

fn build_source(source: Str, options: Str = "") -> CommandResult {
  write_file("a.mite", source)
  run_command("build a.mite -o a.bin {options}")
}

const swapper = """
  var first[32]
  var second
  top: in
    store first
    in
    store second
    out
    load first
    out
    jump top
  """

test "what build writes can be run" with scenarios {
  with_tool(() => {
    expect build_source(swapper).exit_code == 0
    expect run_command("run a.bin", input: "abcd") == CommandResult { stdout: "badc" }
  })
}

test "build and run carry all eight bits of a byte" with scenarios {
  with_tool(() => {
    expect build_source("top: in\nxor 0x80\nout\njump top").exit_code == 0
    expect run_command("run a.bin", input: "\u{FEFF}\u{80}").stdout == "o;?B\u{0}"
    expect run_command("run a.bin", input: "o;?B\u{0}").stdout == "\u{FEFF}\u{80}"
  })
}

test "build says why it refuses, and leaves the old image" with scenarios {
  with_tool(() => {
    write_file("a.bin", "old")
    expect build_source("in\nstore a") == refusal(1, "a.mite:2: `a` isn't declared")
    expect build_source("var a[33]\nhalt")
      == refusal(1, "a.mite: `a` needs 33 bytes, but a bank has 32")
    expect build_source("var a\nvar b\nvar c\nhalt", "--banks 2 --bank-size 1")
      == refusal(1, "a.mite: the variables need 3 bytes, but the chip has 2 banks of 1")
    expect build_source("var a[20]\nvar b[20]\nvar c[20]\nhalt", "--banks 2")
      == refusal(1, "a.mite: the arrays can't fit in 2 banks of 32 bytes unless one straddles two")
    expect build_source("in\nout\nhalt", "--words 2")
      == refusal(1, "a.mite: the code needs 3 words, but the chip has 2")
    expect build_source("halt", each("--banks 9", "--bank-size 0", "--words 4097")).exit_code == 2
    expect read_file("a.bin") == "old"

    expect run_command("build a.mite -o ./a.mite")
      == refusal(1, "the image would replace the firmware")
    expect read_file("a.mite") == "halt"
  })
}

test "the listing comes before the summary, if it's asked for" with scenarios {
  with_tool(() => {
    summary = build_source("halt").stdout
    expect summary.starts_with("bank 0")
    expect build_source("halt", "--listing").stdout == "000  0000  halt  ; line 1\n\n{summary}"
  })
}

const oven: [u8] = embed "../examples/oven.mite"

test "the oven works on any chip that it fits" with scenarios {
  with_tool(() => {
    write_file("oven.mite", oven)
    chip = each("--bank-size 8", "--banks 5 --bank-size 4", "--banks 2 --bank-size 256")
    expect run_command("build oven.mite -o oven.bin {chip}").exit_code == 0
    expect run_command("run oven.bin", input: "180\n180\n180\n180\n200\n200\n160\n139\n")
      == CommandResult { stdout: "045 #\n090 #\n135 #\n180 #\n185 -\n190 -\n185 -\n174 #\n" }
  })
}

test "the README's example" with scenarios {
  with_tool(() => {
    write_file("oven.mite", oven)
    expect run_command("build oven.mite -o oven.bin --bank-size 8").stdout
      .ends_with("saved 42 of 145 words (29.0%)\n")
  })
}

// With a bank for each task, that's 609 instructions and 3 switches.
test "four tasks that fit small banks also fit larger ones" with scenarios {
  var source = ""
  for i in 0..19 {
    for task in 0..4 { source.add("var v{task}_{i}\n") }
  }

  for task in 0..4 {
    for stride in 1..=8 {
      for i in 0..19 { source.add("inc v{task}_{i * stride % 19}\n") }
    }
  }

  with_tool(() => {
    built = build_source("{source}halt", "--words 612 --bank-size {each(19, 32)}")
    expect built.stderr == "" and built.exit_code == 0
  })
}
