// What `build` refuses, and what it says. parser.tests has every mistake in the text.
import server/scenarios { read_file, run_command, write_file }
import ./build { TooLong }
import ./firmware { Firmware }
import ./isa { Chip }
import ./main { build_source, refusal, with_tool }
import ./packing
import ./parser
import ./samples { small_chip }

test "build says why it refuses, and leaves the old image" with scenarios {
  with_tool(() => {
    write_file("a.bin", "old")
    expect build_source("in\nstore a") == refusal(1, "a.mite:2: `a` isn't declared")
    expect build_source("var a[33]\nhalt")
      == refusal(1, "a.mite: `a` needs 33 bytes, but a bank has 32")
    expect build_source("var a\nvar b\nvar c\nhalt", "--banks 2 --bank-size 1")
      == refusal(1, "a.mite: the variables need 3 bytes, but the chip has 2 banks of 1")
    expect build_source("var a[20]\nvar b[20]\nvar c[20]\nhalt", "--banks 2")
      == refusal(1, "a.mite: the arrays can't fit in 2 banks of 32 bytes unless one straddles two")
    expect build_source("in\nout\nhalt", "--words 2")
      == refusal(1, "a.mite: the code needs 3 words, but the chip has 2")
    expect build_source("halt", each("--banks 9", "--bank-size 0", "--words 4097")).exit_code == 2
    expect read_file("a.bin") == "old"

    expect run_command("build a.mite -o ./a.mite")
      == refusal(2, "the image would replace the firmware")
    expect read_file("a.mite") == "halt"
  })
}

test "--shared goes from 0 to one less than --bank-size" with scenarios {
  with_tool(() => {
    for good in ["0", "31", "255 --bank-size 256"] {
      expect build_source("halt", "--shared {good}").exit_code == 0
    }

    for bad in ["4 --banks 2 --bank-size 4", "32", "256 --bank-size 256", "-1", "some"] {
      refused = build_source("halt", "--shared {bad}")
      expect refused.exit_code == 2 and refused.stdout == "" and refused.stderr.contains("--shared")
    }
  })
}

// Mistakes in the text

test "a refusal names the mistake that was made" with scenarios {
  form = "expected var NAME[SIZE] shared = VALUE ..., with only NAME required"
  (source, message) = each(
    ("var b\nvar a = 5 shared\nhalt\n", form),
    ("var b\nvar a = n\nconst n = 2\nhalt\n", "`n` has to be declared before this line"),
    ("in\ntop: var b\nhalt\n", "`var b` isn't an instruction"),
  )

  with_tool(() => {
    expect build_source(source, "--shared 2") == refusal(1, "a.mite:2: {message}")
  })
}

test "build refuses bad starting values, and counts good ones against --words" with scenarios {
  with_tool(() => {
    expect build_source("var a = 1\nvar b[2] = 1 2 0\nhalt\n")
      == refusal(1, "a.mite:2: `b` has 2 bytes, but 3 values")
    expect build_source("var a\nvar b = 255\nvar c = 256\nhalt\n")
      == refusal(1, "a.mite:3: `256` isn't from 0 to 255")
    expect build_source("var a = 65\nload a\nout\nhalt\n", "--words 4")
      == refusal(1, "a.mite: the code needs 5 words, but the chip has 4")
    expect run_command("build a.mite -o a.bin --words 5").exit_code == 0
  })
}

// Too little data memory

// Two banks would have too few bytes.
test "a lack of room is that of the whole chip" {
  source = parser.parse("var a[3]\nvar b[3]\nvar c[3]\nvar d[3]\nhalt")
  expect build.build(source, small_chip, isa.max_words) fails packing.NoRoom(:no_arrangement)
}

test "marked variables that don't fit are refused at the first one's line" with scenarios {
  with_tool(() => {
    source = "var a shared\nvar b\nvar log[2] shared\nvar c shared\ninc a\nhalt\n"
    expect build_source(source, "--banks 2 --bank-size 8 --shared 2") == refusal(
      1,
      "a.mite:3: with `log`, the variables marked shared need 3 bytes, but the chip shares 2",
    )

    expect build_source(source) == refusal(
      1,
      "a.mite:1: with `a`, the variables marked shared need 1 byte, but the chip shares 0",
    )

    expect read_file("a.bin") is none
  })
}

test "a refusal for lack of room gives the own and the shared bytes separately" with scenarios {
  with_tool(() => {
    bank = "2 own bytes plus 2 shared"
    expect build_source("var log[3]\ninc log\nhalt\n", "--banks 2 --bank-size 4 --shared 2")
      == refusal(1, "a.mite: `log` needs 3 bytes, but a bank has {bank}")
    expect build_source(
      "var a[2]\nvar b[2]\nvar c[2]\nvar d\nhalt",
      "--banks 2 --bank-size 4 --shared 2",
    ) == refusal(1, "a.mite: the variables need 7 bytes, but the chip has 2 banks of {bank}")

    chip = "--banks 2 --bank-size 5 --shared 4"
    roomy = "1 own byte plus 4 shared"
    expect build_source("var log[4]\nvar a shared\nhalt", chip) == refusal(
      1,
      "a.mite: `log` needs 4 bytes, but a bank has {roomy}, of which marked variables take 1",
    )

    expect build_source("var a[3]\nvar b[2]\nhalt", chip) == refusal(
      1,
      "a.mite: the arrays can't fit in 2 banks of {roomy} bytes unless one straddles two",
    )
  })
}

test "an array isn't split between a bank's own bytes and the shared ones" with scenarios {
  with_tool(() => {
    source = "var v1[7]\nvar v2[7]\nvar v3[7]\nvar v4[4]\nhalt\n"
    memory = "3 banks of 10 own bytes plus 2 shared bytes"
    expect build_source(source, "--banks 3 --bank-size 12 --shared 2")
      == refusal(1, "a.mite: the arrays can't fit in {memory} unless one straddles two")
  })
}

test "arrays that fill every own and shared byte aren't refused for room" with scenarios {
  with_tool(() => {
    source = "var v1[6]\nvar v2[5]\nvar v3[5]\nvar v4[4]\nvar v5[3]\nvar v6[3]\nout\nhalt\n"
    expect build_source(source, "--banks 2 --bank-size 16 --shared 6 --words 1")
      == refusal(1, "a.mite: the code needs 2 words, but the chip has 1")
  })
}

const threes = "96 96 74 74 73 73 72 72 71 71 70 70 69 69 68 68 67 67 66 66 66 65 65 65"
const fours = "216 208 72 72 69 68 66 65 64 63 62 62 60 59 58 58 57 57 55 55 54 53 52 52 52 51"

test "arrays that fit three or four to a bank are built" with scenarios {
  var source = ""
  for i, size in each(threes, fours).words().list() { source.add("var v{i + 1}[{size}]\n") }

  with_tool(() => {
    chip = "--banks 8 --bank-size 256"
    expect build_source("{source}out\nhalt\n", "{chip} --words 1")
      == refusal(1, "a.mite: the code needs 2 words, but the chip has 1")
    expect run_command("build a.mite -o a.bin {chip}").exit_code == 0
  })
}

// Too little program memory

test "switches count against program memory" {
  source = parser.parse("var a[4]\nvar b\ninc a\ninc b\nhalt")
  expect build.build(source, small_chip, 4).program.image.code.size == 4
  expect build.build(source, small_chip, 3) fails TooLong { words: 4 }
}

// The skip is widened, and its jump goes to the last word.
fn far_targets(padding: Size) -> Firmware {
  parser.parse(
    "var a[4]\nvar b[4]\ncall far\n{"halt\n".repeat(padding)}far: in\nskipz a\ninc b\nret"
  )
}

test "code can fill the last word of the largest chip, and no more" {
  code = build.build(far_targets(4089), small_chip, isa.max_words).program.image.code
  expect code.size == 4096
  expect code[0] == :call(4090) and code[4092] == :jump(4095)
  expect build.build(far_targets(4090), small_chip, isa.max_words) fails TooLong { words: 4097 }
}

// The startup code has five words, and leaves b's bank selected.
fn far_label(padding: Size) -> Firmware {
  parser.parse("var a[4] = 1\nvar b[4] = 2\ninc b\n{"jump far\n".repeat(padding)}far: halt")
}

test "startup code can push a label to the last word, and past it the words are still counted" {
  code = build.build(far_label(4089), small_chip, isa.max_words).program.image.code
  expect code.size == 4096 and code[6] == :jump(4095)
  padding = each(4090, 4091, 4094)
  expect build.build(far_label(padding), small_chip, isa.max_words) fails TooLong {
    words: padding + 7,
  }
}

test "startup code that pushes a label past the last word is counted in full" with scenarios {
  with_tool(() => {
    source = "var a[4] = 1\nvar b[4] = 2\ninc b\ninc a\njump far\n{"out\n".repeat(4092)}far: halt\n"
    expect build_source(source, "--banks 2 --bank-size 4 --words 4096")
      == refusal(1, "a.mite: the code needs 4102 words, but the chip has 4096")
  })
}

test "a lack of room is reported before startup code that's too long for any chip" {
  expect build.build(
    far_label(4094),
    Chip { banks: 2, bank_size: 3 },
    isa.max_words,
  ) fails packing.NoRoom(_)
}
