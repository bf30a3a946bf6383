// Building for a chip with shared bytes, first by the command and then with random firmware.
import random
import server/scenarios { CommandResult, run_command }
import ./build
import ./checks { expect_a_right_build }
import ./isa { Chip }
import ./main { build_source, with_tool }
import ./parser
import ./samples { Sample, small_chip }

const tasks_code = """
  inc heat\ntop: in\nstore key\ninc heat\ninc heat\nload heat\nadd key\nstore limit\nsub heat\nout
  load limit\nadd heat\ninc fan\nload key\nadd fan\nstore speed\ninc speed\nload speed\nout
  jump top
  """

test "the variable that saves the most is shared" with scenarios {
  with_tool(() => {
    source = "var heat\nvar fan\nvar key\nvar limit\nvar speed\n{tasks_code}"
    expect build_source(source, "--banks 2 --bank-size 3 --shared 1").stdout == """
      bank 0  2/2 bytes  heat limit
      bank 1  2/2 bytes  fan speed
      shared  1/1 bytes  key

                                 switches  words
      a switch for every access        16     36
      this build                        2     22

      saved 14 of 36 words (38.9%)

      """

    expect run_command("run a.bin", input: "Aa") == CommandResult { stdout: "ACad" }
  })
}

test "a marked variable is shared, though another would save more" with scenarios {
  with_tool(() => {
    source = "var heat\nvar fan\nvar key\nvar limit\nvar speed shared\n{tasks_code}"
    expect build_source(source, "--banks 2 --bank-size 3 --shared 1").stdout == """
      bank 0  2/2 bytes  heat limit
      bank 1  2/2 bytes  fan key
      shared  1/1 bytes  speed

                                   switches  words
      a switch for every access          16     36
      variables in declared order         8     28
      this build                          5     25

      saved 11 of 36 words (30.6%)

      """

    expect run_command("run a.bin", input: "Aa") == CommandResult { stdout: "ACad" }
  })
}

test "a switch goes before a skip that reads a shared variable" with scenarios {
  with_tool(() => {
    variables = "var a\nvar b\nvar ready shared\nvar shared shared\n"
    source = "{variables}inc a\nskipz ready\ninc b\nskipz b\ninc shared\nhalt\n"
    expect build_source(source, "--banks 2 --bank-size 3 --shared 2 --listing").stdout == """
      000  d100  inc [0]    ; line 5, a
      001  1001  bank 1     ; line 6
      002  9601  skipz [1]  ; line 6, ready
      003  d100  inc [0]    ; line 7, b
      004  9600  skipz [0]  ; line 8, b
      005  d102  inc [2]    ; line 9, shared
      006  0000  halt       ; line 10

      bank 0  1/1 bytes  a
      bank 1  1/1 bytes  b
      shared  2/2 bytes  ready shared

                                   switches  words
      a switch for every access           5     13
      variables in declared order         1      7
      this build                          1      7

      saved 6 of 13 words (46.2%)

      """
  })
}

test "an array that's too large for a bank's own bytes can be shared" with scenarios {
  with_tool(() => {
    code = "index 2\ninc a[1]\ninc log[x]\ninc a\ninc b[1]\ninc log\ninc b\nhalt\n"
    source = "var a[2]\nvar log[3]\nvar b[2]\n{code}"
    expect build_source(source, "--banks 2 --bank-size 5 --shared 3").stdout == """
      bank 0  2/2 bytes  a[2]
      bank 1  2/2 bytes  b[2]
      shared  3/3 bytes  log[3]

                                 switches  words
      a switch for every access         6     14
      this build                        1      9

      saved 5 of 14 words (35.7%)

      """
  })
}

test "with shared bytes, the image does what the firmware says, with just the needed switches" (
  seed: u64,
) {
  set_time_limit(120s)
  expect_a_right_build(samples.short_with_shared(seed), 1000)
}

test "tangled firmware with shared bytes runs rightly, with just the needed switches" (
  seed: u64,
  has_recursion: Bool,
) {
  set_time_limit(120s)
  var rng = random.new(seed)
  shared = rng.between(1, 6)
  chip = Chip { banks: 3, bank_size: 3 + shared, shared }
  text = samples.tangled(seed, has_recursion)
  expect_a_right_build(Sample { text, chip, input: List.filled_by(20, _ => u8(rng.below(4))) }, 500)
}

test "long firmware with shared bytes runs rightly, with just the needed switches" {
  set_time_limit(120s)
  expect_a_right_build(samples.long_with_shared(u64(each(0..3))), 20_000)
}

test "firmware that just fits in its words still does with shared bytes added" (seed: u64) {
  set_time_limit(120s)
  source = parser.parse(samples.tangled(seed, true))
  words = build.build(source, small_chip, isa.max_words).program.image.code.size
  shared = Int(seed % 12) + 1
  chip = Chip { banks: small_chip.banks, bank_size: small_chip.bank_size + shared, shared }
  expect build.build(source, chip, words).program.image.code.size <= words
}
