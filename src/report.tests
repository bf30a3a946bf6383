import ./firmware
import ./isa { Chip }

fn built_from(source: Str, bank_size: isa.BankSize) -> Build {
  build.build(firmware.parse(source), Chip { banks: 2, bank_size }, 100)
}

// With a switch for every access, the 7 statements gain 6 switches and a wide skip. In the declared
// order, a and b share a bank, so the first access is free and the other five aren't.
test "a summary, worked by hand" {
  source = "var a\nvar b\nvar c\nvar d\nskipz a\ninc c\ninc a\ninc d\ninc b\ninc d\nhalt"
  expect summary(built_from(source, 2)) == """
    bank 0  2/2 bytes  a c
    bank 1  2/2 bytes  b d

                                 switches  words
    a switch for every access           6     14
    variables in declared order         5     13
    this build                          1      8

    saved 6 of 14 words (42.9%)

    """
}

test "the declared order is left out if it doesn't fit" {
  expect summary(built_from("var a\nvar b\nvar c[2]\nvar d[2]\ninc c\nhalt", 3)).ends_with("""
                               switches  words
    a switch for every access         1      3
    this build                        0      2

    saved 1 of 3 words (33.3%)

    """)
}

test "firmware with no variables saves nothing" {
  text = summary(built_from("halt", 1))
  expect text.starts_with("bank 0  0/1 bytes\nbank 1  0/1 bytes\n")
  expect text.ends_with("saved 0 of 1 word (0.0%)\n")
}

test "a listing shows the words that were added" {
  source = "var a[2]\nvar b[2]\ntop: in\nskipz a[1]\nstore b[x]\nadd 10\ncall top\nhalt"
  expect listing(built_from(source, 2).program) == """
    000  0002  in           ; line 3
    001  1000  bank 0       ; line 4
    002  9701  skipnz [1]   ; line 4, a
    003  2006  jump 006     ; line 4
    004  1001  bank 1       ; line 5
    005  e000  store [0+x]  ; line 5, b
    006  420a  add 10       ; line 6
    007  3000  call 000     ; line 7
    008  0000  halt         ; line 8

    """
}
