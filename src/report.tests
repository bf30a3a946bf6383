import ./emit
import ./firmware { Firmware }
import ./helpers { built_from }
import ./image
import ./isa { Bank, Chip, Home }
import ./layout
import ./parser
import ./samples
import ./switches

fn two_banks_of(bank_size: isa.BankSize) -> Chip { Chip { banks: 2, bank_size } }

// With a switch for every access, the 7 statements gain 6 switches and a wide skip. In the declared
// order, a and b share a bank, so the first access is free and the other five aren't.
test "a summary, worked by hand" {
  source = "var a\nvar b\nvar c\nvar d\nskipz a\ninc c\ninc a\ninc d\ninc b\ninc d\nhalt"
  expect summary(built_from(source, two_banks_of(2))) == """
    bank 0  2/2 bytes  a c
    bank 1  2/2 bytes  b d

                                 switches  words
    a switch for every access           6     14
    variables in declared order         5     13
    this build                          1      8

    saved 6 of 14 words (42.9%)

    """
}

test "the declared order is left out if it doesn't fit" {
  expect summary(built_from("var a\nvar b\nvar c[2]\nvar d[2]\ninc c\nhalt", two_banks_of(3)))
    .ends_with("""
                                 switches  words
      a switch for every access         1      3
      this build                        0      2

      saved 1 of 3 words (33.3%)

      """)
}

test "firmware with no variables saves nothing" {
  text = summary(built_from("halt", two_banks_of(1)))
  expect text.starts_with("bank 0  0/1 bytes\nbank 1  0/1 bytes\n")
  expect text.ends_with("saved 0 of 1 word (0.0%)\n")
}

// Returns the switches and the words in a row of the summary.
fn reported(text: Str, title: Str) -> (Int, Int)? {
  line = try text.lines().first_where(it => it.starts_with(title))
  [switch_count, words] = line[title.size..].words().list() else return none
  (try switch_count.to_int(), try words.to_int())
}

// Makes the code, and counts its switches and its words.
fn measured(source: Firmware, chip: Chip, banks: [Home], chosen: [Bank?]) -> (Int, Int) {
  sizes = source.variables.map(variable => variable.size)
  places = layout.lay_out(chip, sizes, banks) else panic("the banks fit")
  code = emit.emit(source.statements, places, chosen).code
  (code.count(word => word is :select(_)), code.size)
}

fn declared_banks(source: Firmware, chip: Chip) -> List<Home>? {
  var used = List.filled(chip.banks, 0), banks = List<Home>()
  for variable in source.variables {
    if variable.is_marked {
      banks.push(none)
      continue
    }

    bank = try used.find_where(bytes => bytes + variable.size <= chip.bank_size - chip.shared)
    used[bank] += variable.size
    banks.push(bank)
  }

  banks
}

test "each count in the summary is that of real code" (seed: u64) {
  expect_real_counts(samples.short(seed))
}

test "with shared bytes, each count in the summary is that of real code" (seed: u64) {
  set_time_limit(120s)
  expect_real_counts(samples.short_with_shared(seed))
}

test "with thousands of words, each count in the summary is that of real code" {
  set_time_limit(120s)
  expect_real_counts(samples.long(u64(each(0..3))))
}

fn expect_real_counts(sample: samples.Sample) {
  source = parser.parse(sample.text)
  built = build.build(source, sample.chip, isa.max_words)
  text = summary(built)

  // After a header of ten bytes each word has two, and a switch's first is 0x10.
  words = image.encode(built.program.image)[10..].chunks(2).map(word => word[0])
  expect reported(text, "this build") == (words.count(byte => byte == 0x10), words.size)

  banks = built.program.places.map(place => place.bank)
  none_shared = banks.map(home => some(Bank(home else 0)))
  every_access = switches.for_every_access(source.statements, none_shared)
  naive = measured(source, sample.chip, banks, every_access)
  expect naive.0 == sample.text.count(" v") - source.variables.size
  expect reported(text, "a switch for every access") == naive
  expect text.contains("\nsaved {naive.1 - words.size} of {naive.1} words")

  unplanned = declared_banks(source, sample.chip).map(declared => {
    needed = switches.where_needed(source.statements, declared)
    measured(source, sample.chip, declared, needed)
  })

  expect reported(text, "variables in declared order") == unplanned
  if unplanned is some((_, declared_words)) { expect words.size <= declared_words }
}

test "each bank's row has the variables that were put there, and their bytes" (seed: u64) {
  sample = samples.short(seed)
  built = built_from(sample.text, sample.chip)
  rows = summary(built).lines()
  for bank in 0..sample.chip.banks {
    var names = List<Text>(), end = 0
    for i, place in built.program.places {
      if place.bank != bank { continue }
      size = place.end - place.start
      names.push(if size == 1 { "v{i}" } else { "v{i}[{size}]" })
      end = max(end, place.end)
    }

    expect rows[bank].words().list().join(" ")
      == "bank {bank} {end}/{sample.chip.bank_size} bytes {names.join(" ")}".trim_end()
  }
}

test "a listing shows the words that were added" {
  source = "var a[2]\nvar b[2]\ntop: in\nskipz a[1]\nstore b[x]\nadd 10\ncall top\nhalt"
  expect listing(built_from(source, two_banks_of(2)).program) == """
    000  0002  in           ; line 3
    001  1000  bank 0       ; line 4
    002  9701  skipnz [1]   ; line 4, a
    003  2006  jump 006     ; line 4
    004  1001  bank 1       ; line 5
    005  e000  store [0+x]  ; line 5, b
    006  420a  add 10       ; line 6
    007  3000  call 000     ; line 7
    008  0000  halt         ; line 8

    """
}

test "the shared bytes get a row even if it's empty, and a bank's row leaves them out" {
  built = built_from("var a\nhalt", Chip { banks: 2, bank_size: 12, shared: 10 })
  expect summary(built)
    .starts_with("bank 0   1/2 bytes  a\nbank 1   0/2 bytes\nshared  0/10 bytes\n\n")
}
