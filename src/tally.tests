import random
import ./parser
import ./placement
import ./samples

fn expect_true_counts(text: Str, seed: u64) {
  source = parser.parse(text)
  var rng = random.new(seed)
  homes: List<Home> = [none, none, 0, 1, 7]
  start = source.variables.map(_ => homes[rng.below(homes.size)])
  var tally = Tally.new(source.statements, start)
  for _ in 0..30 {
    expect source.statements.size + tally.words == placement.count_words(source, tally.homes)
    for _ in 0..rng.between(1, 3) {
      tally.move(rng.below(start.size), homes[rng.below(homes.size)])
    }

    tally.recount()
  }
}

test "the count stays true as variables move" (seed: u64) {
  expect_true_counts(samples.tangled(seed, true), seed)
  expect_true_counts(samples.short(seed).text, seed)
}

test "a bank is forgotten in a loop that only uses shared variables" {
  source = parser.parse("var a\nvar s\nvar b\ninc a\nwait: skipz s\njump wait\ninc b\nhalt")
  var tally = Tally.new(source.statements, [1, none, 0])
  expect tally.words == 2
  tally.move(0, 0)
  tally.recount()
  expect tally.words == 0
}
