import ./layout
import ./packing
import ./parser
import ./samples

test "the running totals stay true, everything fits, and a marked variable stays shared" (
  seed: u64,
) {
  source = parser.parse(samples.tangled(seed, true).replace("var c\n", "var c shared\n"))
  chip = Chip { banks: 2, bank_size: 7, shared: 4 }
  var rng = random.new(seed), plan = Plan.new(source, chip, packing.pack(chip, source.variables))
  usage = Usage.new(source, edit rng)
  if usage.accesses.is_empty() { return }

  for change in 0..50 {
    if change % 10 == 0 { plan.rank_shared(usage, edit rng) }
    plan.try_a_change(usage, Temperature { banks: 2.0, sharing: 5.0 }, edit rng)
    homes = plan.tally.homes
    fresh = Plan.new(source, chip, homes)
    expect plan.tally.words == fresh.tally.words
    expect plan.room == fresh.room
    expect plan.residents.banks.map(variables => variables.sorted()) == fresh.residents.banks
    expect plan.residents.shared.sorted() == fresh.residents.shared
    expect layout.lay_out(chip, source.variables.map(it => it.size), homes) is not none
    expect homes[3] is none
  }
}
