import ./packing
import ./parser
import ./samples { small_chip }

test "the running totals stay true, and no bank stays overfull" (seed: u64) {
  source = parser.parse(samples.tangled(seed, true))
  start = packing.pack(small_chip, source.variables)
  ties = Affinity.new(source, small_chip, start)
  if ties.groups.is_empty() { return }

  var partition = Partition.new(ties, affinity.to_banks(start)), rng = random.new(seed)
  for _ in 0..50 {
    partition.try_a_change(ties, 2.0, edit rng)
    fresh = Partition.new(ties, partition.banks)
    expect partition.cost == fresh.cost and partition.room == fresh.room
    expect partition.residents.map(variables => variables.sorted()) == fresh.residents
    expect fresh.room.all(room => room >= 0)
  }
}
