// Keeps track of the bytes that are free in each home, as variables are put in and taken out.
import ./isa { Bank, BankSize, Chip, Home }

// A count is negative while its home is overfull.
pub type Room { banks: List<Int>, shared: Int }

pub fn Room.new(chip: Chip) -> Room {
  Room { banks: List.filled(chip.banks, Int(chip.own_size())), shared: chip.shared }
}

pub fn Room.free(self, home: Home) -> Int {
  if home is some(bank) { @banks[bank] } else { @shared }
}

pub fn Room.use(edit self, home: Home, bytes: Size) {
  if home is some(bank) { @banks[bank] -= bytes } else { @shared -= bytes }
}

// Tries the banks in order, and then the shared bytes.
fn Room.first_with(self, bytes: Size) -> Home? {
  if @banks.find_where(free => free >= bytes) is some(bank) { return some(some(Bank(bank))) }
  if @shared >= bytes { some(none) } else { none }
}

// `placed` has the homes of the first few variables. This gives each of the others the first home
// that has room, and stops at one that fits nowhere.
pub fn first_fit(chip: Chip, sizes: [BankSize], take placed: List<Home>) -> List<Home> {
  var room = Room.new(chip), homes = placed
  for i, size in sizes {
    if i == homes.size { homes.push(room.first_with(size) else break) }
    room.use(homes[i], size)
  }

  homes
}

// Returns the bytes that would be left over, which is negative if the chip has too few.
pub fn spare_bytes(chip: Chip, sizes: [BankSize]) -> Int {
  chip.banks * chip.own_size() + chip.shared - sizes.sum(size => Int(size))
}
