// Keeps track of the bytes that are free in each home, as variables are put in and taken out.
import ./isa { Bank, BankSize, Chip, Home }

// A value for each of a chip's homes.
pub data PerHome<T> { banks: List<T>, shared: T }

pub fn PerHome.at(self, home: Home) -> edit T {
  if home is some(bank) { @banks[bank] } else { @shared }
}

// A count is negative while its home is overfull.
pub type Room { free: PerHome<Int> }

pub fn Room.new(chip: Chip) -> Room {
  Room {
    free: PerHome { banks: List.filled(chip.banks, Int(chip.own_size())), shared: chip.shared },
  }
}

pub fn Room.at(self, home: Home) -> Int { @free.at(home) }

pub fn Room.use(edit self, home: Home, bytes: Size) { @free.at(home) -= bytes }

pub fn Room.release(edit self, home: Home, bytes: Size) { @free.at(home) += bytes }

// In this and `fullest`, a tie goes to the first bank, and last of all to the shared bytes.
pub fn Room.emptiest(self) -> Home {
  bank = @free.banks.find_max_by(free => free) else panic("a chip has banks")
  if @free.shared > @free.banks[bank] { none } else { bank }
}

pub fn Room.fullest(self) -> Home {
  bank = @free.banks.find_min_by(free => free) else panic("a chip has banks")
  if @free.shared < @free.banks[bank] { none } else { bank }
}

// Tries the banks in order, and then the shared bytes.
fn Room.first_with(self, bytes: Size) -> Home? {
  if @free.banks.find_where(free => free >= bytes) is some(bank) { return some(some(Bank(bank))) }
  if @free.shared >= bytes { some(none) } else { none }
}

// `placed` has the homes of the first few variables. This gives each of the others the first home
// that has room, and stops at one that fits nowhere.
pub fn first_fit(chip: Chip, sizes: [BankSize], take placed: List<Home>) -> List<Home> {
  var room = Room.new(chip), homes = placed
  for i, size in sizes {
    if i == homes.size { homes.push(room.first_with(size) else break) }
    room.use(homes[i], size)
  }

  homes
}

// Returns the bytes that would be left over, which is negative if the chip has too few.
pub fn spare_bytes(chip: Chip, sizes: [BankSize]) -> Int {
  chip.banks * chip.own_size() + chip.shared - sizes.sum(size => Int(size))
}
