// A search that never gives up, and finds a fit whenever there's a roomy one. That's a fit that
// leaves a sixteenth of each bank's own bytes empty, rounded down. It may fill the shared bytes.
//
// Sizes that are within a sixteenth of each other form a class. A bank in a roomy fit has the room
// to trade its variables for the largest ones of the same classes, and that only leaves smaller
// ones for the other homes. So each class can be placed largest first, and a state of the search is
// just how far each has got. There are few enough of those to remember.
import ./isa { BankSize, Chip, Home }

// The variables from rank `next` up to, but not including, `end` have yet to be placed.
data Class { next: Size, end: Size }

type RoomySearch {
  chip: Chip,
  sizes: List<BankSize>,
  homes: List<Home>,  // For each variable that has been placed.
  classes: List<Class>,
  bytes_left: Size,

  // For a bank and the classes as it was opened, the most shared room that they've been tried with.
  tried: Map<(Size, List<u16>), Size> = Map(),
}

// `sizes` has the largest first. Returns a home for each, or none, and then there's no roomy fit.
// The fit that it returns needn't be roomy.
pub fn fit(chip: Chip, sizes: [BankSize]) -> List<Home>? {
  var search = RoomySearch {
    chip,
    sizes,
    homes: List.filled(sizes.size, none),
    classes: find_classes(chip, sizes),
    bytes_left: sizes.sum(size => Int(size)),
  }

  if search.place_largest(0, chip.shared) { search.homes } else { none }
}

fn roomy_bytes(chip: Chip) -> Size { chip.own_size() - chip.own_size() / 16 }

fn find_classes(chip: Chip, sizes: [BankSize]) -> List<Class> {
  var classes = List<Class>()
  for rank, size in sizes {
    if edit classes.last() is some(class)
        and sizes[class.next] * roomy_bytes(chip) <= size * chip.own_size() {
      class.end += 1
    } else {
      classes.push(Class { next: rank, end: rank + 1 })
    }
  }

  classes
}

// Returns whether what's left was fitted in the banks from `bank` on, and in `shared_room`. The
// empty banks are all alike, so the largest variable either starts this one or is shared.
fn RoomySearch.place_largest(edit self, bank: Size, shared_room: Size) -> Bool {
  class = @classes.find_where(it => it.next < it.end) else return true
  if @bytes_left > (@chip.banks - bank) * roomy_bytes(@chip) + shared_room { return false }

  state = (bank, @classes.map(it => u16(it.next)))
  if @tried.get(state) is some(room) and room >= shared_room { return false }
  @tried[state] = shared_room

  if bank < @chip.banks and @place(class, bank, @chip.own_size()) is some(room) {
    if @fill_bank(bank, room, class, shared_room) { return true }
    @put_back(class)
  }

  if @place(class, none, shared_room) is some(room) {
    if @place_largest(bank, room) { return true }
    @put_back(class)
  }

  false
}

// Tries each way to use the bank's remaining `room` for the classes from `first` on.
fn RoomySearch.fill_bank(
  edit self,
  bank: Size,
  room: Size,
  first: Size,
  shared_room: Size,
) -> Bool {
  for class in first..@classes.size {
    room_left = @place(class, bank, room) else continue
    if @fill_bank(bank, room_left, class, shared_room) { return true }
    @put_back(class)
  }

  // It never helps to leave a bank that could still take a variable.
  is_full = @classes.all(it => it.next == it.end or @sizes[it.next] > room)
  is_full and @place_largest(bank + 1, shared_room)
}

// Puts the class's next variable in the home, if it has one that fits, and returns the room left.
fn RoomySearch.place(edit self, class: Size, home: Home, room: Size) -> Size? {
  Class { next, end } = @classes[class]
  if next == end or @sizes[next] > room { return none }
  @homes[next] = home
  @classes[class].next += 1
  @bytes_left -= @sizes[next]
  room - @sizes[next]
}

fn RoomySearch.put_back(edit self, class: Size) {
  @classes[class].next -= 1
  @bytes_left += @sizes[@classes[class].next]
}
