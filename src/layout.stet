// Gives each variable its bytes, once its home has been chosen.
import ./isa { BankSize, Chip, Home }

// The bytes from `start` up to, but not including, `end`.
pub data Place { bank: Home, start: Size, end: Size }

// Every variable lies whole in the shared bytes, or in the own bytes of one bank that the chip has,
// and no two share a byte.
pub spec fn is_sound(chip: Chip, sizes: [BankSize], places: [Place]) -> Bool {
  places.size == sizes.size and every i, place in places {
    is_inside(chip, place)
      and place.end - place.start == sizes[i]
      and every j in 0..i { places[j].bank != place.bank or places[j].end <= place.start }
  }
}

spec fn is_inside(chip: Chip, place: Place) -> Bool {
  first_shared = chip.bank_size - chip.shared
  match place.bank {
    some(bank) => bank < chip.banks and place.end <= first_shared
    none => first_shared <= place.start and place.end <= chip.bank_size
  }
}

// The variables of one home follow each other in the order of their declarations. Returns none if
// that would overfill a bank or the shared bytes.
pub fn lay_out(chip: Chip, sizes: [BankSize], homes: [Home]) -> List<Place>? {
  require homes.size == sizes.size
  claim if result is some(places) {
    is_sound(chip, sizes, places) and every i, place in places { place.bank == homes[i] }
  }

  var used = List.filled(chip.banks, Size(0)), next_shared = Size(chip.own_size())
  var places = List<Place>()
  for i, size in sizes {
    invariant every j, place in places {
      place.bank == homes[j]
        and place.end <= if place.bank is some(bank) { used[bank] } else { next_shared }
    }

    if homes[i] is some(bank) {
      start = try used.get(bank)
      if start + size > chip.own_size() { return none }
      places.push(Place { bank, start, end: start + size })
      used[bank] = start + size
    } else {
      if next_shared + size > chip.bank_size { return none }
      places.push(Place { bank: none, start: next_shared, end: next_shared + size })
      next_shared += size
    }
  }

  places
}
