// Gives each variable its bytes, once its bank has been chosen.
import ./isa { Bank, BankSize, Chip }

// The bytes from `start` up to, but not including, `end`.
pub data Place { bank: Bank, start: Size, end: Size }

// Every variable lies whole inside one bank that the chip has, and no two share a byte.
pub spec fn is_sound(chip: Chip, sizes: [BankSize], places: [Place]) -> Bool {
  places.size == sizes.size and every i, place in places {
    place.bank < chip.banks
      and place.end - place.start == sizes[i]
      and place.end <= chip.bank_size
      and every j in 0..i { places[j].bank != place.bank or places[j].end <= place.start }
  }
}

// A bank's variables follow each other in the order of their declarations. Returns none if that
// would overfill a bank.
pub fn lay_out(chip: Chip, sizes: [BankSize], banks: [Bank]) -> List<Place>? {
  require banks.size == sizes.size
  claim if result is some(places) {
    is_sound(chip, sizes, places) and every i, place in places { place.bank == banks[i] }
  }

  var used = List.filled(chip.banks, Size(0)), places = List<Place>()
  for i, size in sizes {
    invariant every j, place in places { place.bank == banks[j] and place.end <= used[place.bank] }

    bank = banks[i]
    start = try used.get(bank)
    if start + size > chip.bank_size { return none }
    places.push(Place { bank, start, end: start + size })
    used[bank] = start + size
  }

  places
}
