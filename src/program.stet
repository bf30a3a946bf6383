// An image, together with where its words and variables came from.
import ./firmware { Firmware }
import ./image { Image }
import ./layout { Place }
import ./translation

pub data Program {
  source: Firmware,  // With its startup code.
  image: Image,
  origins: List<Size>,  // For each word, the position of its statement.
  starts: List<Size>,   // For each statement, its first address, and then the end.
  places: List<Place>,  // For each variable.
}

// The code is a translation of the source, and only selects banks that the chip has.
pub spec fn Program.is_faithful(self) -> Bool {
  translation.is_faithful(@source.statements, @places, @image.code, @starts)
    and translation.origins_agree(@origins, @starts)
    and every word in @image.code {
      if word is :select(bank) { bank < @image.chip.banks }
    }
}

// Whether the word at `address`, run with `bank` selected, reaches the very byte that its statement
// names. Any bank will do for a shared variable. It's true of any word that uses no memory, so it's
// `is_faithful` that says no access was dropped.
pub fn Program.accesses_rightly(self, address: Size, bank: Int) -> Bool {
  instruction = @image.code.get(address) else return false
  cell = instruction.cell() else return true
  origin = @origins.get(address) else return false
  statement = @source.statements.get(origin) else return false
  named = statement.instruction.cell() else return false
  variable = statement.variable else return false
  place = @places.get(variable) else return false
  (place.bank is none or place.bank == bank)
    and cell.offset == place.start + named.offset
    and cell.offset < place.end
    and cell.is_indexed == named.is_indexed
}
