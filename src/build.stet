// The whole pass, from parsed firmware to an image.
import ./emit
import ./firmware { Firmware }
import ./image { Image }
import ./isa { Chip }
import ./layout { Place }
import ./packing
import ./placement
import ./switches

pub type WordCount = Int where 1 <= it <= isa.max_words

// `origins` has each word's statement, and `places` has each variable's place.
pub data Build { image: Image, origins: List<Size>, places: List<Place> }

pub data TooLong { words: Size }

pub fn build(firmware: Firmware, chip: Chip, max_words: WordCount) -> Build
    fails packing.NoRoom | TooLong {
  statements = firmware.statements
  sizes = firmware.variables.map(variable => variable.size)
  demands = switches.find_demands(firmware)
  banks = placement.improve(firmware, chip, demands, packing.pack(chip, sizes))
  places = layout.lay_out(chip, sizes, banks) else panic("the banks were chosen to fit")

  chosen = switches.where_needed(statements.size, demands, banks)
  words = emit.count_words(statements, chosen)
  if words > max_words { fail TooLong { words } }

  assembly = emit.emit(statements, places, chosen)
  Build { image: Image { chip, code: assembly.code }, origins: assembly.origins, places }
}
