// A runnable image, and its bytes. Numbers have their high byte first.
//
//   4 bytes   "MITE"
//   1 byte    the bytes that every bank shares
//   1 byte    the number of banks
//   2 bytes   the bytes in each bank, counting the shared ones
//   2 bytes   the number of words
//   the rest  the words, from address 0
must not panic

import ./isa { BankCount, BankSize, Chip, Instruction }

const header_size = 10

pub data Image { chip: Chip, code: List<Instruction> } where code.size <= isa.max_words

pub type Damaged = not_an_image | unknown_chip | wrong_length | bad_word(Size)

pub Damaged is Shown {
  fn text(self) -> Text {
    match self {
      :not_an_image => "this isn't a Mite image"
      :unknown_chip => "no Mite has the memory that this image asks for"
      :wrong_length => "the image isn't as long as its header says"
      :bad_word(address) => "the word at {address.hex(3)} isn't an instruction"
    }
  }
}

// The bytes are this image, and nothing more.
spec fn holds(bytes: [u8], image: Image) -> Bool {
  bytes.size == header_size + 2 * image.code.size
    and bytes.starts_with("MITE")
    and bytes[4] == image.chip.shared
    and bytes[5] == image.chip.banks
    and bytes.be16(6) == u16(image.chip.bank_size)
    and bytes.be16(8) == u16(image.code.size)
    and every address, instruction in image.code {
      isa.decode(bytes.load_be16(header_size + 2 * address)) == instruction
    }
}

pub fn encode(image: Image) -> List<u8> {
  claim holds(result, image)

  var bytes = copy "MITE".bytes
  bytes.push(u8(image.chip.shared))
  bytes.push(u8(image.chip.banks))
  bytes.put_be16(u16(image.chip.bank_size))
  bytes.put_be16(u16(image.code.size))
  for instruction in image.code { bytes.put_be16(isa.encode(instruction)) }
  bytes
}

pub fn decode(bytes: [u8]) -> Image fails Damaged {
  claim if succeeds { holds(bytes, result) }
  claim every image: Image {
    if holds(bytes, image) { succeeds and result == image }
  }

  if bytes.size < header_size or not bytes.starts_with("MITE") { fail :not_an_image }
  shared = Int(bytes[4])
  banks = BankCount.of(bytes[5]) else fail :unknown_chip
  bank_size = BankSize.of(bytes.load_be16(6)) else fail :unknown_chip
  words = Int(bytes.load_be16(8))
  if shared >= bank_size or words > isa.max_words { fail :unknown_chip }
  if bytes.size != header_size + 2 * words { fail :wrong_length }

  var code = List<Instruction>()
  for address in 0..words {
    word = bytes.load_be16(header_size + 2 * address)
    code.push(isa.decode(word) else fail :bad_word(address))
  }

  Image { chip: Chip { banks, bank_size, shared }, code }
}

// `run` accepts what `build` wrote, and loads the very same chip and code.
pub proof fn decoding_undoes_encoding(image: Image) { claim decode(encode(image)) == image }
