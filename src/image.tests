const sample: List<u8> = ['M', 'I', 'T', 'E', 0, 4, 1, 0, 0, 2, 0x10, 0x03, 0x20, 0x01]

test "the format, worked by hand" {
  image = Image { chip: Chip { banks: 4, bank_size: 256 }, code: [:select(3), :jump(1)] }
  expect encode(image) == sample
  expect decode(sample) == image
}

test "decoding undoes encoding" (image: Image) { expect decode(encode(image)) == image }

fn with_byte(at: Size, byte: u8) -> List<u8> {
  var bytes = copy sample
  bytes[at] = byte
  bytes
}

test "a damaged image is refused" {
  expect decode(sample[..each(0..10)]) fails :not_an_image
  expect decode(sample[..13]) fails :wrong_length
  expect decode(sample + [0, 0]) fails :wrong_length
  expect decode(with_byte(0, 'B')) fails :not_an_image
  expect decode(with_byte(5, 9)) fails :unknown_chip
  expect decode(with_byte(7, 1)) fails :unknown_chip
  expect decode(with_byte(8, 0x10)) fails :unknown_chip
  expect decode(with_byte(12, 0xFF)) fails :bad_word(1)
}

test "the fifth byte has the shared bytes, which must be fewer than a bank's" {
  image = Image { ..decode(sample), chip: Chip { banks: 4, bank_size: 256, shared: 255 } }
  expect encode(image) == with_byte(4, 255)
  expect decode(with_byte(4, 255)) == image

  expect decode(sample[..4] + [2, 4, 0, 3, 0, 0]).chip == Chip { banks: 4, bank_size: 3, shared: 2 }
  expect decode(sample[..4] + [each(3, 4, 255), 4, 0, 3, 0, 0]) fails :unknown_chip
}
