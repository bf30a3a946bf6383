test encode {
  :halt                           => 0x0000
  :ret                            => 0x0001
  :input                          => 0x0002
  :output                         => 0x0003
  :select(7)                      => 0x1007
  :jump(0xABC)                    => 0x2ABC
  :call(0xFFF)                    => 0x3FFF
  :compute(:load, :literal(0x2A)) => 0x402A
  :compute(:shift_right, :memory(Cell { offset: 5 })) => 0x5805
  :skip(:nonzero, :memory(Cell { offset: 0xFF })) => 0x97FF
  :update(:decrement, Cell { offset: 3, is_indexed: true }) => 0xE203
}

test "no two words are the same instruction" {
  var count = 0
  for word in 0..=0xFFFF {
    instruction = decode(u16(word)) else continue
    expect encode(instruction) == word
    count += 1
  }

  expect count == 4 + 8 + 2 * 4096 + (3 * 9 + 3 * 8 + 2 * 3) * 256
}
