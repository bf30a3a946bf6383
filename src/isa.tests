import ./parser

test encode {
  :halt                           => 0x0000
  :ret                            => 0x0001
  :input                          => 0x0002
  :output                         => 0x0003
  :select(7)                      => 0x1007
  :jump(0xABC)                    => 0x2ABC
  :call(0xFFF)                    => 0x3FFF
  :compute(:load, :literal(0x2A)) => 0x402A
  :compute(:shift_right, :memory(Cell { offset: 5 })) => 0x5805
  :skip(:nonzero, :memory(Cell { offset: 0xFF })) => 0x97FF
  :update(:decrement, Cell { offset: 3, is_indexed: true }) => 0xE203
}

test "no two words are the same instruction" {
  var count = 0
  for word in 0..=0xFFFF {
    instruction = decode(u16(word)) else continue
    expect encode(instruction) == word
    count += 1
  }

  expect count == 4 + 8 + 2 * 4096 + (3 * 9 + 3 * 8 + 2 * 3) * 256
}

// Returns the word for one line of firmware, and how a listing shows it. `m` starts at offset 0.
fn assembled(line: Str) -> (u16, Text) {
  instruction = parser.parse("var m[8]\n{line}\nhalt\nend: halt").statements[0].instruction
  (encode(instruction), instruction.disassemble())
}

// The parser, the encoder and the emulator share the tables, so they'd agree on a row out of place.
test assembled {
  "halt"          => (0x0000, "halt")
  "ret"           => (0x0001, "ret")
  "in"            => (0x0002, "in")
  "out"           => (0x0003, "out")
  "jump end"      => (0x2002, "jump 002")
  "call end"      => (0x3002, "call 002")
  "load 200"      => (0x40C8, "load 200")
  "index m"       => (0x5100, "index [0]")
  "add m[x]"      => (0x6200, "add [0+x]")
  "sub 1"         => (0x4301, "sub 1")
  "and m[7]"      => (0x5407, "and [7]")
  "or m[x]"       => (0x6500, "or [0+x]")
  "xor 0xFF"      => (0x46FF, "xor 255")
  "shl m[1]"      => (0x5701, "shl [1]")
  "shr m[x]"      => (0x6800, "shr [0+x]")
  "skipeq 'A'"    => (0x8041, "skipeq 65")
  "skipne m[2]"   => (0x9102, "skipne [2]")
  "skiplt m[x]"   => (0xA200, "skiplt [0+x]")
  "skipge 0"      => (0x8300, "skipge 0")
  "skipany m[3]"  => (0x9403, "skipany [3]")
  "skipnone m[x]" => (0xA500, "skipnone [0+x]")
  "skipz 9"       => (0x8609, "skipz 9")
  "skipnz m[4]"   => (0x9704, "skipnz [4]")
  "store m[5]"    => (0xD005, "store [5]")
  "inc m[x]"      => (0xE100, "inc [0+x]")
  "dec m"         => (0xD200, "dec [0]")
}
