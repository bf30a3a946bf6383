// Builds and runs firmware, for the tests of several modules.
import ./build { Build }
import ./image { Image }
import ./isa { Chip }
import ./machine
import ./parser

// The chip has as much program memory as any.
pub fn built_from(text: Str, chip: Chip) -> Build {
  build.build(parser.parse(text), chip, isa.max_words)
}

// Returns the output, and how the run ended.
pub fn run_image(image: Image, input: [u8], max_steps: Size) -> (List<u8>, machine.Ending) {
  var output = List<u8>(), used = 0
  ending = machine.run(
    image,
    max_steps,
    () => {
      used += 1
      input.get(used - 1)
    },
    byte => output.push(byte),
  )

  (output, ending)
}
