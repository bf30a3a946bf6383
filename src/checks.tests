// Holds a build of random firmware to the interpreter and to the models.
import ./helpers { built_from, run_image }
import ./image { Image }
import ./interpreter
import ./model
import ./program { Program }
import ./samples { Sample }

pub fn expect_a_right_build(sample: Sample, max_steps: Size) {
  built = built_from(sample.text, sample.chip).program
  expect_same_run(sample.text, built.image, sample.input, max_steps, first_address(built, sample))
  expect_just_the_needed_switches(built)
  expect_no_switch_for_shared_bytes(built)

  var next_shared = sample.chip.bank_size - sample.chip.shared
  for i, variable in built.source.variables {
    if built.places[i].bank is not none {
      expect not variable.is_marked
      continue
    }

    expect built.places[i].start == next_shared
    next_shared += variable.size
  }
}

// Returns the address of the sample's own first instruction.
pub fn first_address(built: Program, sample: Sample) -> Size {
  built.starts[built.source.statements.size - interpreter.Interpreter.new(sample.text).lines.size]
}

// A statement takes from one to three of the machine's steps, after `startup_words` of them.
pub fn expect_same_run(
  text: Text,
  image: Image,
  input: [u8],
  max_steps: Size,
  startup_words: Size = 0,
) {
  expected = interpreter.run(text, input, max_steps)
  (output, ending) = run_image(image, input, startup_words + 3 * max_steps)
  match expected.ending {
    :halted => expect ending == :halted
    :out_of_input => expect ending == :out_of_input
    :stack_overflow => expect ending is :faulted(_, :stack_overflow)
    :stack_underflow => expect ending is :faulted(_, :stack_underflow)
    :out_of_steps => {
      (early_output, early_ending) = run_image(image, input, startup_words + max_steps)
      expect early_ending == :out_of_steps and expected.output.starts_with(early_output)
    }
    :outside_array => {}
  }

  if expected.ending is :out_of_steps | :outside_array {
    expect output.starts_with(expected.output)
  } else {
    expect output == expected.output
  }
}

pub fn expect_just_the_needed_switches(built: Program) {
  for address, banks in model.possible_banks_at_any_depth(built.image.code) {
    instruction = built.image.code[address]
    if instruction is :select(bank) { expect banks.any(other => other != bank) }
    if instruction.cell() is none { continue }
    variable = built.source.statements[built.origins[address]].variable else panic("it's an access")
    home = built.places[variable].bank else continue
    expect banks.all(bank => bank == home)
  }
}

// A switch is for the first access from there on that isn't to a shared byte, with only skips and
// their jumps in between.
fn expect_no_switch_for_shared_bytes(built: Program) {
  chip = built.image.chip
  for address, instruction in built.image.code {
    if instruction is not :select(_) { continue }
    served = built.image.code[address + 1..].first_where(word => {
      is_own = word.cell() is some(cell) and cell.offset < chip.bank_size - chip.shared
      is_own or word is not :skip(_, _) | :jump(_)
    })

    expect served?.cell() is some(cell) and cell.offset < chip.bank_size - chip.shared
  }
}
