// The command line. Only this module reads or writes anything.
import cli
import io
import system
import ./build
import ./firmware { Firmware, Variable }
import ./image
import ./isa { Chip }
import ./machine
import ./marked
import ./packing
import ./parser
import ./report

// Places firmware's variables in memory banks, and adds only the bank switches that it needs.
type Command =
  | build(firmware: cli.File, BuildOptions)  // turn firmware into a runnable image
  | run(image: cli.File, RunOptions)         // run an image, on standard input and output

data BuildOptions {
  out: cli.File,                  // where to write the image
  banks: isa.BankCount = 4,       // the chip's banks of data memory
  bank_size: isa.BankSize = 32,   // the bytes in each bank
  shared: isa.SharedSize = 0,     // how many of those, at the end, are the same in every bank
  words: build.WordCount = 1024,  // the chip's words of program memory
  listing: Bool,                  // also print each word of the code
} where shared < bank_size, "--shared must be less than --bank-size"

data RunOptions {
  max_steps: Size?,  // give up after N instructions
}

Command is cli.Cli
BuildOptions is cli.Cli { out as "-o --out IMAGE" }
RunOptions is cli.Cli

// The message says what's wrong with the firmware or the image.
data Refused { message: Text }

// What's wrong with firmware, and at which line if one is to blame.
data Problem { line: Size? = none, message: Text }

data WouldReplaceFirmware {}

// The only file that's written is the image of a build that passed its checks.
claim before io.save(_, bytes, _) {
  any build.build(_, _, _) returned built { bytes == image.encode(built.program.image) }
}

claim never uses files except [files.read, io.save]

fn build_image(file: cli.File, options: BuildOptions) {
  // It's built from the firmware that was named, for the chip that was asked for.
  claim before parser.parse(text) {
    any io.read(path, _) returned contents { path == file.path() and text == contents }
  }

  claim before build.build(source, chip, max_words) {
    chip.banks == options.banks
      and chip.bank_size == options.bank_size
      and chip.shared == options.shared
      and max_words == options.words
      and any parser.parse(_) returned parsed { source == parsed }
  }

  claim if succeeds { io.save returned _ }

  // It warns of every build that may overflow the stack, and only once the image is saved.
  claim if succeeds {
    every build.build(_, _, _) returned built {
      (Log.line called) == (built.nesting is :too_deep(_))
    }
  }

  claim before Log.line(_) { io.save returned _ }

  if io.is_same_file(file.path(), options.out.path()) { fail WouldReplaceFirmware {} }

  source = parser.parse(io.read(file.path())) catch parser.Mistake(mistake) {
    fail refuse(file, Problem { line: mistake.line, message: mistake.message })
  }

  chip = Chip { banks: options.banks, bank_size: options.bank_size, shared: options.shared }
  built = build.build(source, chip, options.words) catch e {
    fail refuse(file, match e {
      packing.NoRoom(reason) => explain(reason, source, chip)
      build.TooLong(code) => Problem {
        message: "the code needs {code.words} words, but the chip has {options.words}",
      }
    })
  }

  io.save(options.out.path(), image.encode(built.program.image))

  // This comes before the report, so that a closed pipe can't leave an image without its warning.
  if built.nesting is :too_deep(calls) {
    warning = "{file.text()}: {report.overflow_warning(built.program, calls)}"
    Log.line("banker: {system.unquoted_line(warning)}")
  }

  if options.listing { io.write_stdout("{report.listing(built.program)}\n") }
  io.write_stdout(report.summary(built))
}

fn refuse(file: cli.File, problem: Problem) -> Refused {
  line = if problem.line is some(number) { ":{number}" } else { "" }
  Refused { message: "{file.path()}{line}: {problem.message}" }
}

fn explain(reason: packing.NoRoom, source: Firmware, chip: Chip) -> Problem {
  bank = if chip.shared == 0 {
    "{chip.bank_size}"
  } else {
    "{chip.own_size().with_noun("own byte", "own bytes")} plus {chip.shared} shared"
  }

  memory = "{chip.banks} banks of {bank}"
  message: Text = match reason {
    :marked_left_over(position) => {
      bytes = marked.total_bytes(source.variables[..position + 1]).with_noun("byte", "bytes")
      Variable { name, line, .. } = source.variables[position]
      need = "with `{name}`, the variables marked shared need {bytes}"
      return Problem { line, message: "{need}, but the chip shares {chip.shared}" }
    }
    :too_many_bytes => {
      bytes = source.variables.sum(variable => Int(variable.size))
      "the variables need {bytes} bytes, but the chip has {memory}"
    }
    :too_large(position) => {
      variable = source.variables[position]
      marked_bytes = marked.total_bytes(source.variables)
      taken = if marked_bytes > 0 { ", of which marked variables take {marked_bytes}" } else { "" }
      "`{variable.name}` needs {variable.size} bytes, but a bank has {bank}{taken}"
    }
    :no_arrangement => "the arrays can't fit in {memory} bytes unless one straddles two"
    :gave_up => "gave up on fitting the arrays in {memory} bytes, though there may be a way"
  }

  Problem { message }
}

fn run_image(file: cli.File, options: RunOptions) {
  loaded = image.decode(io.read(file.path())) catch image.Damaged(damage) {
    fail Refused { message: "{file.path()}: {damage}" }
  }

  var input = io.stdin()
  ending = machine.run(
    loaded,
    options.max_steps,
    () => read_byte(edit input),
    byte => io.write_stdout([byte]),
  )

  match ending {
    :halted | :out_of_input => {}
    :out_of_steps => fail Refused { message: "still running after --max-steps instructions" }
    :faulted(address, fault) => fail Refused {
      message: "fault at {address.hex(3)}: {fault.message}",
    }
  }
}

fn read_byte(edit input: io.Reader) -> u8? {
  if input.fill(1) == 0 { return none }
  byte = input.buffered()[0]
  input.skip(1)
  byte
}

fn main() -> u8 {
  command = cli.read<Command>("banker") catch e { return cli.report(e) }
  {
    match command {
      :build(file, options) => build_image(file, options)
      :run(file, options) => run_image(file, options)
    }
  } catch e {
    return match e {
      Refused(refused) => io.report(1, "banker: {system.unquoted_line(refused.message)}")
      WouldReplaceFirmware(_) => io.report(2, "banker: the image would replace the firmware")
      io.Error(error) => io.report(2, "banker: {error}")
    }
  }

  0
}
