// The command line. Only this module reads or writes anything.
import cli
import io
import system
import ./image
import ./machine

// Places firmware's variables in memory banks, and adds only the bank switches that it needs.
type Command =
  | run(image: cli.File, Run)  // run an image, on standard input and output

data Run {
  max_steps: Size?,  // give up after N instructions
}

Command is cli.Cli
Run is cli.Cli

// The message says what's wrong with the firmware or the image.
data Refused { message: Text }

fn run_image(file: cli.File, options: Run) {
  loaded = image.decode(io.read(file.path())) catch image.Damaged(damage) {
    fail Refused { message: "{file.path()}: {damage}" }
  }

  var input = io.stdin()
  ending = machine.run(
    loaded,
    options.max_steps,
    () => read_byte(edit input),
    byte => io.write_stdout([byte]),
  )

  match ending {
    :halted | :out_of_input => {}
    :out_of_steps => fail Refused { message: "still running after --max-steps instructions" }
    :faulted(address, fault) => fail Refused {
      message: "fault at {address.hex(3)}: {fault.message}",
    }
  }
}

fn read_byte(edit input: io.Reader) -> u8? {
  if input.fill(1) == 0 { return none }
  byte = input.buffered()[0]
  input.skip(1)
  byte
}

fn main() -> u8 {
  command = cli.read<Command>("banker") catch e { return cli.report(e) }
  {
    match command {
      :run(file, options) => run_image(file, options)
    }
  } catch e {
    return match e {
      Refused(refused) => io.report(1, "banker: {system.unquoted_line(refused.message)}")
      io.Error(error) => io.report(2, "banker: {error}")
    }
  }

  0
}
