// These tests run the real main on a simulated machine.
import server/scenarios { CommandResult, run_command, write_file }
import ./isa { Chip, Instruction }

fn with_tool(scene: fn()) { scenarios.run(main, autostart: false, scene) }

fn refusal(exit_code: u8, message: Str) -> CommandResult {
  CommandResult { exit_code, stderr: "banker: {message}\n" }
}

fn write_image(code: [Instruction]) {
  write_file("a.bin", image.encode(image.Image { chip: Chip { banks: 2, bank_size: 4 }, code }))
}

test "run connects an image to standard input and output" with scenarios {
  with_tool(() => {
    write_image([:input, :compute(:add, :literal(1)), :output, :jump(0)])
    expect run_command("run a.bin", input: "HAL") == CommandResult { stdout: "IBM" }
  })
}

test "run says why it stopped" with scenarios {
  with_tool(() => {
    expect run_command("run a.bin") == refusal(2, `"a.bin": no such file or folder`)
    write_file("a.bin", "hello")
    expect run_command("run a.bin") == refusal(1, "a.bin: this isn't a Mite image")
    write_image([:jump(1), :ret])
    expect run_command("run a.bin") == refusal(1, "fault at 001: there's no call to return from")
    write_image([:jump(0)])
    expect run_command("run a.bin --max-steps 50")
      == refusal(1, "still running after --max-steps instructions")
  })
}
