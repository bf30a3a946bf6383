# Notes

## Open questions
None.

## Rules that must always hold
1. A shared variable has one value whichever bank is selected. Every other access happens with its
   variable's bank selected, whichever path leads there.
2. No bank is overfilled, no array straddles two, no two variables share a byte, and none lies only
   partly in the shared bytes.
3. A switch never comes between a skip and the instruction that it's meant to skip.
4. The bytes that come out do what my firmware says. When the chip first reaches my first
   instruction, every variable holds its starting value. Writing starting values of zero changes no
   image, listing or report.
5. There's no switch where the right bank is already certain to be selected.
6. The count of words saved is true.
7. If a build succeeds with no warning, its image never overflows the stack, on any input. Every
   warning names nine calls that some path really has open together.
8. Variables that would fit with a sixteenth of every bank's own bytes left empty, rounded down, are
   never refused for lack of memory. The shared bytes may be full.
9. Firmware that builds for a chip also builds with more banks, and is no longer. The same goes for
   adding shared bytes to a chip that has only the banks' own, if no variable is marked.
10. A new `banker` may place variables differently, but its code is no longer on the whole.

## Other rules
These are the ones that neither SPEC.md nor README.md gives.

### Firmware
- Variables, constants and labels share one set of names. `shared` can be a name, and `x` can't.
  Only a `const` or `var` line needs its constants declared before it. Otherwise the order is free.
- Only an instruction can follow a label on its line.
- Lines end with LF or CR LF. Any other line break inside a line, such as a lone CR, is refused,
  even in a comment or in quotes.
- An array's bare name means its first byte. A fixed index past its end is refused.
- Past an array's end, X reaches whichever variables were placed next, and then the shared bytes.
  Past the end of the bank it stops the run.
- A variable gets its starting value even if it's declared after the code, or is never used.

### Switches
- "Certain" means on every path, where any skip may go either way and a `ret` goes back to its own
  call. Neither the values of variables nor the stack's limit cut a path short, and an access to a
  shared variable leaves the bank as certain as it was.
- A switch goes just before its access, or before the skips that guard it if they use no memory but
  shared variables, and no jump or call lands after the first of them. It isn't moved any further,
  such as out of a loop or into a caller.
- If a switch can't go before a skip that guards its access, that skip becomes its opposite over a
  jump, and the switch follows the jump. That costs one more word, and only `--listing` shows it.

### Placement
- The same firmware and chip always give the same image. There's no option to search for longer.
- The declared order puts each unmarked variable in the first bank with room.
- Shared variables follow each other in declared order from the first shared offset, marked or not.
- The last banks are left empty if the search finds shorter code without them.
- A chip with more shared bytes may get longer code than one with fewer, even if its banks have as
  many of their own.

### The report, the listing and the warning
- "Saved" is counted against the report's first row. Code that no path reaches is kept and gets no
  switches, and those count as saved.
- The report leaves out the declared order's row if that order doesn't fit.
- A bank's row counts only its own bytes. If the chip has shared bytes they get a row, even if it's
  empty.
- In the listing, the startup code's `load 0` has the line of the last `var` that was stored to.
- The lowest list of nine calls is the one with the lowest first line, then the lowest second, and
  so on.
- The warning comes before the report. To keep it on one line, a control character in the path is
  escaped, as in `\x0a`, and so is a byte that isn't UTF-8.

### Refusals
- A build that's refused, or that can't save its image, prints only why. One that's refused leaves
  an existing image alone.
- An image that would replace the firmware is a bad option, and is reported ahead of any mistake in
  the firmware.
- A name is only refused as undeclared if no line declares it. A constant that comes too late "has
  to be declared before this line", and a variable or a label gets one refusal wherever it is.
- A `var` line is shown its whole form if its parts run together, its brackets are empty, or
  `shared` is among its values and isn't a constant.
- An unknown instruction is reported ahead of its operand.
- Marked variables that don't fit are reported ahead of any other lack of room. Any other such
  refusal counts the shared bytes once, and gives them apart from the banks' own.
- "The code needs N words" is the size with the best placement that was found. If starting values
  push a label past the largest chip's last word, the search leaves their stores out, though N
  counts them and their switches.
- `run` refuses an image as an unknown chip unless it has fewer shared bytes than a bank has bytes.
