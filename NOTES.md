# Notes

## Open questions
- What's a sixteenth of a bank that has shared bytes, in rule 13? For now it's a sixteenth of the
  bank's own bytes, rounded down, and the shared bytes may be full. So empty shared bytes don't
  count toward it.

## Rules that must always hold
1. A shared variable has one value whichever bank is selected. Every other access happens with its
   variable's bank selected, whichever path leads there.
2. No bank is overfilled, no array straddles two, no two variables share a byte, and none lies only
   partly in the shared bytes.
3. A switch never comes between a skip and the instruction that it's meant to skip.
4. The bytes that come out do what my firmware says.
5. There's no switch where the right bank is already certain to be selected.
6. The count of words saved is true.
7. If a build succeeds with no warning, its image never overflows the stack, on any input.
8. Every warning names nine calls that some path really has open together.
9. A new `banker` may place variables differently, but its code is no longer on the whole.
10. Shared bytes never cost words. Firmware with no marked variable that builds for a chip with only
    the banks' own bytes also builds with shared bytes added, and is no longer.
11. When the chip first reaches my first instruction, every variable holds its starting value.
12. Firmware with no starting value other than zero gets the same image, listing and report as it
    does without them, byte for byte.
13. Variables that would fit with a sixteenth of every bank left empty are never refused for lack of
    memory.
14. More banks never cost words. Firmware that builds for a chip also builds for the same chip with
    more banks, and is no longer.

## Other rules
- The code that sets starting values runs once. A jump or a call to the first instruction lands
  after it. A variable gets its value even if it's declared after the code, or is never used.
- A is zero at the first instruction. So that code ends with `load 0`, but only if some path can use
  A before a `load` or an `in` has set it. In the listing, that word has the line of the last `var`
  that was stored to.
- "Certain" means on every path, where any skip may go either way and a `ret` goes back to its own
  call. Neither the values of variables nor the stack's limit cut a path short.
- `build` warns, and doesn't refuse, if one of those paths makes a call while 8 are still open.
- The warning's nine calls are the 8 that fill the stack and the one that overflows it, so the first
  is always made with no call open. Of several such lists, it gives the one with the lowest first
  line, then the lowest second, and so on.
- The warning comes as soon as the image is saved, before the report. A build that's refused, or
  that can't save its image, prints only why.
- To keep the warning on one line, a control character in the path is escaped, as in `\x0a`. So is a
  byte that isn't UTF-8.
- A switch goes just before its access, or before the skips that guard it if they use no memory but
  shared variables, and no jump or call lands after the first of them. It isn't moved any further,
  such as out of a loop or into a caller.
- An access to a shared variable never gets a switch, and leaves the bank as certain as it was.
- Shared variables follow each other in declared order from the first shared offset, marked or not.
- A variable that's marked `shared` is shared even if that makes the code longer. If the marked ones
  don't fit, the refusal has the line of the first that doesn't, and comes before any other lack of
  room. `shared` can still be a name.
- A refusal for lack of room counts the shared bytes once, and gives them apart from the banks' own.
- A skip whose guarded instruction needs a switch that can't go before the skip isn't refused. It
  becomes the opposite skip over a jump, and the switch follows that jump. That costs one more word,
  and only `--listing` shows it.
- "Saved" is counted against the same firmware with a switch for every access, as on a chip with no
  shared bytes. Code that no path reaches is kept and gets no switches, and those count as saved.
- A bank's row in the report counts only its own bytes. If the chip has shared bytes they get a row,
  even if it's empty.
- Firmware has to end with a `jump`, `ret` or `halt` that can't be skipped, and can't use `bank`.
- Variables, constants and labels share one set of names, and `x` isn't one. A constant has to be
  declared before a `const` or `var` line that uses it. Otherwise the order is free.
- A name is only refused as undeclared if no line declares it. A constant that comes too late "has
  to be declared before this line", and a variable or a label gets one refusal wherever it is.
- A `var` line is shown its whole form if its parts run together, its brackets are empty, or
  `shared` is among its values and isn't a constant.
- An unknown instruction is reported ahead of its operand. Only an instruction can follow a label.
- Lines end with LF or CR LF. Any other line break inside a line, such as a lone CR, is refused,
  even in a comment or in quotes.
- An array's bare name means its first byte. A fixed index past its end is refused.
- Keeping X inside its array is the firmware's job. Past the array's end it silently reaches
  whichever variables were placed next, past the bank's own bytes it reaches the shared ones, and
  past the end of the bank it stops the run.
- `run` refuses an image as an unknown chip unless it has fewer shared bytes than a bank has bytes.
- The same firmware and chip always give the same image, and it's never longer than with the
  variables in their declared order. That order shares only the marked variables, and puts each of
  the others in the first bank with room. The report leaves that row out if that order doesn't fit.
- There's no option to search for a placement for longer. The search may miss the best one, and by
  many switches if arrays are large for their banks. It says so if it gives up on a fit, and never
  claims that there's no fit unless there's none.
- The last banks are left empty if the search finds shorter code without them.
- In large firmware, the search may miss a group of variables that only saves words if all of it is
  shared. A chip with more shared bytes may also get longer code than one with fewer, though never
  longer than one with none, if no variable is marked.
- "The code needs N words" is the size with the best placement that was found. A better one may fit.
  If starting values push a label past the largest chip's last word, the search leaves their stores
  out, though N counts them and their switches.
- A build that's refused leaves an existing image alone, and the image can't replace the firmware.
  Asking for that is a bad option, and is reported ahead of any mistake in the firmware.
