# Notes

## Open questions
- **What if a skip tests a variable in one bank, and the instruction that it skips uses another?**
  SPEC.md forbids a switch between the two, and one before the skip can't serve both. Placement tries
  to keep such a pair in one bank. Where they still end up apart, the firmware isn't refused: the
  skip becomes the opposite skip over a jump, and the switch follows that jump. So the word after a
  skip is never a switch, and the firmware does what it did. It costs one more word. The same is
  done where a jump or a call lands on the skipped instruction, and it needs a switch. Only
  `--listing` shows it. The alternative is to refuse such firmware.
- **Saved compared with what?** SPEC.md doesn't say. The count is against the same firmware with a
  switch for every access. That includes code that no path reaches, which gets no switches, so an
  unused routine raises the count. The alternative is to count against the declared order.
- **Should X be stopped at the end of its array?** It isn't. With `var log[2]` and 2 in X,
  `store log[x]` silently changes whichever variable was placed next, and that can differ from one
  build to another. The alternative is for `run` to fault, which needs the arrays' bounds in the
  image, and a real chip still wouldn't.
- **Should `build` refuse calls that can nest more than 8 deep?** It builds them without a warning,
  and they fault when they run. Refusing would also rule out recursion that stays shallow.
- **Is a quick search enough when arrays fill nearly every byte?** It may then give up on variables
  that do fit, or add many more switches than the best placement would, such as 95 where 7 would
  do. The alternative is an option to search for longer.

## Rules that must always hold
1. Every access happens with its variable's bank selected, whichever path leads there.
2. No bank is overfilled, no array straddles two, and no two variables share a byte.
3. A switch never comes between a skip and the instruction that it's meant to skip.
4. The bytes that come out do what my firmware says.
5. There's no switch where the right bank is already certain to be selected.
6. The count of words saved is true.

## Other rules
- "Certain" means on every path, where any skip may go either way and a `ret` goes back to its own
  call. The values of variables and the depth of the stack aren't tracked.
- A switch goes just before its access, or before the skips that guard it if they use no memory and
  no jump or call lands after the first of them. It isn't moved any further, such as out of a loop
  or into a caller.
- Code that no path reaches is kept and gets no switches, and those count as saved.
- Firmware has to end with a `jump`, `ret` or `halt` that can't be skipped, and can't use `bank`.
- Variables, constants and labels share one set of names, and `x` isn't one. A constant has to be
  declared before a `const` or `var` line that uses it. Otherwise the order is free.
- Lines end with LF or CR LF. Any other line break inside a line, such as a lone CR, is refused,
  even in a comment or in quotes.
- An array's bare name means its first byte. A fixed index past its end is refused. An index in X
  can reach the variables after the array, and past the end of the bank it stops the run.
- The same firmware and chip always give the same image, and it's never longer than with the
  variables in their declared order. The report leaves that row out if that order doesn't fit.
- If large arrays fill nearly every byte, the search for a fit may give up after a few seconds. It
  says so, and never claims that there's no fit unless there's none.
- "The code needs N words" is the size with the best placement that was found. A better one may fit.
- A build that's refused leaves an existing image alone, and the image can't replace the firmware.
