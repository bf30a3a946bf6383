# Notes

## Open questions
- **What if a skip tests a variable in one bank, and the instruction that it skips uses another?**
  SPEC.md forbids a switch between the two, and one before the skip can't serve both. Placement tries
  to keep such a pair in one bank. Where they still end up apart, the firmware isn't refused: the
  skip becomes the opposite skip over a jump, and the switch follows that jump. So the word after a
  skip is never a switch, and the firmware does what it did. It costs one more word.
- **Saved compared with what?** SPEC.md doesn't say. The count is against the same firmware with a
  switch for every access.

## Rules that must always hold
1. Every access happens with its variable's bank selected, whichever path leads there.
2. No bank is overfilled, no array straddles two, and no two variables share a byte.
3. A switch never comes between a skip and the instruction that it's meant to skip.
4. The bytes that come out do what my firmware says.
5. There's no switch where the right bank is already certain to be selected.
6. The count of words saved is true.

## Other rules
- "Certain" means on every path, where any skip may go either way and a `ret` goes back to its own
  call. The values of variables and the depth of the stack aren't tracked.
- A switch goes just before its access, or before the skips that guard it if they use no memory.
  It isn't moved any further, such as out of a loop or into a caller.
- Code that no path reaches is kept and gets no switches, and those count as saved.
- Firmware has to end with a `jump`, `ret` or `halt` that can't be skipped, and can't use `bank`.
- Variables, constants and labels share one set of names, and `x` isn't one. A constant has to be
  declared before a `const` or `var` line that uses it. Otherwise the order is free.
- Lines end with LF or CR LF. Any other line break inside a line, such as a lone CR, is refused,
  even in a comment or in quotes.
- An array's bare name means its first byte. A fixed index past its end is refused. An index in X
  can reach the variables after the array, and past the end of the bank it stops the run.
- The same firmware and chip always give the same image, and it's never longer than with the
  variables in their declared order. The report leaves that row out if that order doesn't fit.
- If large arrays fill nearly every byte, the search for a fit may give up after a second or two. It
  says so, and never claims that there's no fit unless there's none.
- A build that's refused leaves an existing image alone, and the image can't replace the firmware.
