# Notes

## Open questions
- **What if a skip tests a variable in one bank, and the instruction that it skips uses another?**
  SPEC.md forbids a switch between the two, and one before the skip can't serve both. Placement tries
  to keep such a pair in one bank. Where they still end up apart, the firmware isn't refused: the
  skip becomes the opposite skip over a jump, and the switch follows that jump. So the word after a
  skip is never a switch, and the firmware does what it did. It costs one more word.
- **Saved compared with what?** SPEC.md doesn't say. The count is against the same firmware with a
  switch for every access.

## Rules that must always hold
1. Every access happens with its variable's bank selected, whichever path leads there.
2. No bank is overfilled, no array straddles two, and no two variables share a byte.
3. A switch never comes between a skip and the instruction that it's meant to skip.
4. The bytes that come out do what my firmware says.
5. There's no switch where the right bank is already certain to be selected.
6. The count of words saved is true.
