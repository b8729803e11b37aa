# Notes

## Rules that must always hold
1. A container of 30 ft or more that shares a row and tier with a twenty-footer in either adjoining
   bay is always reported, naming both, whatever breakbulk is there.
2. Breakbulk on one flat rack is the only way to share a space without a clash. Every other space
   that's claimed twice is a clash, which names all that claim it, and nothing else is one.
3. An escaped delimiter never splits a field.
4. No container silently drops out: each is in the list once, however damaged its details are.
5. A container is drawn where it's stowed, and one of 30 ft or more in both bays that it fills.
6. A message that was cut short, or has any other error, never passes as valid.
7. A plan is never VALID unless every position in it has seven digits.
8. At each call, nothing left in place is above a lifted unit, and no restow is listed needlessly or
   twice.
9. With a rotation, every listed unit is counted exactly once, as off at one call or as staying
   aboard.
10. `--stacks` and `--rotation` never remove a finding, or change a diagram or the list.
11. Every finding is either printed once or counted as not shown, and never both.
12. `--max-findings` never leaves out a clash, or changes the verdict's line or the exit code.
13. Plain spaces, or the case of a to z, in a kind or size-type never change how a unit is judged or
    shown.
14. At each call, a piece of breakbulk that's aboard is lifted whole or not at all. A part that's
    lifted for that reason isn't a needless restow.
15. The counts under `Staying aboard` add up to its number, with each port once.

## Other rules
- Line breaks are ignored everywhere, even after a release character or inside UNA, unless UNA makes
  one a delimiter. It does that if its sixth character would otherwise be a letter, a blank or
  missing.
- Blanks between segments are ignored, except one that UNA makes the release character. A space
  there means that there's none.
- A UNA holds until UNZ. An interchange with no UNA of its own has the usual delimiters.
- A UNA is an error if it repeats a delimiter, makes one of a letter, or makes a space a separator or
  the terminator. It's then read and counted as an ordinary segment, and changes no delimiter.
- A UNA is an error unless UNB comes next. Its delimiters are still used.
- A field that isn't UTF-8 is read as Latin-1.
- A segment gets an error for each terminator that seems to be missing in it, ahead of the findings
  about its fields. An element with a second component, such as `CN:`, isn't exactly `CN`.
- A last segment with no terminator is an error, and is still read.
- Anything in an even bay claims both odd bays beside it, even a twenty-footer, which is an error
  there. A container of unknown length in an odd bay claims only that bay.
- A verified gross mass is used in place of a declared weight. Weights are rounded to kilograms, and
  a comma in one is a decimal mark, whatever UNA says, so `KGM:24,000` is 24 kg.
- A container (kind CN) whose listed weight is under 1,000 kg or over 60,000 kg gets a warning at its
  EQD. That weight is still drawn and totalled.
- Each message is its own plan, and containers in different messages never clash. Segments outside
  any message are an error, and join the message before them, or else the first.
- A six-digit position is an error, and is placed as BBRRTT. One of seven digits whose format code
  isn't 5 (ISO) is read as ISO if it can be, with a warning.
- Several EQDs after one LOC+147 all have that position, and the first has its weight.
- Container numbers are compared without their spaces or case. Only equipment of kind CN has its
  number checked.
- A kind or size-type, in EQD or EQA, is read and shown without plain spaces, and with a to z as
  capitals. A blank kind is CN, and one that isn't known is no error.
- A row of the list with a field of over 60 bytes is printed whole, but isn't lined up with the rest.
- Each space is judged alone, so breakbulk in an even bay may rest on a twenty-foot rack in each odd
  bay. Its whole weight is drawn in both. An attached (EQA) flat rack carries no breakbulk.
- There's one clash error for each contested space, so two forty-footers in one cell get two.
- A reader that closes the output early, as a pager may, still gets the verdict as the exit code.
- Whatever claims a space holds up what's just over it, even breakbulk. Attached and unplaced units
  are in no stack, so they hold nothing up and get no stack finding.
- A unit of any kind is 20 ft, or 30 ft or more, by its size-type. A twenty-footer in an even bay is
  in two stacks, and still gets one error at most for standing on a longer unit.
- A space that's a clash in the plan is one at every call. So its breakbulk isn't above its flat rack,
  even once the unit that made the clash has come off.
- An EQA of kind BB is no part of a piece of breakbulk, whatever its number.
- A port in the rotation is empty if it's blank, so `--rotation ""` and `--rotation "GBFXT, "` exit 2.
  Ports lose only the plain space, and every letter is made a capital, not just a to z.
- Under `Staying aboard`, units whose port is missing, blank or sent as `-` share the line for `-`.
- Every message starts from the rotation's first call, whatever its heading says.
- A clash is an error like any other when `--max-findings` chooses its N. One that isn't chosen is
  printed as well, in its usual place, and isn't counted as not shown.
- An error from `--stacks` or `--rotation` may take another finding's place among the N. That one is
  then counted as not shown, so it isn't removed.
