# Notes

## Rules that must always hold
1. A container of 30 ft or more that shares a row and tier with a twenty-footer in either adjoining
   bay is always reported, naming both, whatever breakbulk is there.
2. Breakbulk on one flat rack is the only way to share a space without a clash. Every other space
   that's claimed twice is a clash, which names all that claim it, and nothing else is one.
3. An escaped delimiter never splits a field.
4. No container silently drops out: each is in the list once, however damaged its details are.
5. A container is drawn where it's stowed, and one of 30 ft or more in both bays that it fills.
6. A message never passes as valid if it was cut short, has a position that isn't seven digits, or has
   any other error.
7. Plain spaces, or the case of a to z, in a kind or size-type never change how a unit is judged or
   shown.
8. At each call, nothing left in place is above a lifted unit, and a piece of breakbulk that's aboard
   is lifted whole or not at all. No restow is listed twice, or unless one of those needs it.
9. With a rotation, every listed unit is counted exactly once, as off at one call or as staying
   aboard. The counts under `Staying aboard` add up to its number, with each port once.
10. `--stacks` and `--rotation` never remove a finding, or change a diagram or the list.
11. Every finding is either printed once or counted as not shown, and never both. `--max-findings`
    never leaves out a clash, or changes the verdict's line or the exit code.

## Other rules
- A UNA holds until UNZ, and an interchange with none has the usual delimiters. One that UNB doesn't
  follow is an error, but is still used. One that repeats a delimiter, makes one of a letter, or makes
  a space a separator or the terminator is an error too, and is read and counted as an ordinary
  segment. A space as its release character means that there's none.
- Line breaks are ignored everywhere, even after a release character or inside UNA, and so are blanks
  between segments. The exceptions are a blank that UNA makes the release character, and a line break
  that it makes a delimiter. It does that if its sixth character would otherwise be a letter, a blank
  or missing.
- A field that isn't UTF-8 is read as Latin-1.
- A segment gets an error for each terminator that seems to be missing in it, ahead of the findings
  about its fields. An element with a second component, such as `CN:`, isn't exactly `CN`.
- A last segment with no terminator is an error, and is still read.
- Segments outside any message are an error, and join the message before them, or else the first.
- A six-digit position is an error, and is placed as BBRRTT. One of seven digits whose format code
  isn't 5 (ISO) is read as ISO if it can be, with a warning.
- Several EQDs after one LOC+147 all have that position, and the first has its weight.
- A verified gross mass is used in place of a declared weight. Weights are rounded to kilograms, and
  a comma in one is a decimal mark, whatever UNA says, so `KGM:24,000` is 24 kg.
- A blank kind is CN, and one that isn't known is no error. Only a unit of kind CN has its number
  checked, and numbers are compared without their spaces or case. Only such a unit gets a warning, at
  its EQD, for a listed weight under 1,000 kg or over 60,000 kg.
- A unit of any kind is 20 ft, or 30 ft or more, by its size-type. Anything in an even bay claims both
  odd bays beside it, even a twenty-footer, which is an error there. A unit of unknown length in an
  odd bay claims only that bay.
- Each space is judged alone. So two forty-footers in one cell get two clash errors, and breakbulk in
  an even bay may rest on a twenty-foot rack in each odd bay, with its whole weight drawn in both.
- An attached (EQA) flat rack carries no breakbulk, and an EQA of kind BB is no part of a piece.
- A row of the list with a field of over 60 bytes is printed whole, but isn't lined up with the rest.
- Whatever claims a space holds up what's just over it, even breakbulk. Attached and unplaced units
  are in no stack, so they hold nothing up and get no stack finding. A twenty-footer in an even bay is
  in two stacks, and gets one error at most for standing on a longer unit.
- A space that's a clash in the plan is one at every call. So its breakbulk isn't above its flat rack,
  even once the unit that made the clash has come off.
- Ports lose only the plain space, and every letter is made a capital, not just a to z. A blank port in
  the rotation is empty, so `--rotation "GBFXT, "` exits with 2. Under `Staying aboard`, units whose
  port is missing, blank or sent as `-` share the line for `-`.
- Every message starts from the rotation's first call, whatever its heading says.
- When `--max-findings` chooses its N, a clash or an error from the stacks is an error like any other,
  and may take another finding's place. A clash that isn't chosen is printed as well, in its usual
  place, and isn't counted as not shown.
- A reader that closes the output early, as a pager may, still gets the verdict as the exit code.
