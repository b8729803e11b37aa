# Reviews

## 2027-01-06, at adac9ab

**No bug found.**

### What was tried, on the built program

- 2,500 random crowded plans against a separate model, written from README.md and NOTES.md: clashes,
  diagrams, stack findings, restows and `--max-findings`. They had bays 1 and 999, row 99, tiers on
  both sides of the deck, loaded racks and ports called at twice. All agreed.
- 6,000 damaged copies of examples/valid.edi, and that file cut at every byte. There was no panic or
  printed control character, and no VALID plan lost a container or was cut short.
- Wrapped and padded lines, other delimiters, escaped text that looks like segments, one message twice,
  one inside another, UTF-16, the program's own output, a link, a pipe and a full disk.
- 23 spellings of N, and missing, repeated and misspelt options.
- 250,000 units with a warning each (2.2 s), 100,000 units in one cell, 50,000 messages, and up to
  10 MB of junk (each under a second).

### For the owner to decide

Each of these was seen, and could hurt a planner. README.md or NOTES.md names those in the first list.

1. **`--max-findings` doesn't shorten a flood of clashes.** With 12,000 twenty-footers sent twice in
   one message, `--max-findings 20` prints 12,000 clashes. The ticket asks for 20 findings, and SPEC.md
   only insists on a forty-footer beside a twenty-footer. It's the open question in NOTES.md.
2. **A long container whose size-type isn't known escapes the rules for long ones.** `H2G1` (43 ft) or
   `l5g1` (45 ft, in lower case) at 0030182, with a `22G1` at 0050182, is VALID. So is a `22G1` at
   0010184 on an `H2G1` at 0020182, with `--stacks`. Each gets only the warning about its length. In an
   even bay, the clash is found.
3. **A kind that isn't known turns off a container's checks, with no warning.** One number sent twice
   as `EQD+CN +…`, with a space after CN, is VALID with no findings, even when one weighs 20 kg.
4. **`--stacks` passes units in mid-air.** A unit alone at 0010390 gets no finding, though the next
   row begins at tier 82. Nor does a container at 0010192 on breakbulk at 0010190, with nothing else
   above 0010182. A forty-footer with only one end on a twenty-footer gets just a warning, even on deck.
5. **Restows can be too few.** A unit off from 0010102 lists none for the deck cargo at 0010382,
   though one hatch cover is likely to lie under both rows.
6. **VALID says nothing of what isn't read.** `DGS+IMD+junk` passes, as does a container on top of one
   that's 3 m over height (`DIM+9+CMT:::300`), and a message of only UNH and UNT.
7. **`KGM:24,000` is 24 kg, and a VGM of 0 replaces a declared 20,000 kg.** Each gets a warning, but
   the plan is VALID and its total is short.
8. **Some sound input is INVALID:** two half-height platforms in one cell, a DOS end-of-file mark, or
   two joined files that each have a byte-order mark.

Neither page names these:

- A second `--rotation` replaces the first, and `--rotation "GBFXT SGSIN"` is one port, `GBFXTSGSIN`.
  Neither gets a warning, and the units for the lost ports are counted as staying aboard.
- If a position has two LOC+11 segments, the first decides where the unit comes off. The second gets no
  finding and isn't counted as not read, though a second weight is an error.

## 2027-01-06, second review, at e44f5e4

**No bug found.** This one looked where the first didn't, and left README.md's "What's proved" alone.

### What was tried, on the built program

- 20,000 weights and check digits against exact arithmetic, with pounds, both decimal marks, halves
  and the warning's limits. All agreed, as did the 23 given cases.
- 3,000 clashing plans with the UNAs that the proof leaves out: no release character, a line break,
  tab or control character as a delimiter, and needless escapes. 2,955 gave just the clash, with both
  names as sent. The other 45 are the last case in item 7.
- Each terminator of a message lost in turn, which was always INVALID. Attached equipment, breakbulk
  over several cells, odd tiers, and misspelt ports.
- Closed, non-blocking and terminal streams, a reader that waits 70 s, a file-size limit, signals while
  reading and writing, folders, and odd file names. No run that was cut short exited with 0.
- 30,000 messages with all the options, 500 calls for 25,000 units, 100,000 EQAs and weights at one
  position, and 500 bays at full width and height. Each took under a second.

### For the owner to decide

Each of these was seen, and could hurt a planner. README.md or NOTES.md gives the rule behind each,
except as noted in 2, 3 and 5.

1. **A plan sent in two messages hides its clashes.** A `42G1` at 0020182 in one, and a `22G1` at
   0030182 in the next, is VALID with no findings. That's so even if the second's BGM says that it
   adds to the first (function 2), and repeats the first's container number.
2. **One piece of breakbulk on two racks gets too few restows.** `EQD+BB+YACHT1` lies on racks at
   0020184 and 0020384, and the unit at 0020182 comes off. Only YACHT1 at 0020184 is a restow, and its
   other half is left in place. It's also counted as two units. Neither page mentions this.
3. **A segment that swallows the next isn't noticed by its surplus text.** With the terminator lost
   from `EQD+CN+TSTU0000014+42P3+++4'EQA+CN+TSTU0000035'`, the only error is that UNT's count "should
   be 6". A planner who changes the count as told gets VALID with no findings, and TSTU0000035 is gone.
   README.md says that the errors show a lost container, but here none is left to.
4. **A misspelt port hides restows.** With a unit for `GBFTX` under one for SGSIN,
   `--rotation GBFXT,SGSIN` lists no restow and gives no warning. The same goes for a typo in the
   rotation, or a carriage return or no-break space in it. Nothing names the ports of those that stay.
5. **Only kind CN is warned of an unknown length,** though README.md says that any other length gets a
   warning. `EQD+TE+X+H2G1` (43 ft) at 0030182, with a `22G1` at 0050182, is VALID with no findings.
6. **Units that can't fit pass, even with `--stacks`.** Three full-height `42G1`s at 0020182, 0020183
   and 0020184 get no finding. Nor does `EQA+CN+…+42P3` (40 ft) on a twenty-foot rack at 0010182, beside
   a `22G1` at 0030182.
7. **More sound input is INVALID:** a file padded with NULs, a UNOB interchange with that syntax's own
   control-character separators and no UNA, and `?UNB` after a UNA whose terminator is a line break.
