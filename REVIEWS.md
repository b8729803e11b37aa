# Reviews

## 2027-01-06, at adac9ab

**No bug found.**

### What was tried, on the built program

- 2,500 random crowded plans against a separate model, written from README.md and NOTES.md: clashes,
  diagrams, stack findings, restows and `--max-findings`. They had bays 1 and 999, row 99, tiers on
  both sides of the deck, loaded racks and ports called at twice. All agreed.
- 6,000 damaged copies of examples/valid.edi, and that file cut at every byte. There was no panic or
  printed control character, and no VALID plan lost a container or was cut short.
- Wrapped and padded lines, other delimiters, escaped text that looks like segments, one message twice,
  one inside another, UTF-16, the program's own output, a link, a pipe and a full disk.
- 23 spellings of N, and missing, repeated and misspelt options.
- 250,000 units with a warning each (2.2 s), 100,000 units in one cell, 50,000 messages, and up to
  10 MB of junk (each under a second).

### For the owner to decide

Each of these was seen, and could hurt a planner. README.md or NOTES.md names those in the first list.

1. **`--max-findings` doesn't shorten a flood of clashes.** With 12,000 twenty-footers sent twice in
   one message, `--max-findings 20` prints 12,000 clashes. The ticket asks for 20 findings, and SPEC.md
   only insists on a forty-footer beside a twenty-footer. It's the open question in NOTES.md.
2. **A long container whose size-type isn't known escapes the rules for long ones.** `H2G1` (43 ft) or
   `l5g1` (45 ft, in lower case) at 0030182, with a `22G1` at 0050182, is VALID. So is a `22G1` at
   0010184 on an `H2G1` at 0020182, with `--stacks`. Each gets only the warning about its length. In an
   even bay, the clash is found.
3. **A kind that isn't known turns off a container's checks, with no warning.** One number sent twice
   as `EQD+CN +…`, with a space after CN, is VALID with no findings, even when one weighs 20 kg.
4. **`--stacks` passes units in mid-air.** A unit alone at 0010390 gets no finding, though the next
   row begins at tier 82. Nor does a container at 0010192 on breakbulk at 0010190, with nothing else
   above 0010182. A forty-footer with only one end on a twenty-footer gets just a warning, even on deck.
5. **Restows can be too few.** A unit off from 0010102 lists none for the deck cargo at 0010382,
   though one hatch cover is likely to lie under both rows.
6. **VALID says nothing of what isn't read.** `DGS+IMD+junk` passes, as does a container on top of one
   that's 3 m over height (`DIM+9+CMT:::300`), and a message of only UNH and UNT.
7. **`KGM:24,000` is 24 kg, and a VGM of 0 replaces a declared 20,000 kg.** Each gets a warning, but
   the plan is VALID and its total is short.
8. **Some sound input is INVALID:** two half-height platforms in one cell, a DOS end-of-file mark, or
   two joined files that each have a byte-order mark.

Neither page names these:

- A second `--rotation` replaces the first, and `--rotation "GBFXT SGSIN"` is one port, `GBFXTSGSIN`.
  Neither gets a warning, and the units for the lost ports are counted as staying aboard.
- If a position has two LOC+11 segments, the first decides where the unit comes off. The second gets no
  finding and isn't counted as not read, though a second weight is an error.
