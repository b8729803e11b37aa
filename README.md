# bayplan

Validates an SMDG BAPLIE 2.2 stowage message, draws each bay, lists every container, and reports
containers that claim the same space.

    stet build                      # writes tmp/main
    tmp/main examples/clash.edi
    tmp/main < examples/valid.edi

The first example prints [examples/clash.txt](examples/clash.txt), which includes:

    Bay 003
          04   02   01   03
      82 [ 4]   .  XXXX   .
    deck ===================
      04   .    .  <26>   .
      02   .    .  [23]   .

    error: segment 50: clash in 0030182: EXLU4000051 (40 ft at 0020182) and EXLU2000073 (20 ft at 0030182)
    INVALID: 1 error, 0 warnings

Each odd bay that holds anything is drawn from astern. `[23]` is a twenty-footer of 23 tonnes, and
`<26>` is a 40 or 45-footer, which shows in both bays that it fills. `?12?` has a length that's
unknown or wrong for its bay, and `XXXX` is a clash. A weight of `--` is unknown, and `++` is over
99 tonnes. A message doesn't give the hull's shape, so a dot may not be a real cell.

It carries on after every error, and prints the findings last. Segments count from 1, not counting
UNA. A container with no readable position is listed as `NOT PLACED`, and can't be checked for clashes.

It exits with 0 if there are no errors (warnings are allowed), 1 if there are, 2 for a bad command
line or an unreadable file, and 3 if the output couldn't be written.

## What's read

| Segments | What's read and checked |
|-|-|
| UNA | Delimiters and the release character |
| UNB, UNZ, UNH, UNT | Pairing, required fields, counts, references, and the message's type and version |
| LOC+147 | The position, BBBRRTT, which needs a weight and equipment |
| MEA+WT, MEA+VGM | The weight, in KGM or LBR |
| EQD | The number, its check digit, duplicates, and whether the length suits the bay |
| EQA | Attached equipment, such as bundled flat racks, which is listed but takes no space of its own |
| TDT, LOC+5, 61, 9 and 11 | The vessel, voyage and ports, which are shown but not checked |

## What's left out

- BGM, DTM, RFF, FTX, NAD, GID, GDS, DIM, TMP, RNG, DGS, and other kinds of LOC and MEA are only
  counted, under "Segments not read". So **VALID says nothing about dangerous goods, reefers or
  oversize cargo.** Any other tag is an error, including UNG and UNE.
- Whether the heading's segments are present, their order, and the order within a position's group.
- Lengths other than 20, 40 and 45 ft (size-types that begin with 2, 4 and L) get a warning, and are
  placed by their bay alone. Ro-Ro positions are errors.
- Heights, stack weights, stability, and whether a container has anything under it.

## What's proved, and what's tested

Proved, for any run that finishes:

- The splitter puts escaped text whole into the current field and splits nothing, with any
  delimiters. Reading UNA, and skipping line breaks and padding, are only tested.
- Each EQD or EQA segment becomes exactly one container in a plan, with the number that was sent.
- Given their positions and size-types, a forty-footer and a twenty-footer in the same row and tier
  of adjoining bays are found in one clash. So are any two containers that claim the same space, and
  a clash holds only containers that claim its space. Attached equipment claims none.

Only tested: the envelope checks, reading positions, weights and a size-type's length, the
checks on numbers and lengths, that damaged input causes no crash, and all of the printing. The
printed list, diagrams and clashes are compared with a plain model on generated plans, and the built
program is run on 100,000 containers.
