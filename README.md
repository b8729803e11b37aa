# bayplan

Validates an SMDG BAPLIE 2.2 stowage message, draws each bay, lists every container, and reports
containers that claim the same space.

    stet build                      # writes tmp/main
    tmp/main examples/clash.edi
    tmp/main < examples/valid.edi

The first example prints [examples/clash.txt](examples/clash.txt), which includes:

    Bay 003
          04   02   01   03
      82 [ 4]   .  XXXX   .
    deck ===================
      04   .    .  <26>   .
      02   .    .  [23]   .

    error: segment 50: clash in 0030182: EXLU4000051 (40 ft at 0020182) and EXLU2000073 (20 ft at 0030182)
    INVALID: 1 error, 0 warnings

Each odd bay that holds anything is drawn from astern. `[23]` is a twenty-footer of 23 tonnes, and
`<26>` is 30 ft or more, and shows in both bays that it fills. `?12?` has a length that's
unknown or wrong for its bay, and `XXXX` is a clash. A weight of `--` is unknown, and `++` is over
99 tonnes. A message doesn't give the hull's shape, so a dot may not be a real cell. Nor does it say
where the deck begins, so tiers from 70 up are drawn on deck, which changes no check.

A container of 30 ft or more in an odd bay is an error. The message can't say which way it points, so
it claims its own bay and the odd bay on each side.

A space that holds exactly one flat rack, and otherwise only breakbulk, is no clash. It's drawn as
that rack, with the sum of the known weights in the space, and each keeps its own row in the list.
Breakbulk is an EQD of kind BB with a blank size-type. A flat rack is an EQD of kind CN whose
size-type has P or 6 as its third character.

It carries on after every error, and prints the findings last. Segments count from 1, not counting
UNA. A container with no readable position is listed as `NOT PLACED`, and can't be checked for clashes.
One whose EQD is lost in a damaged segment can't be listed at all, and only the errors show it.

It exits with 0 if there are no errors (warnings are allowed), 1 if there are, 2 for a bad command
line or an unreadable file, and 3 if the output couldn't be written.

## What's read

| Segments | What's read and checked |
|-|-|
| UNA | One interchange's delimiters and release character, and that UNB comes next |
| UNB, UNZ, UNH, UNT | Pairing, required fields, counts, references, and the message's type and version |
| LOC+147 | The position, BBBRRTT, which needs a weight and equipment |
| MEA+WT, MEA+VGM | The weight, in KGM or LBR, and whether it's likely for a container |
| EQD | The number, its check digit, duplicates, and whether the length suits the bay |
| EQA | Attached equipment, such as bundled flat racks, which is listed but takes no space of its own |
| TDT, LOC+5, 61, 9 and 11 | The vessel, voyage and ports, which are shown but not checked |

## What's left out

- BGM, DTM, RFF, FTX, NAD, GID, GDS, DIM, TMP, RNG, DGS, and other kinds of LOC and MEA are only
  counted, under "Segments not read". So **VALID says nothing about dangerous goods, reefers or
  oversize cargo.** Any other tag is an error, including UNG and UNE.
- Whether the heading's segments are present, their order, and the order within a position's group.
- Lengths other than 20, 30, 40, 45, 48, 49 and 53 ft (size-types that begin with 2, 3, 4, L or 9, M,
  N and P) get a warning, and are placed by their bay alone. Ro-Ro positions, which have eight digits,
  are errors.
- Heights, so two half-height containers in one cell are a clash.
- Stack weights, stability, and whether a container has anything under it.
- A DOS end-of-file mark, or a second byte-order mark, is an error. So joining two sound files that
  each have such a mark gives INVALID.
- **The format hasn't been checked against SMDG's manual or a real message.** The segment layouts come
  from general knowledge of it.

## What's proved, and what's tested

The proofs cover any run that finishes. That no input causes a crash is only tested, on damaged
messages.

| Rule | What's proved | Where the proof stops, and tests take over |
|-|-|-|
| An escaped delimiter never splits a field | Whole segments read back with exactly the fields that were sent, in UTF-8 or Latin-1. That holds for any number of interchanges, each with its own UNA or none, with blanks between segments, a byte-order mark first and line breaks anywhere | A bad UNA, or one with no release character or with a blank or line break as a delimiter. A last segment that's cut short. A release character before one that doesn't need it. There, it's only proved that a released byte which reaches the splitter joins its field |
| A container is read as it was sent | Each EQD or EQA becomes exactly one container, in its own message's plan, with its number, its kind (in capitals, or CN if it's blank), its size-type and the latest position. Only an EQA is attached | Weights, ports and the heading |
| A container of 30 ft or more beside a twenty-footer is always reported, naming both | If one message has such a pair of EQDs, one error line names both, and the verdict is INVALID. That includes a long container in an odd bay, with the twenty-footer in the next odd bay. It holds whatever else is in the space | The rest of the line's wording. How a number is shown if it isn't printable ASCII |
| Breakbulk on one flat rack is the only way to share a space | Any two units in any other space get an error that names both | Telling a flat rack or breakbulk by its kind and size-type |
| There are no false clashes | Checking a plan adds one error for each space that's claimed more than once and isn't breakbulk on one flat rack, and no other | That its wording names nobody else, and that no other step reports a clash |
| No container drops out | Making rows from containers gives each exactly one, with its name. Each plan's list is in the report | The step between those, which asks for the rows and lays them out as a table. The other columns |
| A message that's cut short or has an error never passes | It's an error unless the last segment is UNZ, and each UNH has a UNT with the right count. Every finding is printed. The verdict is VALID just when none is an error, and the exit code follows it unless it's 3 | Finding every other error: input that ends inside a segment, a bad or misplaced UNA, references, headers, missing or unreadable positions and weights, duplicates and wrong lengths. Every warning. That a sound message gets no error |
| A valid plan's positions all have seven digits | If any LOC+147 gives anything else, the verdict is INVALID | The error's wording |
| A container is drawn where it's stowed | Which containers are in each space | All of the drawing |

The printed list, diagrams, clashes, errors and verdict are compared with a plain model. It generates
up to three messages, with every length, several kinds, wrong bays, shared positions, loaded flat
racks, and attached and unplaced equipment. The built program is run on 100,000 containers.

`stet prove --list-claims` prints the claims themselves. Their longer proofs are in src/proofs/.
