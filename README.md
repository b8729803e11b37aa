# bayplan

Validates an SMDG BAPLIE 2.2 stowage message, draws each bay, lists every container, and reports
containers that claim the same space. It can also check the stacks, and list each port's restows.

    stet build                      # writes tmp/main
    tmp/main examples/clash.edi
    tmp/main < examples/valid.edi
    tmp/main --rotation GBFXT,SGSIN examples/valid.edi
    tmp/main --max-findings 20 examples/clash.edi

The first example prints [examples/clash.txt](examples/clash.txt), which includes:

    Bay 003
          04   02   01   03
      82 [ 4]   .  XXXX   .
    deck ===================
      04   .    .  <26>   .
      02   .    .  [23]   .

    error: segment 50: clash in 0030182: EXLU4000051 (40 ft at 0020182) and EXLU2000073 (20 ft at 0030182)
    INVALID: 1 error, 0 warnings

Each odd bay that holds anything is drawn from astern. `[23]` is a twenty-footer of 23 tonnes, and
`<26>` is 30 ft or more, and shows in both bays that it fills. `?12?` has a length that's
unknown or wrong for its bay, and `XXXX` is a clash. A weight of `--` is unknown, and `++` is over
99 tonnes. A message doesn't give the hull's shape, so a dot may not be a real cell. Nor does it say
where the deck begins, so tiers from 70 up are taken to be on deck.

A container of 30 ft or more in an odd bay is an error. The message can't say which way it points, so
it claims its own bay and the odd bay on each side.

A space that holds exactly one flat rack, and otherwise only breakbulk, is no clash. It's drawn as
that rack, with the sum of the known weights in the space, and each keeps its own row in the list.
Breakbulk is an EQD of kind BB with a blank size-type. A flat rack is an EQD of kind CN whose
size-type has P or 6 as its third character. Kinds and size-types are read and shown without plain
spaces, and with a to z as capitals, so `42p3` is a flat rack too.

It carries on after every error, and prints the findings last. Segments count from 1, not counting
UNA. A container with no readable position is listed as `NOT PLACED`, and can't be checked for clashes.
One whose EQD or EQA is lost in a damaged segment can't be listed at all.

In any segment, an element after the tag that ends in `EQD` or `EQA` is an error if the next element is
exactly `CN`, since a terminator seems to be missing there. **This notices no other lost terminator,**
such as one before `EQD+BB`, `EQA+cn` or a LOC. Then UNT's count may be the only error, so find out why
it's wrong before you change it.

It exits with 0 if there are no errors (warnings are allowed), 1 if there are, 2 for a bad command
line or an unreadable file, and 3 if the output couldn't be written.

## A flood of findings

`--max-findings N` prints N of the findings and counts the rest. N is a whole number from 0 to
1000000, and is for the whole input. The first errors are chosen, and the first warnings make up the
number. They're printed in the usual order, and if any are left out, a line counts them:

    Not shown: 1 error, 11,562 warnings
    INVALID: 21 errors, 11,562 warnings

**A clash is always printed, even if that makes more than N,** since it has to name its containers.
All that comes before the findings is unchanged, and so are the verdict and the exit code.

## Stacks and restows

These are off unless they're asked for, since a plan of one carrier's cargo has gaps. Each message is
judged alone.

`--stacks` checks what each unit stands on. A stack is one odd bay and row, either in the hold or on
deck, and a unit is in every stack where it claims a space. Just under means one or two tiers lower.

- A space with nothing just under it is an error if something is lower in that stack. Otherwise it's
  a warning if something is lower in another of the unit's stacks, as the hull may have a step.
  Breakbulk may overhang, so it gets neither.
- A twenty-footer with a unit of 30 ft or more just under it is an error, which names the first sent.

`--rotation GBFXT,SGSIN` gives the ports in calling order. It checks the stacks too, and adds a
paragraph after each plan's totals:

    GBFXT: 2 units off, 2 restows
      0140104 TSTU0000035 for SGSIN
      0150182 TSTU0000040 for -
    SGSIN: 2 units off, 1 restow
      0150182 TSTU0000040 for -
    Staying aboard: 2 units
      1 unit for CNSHA
      1 unit for -

- Ports are compared without spaces or case, and an empty one in the rotation exits with 2. A unit
  comes off at the first call at its discharge port (LOC+11), or else stays aboard.
- A unit is lifted if it comes off, or is above one that's lifted. Above means at any higher tier of
  an odd bay and row that both are in, so deck cargo is above the hold. Breakbulk is also above a
  flat rack whose space it shares without a clash.
- Placed breakbulk units with one number, compared without spaces or case, are parts of one piece. A
  blank number joins nothing. When one part is lifted, so is every part that's still aboard, but not
  the racks under them. Each part is listed and counted as a unit, and comes off at its own port.
- A lifted unit that doesn't come off is a restow, and goes back where it was. Restows aren't
  findings. Attached and unplaced units are counted, but are never restows.
- The units that stay aboard are counted by discharge port, in the order of the first sent for each.
  Those ports are shown without spaces and in capitals, with `-` for none. These lines aren't findings.

There are three limits:

- **A misspelt port, in the plan or the rotation, is no error, and can hide restows.** Its units never
  come off, so look for them under `Staying aboard`.
- **The hull's floor is unknown, so a whole stack that floats passes.**
- **Hatch covers are unknown, so opening one may take more restows than are listed.**

## What's read

| Segments | What's read and checked |
|-|-|
| UNA | One interchange's delimiters and release character, and that UNB comes next |
| UNB, UNZ, UNH, UNT | Pairing, required fields, counts, references, and the message's type and version |
| LOC+147 | The position, BBBRRTT, which needs a weight and equipment |
| MEA+WT, MEA+VGM | The weight, in KGM or LBR, and whether it's likely for a container |
| EQD | The number, its check digit, duplicates, and whether the length suits the bay |
| EQA | Attached equipment, such as bundled flat racks, which is listed but takes no space of its own |
| TDT, LOC+5, 61, 9 and 11 | The vessel, voyage and ports, which are shown but not checked. LOC+11 decides where a unit comes off |

## What's left out

- BGM, DTM, RFF, FTX, NAD, GID, GDS, DIM, TMP, RNG, DGS, and other kinds of LOC and MEA are only
  counted, under "Segments not read". So **VALID says nothing about dangerous goods, reefers or
  oversize cargo.** Any other tag is an error, including UNG and UNE.
- Whether the heading's segments are present, their order, and the order within a position's group.
- Lengths other than 20, 30, 40, 45, 48, 49 and 53 ft (size-types that begin with 2, 3, 4, L or 9, M,
  N and P). Such an EQD, or one with no size-type, is placed by its bay alone. It gets a warning
  whatever its kind, unless it's breakbulk. An EQA gets none.
- Ro-Ro positions, which have eight digits, are errors.
- Heights, so two half-height containers in one cell are a clash.
- Stack weights and stability. Without `--stacks` or `--rotation`, what a container stands on.
- A DOS end-of-file mark, or a second byte-order mark, is an error. So joining two sound files that
  each have such a mark gives INVALID.
- **The format hasn't been checked against SMDG's manual or a real message.** The segment layouts come
  from general knowledge of it.

## What's proved, and what's tested

The proofs cover any run that finishes. That no input causes a crash is only tested, on damaged
messages.

In these rules, "30 ft or more" means a size-type that begins with 3, 4, 9, L, M, N or P once it's
read. **Any other long container, such as a 43-ft `H2G1`, gets a warning and isn't treated as long.**
A unit claims a space only if its position can be read and it isn't attached.

Several rules rely on these jobs, which are only tested:

- Reading the options and the rotation's ports, and turning on just what was asked for.
- Telling a flat rack or breakbulk by its kind and size-type.
- Each finding's wording and segment number, and how text that isn't printable ASCII is shown.
- The numbers in the verdict and in `Not shown`.

| Rule | What's proved | What else is only tested |
|-|-|-|
| An escaped delimiter never splits a field | Whole segments read back with exactly the fields that were sent, in UTF-8 or Latin-1. That holds for any number of interchanges, each with its own UNA or none, with blanks between segments, a byte-order mark first and line breaks anywhere | Input with a bad UNA, or one that has no release character or makes a blank or line break a delimiter. Input whose last segment is cut short, or that escapes a character needlessly |
| A container is read as it was sent | Each EQD or EQA becomes exactly one container in its own message's plan, with its number, kind, size-type and the latest position. The kind and size-type lose their plain spaces, and have a to z as capitals. Only an EQA is attached | Weights, ports and the heading |
| A container of 30 ft or more beside a twenty-footer is always reported, naming both | If one message has such a pair, one error line names both, and the verdict is INVALID. That includes a long container in an odd bay, with the twenty-footer in the next odd bay. It holds whatever else is in the space, and with any `--max-findings` | |
| Breakbulk on one flat rack is the only way to share a space | Any two units that share a space in another way get an error that names both, with any `--max-findings` | |
| There are no false clashes | The check for clashes gives one error for each space that's shared in another way, and no others | That the error names no other unit, and that no other check reports a clash |
| No container drops out | Exactly one row is made for each container, with its name. Each plan's list is printed | That those rows all reach the list. The other columns |
| A message that's cut short or has an error never passes | It's an error unless the last segment is UNZ, and each UNH has a UNT with the right count. The verdict is VALID just when no error was found. The exit code is 0 for VALID and 1 for INVALID, or else 3 | Finding the errors that no rule here names: input that ends inside a segment, a terminator that seems to be missing, a bad or misplaced UNA, references, headers, missing positions, missing or unreadable weights, duplicates and wrong lengths. Every warning. That a sound message gets no error. That 3 is only for a failed write |
| A valid plan's positions all have seven digits | If any LOC+147 gives anything else, the verdict is INVALID | |
| A container is drawn where it's stowed | Which containers are in each space | All of the drawing |
| With `--stacks` or `--rotation`, a unit over a gap or a twenty-footer on a longer unit never passes | Either one makes the verdict INVALID, and nothing else in the stack check does. A gap needs something lower in the same stack, so a whole stack that floats passes. Breakbulk may be over a gap | How many findings there are, their order, and which units they name. The warning for a step in the hull |
| Nothing left in place is above a lifted unit, and no restow is needless or listed twice | At each call, the restows are the fewest units that leave nothing in place above a lifted unit or in one piece with it. Each is found once | Ordering and printing the restows |
| A piece of breakbulk is lifted whole or not at all | At each call, if one part that's aboard comes off or is a restow, then each of the others does or is | Telling which units can be parts: placed breakbulk with a number |
| Every unit is counted once | Each unit is counted at the first call at its port, or else as staying aboard. The counts add up to all of the units | Printing the counts |
| The counts under `Staying aboard` add up to its number, with each port once | There's one count for each port, which is of just the units that stay and are for that port. They add up to the number staying | How a port is spelled, and the order. Printing the counts |
| `--stacks` and `--rotation` never remove a finding, or change a diagram or the list | With any options, the report has every diagram, list and clash that it has without them. It has every other finding too, unless `--max-findings` is given | Their order, and that nothing else in the report changes |
| Every finding is printed once or counted as not shown | Without `--max-findings`, all are printed. With it, each is printed or left out, never both, and there's a `Not shown` line if any is left out. At least N are printed if there are that many, and at most N that aren't clashes. No warning is printed while an error is left out | Just which are chosen, and their order |
| `--max-findings` never changes the verdict or the exit code | The verdict is the same with any N as with none, and ends the report. The exit code follows it, as above | That all before the findings is unchanged |

The printed list, diagrams, clashes, errors and verdict are compared with a plain model. It generates
up to three messages, with every length, several kinds, wrong bays, shared positions, loaded flat
racks, and attached and unplaced equipment. The stack findings, the restows and `--max-findings` each
have a plain model too. Other tests lose any of the terminators, and check that spaces and small
letters in kinds and size-types change nothing in a report. The built program is run on 100,000
containers.

`stet prove --list-claims` prints the claims themselves. Their longer proofs are in src/proofs/.
