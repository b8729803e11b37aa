# bayplan

bayplan is a command for a ship planner who has been sent a stowage plan as an SMDG BAPLIE 2.2
message. It validates the message, draws each bay, lists every container, and reports containers that
claim the same space. If you ask, it also checks what each unit stands on, and lists what has to be
moved out of the way at each port.

## Checking a plan

Run `stet build` in this folder, which writes the program to `tmp/main`. Then give it a message. In
these examples, `...` stands for lines that are left out.

    $ tmp/main examples/clash.edi
    ...
    Bay 003
          04   02   01   03
      82 [ 4]   .  XXXX   .
    deck ===================
      04   .    .  <26>   .
      02   .    .  [23]   .
    ...
    error: segment 50: clash in 0030182: EXLU4000051 (40 ft at 0020182) and EXLU2000073 (20 ft at 0030182)
    INVALID: 1 error, 0 warnings

A position such as 0030182 is bay 003, row 01 and tier 82. Twenty-footers sit in odd bays, and a
forty-footer takes an even bay and fills the odd bays on both sides. So the forty-footer in bay 002
clashes with the twenty-footer in bay 003. The whole report is in
[examples/clash.txt](examples/clash.txt).

With no file, the program reads standard input.

    $ tmp/main < examples/valid.edi
    ...
    VALID: 0 errors, 0 warnings

It exits with 0 if there are no errors, even if there are warnings, and with 1 if there are errors. It
exits with 2 for a bad command line or an unreadable file, and with 3 if the output couldn't be written.

## Reading the report

For each message, the report has a title, the bays, a list of the units and their totals. A unit is a
container or any other equipment, such as breakbulk, which is cargo with no box of its own. The program
carries on after every error, and prints the findings, which are the errors and warnings, at the end.
A finding gives its segment's number, counting from 1 and leaving out UNA. The last line is the verdict.

Each odd bay that holds anything is drawn from astern.

| Mark | Meaning |
|-|-|
| `[23]` | This is a twenty-footer of 23 tonnes. |
| `<26>` | This unit is 30 ft or more, and shows in both bays that it fills. |
| `?12?` | This unit's length is unknown, or is wrong for its bay. |
| `XXXX` | Several units clash here. |
| `[--]`, `[++]` | The weight is unknown, or is over 99 tonnes. |

## Options

The checks on stacks and restows are off unless you ask for them, since a plan of one carrier's cargo
has gaps.

### `--stacks` checks what each unit stands on

    $ tmp/main --stacks examples/gap.edi
    ...
    error: segment 16: TSTU0000020 at 0010186 has nothing under it in bay 001
    INVALID: 1 error, 0 warnings

A stack is one odd bay and row, either in the hold or on deck, and a unit is in every stack where it
claims a space. Just under means one or two tiers lower.

- A space with nothing just under it is an error if something is lower in that stack. Otherwise it's
  a warning if something is lower in another of the unit's stacks, as the hull may have a step.
  Breakbulk may overhang, so it gets neither.
- A twenty-footer with a unit of 30 ft or more just under it is an error, which names the first such
  unit that was sent.

### `--rotation PORTS` lists each port's restows

Give the ports in calling order, with commas between them. This checks the stacks too, and adds a
paragraph after each plan's totals.

    $ tmp/main --rotation GBFXT,SGSIN examples/restows.edi
    ...
    GBFXT: 2 units off, 2 restows
      0140104 TSTU0000035 for SGSIN
      0150182 TSTU0000040 for -
    SGSIN: 2 units off, 1 restow
      0150182 TSTU0000040 for -
    Staying aboard: 2 units
      1 unit for CNSHA
      1 unit for -

    VALID: 0 errors, 0 warnings

- A unit comes off at the first call at its discharge port (LOC+11), or else stays aboard. Ports are
  compared without spaces or case, and an empty one in the rotation makes the program exit with 2.
- A unit is lifted if it comes off, or is above one that's lifted. Above means at any higher tier of
  an odd bay and row that both are in, so deck cargo is above the hold. Breakbulk is also above a
  flat rack whose space it shares without a clash.
- Placed breakbulk units with one number, compared without spaces or case, are parts of one piece. A
  blank number joins nothing. When one part is lifted, so is every part that's still aboard, but not
  the racks under them. Each part is listed and counted as a unit, and comes off at its own port.
- A lifted unit that doesn't come off is a restow, and goes back where it was. Attached and unplaced
  units are counted, but are never restows.
- The units that stay aboard are counted by discharge port, in the order of the first sent for each.
  Those ports are shown without spaces and in capitals, with `-` for none.
- No line of this paragraph is a finding.

### `--max-findings N` shortens a flood of findings

This prints N of the findings and counts the rest. N is a whole number from 0 to 1000000, and is for
the whole input. The first errors are chosen, and the first warnings make up the number. They're
printed in the usual order, and if any are left out, a line counts them.

    $ tmp/main --max-findings 2 examples/tonnes.edi
    ...
    warning: segment 11: TSTU0000014 weighs 24 kg, which is unlikely for a container
    error: segment 22: position "010482" has only six digits, and is read as 0010482
    Not shown: 0 errors, 3 warnings
    INVALID: 1 error, 4 warnings

**A clash is always printed, even if that makes more than N,** since it has to name its containers.
All that comes before the findings is unchanged, and so are the verdict and the exit code.

## What's read

| Segments | What's read and checked |
|-|-|
| UNA | It gives one interchange's delimiters and release character. UNB has to come next. |
| UNB, UNZ, UNH, UNT | These are checked for pairing, required fields, counts, references, and the message's type and version. |
| LOC+147 | It gives the position, as BBBRRTT, and needs a weight and equipment. |
| MEA+WT, MEA+VGM | These give the weight, in KGM or LBR. One that's unlikely for a container gets a warning. |
| EQD | It gives a unit, which is checked for its number's check digit, for duplicates, and for a length that suits its bay. |
| EQA | It gives attached equipment, such as bundled flat racks, which is listed but takes no space of its own. |
| TDT, LOC+5, 61, 9 and 11 | These give the vessel, voyage and ports, which are shown but not checked. LOC+11 decides where a unit comes off. |

These cases are less common:

- A container of 30 ft or more in an odd bay is an error. The message can't say which way it points, so
  it claims its own bay and the odd bay on each side.
- A space that holds exactly one flat rack, and otherwise only breakbulk, is no clash. It's drawn as
  that rack, with the sum of the known weights in the space, and each unit keeps its own row in the
  list. Breakbulk is an EQD of kind BB with a blank size-type. A flat rack is an EQD of kind CN whose
  size-type has P or 6 as its third character.
- Kinds and size-types are read and shown without plain spaces, and with a to z as capitals, so `42p3`
  is a flat rack too.
- In any segment, an element after the tag that ends in `EQD` or `EQA` is an error if the next element
  is exactly `CN`, since a terminator seems to be missing there.

## Limits

**The format hasn't been checked against SMDG's manual or a real message.** The segment layouts come
from general knowledge of it.

### What isn't read or checked

- BGM, DTM, RFF, FTX, NAD, GID, GDS, DIM, TMP, RNG, DGS, and other kinds of LOC and MEA are only
  counted, under "Segments not read". So **VALID says nothing about dangerous goods, reefers or
  oversize cargo.** Any other tag is an error, including UNG and UNE.
- Nothing checks that the heading's segments are present or in order, or the order of the segments
  for one position.
- Stack weights and stability aren't checked. Nor is what a container stands on, unless you give
  `--stacks` or `--rotation`.
- Heights aren't read, so two half-height containers in one cell are a clash.
- Ro-Ro positions, which have eight digits, are errors.
- A DOS end-of-file mark, or a second byte-order mark, is an error. So joining two sound files that
  each have such a mark gives INVALID.

### What can hide a container or a clash

- Each message is judged alone. **Containers in different messages never clash,** even if one message
  adds to another.
- The known lengths are 20, 30, 40, 45, 48, 49 and 53 ft, whose size-types begin with 2, 3, 4, L or 9,
  M, N and P. **Any other long container, such as a 43-ft `H2G1`, isn't treated as long.** An EQD of
  another length, or with no size-type, is placed by its bay alone. It gets a warning whatever its
  kind, unless it's breakbulk. An EQA gets none.
- A container with no readable position is listed as `NOT PLACED`, and can't be checked for clashes.
- A container whose EQD or EQA is lost in a damaged segment can't be listed at all. **A lost terminator
  is only noticed before `EQD+CN` or `EQA+CN`,** and not before `EQD+BB`, `EQA+cn`, a blank kind or a
  LOC. Then UNT's count may be the only error, so find out why it's wrong before you change it.

### What a message doesn't say about the ship

- It doesn't give the hull's shape, so a dot in a drawing may not be a real cell.
- It doesn't say where the deck begins, so tiers from 70 up are taken to be on deck.
- **The hull's floor is unknown, so a whole stack that floats passes.**
- **Hatch covers are unknown, so opening one may take more restows than are listed.**

### What can make the restows wrong

- **A misspelt port, in the plan or the rotation, is no error, and can hide restows.** Its units never
  come off, so look for them under `Staying aboard`.
- A second `--rotation` replaces the first. Ports need commas between them, so
  `--rotation "GBFXT SGSIN"` is the one port `GBFXTSGSIN`. Neither slip gets a warning.
- The first LOC+11 of a position decides where its units come off, and a second gets no finding.
- Unrelated breakbulk that's sent under one placeholder number, such as `NA`, is one piece, and is
  lifted together.

## What's proved, and what's only tested

Each rule below says what the compiler has proved of it, and then what's only tested. The proofs cover
any run that finishes. That no input causes a crash is only tested, on damaged messages.

In these rules, "30 ft or more" means a size-type that begins with 3, 4, 9, L, M, N or P once it's
read. A unit claims a space only if its position can be read and it isn't attached.

Several of the rules rely on these jobs, which are only tested:

- The options and the rotation's ports are read correctly, and turn on just what was asked for.
- A flat rack or breakbulk is told by its kind and size-type.
- Each finding has the right wording and segment number, and text that isn't printable ASCII is shown
  safely.
- The numbers in the verdict and in `Not shown` are right.

### Reading a message

**An escaped delimiter never splits a field.** It's proved that whole segments read back with exactly
the fields that were sent, in UTF-8 or Latin-1. That holds for any number of interchanges, each with
its own UNA or none, with blanks between segments, a byte-order mark first and line breaks anywhere.

- A UNA is only tested if it's bad, has no release character, or makes a blank or a line break a
  delimiter.
- Input whose last segment is cut short, or that escapes a character needlessly, is only tested.

**A container is read as it was sent.** It's proved that each EQD or EQA becomes exactly one container
in its own message's plan, with its number, kind, size-type and the latest position. The kind and
size-type lose their plain spaces, and have a to z as capitals. Only an EQA is attached.

- Reading weights, ports and the heading is only tested.

### Clashes

**A container of 30 ft or more beside a twenty-footer is always reported, naming both.** It's proved
that if one message has such a pair, one error line names both, and the verdict is INVALID. That
includes a long container in an odd bay, with the twenty-footer in the next odd bay. It holds whatever
else is in the space, and with any `--max-findings`.

**Breakbulk on one flat rack is the only way to share a space.** It's proved that any two units that
share a space in another way get an error that names both, with any `--max-findings`.

**There are no false clashes.** It's proved that the check for clashes gives one error for each space
that's shared in another way, and no others.

- It's only tested that the error names no other unit, and that no other check reports a clash.

### The list and the drawings

**No container drops out.** It's proved that exactly one row is made for each container, with its name,
and that each plan's list is printed.

- It's only tested that those rows all reach the list, and that their other columns are right.

**A container is drawn where it's stowed.** Which containers are in each space is proved.

- All of the drawing is only tested.

### The verdict

**A message that's cut short or has an error never passes.** It's proved that there's an error unless
the last segment is UNZ and each UNH has a UNT with the right count. It's also proved that the verdict
is VALID just when no error was found, and that the exit code is 0 for VALID and 1 for INVALID, or
else 3.

- Finding the errors that no rule here names is only tested. They're for input that ends inside a
  segment, a terminator that seems to be missing, a bad or misplaced UNA, references, headers, missing
  positions, missing or unreadable weights, duplicates and wrong lengths.
- Every warning is only tested.
- It's only tested that a sound message gets no error, and that 3 is just for a failed write.

**A valid plan's positions all have seven digits.** It's proved that if any LOC+147 gives anything
else, the verdict is INVALID.

### Stacks and restows

**With `--stacks` or `--rotation`, a unit over a gap or a twenty-footer on a longer unit never
passes.** It's proved that either one makes the verdict INVALID, and that nothing else in the stack
check does. A gap needs something lower in the same stack, and breakbulk may be over one.

- How many findings there are, their order and which units they name are only tested. So is the
  warning for a step in the hull.

**Nothing left in place is above a lifted unit, and no restow is needless or listed twice.** It's
proved that at each call, the restows are the fewest units that leave nothing in place above a lifted
unit or in one piece with it, and that each is found once.

- Ordering and printing the restows are only tested.

**A piece of breakbulk is lifted whole or not at all.** It's proved that at each call, if one part
that's aboard comes off or is a restow, then each of the others does or is.

- Telling which units can be parts, which is placed breakbulk with a number, is only tested.

**Every unit is counted once.** It's proved that each unit is counted at the first call at its port, or
else as staying aboard, and that the counts add up to all of the units. Those that stay have one count
for each port, which is of just the units for that port, and those counts add up to the number staying.

- How a port is spelled, the order of the ports and printing the counts are only tested.

**`--stacks` and `--rotation` never remove a finding, or change a diagram or the list.** It's proved
that with any options, the report has every diagram, list and clash that it has without them. It has
every other finding too, unless `--max-findings` is given.

- It's only tested that their order is the same, and that nothing else in the report changes.

### A limit on the findings

**Every finding is printed once or counted as not shown.** It's proved that without `--max-findings`,
all are printed. With it, each is printed or left out, never both, and there's a `Not shown` line if
any is left out. At least N are printed if there are that many, and at most N that aren't clashes. No
warning is printed while an error is left out.

- Just which findings are chosen, and their order, are only tested.

**`--max-findings` never changes the verdict or the exit code.** It's proved that the verdict is the
same with any N as with none, and ends the report. The exit code follows it, as above.

- It's only tested that all before the findings is unchanged.

### How the rest is tested

The printed list, diagrams, clashes, errors and verdict are compared with a plain model. It generates
up to three messages, with every length, several kinds, wrong bays, shared positions, loaded flat
racks, and attached and unplaced equipment. The stack findings, the restows and `--max-findings` each
have a plain model too. Other tests lose any of the terminators, check that spaces and small letters
in kinds and size-types change nothing in a report, and run this page's examples. The built program is
run on 100,000 containers.

## Working on it

`stet prove` proves the claims, and `stet prove --list-claims` prints them. `stet test --scripts` runs
the tests. [NOTES.md](NOTES.md) has the rules that must always hold, and the finer ones that this page
leaves out.

Start reading at src/report.stet, which has src/validation.stet run the checks and then puts the report
together. The terms that the longer claims use are defined in src/specs/, and the longer proofs are in
src/proofs/. A module's tests are beside it, the plain models are in src/models/, and src/main.tests
has whole runs of the command.
