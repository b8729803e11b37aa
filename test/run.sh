#!/bin/sh
# Tests the output and exit codes of the built program, $PROGRAM. It runs in an empty folder.
set -eu

# Runs a command, saves what it prints in the files out and err, and checks its exit code.
expect_exit() {
  expected_code=$1
  shift
  code=0
  "$@" > out 2> err || code=$?
  if [ "$code" != "$expected_code" ]; then
    echo "$*: expected exit code $expected_code, but got $code: $(cat err)"
    exit 1
  fi
}

expect_text() {
  grep -qF -- "$2" "$1" || { echo "expected '$2' in $1, but got: $(cat "$1")"; exit 1; }
}

printf '%s' "UNB+UNOA:2+A+B+270106:0800+1'UNH+1+BAPLIE:D:95B:UN:SMDG22'UNT+2+1'UNZ+1+1'" > empty.edi
expect_exit 0 "$PROGRAM" < empty.edi
expect_text out '0 units listed'

expect_exit 2 "$PROGRAM" missing
expect_text err 'no such file or folder'

expect_exit 2 "$PROGRAM" --no-such-option

# A report that couldn't be written doesn't pass for a verdict.
if [ -c /dev/full ]; then
  expect_exit 3 sh -c '"$PROGRAM" empty.edi > /dev/full'
  expect_text err 'the output is incomplete'
fi

expect_exit 0 "$PROGRAM" --help
expect_text out usage
expect_text out '--max-findings N'

# Writes a message with $1 twenty-footers, which take $2 different cells in turn.
message() {
  awk -v count="$1" -v cells="$2" -v ORS="'\n" 'BEGIN {
    print "UNB+UNOA:2+A+B+270106:0800+1"
    print "UNH+1+BAPLIE:D:95B:UN:SMDG22"
    for (i = 0; i < count; i++) {
      cell = i % cells
      bay = int(cell / 600) * 2 + 1
      print sprintf("LOC+147+%03d%02d%02d::5", bay, cell % 24, int(cell % 600 / 24) * 2 + 2)
      print "MEA+WT++KGM:1000"
      print sprintf("EQD+CN+TSTU%07d+22G1", i)
    }
    print "UNT+" (count * 3 + 2) "+1"
    print "UNZ+1+1"
  }'
}

# This is four times what the largest ships carry.
message 100000 100000 > large.edi
expect_exit 0 "$PROGRAM" large.edi
[ "$(grep -c '^[0-9]*   TSTU' out)" = 100000 ]

# With all of them in one cell, there's one clash that names them all, and not one for each pair.
message 100000 1 > crowded.edi
expect_exit 1 "$PROGRAM" crowded.edi
expect_text out 'INVALID: 1 error,'
[ "$(grep 'clash in' out | tr ' ' '\n' | grep -c TSTU)" = 100000 ]

# If the last of them is a flat rack and the rest are its cargo, there's no clash.
sed -e 's/TSTU0099999+22G1/TSTU0099999+22P1/' -e 's/+CN\(.*\)+22G1/+BB\1/' crowded.edi > loaded.edi
expect_exit 0 "$PROGRAM" loaded.edi
expect_text out '[++]'
[ "$(grep -c 'kind BB$' out)" = 99999 ]

# The lowest tier comes off first, so the 24 tiers over it are all restows.
sed "s/^LOC+147+.....02::5'/&LOC+11+GBFXT'/; s/^UNT+300002/UNT+304010/" large.edi > buried.edi
expect_exit 0 "$PROGRAM" --rotation GBFXT,SGSIN buried.edi
expect_text out 'GBFXT: 4,008 units off, 95,992 restows'
expect_text out 'Staying aboard: 95,992 units'
expect_text out '  95,992 units for -'
[ "$(grep -c 'TSTU[0-9]* for -$' out)" = 95992 ]

# Half are forty-footers in one cell, and half stand on them. The pairs mustn't each be tried.
message 100000 2 | sed -e "s/0010002::5'/0020002::5'LOC+11+GBFXT'/" -e 's/0010102::5/0010004::5/' \
  -e 's/\([02468]\)+22G1/\1+42G1/' > piled.edi
expect_exit 1 "$PROGRAM" --rotation GBFXT piled.edi
expect_text out 'GBFXT: 50,000 units off, 50,000 restows'
[ "$(grep -c 'stands on TSTU0000000 at 0020002$' out)" = 50000 ]

# It's all breakbulk, in 50,000 pieces of two parts. One part of each lies on the piece before it, and
# the other is a tier lower, under the next. So the first unit lifts them all, one after another.
awk -v ORS="'\n" 'BEGIN {
  print "UNB+UNOA:2+A+B+270106:0800+1"
  print "UNH+1+BAPLIE:D:95B:UN:SMDG22"
  for (i = 1; i <= 100000; i++) {
    column = int(i / 2) % 50000
    print sprintf("LOC+147+%03d%02d%02d::5", int(column / 100) * 2 + 1, column % 100, 82 + i % 2 * 2)
    print "MEA+WT++KGM:1000"
    print "LOC+11+P" i
    print "EQD+BB+PIECE" int((i + 1) / 2)
  }
  print "UNT+400002+1"
  print "UNZ+1+1"
}' > chained.edi
expect_exit 0 "$PROGRAM" --rotation P1 chained.edi
expect_text out 'P1: 1 unit off, 99,999 restows'
[ "$(grep -c '^  1 unit for P' out)" = 99999 ]

# With all of them in one piece, the pairs mustn't each be tried.
sed 's/PIECE[0-9]*/PIECE/' chained.edi > joined.edi
expect_exit 0 "$PROGRAM" --rotation P1 joined.edi
expect_text out 'P1: 1 unit off, 99,999 restows'

# Every weight is sent in tonnes, and the one error comes last.
sed -e 's/KGM:1000/KGM:24/' -e 's/^UNT+300002/UNT+1/' large.edi > tonnes.edi
expect_exit 1 "$PROGRAM" tonnes.edi
mv out whole
expect_exit 1 "$PROGRAM" --max-findings 1000000 tonnes.edi
cmp whole out
expect_exit 1 "$PROGRAM" --max-findings 20 tonnes.edi
[ "$(grep -c '^error: ' out)" = 1 ]
[ "$(grep -c '^warning: ' out)" = 19 ]
[ "$(tail -n 2 out | head -n 1)" = "Not shown: 0 errors, 189,981 warnings" ]
[ "$(tail -n 1 out)" = "$(tail -n 1 whole)" ]

# Looking for a wrapped UNA mustn't search a run of line breaks again from each of them.
{ cat empty.edi; head -c 5000000 /dev/zero | tr '\0' '\n'; cat empty.edi; } > spaced.edi
expect_exit 0 "$PROGRAM" spaced.edi
