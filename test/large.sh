#!/bin/sh
# Runs the built program, $PROGRAM, on large inputs. It runs in an empty folder.
set -eu

expect_equal() {
  [ "$2" = "$3" ] || { echo "$1: expected '$3', but got '$2'"; exit 1; }
}

# Expects a file to exit with 1 and print no sheet, and leaves its problems in the file err.
expect_rejected() {
  code=0
  "$PROGRAM" "$1" > out 2> err || code=$?
  expect_equal "exit code for $1" "$code" 1
  [ ! -s out ] || { echo "$1: expected no sheet"; exit 1; }
}

# A large zoo: 2,000 animals with 100 dated fasts each, for a year.
awk 'BEGIN {
  for (animal = 0; animal < 2000; animal++) {
    print "animal Otter " animal "\nstart 2000-01-01\nfeed [[herring, smelt, trout], clams]"
    print "on Sun feed [ice, egg]\nfast on Mon"
    for (n = 99; n >= 0; n--) printf "fast on %d-%02d-15\n", 2001 + n / 4, 1 + n % 4 * 3
  }
}' > zoo.diet
"$PROGRAM" zoo.diet --from 2027-01-01 --to 2027-12-31 > out
expect_equal "rows in a year" "$(grep -c Otter out)" 730000
expect_equal "fasts in a year" "$(grep -c FAST out)" 104000

# The last date there is costs no more than any other, and is the same alone as in a range.
"$PROGRAM" zoo.diet --from 9999-12-31 > alone
"$PROGRAM" zoo.diet --from 9999-12-01 --to 9999-12-31 > out
tail -n 2002 out | diff - alone

# One animal with 200,000 fasts, latest first.
awk 'BEGIN {
  print "animal Python\nstart 1000-01-01\nfeed rat"
  for (n = 199999; n >= 0; n--) printf "fast on %d-03-%02d\n", 1000 + n / 25, 1 + n % 25
}' > fasts.diet
"$PROGRAM" fasts.diet --from 8999-01-01 --to 8999-12-31 > out
expect_equal "dated fasts in a year" "$(grep -c FAST out)" 25

# Every conflict is reported, however many lines come before the one that it conflicts with.
awk 'BEGIN { for (n = 0; n < 50000; n++) print "fast on Mon" }' >> fasts.diet
expect_rejected fasts.diet
expect_equal "conflicts" "$(grep -c 'conflicts with line 200004: .* Monday$' err)" 49999

# One animal with 200,000 changes, latest first. Each March, it gets a new menu on the 1st, and its
# Mondays change back and forth.
awk 'BEGIN {
  print "animal Bear\nstart 1000-01-01\nfeed hay"
  for (n = 199999; n >= 0; n--) {
    change = n % 25 == 0 ? "feed [first, second]" : n % 2 ? "usual on Mon" : "on Mon feed egg"
    printf "from %d-03-%02d %s\n", 1000 + n / 25, 1 + n % 25, change
  }
}' > changes.diet
"$PROGRAM" changes.diet --from 8999-01-01 --to 8999-12-31 > out
expect_equal "rows after many changes" "$(grep -c Bear out)" 365
"$PROGRAM" changes.diet --from 8999-03-01 --to 8999-03-02 > out
expect_equal "the last new menu" "$(awk '/Bear/ { printf "%s ", $4 }' out)" "first second "

# The same with 200,000 lines of special meals too.
awk 'BEGIN {
  for (n = 199999; n >= 0; n--) printf "on %d-04-%02d feed cake\n", 1000 + n / 25, 1 + n % 25
}' >> changes.diet
"$PROGRAM" changes.diet --from 8999-01-01 --to 8999-12-31 > out
expect_equal "special meals in a year" "$(grep -c 'special meal' out)" 25

# Each of 50,000 more lines shares a date with half of those, and is set against the first.
awk 'BEGIN {
  for (n = 0; n < 50000; n++) print "on 1000-01-01 to 4999-12-31 feed pie"
}' >> changes.diet
expect_rejected changes.diet
expect_equal "shared dates" "$(grep -c 'conflicts with line 300004: ' err)" 50000

# One animal with 200,000 lines of supplements on dates, and one line that has all those dates.
awk 'BEGIN {
  printf "animal Seal\nstart 1000-01-01\nfeed herring\non 1000-01-01"
  for (n = 199999; n >= 0; n--) printf ", %d-05-%02d", 1000 + n / 25, 1 + n % 25
  print " add iron"
  for (n = 199999; n >= 0; n--) printf "on %d-05-%02d add zinc\n", 1000 + n / 25, 1 + n % 25
}' > supplements.diet
"$PROGRAM" supplements.diet --from 8999-01-01 --to 8999-12-31 > out
expect_equal "supplements in a year" "$(grep -c 'herring  + iron  + zinc$' out)" 25
expect_equal "plain meals in a year" "$(grep -c 'herring$' out)" 340

# A row has room for 200,000 daily ones.
awk 'BEGIN { for (n = 0; n < 200000; n++) print "add salt" }' >> supplements.diet
"$PROGRAM" supplements.diet --from 8999-01-01 > out
expect_equal "words in a row of supplements" "$(awk '/Seal/ { print NF }' out)" 400004

# Rotations nest to any depth.
awk 'BEGIN {
  printf "animal Deep\nstart 2027-01-01\nfeed "
  for (n = 0; n < 1000000; n++) printf "["
  printf "herring"
  for (n = 0; n < 1000000; n++) printf ", hay]"
}' > deep.diet
"$PROGRAM" deep.diet --from 2027-01-01 --to 2027-01-02 > out
expect_equal "deep meals" "$(awk '/Deep/ { printf "%s ", $4 }' out)" "herring hay "

# A meal of a million words is checked for slips to its very end.
awk 'BEGIN {
  printf "animal Long\nstart 2027-01-01\nfeed hay"
  for (n = 0; n < 200000; n++) printf " (on {ice ‘lean #5"
  for (n = 0; n < 200000; n++) printf " ’})"
}' > long.diet
"$PROGRAM" long.diet --from 2027-01-01 > out
expect_equal "words in a long meal's row" "$(awk '/Long/ { print NF }' out)" 1000004
printf ' (' >> long.diet
expect_rejected long.diet
expect_equal "the slip" "$(cut -d : -f 1-3 err)" "long.diet:3: a ( is left open"

# A fast's row has room for 200,000 doses that weren't given.
awk 'BEGIN {
  print "animal Lion\nstart 2027-01-04\nfeed beef\nfast on Mon"
  for (n = 0; n < 200000; n++) print "on Mon add zinc\nadd salt"
}' > missed.diet
"$PROGRAM" missed.diet --from 2027-01-04 > out
expect_equal "words in a fast's row" "$(awk '/Lion/ { print NF }' out)" 600004

# Quotations nest to any depth.
awk 'BEGIN {
  printf "animal Quoted\nstart 2027-01-01\nfeed hay"
  for (n = 0; n < 500000; n++) printf " “6\""
  for (n = 1; n < 500000; n++) printf " gel”"
}' > quoted.diet
expect_rejected quoted.diet
expect_equal "its message" "$(cut -d : -f 1-3 err)" "quoted.diet:3: a quotation mark is left open"
printf '”' >> quoted.diet
"$PROGRAM" quoted.diet --from 2027-01-01 > out
expect_equal "words in a row of quotations" "$(awk '/Quoted/ { print NF }' out)" 1000003
