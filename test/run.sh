#!/bin/sh
# Tests the output and exit codes of the built program, $PROGRAM. It runs in an empty folder.
set -eu

# Runs a command, saves what it prints in the files out and err, and checks its exit code.
expect_exit() {
  expected_code=$1
  shift
  code=0
  "$@" > out 2> err || code=$?
  if [ "$code" != "$expected_code" ]; then
    echo "$*: expected exit code $expected_code, but got $code: $(cat err)"
    exit 1
  fi
}

expect_text() {
  grep -qF -- "$2" "$1" || { echo "expected '$2' in $1, but got: $(cat "$1")"; exit 1; }
}

cat > zoo.diet <<'END'
animal Pip
  start 2027-01-04
  feed [[herring, smelt, trout], clams]
END
cat > expected <<'END'
Kitchen sheet for Wednesday 2027-01-06
======================================
[ ]  Pip  smelt
END
expect_exit 0 "$PROGRAM" zoo.diet --from 2027-01-06
diff expected out

# "Today" is the local date. These zones are 26 hours apart, so their dates always differ.
for zone in EAST-14 WEST12; do
  before=$(TZ=$zone date +%F)
  expect_exit 0 env TZ=$zone "$PROGRAM" zoo.diet
  after=$(TZ=$zone date +%F)
  head -n 1 out | grep -qE "($before|$after)\$" || { echo "in $zone: $(cat out)"; exit 1; }
done

if [ -w /dev/full ]; then
  expect_exit 3 sh -c '"$0" zoo.diet > /dev/full' "$PROGRAM"
  expect_text err 'the sheets are incomplete'
fi

echo '  feed hay' >> zoo.diet
expect_exit 1 "$PROGRAM" zoo.diet
expect_text err 'zoo.diet:4: conflicts with line 3'
test ! -s out

expect_exit 2 "$PROGRAM" missing
expect_text err 'no such file or folder'

expect_exit 0 "$PROGRAM" --help
expect_text out usage
