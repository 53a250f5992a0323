#!/bin/sh
# Tests the output and exit codes of the built program, $PROGRAM. It runs in an empty folder.
set -eu

# Runs a command, saves what it prints in the files out and err, and checks its exit code.
expect_exit() {
  expected_code=$1
  shift
  code=0
  "$@" > out 2> err || code=$?
  if [ "$code" != "$expected_code" ]; then
    echo "$*: expected exit code $expected_code, but got $code: $(cat err)"
    exit 1
  fi
}

expect_text() {
  grep -qF -- "$2" "$1" || { echo "expected '$2' in $1, but got: $(cat "$1")"; exit 1; }
}

cat > in <<'END'
{
  "tiers": [{"name": "Bronze", "guarantee": 300, "min_minutes": 240}],
  "peaks": [],
  "riders": [{
    "id": "asha",
    "slots": [{"start": "2027-01-05T11:00:00+05:30", "end": "2027-01-05T15:00:00+05:30"}],
    "connections": [{"start": "2027-01-05T11:00:00+05:30", "end": "2027-01-05T14:30:00+05:30"}],
    "deliveries": [{"start": "2027-01-05T14:20:00+05:30", "end": "2027-01-05T15:10:00+05:30", "pay": 80.5}]
  }]
}
END
cat > expected <<'END'
asha, 2027-01-05: Bronze (₹300.00), earned ₹80.50, top-up ₹219.50
  240 min booked, 250 min qualified, 0 of them at peak
END
expect_exit 0 "$PROGRAM" in
diff expected out

echo '{}' > empty
expect_exit 1 "$PROGRAM" empty
expect_text err tiers

expect_exit 2 "$PROGRAM" missing
expect_text err 'no such file or folder'

expect_exit 2 "$PROGRAM" --jsno in
expect_text err 'unknown option --jsno'

# A payroll run mustn't look finished if its output was lost. Only some systems have /dev/full.
if [ -c /dev/full ]; then
  expect_exit 3 sh -c '"$0" --json in > /dev/full' "$PROGRAM"
  expect_text err 'the output is incomplete'
fi

expect_exit 0 "$PROGRAM" --help
expect_text out usage

# A batch whose output was lost is still recorded, and the message says how to get it.
if [ -c /dev/full ]; then
  pay='--ledger paid --new --pay --from 2027-01-05 --to 2027-01-05 in'
  expect_exit 3 sh -c "\"\$0\" $pay > /dev/full" "$PROGRAM"
  expect_text err 'print it with --batch 1'
  expect_exit 0 "$PROGRAM" --ledger paid --batch 1
  expect_text out 'asha: pay ₹219.50'
fi

mkfifo pipe
expect_exit 2 "$PROGRAM" --ledger pipe --pay --from 2027-01-05 --to 2027-01-05 in
expect_text err 'a pipe'

mkdir folder
expect_exit 2 "$PROGRAM" --ledger folder --pay --from 2027-01-05 --to 2027-01-05 in
expect_text err "it's a folder"
