#!/bin/sh
# Keeps a ledger of three months for 10,000 riders, and pays a day on it from several runs at once.
set -eu

# Writes the records for the days of 2027 from $1 to $2. Rain alone earns each day's top-up, in $runs
# separate stretches, so that a small file gives the ledger many minutes to remember.
runs=${RUNS:-10}
records() {
  awk -v first="$1" -v last="$2" -v runs="$runs" '
    function at(day, minute,    month) {
      split("31 28 31 30", lengths)
      for (month = 1; day > lengths[month]; month++) day -= lengths[month]
      return sprintf("\"2027-%02d-%02dT%02d:%02d:00+05:30\"", month, day, minute / 60, minute % 60)
    }

    function span(list, day, start, end) {
      return list (list == "" ? "" : ",") "{\"start\":" at(day, start) ",\"end\":" at(day, end) "}"
    }

    BEGIN {
      for (day = first; day <= last; day++) {
        slots = span(slots, day, 480, 1380)
        for (i = 0; i < runs; i++) rain = span(rain, day, 480 + 10 * i, 483 + 10 * i)
      }
      printf "{\"tiers\":[{\"name\":\"Bronze\",\"guarantee\":300,\"min_minutes\":1}],\"peaks\":[],"
      printf "\"suspensions\":[%s],\"riders\":[", rain
      for (i = 1; i <= 10000; i++) {
        printf "%s{\"id\":\"r%d\",\"slots\":[%s],", (i > 1 ? "," : ""), i, slots
        printf "\"connections\":[],\"deliveries\":[]}"
      }
      print "]}"
    }'
}

records 1 90 | "$PROGRAM" --ledger paid --new --pay --from 2027-01-01 --to 2027-03-31 > first
[ "$(head -n 1 first)" = 'Batch 1, 2027-01-01 to 2027-03-31: ₹270000000.00 to pay' ]

# Only one of these pays, even though another reaches the ledger by a link.
records 90 92 > in
ln -s paid link
day='--from 2027-04-01 --to 2027-04-01'
"$PROGRAM" --ledger paid --pay $day in > a & a=$!
"$PROGRAM" --ledger link --pay $day in > b & b=$!
"$PROGRAM" --ledger "$PWD/paid" --pay $day in > c
wait $a
wait $b
cat > expected <<'END'
Batch 2, 2027-04-01 to 2027-04-01: ₹3000000.00 to pay
Batch 3, 2027-04-01 to 2027-04-01: ₹0.00 to pay
Batch 4, 2027-04-01 to 2027-04-01: ₹0.00 to pay
END
cat a b c | grep '^Batch' | sort | diff expected -
"$PROGRAM" --ledger paid --batches > listed
head -n 1 first | cat - expected | diff - listed

"$PROGRAM" --ledger paid --batch 1 | cmp first -
"$PROGRAM" --ledger paid --totals > out
[ "$(grep -c ': top-ups ₹27300.00, paid ₹27300.00, overpaid ₹0.00$' out)" = 10000 ]

# A mistyped year in --from would take back every day before the file's three, and all are named.
slip='--from 2026-04-01 --to 2027-04-01'
code=0
"$PROGRAM" --ledger paid --pay $slip in > out 2> err || code=$?
[ "$code" = 1 ]
[ ! -s out ]
[ "$(tr ';' '\n' < err | grep -c 'would lose the whole guarantee')" = 890000 ]
"$PROGRAM" --ledger paid --batches | diff listed -

"$PROGRAM" --ledger paid --pay --withdraw $slip in > out
[ "$(grep -c ': pay ₹0.00, overpaid ₹26700.00$' out)" = 10000 ]
