#!/bin/sh
# Settles a week for 2,000 riders, which is about 50 MB of input, and checks every statement.
set -eu

awk -v riders=2000 '
  function at(day, minute) {
    return sprintf("\"2027-01-%02dT%02d:%02d:00+05:30\"", day, minute / 60, minute % 60)
  }

  # Lists spans of `size` minutes, one every `step` minutes from `first` until `last`, for each day.
  function spans(first, last, step, size, extra,    day, minute, list) {
    for (day = 1; day <= 7; day++) for (minute = first; minute < last; minute += step) {
      list = list (list == "" ? "" : ",")
      list = list "{\"start\":" at(day, minute) ",\"end\":" at(day, minute + size) extra "}"
    }
    return "[" list "]"
  }

  BEGIN {
    records = "\"slots\":" spans(660, 1260, 120, 120, "")
    records = records ",\"connections\":" spans(660, 1290, 30, 27, "")
    records = records ",\"deliveries\":" spans(680, 1260, 30, 20, ",\"pay\":30")
    printf "{\"tiers\":[{\"name\":\"Gold\",\"guarantee\":800,\"min_minutes\":600}],"
    printf "\"peaks\":%s,\"riders\":[", spans(720, 1260, 420, 120, "")
    for (i = 1; i <= riders; i++) printf "%s{\"id\":\"r%d\",%s}", (i > 1 ? "," : ""), i, records
    print "]}"
  }' > in

"$PROGRAM" in > out
[ "$(grep -c 'Gold (₹800.00), earned ₹600.00, top-up ₹200.00$' out)" = 14000 ]
[ "$(grep -c '600 min booked, 610 min qualified, 240 of them at peak$' out)" = 14000 ]
[ "$(wc -l < out)" -eq 28000 ]

# With no deliveries to cover them, the losses use up each day's allowance. One day is printed.
sed 's/"deliveries":\[[^]]*\]/"deliveries":[]/g' in | "$PROGRAM" --from 2027-01-05 --to 2027-01-05 > out
[ "$(grep -c '2027-01-05: no guarantee, earned ₹0.00, top-up ₹0.00$' out)" = 2000 ]
[ "$(grep -c '600 min booked, 570 min qualified, 240 of them at peak$' out)" = 2000 ]
[ "$(grep -c '^r' out)" = 2000 ]

# Each day has 20 deliveries, one fewer than Gold now asks for. Rain on the 5th waives that.
rain='{"start":"2027-01-05T16:00:00+05:30","end":"2027-01-05T17:00:00+05:30"}'
sed 's/"min_minutes":600/&,"min_deliveries":21/; s/^{/{"suspensions":['"$rain"'],/' in | "$PROGRAM" > out
[ "$(grep -c 'Gold (₹800.00) needed 1 more delivery$' out)" = 12000 ]
[ "$(grep -c '2027-01-05: Gold (₹800.00), earned ₹600.00, top-up ₹200.00$' out)" = 2000 ]
[ "$(grep -c '^  1 delivery waived for a suspension$' out)" = 2000 ]
[ "$(wc -l < out)" -eq 42000 ]

# A limit that every delivery is over has all 280,000 of them named.
code=0
sed 's/^{/{"longest_delivery_minutes":19,/' in | "$PROGRAM" > out 2> err || code=$?
[ "$code" = 1 ]
[ ! -s out ]
[ "$(tr ';' '\n' < err | grep -c 'has a delivery from')" = 280000 ]

# Each delivery's start serves as its id, which all the riders share and none of them repeats.
sed 's/{"start":\("[^"]*"\),\("end":"[^"]*"\),"pay"/{"id":\1,"start":\1,\2,"pay"/g' in > with_ids
"$PROGRAM" with_ids > out
[ "$(grep -c 'Gold (₹800.00), earned ₹600.00, top-up ₹200.00$' out)" = 14000 ]

# Without their dates, each rider has 20 ids seven times, and each is named once.
code=0
sed 's/"id":"2027-01-0./"id":"/g' with_ids | "$PROGRAM" > out 2> err || code=$?
[ "$code" = 1 ]
[ ! -s out ]
[ "$(tr ';' '\n' < err | grep -c 'has more than one delivery with the id')" = 40000 ]
