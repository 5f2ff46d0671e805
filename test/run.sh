#!/bin/sh
set -eu
# Tests the output and exit codes of the built program, $PROGRAM. It runs in an empty folder.

cat > agency.json <<'END'
{
  "opens": "2027-06-05", "closes": "2027-06-30", "bag_kg": 10,
  "van": {"weekdays": ["mon", "fri"]},
  "items": {"sheet": {"grams": 1000, "owned": 3, "buy": 10}},
  "laundries": {"Slow": {"turnaround_days": 2, "kg_per_day": 50, "prices": {"sheet": 1}}},
  "villas": {"Azul": {"sheet": 4}}
}
END
printf 'villa,arrive,depart\nAzul,2027-06-05,2027-06-12\nAzul,2027-06-19,2027-06-26\n' > bookings.csv

"$PROGRAM" agency.json bookings.csv > out
grep -q '^Total  *€18.00$' out
grep -qx 'Mon 2027-06-14 to Slow: 1 bag, 4 kg, back Fri 2027-06-18' out

code=0
"$PROGRAM" agency.json missing.csv 2> err || code=$?
test "$code" = 2
grep -q 'no such file or folder' err

if [ -w /dev/full ]; then
  code=0
  "$PROGRAM" agency.json bookings.csv > /dev/full 2> err || code=$?
  test "$code" = 3
  grep -q 'the output is incomplete' err
fi
