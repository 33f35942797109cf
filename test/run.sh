#!/bin/sh
# Runs the built program, $PROGRAM, on ten years of a busy studio. It starts in an empty folder.
set -eu

# expect_count N PATTERN: so many lines of the last report match.
expect_count() {
  found=$(grep -c -- "$2" out || true)
  [ "$found" = "$1" ] || { echo "expected $1 lines with '$2', but found $found"; exit 1; }
}

# expect_exit CODE ARGS...: the program exits with this code. Its message is left in err.
expect_exit() {
  wanted=$1 code=0
  shift
  "$PROGRAM" "$@" 2> err || code=$?
  [ "$code" = "$wanted" ] || { echo "expected exit code $wanted, but got $code: $(cat err)" >&2; exit 1; }
}

# expect_refusal CODE PATTERN ARGS...: it also prints no report, and its message matches.
expect_refusal() {
  wanted=$1 pattern=$2
  shift 2
  expect_exit "$wanted" "$@" > out
  [ ! -s out ] || { echo "expected no report, but got one"; exit 1; }
  grep -q -- "$pattern" err || { echo "wrong message: $(cat err)"; exit 1; }
}

echo '{"late_minutes":720,"strike_days":30,"horizon_days":14,
  "ladder":[{"strikes":2,"horizon_days":7},{"strikes":4,"horizon_days":2}]}' > policy

# Each class has 20 bikes, and they're all booked. Three riders cancel late, and two are offered a
# place. One of those accepts, so two bikes stay empty and two credits are spent for nothing.
awk 'function event(time, kind, rest) {
  printf "{\"at\":\"%sT%s:00Z\",\"event\":\"%s\",\"class\":\"c%d\",%s}\n", day, time, kind, n, rest
}
function rider(seat) { return "\"rider\":\"r" (n * 22 + seat) % 997 "\"" }
BEGIN {
  for (n = 0; n < 20160; n++) {
    d = int(n / 6)
    day = sprintf("%d-%02d-%02d", 2010 + int(d / 336), 1 + int(d / 28) % 12, 1 + d % 28)
    event("00:00", "scheduled",
      "\"starts\":\"" day "T18:00:00Z\",\"ends\":\"" day "T18:45:00Z\",\"bikes\":20")
    for (s = 0; s < 20; s++) event("01:00", "booked", rider(s))
    for (s = 0; s < 3; s++) event("12:00", "canceled", rider(s))
    for (s = 20; s < 22; s++) event("13:00", "offered", rider(s))
    event("14:00", "accepted", rider(20))
    for (s = 3; s < 21; s++) event("17:55", "arrived", rider(s))
  }
}' > history

"$PROGRAM" policy history --at 2020-01-01T00:00:00Z > out

expect_count 997 ' may book '
expect_count 40320 ': strike$'
expect_count 40320 'nobody took the bike'
expect_count 20160 'took the bike: 1 credit returned$'
expect_count 20160 "didn't accept"

# 20,000 waivers, one for the first cancellation that stands in each of as many classes.
awk 'BEGIN {
  for (n = 0; n < 20000; n++) {
    printf "{\"at\":\"2020-01-01T00:00:00Z\",\"event\":\"waived\",\"class\":\"c%d\",", n
    printf "\"rider\":\"r%d\",\"reason\":\"flu\",\"refund\":true}\n", (n * 22 + 1) % 997
  }
}' > waivers

cat history waivers | "$PROGRAM" policy - --at 2020-01-01T00:00:00Z > out
expect_count 20000 ': strike waived (flu), 1 credit returned$'
expect_count 20320 ': strike$'

# The hardest way to have that many: one rider misses every class, and all their periods overlap.
# Each waiver runs from a class's day to the end, and the last event withdraws the final year.
awk -F '"' '$8 == "scheduled" {
  day = substr($4, 1, 10)
  rest = "\"rider\":\"ill\",\"class\":\"" $12 "\"}"
  print "{\"at\":\"" day "T12:30:00Z\",\"event\":\"booked\"," rest
  rest = "\"rider\":\"ill\",\"from\":\"" $4 "\",\"until\":\"2020-01-01T00:00:00Z\""
  print "{\"at\":\"" day "T13:00:00Z\",\"event\":\"waived\",\"reason\":\"knee\"," rest "}"
}
END {
  rest = "\"rider\":\"ill\",\"from\":\"2019-01-01T00:00:00Z\",\"until\":\"2020-01-01T00:00:00Z\""
  print "{\"at\":\"2020-01-01T00:00:00Z\",\"event\":\"waiver_withdrawn\"," rest "}"
}' history > illness

cat history illness | "$PROGRAM" policy - --at 2020-01-01T00:00:00Z --rider ill > out
expect_count 18144 "didn't come: strike waived (knee)$"
expect_count 2016 "didn't come: strike$"

# Every class loses two bikes, and every other one gets one back. Half are left with an empty bike.
awk -F '"' '$8 == "scheduled" {
  rest = "\"event\":\"bikes_changed\",\"class\":\"" $12 "\",\"bikes\":"
  print "{\"at\":\"" substr($4, 1, 10) "T15:00:00Z\"," rest "18}"
  if (n++ % 2) print "{\"at\":\"" substr($4, 1, 10) "T16:00:00Z\"," rest "19}"
}' history > repairs

cat history repairs | "$PROGRAM" policy - --at 2020-01-01T00:00:00Z > out
expect_count 30240 'taken out of use: 1 credit returned$'
expect_count 10080 ': strike$'

# Getting all the bikes back a minute before each class ends changes nothing in that report.
mv out before
awk -F '"' '$8 == "scheduled" {
  rest = "\"event\":\"bikes_changed\",\"class\":\"" $12 "\",\"bikes\":20"
  print "{\"at\":\"" substr($4, 1, 10) "T18:44:00Z\"," rest "}"
}' history > late_repairs

cat history repairs late_repairs | "$PROGRAM" policy - --at 2020-01-01T00:00:00Z > out
cmp before out

# A thousand years on, none of those classes has happened, whatever --at says.
sed 's/"201/"301/g' history |
  expect_refusal 2 '--at is in the future.*3010-01-01T18:45' policy - --at 3020-01-01T00:00:00Z

# Without --at, the same export is refused if it stops before the last class's check-ins,
# whatever waivers have been added to it.
head -n $((20160 * 45 - 18)) history | cat - waivers > old
expect_refusal 1 '2019-12-28T17:55.*--at' policy old

# Output that's lost is reported.
if [ -e /dev/full ]; then
  head -n 45 history | expect_exit 3 policy - > /dev/full
fi
