#!/bin/sh
# Runs 800,000 advances through the built program. Any cost per advance that grew with its turn, or
# with the open transactions or the consumers, would take this from seconds to many minutes.
set -eu

"$PROGRAM" init log
awk 'BEGIN {
  print "create orders\nregister shop\nregister bill"

  # Each advance passes a message that was committed just before it.
  for (t = 1; t <= 500000; t++) {
    print "send shop/1/" t " 1 orders\ncommit shop/1/" t " 1"
    print "advance bill/1/" t " 1 billing orders " t - 1 " " t "\ncommit bill/1/" t " 1"
  }

  # The stable offset moves through many open transactions, one at a time.
  for (p = 1; p <= 100000; p++) print "register p" p "\nsend p" p "/1/1 1 orders"
  for (p = 1; p <= 100000; p++) {
    print "commit p" p "/1/1 1"
    print "advance bill/1/500001 " p " billing orders " 499999 + p " " 500000 + p
  }

  # The same transaction holds many positions.
  for (c = 1; c <= 200000; c++) print "advance bill/1/500001 " 100000 + c " c" c " orders 0 " c
}' > requests
timeout 120 "$PROGRAM" run log < requests > /dev/null
test "$("$PROGRAM" status log | grep -c '^  undecided bill/1/500001 to ')" = 200001

echo 'commit bill/1/500001 300000' | "$PROGRAM" run log > /dev/null
"$PROGRAM" status log | grep '^consumer' > out
LC_ALL=C sort -c out
grep -qx 'consumer billing orders position 600000' out
test "$(awk '$2 == "c" $5' out | wc -l)" -eq 200000
test "$("$PROGRAM" read log orders --consumer c200000 --limit 1)" = '200000 '
