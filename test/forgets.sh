#!/bin/sh
# Forgets 300,000 producers through the built program, and uses their names again. Any cost per
# forget that grew with the producers would take this from seconds to many minutes.
set -eu

"$PROGRAM" init log
awk 'BEGIN {
  print "create orders\nregister first"

  # Each worker commits a message, and dies with another undecided and a position held.
  for (p = 1; p <= 300000; p++) {
    print "register p" p "\nsend p" p "/1/1 1 orders " p "\ncommit p" p "/1/1 1"
    print "send p" p "/1/2 1 orders lost\nadvance p" p "/1/2 2 c" p " orders 0 1"
  }

  print "register last"

  # Each forget lets a consumer get further.
  for (p = 1; p <= 300000; p++) {
    print "forget p" p "\nadvance last/1/1 " p " billing orders " 2 * p - 2 " " 2 * p
  }

  print "commit last/1/1 300000"
}' > requests
timeout 120 "$PROGRAM" run log < requests > /dev/null

"$PROGRAM" status log > out
cmp - out <<END
partition orders stable 600000 end 600000
producer first epoch 1 last-committed 0
producer last epoch 1 last-committed 1
consumer billing orders position 600000
END

# The names come back in the opposite order, and abort the numbers that they once committed.
awk 'BEGIN {
  for (p = 300000; p >= 1; p--) {
    print "register p" p "\nsend p" p "/2/1 1 orders lost\nabort p" p "/2/1"
    print "producer p" p " epoch 2 last-committed 0" > "listed"
  }

  for (p = 1; p <= 300000; p++) print 2 * p - 2 " " p > "committed"
}' > requests
timeout 120 "$PROGRAM" run log < requests > /dev/null
"$PROGRAM" status log | grep '^producer p' | cmp - listed
"$PROGRAM" read log orders | cmp - committed
test "$("$PROGRAM" check log)" = ok
