#!/bin/sh
# Runs a million messages and a very long one through the built program. They all land behind a
# transaction that is only decided at the end, many segments later.
set -eu

"$PROGRAM" init log
awk 'BEGIN {
  print "create a\ncreate b\nregister slow\nsend slow/1/1 1 a held"
  for (p = 0; p < 1000; p++) print "register p" p
  for (t = 1; t <= 500; t++) {
    for (p = 0; p < 1000; p++) print "send p" p "/1/" t " 1 a " p " " t
    for (p = 0; p < 1000; p++) print "send p" p "/1/" t " 2 b " p " " t
    for (p = 0; p < 1000; p++) {
      if ((p + t) % 7 == 0) {
        print "abort p" p "/1/" t
      } else {
        print "commit p" p "/1/" t " 2"
        print p " " t > "expected"
      }
    }
  }
}' | "$PROGRAM" run log > /dev/null

"$PROGRAM" read log a > out
test ! -s out
"$PROGRAM" read log b | cut -d ' ' -f 2- | cmp - expected

echo 'register slow' | "$PROGRAM" run log > /dev/null
"$PROGRAM" read log a | cut -d ' ' -f 2- | cmp - expected
test "$("$PROGRAM" read log b --from 499999)" = '499999 999 500'

head -c 50000000 /dev/zero | tr '\0' x > long
echo >> long
{ printf 'send slow/2/1 1 b '; cat long; echo 'commit slow/2/1 1'; } | "$PROGRAM" run log > /dev/null
"$PROGRAM" read log b --from 500000 | cut -d ' ' -f 2- | cmp - long
test "$("$PROGRAM" check log)" = ok
