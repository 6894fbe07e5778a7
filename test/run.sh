#!/bin/sh
# Takes a batch through the built program, with input from a pipe and from a file.
set -eu

"$PROGRAM" init log
printf 'create orders\ncreate stock\nregister shop\n' | "$PROGRAM" run log > /dev/null

printf 'send shop/1/1 1 orders \377 not text\r\nsend shop/1/1 2 stock\n' > requests
"$PROGRAM" run log < requests > /dev/null
"$PROGRAM" read log orders > out
test ! -s out

echo 'commit shop/1/1 2' | "$PROGRAM" run log | grep -qx committed
"$PROGRAM" read log orders > out
printf '0 \377 not text\r\n' | cmp - out
"$PROGRAM" read log stock > out
printf '0 \n' | cmp - out
