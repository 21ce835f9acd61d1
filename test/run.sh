#!/bin/sh
# Tests the output and exit codes of the built program, $PROGRAM. It runs in an empty folder.
set -eu
. "$(dirname "$0")/helpers.sh"

printf '!Type:Invst\r\nD1/25/96\r\nNBuy\r\nYAcme\r\nI12 3/8\r\nQ100\r\n^\r\n' > in.qif
expect_exit 0 "$PROGRAM" in.qif
expect_text out 'Acme      1996-01-25  bought     100  1,237.50'

printf 'D1/25/97\r\nNSell\r\nYAcme\r\nQ150\r\n^\r\n' >> in.qif
expect_exit 1 "$PROGRAM" - < in.qif
expect_text out '150 sold, but the history shows only 100'

expect_exit 2 "$PROGRAM" missing
expect_text err 'no such file or folder'

expect_exit 0 "$PROGRAM" --help
expect_text out usage
