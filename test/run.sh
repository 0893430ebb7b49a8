#!/bin/sh
# Runs a short meet through the built program, $PROGRAM, in an empty folder.
set -eu

"$PROGRAM" meet trim 3m --lowest 1 --highest 1 > /dev/null
for mark in "J1 7" "J2 6" "J3 9.5" "J4 8"; do "$PROGRAM" meet record 3m Ann $mark > /dev/null; done
"$PROGRAM" meet record 3m "Zoë Li" J1 8.5 > /dev/null
"$PROGRAM" meet correct 3m Ann J1 5 > /dev/null

"$PROGRAM" meet show > shown
diff - shown <<'END'
3m (drops 1 lowest, 1 highest)
Ann               7.00  (J1=5.00)  J2=6.00  J4=8.00  (J3=9.50)
Zoë Li  no average yet  J1=8.50
END
