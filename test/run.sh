#!/bin/sh
# Draws one shield with the built program, $PROGRAM.
set -eu

echo '(argent blank) (gules vertical (every 4))' > key
echo '(shield waldegrave (per-pale argent gules))' > arms
"$PROGRAM" arms --key key --width 80 --format pbm --out new/plates
test "$(head -n 2 new/plates/waldegrave-80.pbm)" = "P4
80 96"
