#!/bin/sh
# Draws one shield with the built program, $PROGRAM.
set -eu

echo '(argent blank) (gules vertical (every 4))' > key
echo '(shield waldegrave (per-pale argent gules))' > arms
"$PROGRAM" arms --key key --width 80 --format pbm --out new/plates
test "$(head -n 2 new/plates/waldegrave-80.pbm)" = "P4
80 96"

# This is the example in README.md.
examples=$(dirname "$0")/../examples
"$PROGRAM" "$examples/roll.arms" --key "$examples/petra-sancta.key" -w 400 -w 1200 --out roll > notes
test "$(ls roll | wc -l)" -eq 28
diff - notes <<'END'
clifford-400.png: azure in dexter base is too small to show its pattern (15x15 at 65,400)
clifford-400.png: azure in sinister base is too small to show its pattern (15x15 at 320,400)
END
