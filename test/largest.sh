#!/bin/sh
# Runs the built program on the widest shield, the deepest nesting, the largest groups, the largest
# ruled arms and a long catalog.
set -eu

echo '(argent blank) (gules vertical (every 8) (weight 2))' > key

# The pattern is still two pixels in eight, here in the middle of row 100.
echo '(shield wide (per-fess wavy gules argent) (mullet counterchanged))' > arms
"$PROGRAM" arms -k key -w 32768 --format pbm -o out > notes
test "$(wc -c < out/wide-32768.pbm)" -eq $((15 + 4096 * 39322))
test "$(od -An -tx1 -j $((15 + 4096 * 100 + 2048)) -N 3 out/wide-32768.pbm)" = " c0 c0 c0"
rm out/wide-32768.pbm

# The star's arms graze the wave, and each wedge between them ends in a pixel that stands apart.
diff - notes <<'END'
wide-32768.pbm: gules in the center is too small to show its pattern (1x1 at 12800,20476)
wide-32768.pbm: gules in the center is too small to show its pattern (1x1 at 19967,20476)
END

# Each figure is further outside the shield than the one that it's on.
awk 'BEGIN {
  printf "(shield deep argent"
  for (i = 0; i < 98; i++) printf " (billet (at 100 100) (size 100) (per-bend wavy argent gules)"
  for (i = 0; i < 99; i++) printf ")"
}' > arms
"$PROGRAM" arms -k key -w 4000 -o out > notes
test "$(grep -c 'hidden or too small to draw' notes)" -eq 194

expect_refused_at_once() {
  status=0
  timeout 5 "$PROGRAM" arms -k key -w 4000 -o out 2> refusal || status=$?
  test "$status" -eq 2
  test "$(cat refusal)" = 'hatch: arms:1:1: a shield can have at most 10,000 parts'
}

# Each level doubles the parts, so this has to be refused before they're made.
awk 'BEGIN {
  printf "(shield doubled"
  for (i = 0; i < 99; i++) printf " (quarterly"
  printf " gules"
  for (i = 0; i < 99; i++) printf " argent)"
  printf ")"
}' > arms
expect_refused_at_once

# Here the limit is passed only after thousands of counterchanges on a large field.
awk 'BEGIN {
  printf "(shield exchanged"
  for (i = 0; i < 98; i++) printf (i < 11 ? " (quarterly argent" : " (field")
  printf " gules"
  for (i = 0; i < 98; i++) printf ")"
  for (i = 0; i < 4000; i++) print "(pale counterchanged)"
  printf ")"
}' > arms
expect_refused_at_once

echo '(shield many argent (roundel (rows 32768 32768) gules (roundel (rows 32768) argent)))' > arms
expect_refused_at_once

# The largest group fills the top half. Each of its billets is drawn, and is too small for its lines.
awk 'BEGIN {
  printf "(shield strewn (per-fess (field argent (billet (rows"
  for (i = 0; i < 99; i++) printf (i < 98 ? " 101" : " 100")
  printf ") gules)) argent))"
}' > arms
"$PROGRAM" arms -k key -w 2000 -o out > notes
test "$(grep -c 'gules in .* is too small to show its pattern' notes)" -eq 9998

# As many counterchanges, or escutcheons of their field's color, are each an area of their own.
mv arms strewn
for change in 's/gules/(counterchanged argent gules)/' 's/billet/escutcheon/; s/gules/argent/'; do
  sed "$change" strewn > arms
  "$PROGRAM" arms -k key -w 2000 -o out > notes
  test "$(grep -c 'is too small to show its pattern' notes)" -eq 9998
done

# A group has to find its room among nearly as many figures as a shield can have.
awk 'BEGIN {
  printf "(shield crowded argent (roundel (size 0.6)"
  for (i = 0; i < 9900; i++) print "(at " i % 100 + 0.5 " " int(i / 100) + 0.5 ")"
  printf "argent) (billet (rows 3 2 1) gules))"
}' > arms
timeout 30 "$PROGRAM" arms -k key -w 4000 -o out > notes

# A ruled line is still three pixels thick on the widest shield, here in row 100.
echo '(shield ruled (quarterly ruled argent argent))' > arms
"$PROGRAM" arms -k key -w 32768 --format pbm -o out > notes
test ! -s notes
test "$(od -An -tx1 -j $((15 + 4096 * 100 + 2046)) -N 4 out/ruled-32768.pbm)" = " 00 03 80 00"
rm out/ruled-32768.pbm

# Prints a shield with this many nested divisions, each with argent as its first part.
nested() {
  awk -v depth="$1" -v division="$2" 'BEGIN {
    printf "(shield nested"
    for (i = 0; i < depth; i++) printf " (%s argent", division
    printf " argent"
    for (i = 0; i <= depth; i++) printf ")"
  }'
}

# The deepest ruled divisions all have the same line, and don't thicken it.
for depth in 1 99; do
  nested $depth 'per-bend wavy ruled' > arms
  "$PROGRAM" arms -k key -w 4000 -o depth-$depth > notes
done
cmp depth-1/nested-4000.png depth-99/nested-4000.png

# This has 6,142 parts, all of one color, and the small ones are flagged.
nested 11 'quarterly ruled' > arms
"$PROGRAM" arms -k key -w 2000 -o out > notes
grep -q 'argent in .* is too small to show its pattern' notes

seq 1000 | sed 's/.*/(shield & (barry notched gules argent) (pale counterchanged))/' > arms
"$PROGRAM" arms -k key -w 600 -o catalog > notes
test "$(ls catalog | wc -l)" -eq 1000
