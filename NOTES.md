# Notes

## Rules that must always hold
1. Every pixel inside the shield has exactly one color before hatching, and none outside has any.
2. Areas of the same color share one continuous pattern, which is never stretched. At every size
   it's the key's pattern, pixel for pixel.
3. A counterchanged figure exchanges two colors of the field beneath it. It changes nothing else,
   and so leaves a third color alone.
4. An area that's too small to show its pattern is flagged for a written note, counterchanged or
   not.
5. A mistake in the arms or the key is reported with its place, and nothing is drawn from it.
6. A field of N straight stripes shows N, if nothing covers or cuts off a stripe and the picture is
   large enough.
7. Arms on an escutcheon have the same proportions as on a whole shield.
8. A notched band or stripe is in one piece, if nothing covers it or cuts it off and the picture is
   large enough.
9. Every note on a saved picture has been printed, on a line of its own.
10. Every figure of a group lies whole in its room, and overlaps no other of the group.
11. A group is arranged the same way at every width, to within a pixel or two.
12. A ruled line is unbroken wherever no charge hides it.
13. Ruling a division only adds ink, and only along the edges between its parts.
14. A key that asks for dots shows them, or is refused.

## Other rules

### Charges and ruled lines
- A figure that isn't a group is centered unless it's placed. Its size is 50 by default, or 28 if it
  has several places.
- A charge is cut off at the edge of the field that it's on, and that cut isn't the charge's edge.
  So an escutcheon has no line along it, and a counterchanged piece joins any area of its color that
  lies beyond it.
- A counterchanged charge's edge is covered wherever the pixel just inside it is. Another
  counterchange covers nothing.
- A charge hides the pixels of a ruled line that it covers. If it lies across the line, and has the
  color of both sides, it makes them one area. One in a part's own `(field ...)` doesn't lie over
  the division, and hides none of its line.
- Where an escutcheon's own edge runs along its field's, the outer half of its line lies outside
  that field. A later charge on that field hides this half by its whole shape, uncut. So the top
  edge is thin in `argent (fess (size 50) argent (escutcheon (size 100) argent) (chief (size 0) gules))`.
- Outlines are drawn with a square pen, so a slanting one is somewhat thicker.

### Groups
- A `(field ...)` is a field of its own. Its groups don't avoid the charges or the chief that are
  listed outside it, and groups outside it don't avoid its charges.
- A charge takes just its own shape out of a room, so an annulet's hole is room, and a fess of size
  0 breaks no stretch.
- A group is arranged as on a shield 30,000 pixels wide. Stretches tie if they would with an eighth
  of a pixel more or less there. Where a picture's rounding would push a figure out of its room, the
  group is drawn that much smaller.
- A room's edge isn't in the room. So a row that runs along the top of an earlier billet, or touches
  a lozenge's point, is broken there, and a group with a place on the edge has a size of 0, and gets
  the note for what's hidden. But the heights with room aren't broken where two parts of it meet at
  a corner, as checks do.

### Stripes, waves and teeth
- `bendy` and `bendy-sinister` run parallel to a diagonal of the enclosing rectangle, but no line of
  theirs need lie on it.
- A striped field on a shape with no breadth gets the note for fine stripes, even with `(of 1)`.
- `repeats` counts along the enclosing rectangle's shorter side.
- Notched and indented lines are straight near a chevron's peak, and near the middle of a cross, a
  saltire or a division in four, so that they cut off no islands. Diagonals in a rectangle that's
  longer than a shield, such as a half or a chief, are straight for further, even if they're wavy.
- A band's two edges run parallel, so a notched one is what heralds call embattled counter-embattled.
  A chevron counts its waves or teeth from its upper edge's peak.

### The key and its colors
- A dot that has moved may lie across the border between two repeats.
- A color that's named for an option, such as `size` or `wavy`, is refused where that option can
  stand, since the word is read as the option there. That includes `rows` directly inside `checky`.
  There are two exceptions:
  - In a band or a figure, `rows` with no number is the color.
  - `ruled` is the color, unless a division would then have an odd number of fields. There the first
    `ruled` asks for the line.

### Files and limits
- In the arms and the key, a line can end with LF, CR LF or CR. Both have to be UTF-8, even in
  comments, and the first byte that isn't is reported ahead of any other mistake in its file.
- A mistake's column counts characters, and not bytes.
- A shield's name has only letters, digits, - and _, and two names can't differ just in case.
- Lists can be nested 100 deep, strokes can be 2 to 1,024 pixels apart, an outline can be 255 pixels
  thick, and a count of stripes or repeats can be up to 32,768.
- A picture replaces any file of the same name.
