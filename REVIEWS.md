# Reviews

## 2027-01-08, at 29008a2

Tried on the built program, with no fault found:
- Each ruled division with each kind of line, nested, on charges and under them, by eye. Also 6,000
  generated ruled arms in one color, against the same arms in different colors.
- 20,000 generated arms, at widths from 1 to 400 and outlines from 0 to 255. None panicked or
  repeated a note, and ruling never took ink away.
- 7,280 groups on and around each band and figure, in halves and quarters, for missing figures.
- `ruled` in wrong places, odd names and sizes, pipes, links, a full standard output, and a picture
  given as the arms.

### Bugs, worst first
Each uses examples/petra-sancta.key and `-w 400`, unless it says otherwise.

1. **A counterchanged charge that's too small to show its pattern often gets no note.**

       (shield a (per-bend or gules) (roundel (size 6) counterchanged))

   *Right:* a note for each half of the roundel, by SPEC.md and rule 5 of NOTES.md. Each half is
   closed in by its outline, and has no room for a repeat. The or half shows just one dot. Even a
   whole or roundel of that size is flagged, on plain gules.

   *Seen:* no note, and exit 0. With `(per-bend ruled or gules)` the picture is the same, byte for
   byte, and both halves are flagged (19x21 at 188,231 and at 193,228). These get no note either:
   - The same arms with `(size 2)`, at `-w 1200`.
   - `(per-pale or gules) (bend (size 3) counterchanged)`, which gets two if it's ruled.
   - `(per-bend or gules) (annulet (size 20) counterchanged)`, likewise.
   - `(per-pale or gules) (mullet (size 10) counterchanged)` at widths 399 and 401, though it gets
     two at 400 and 402.

2. **Stripes that are finer than a pixel can print as other arms, with no note.** Few users would
   ask for so many, but the count is within the limit.

       (shield a (paly (of 806) or gules))

   *Right:* a note, since no stripe can show its pattern (rule 5).

   *Seen:* a clean paly of six, gules and or, with no note and exit 0.

3. **A large catalog on one line takes minutes to read.** The input is 50,000 copies of the example
   roll's `marriage`, named s0 to s49999 and joined by spaces, as a script might export them
   (5.8 MB). A last `(bad)` stops the run before anything is drawn.

   *Right:* about half a second, which it takes with one shield on each line.

   *Seen:* 165 seconds. A like file of 10,000 shields took 5, and one of 20,000 took 21.

4. **A color named `rows` is refused in `checky`.** This is minor. The key is
   `(rows horizontal (every 8)) (or blank)`, and the arms are `(shield s0 (checky rows or))`.

   *Right:* checks of those two colors. NOTES.md says "that word with no number is the color".

   *Seen:* exit 2, with `1:20: rows takes a whole number from 1 to 32768`.

### For the owner to decide
These follow README.md or NOTES.md, but could hurt a user. Each was tried.
- **An escutcheon of pretence in the field's color vanishes.** Add
  `(escutcheon (size 30) argent (crescent sable))` to `marriage`, and it prints as a crescent in a
  gap of the ruled line, with no note. Any figure on its own color is lost in the same way.
- **A ruled line can be invisible, with no note.** `(per-pale ruled gules gules)` gives the same
  picture as unruled if gules is `solid`, or at `-w 402 --line 2`, where the line is on a stroke.
- **A line that's too fine is drawn straight, with no note.** `(per-fess wavy (repeats 401) or gules)`
  gives the same picture as a straight one.
- **A key can give two colors one pattern,** with no warning, so a slip there affects every plate.
- **One figure near an edge shrinks its whole group to specks.** At `-w 1000`,
  `argent (fess indented or (roundel (rows 2 1) gules))` has roundels 4 pixels wide. They're flagged.
- **A short file can take gigabytes.** A group inside `(barry wavy (of 20) (repeats 30000) ...)` took
  3 GB at `-w 100`. The last ticket accepts this.
