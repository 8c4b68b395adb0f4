# Reviews

## 2027-01-08, at 29008a2

Tried on the built program, with no fault found:
- Each ruled division with each kind of line, nested, on charges and under them, by eye. Also 6,000
  generated ruled arms in one color, against the same arms in different colors.
- 20,000 generated arms, at widths from 1 to 400 and outlines from 0 to 255. None panicked or
  repeated a note, and ruling never took ink away.
- 7,280 groups on and around each band and figure, in halves and quarters, for missing figures.
- `ruled` in wrong places, odd names and sizes, pipes, links, a full standard output, and a picture
  given as the arms.

### Bugs, worst first
Each uses examples/petra-sancta.key and `-w 400`, unless it says otherwise.

1. **A counterchanged charge that's too small to show its pattern often gets no note.**

       (shield a (per-bend or gules) (roundel (size 6) counterchanged))

   *Right:* a note for each half of the roundel, by SPEC.md and rule 5 of NOTES.md. Each half is
   closed in by its outline, and has no room for a repeat. The or half shows just one dot. Even a
   whole or roundel of that size is flagged, on plain gules.

   *Seen:* no note, and exit 0. With `(per-bend ruled or gules)` the picture is the same, byte for
   byte, and both halves are flagged (19x21 at 188,231 and at 193,228). These get no note either:
   - The same arms with `(size 2)`, at `-w 1200`.
   - `(per-pale or gules) (bend (size 3) counterchanged)`, which gets two if it's ruled.
   - `(per-bend or gules) (annulet (size 20) counterchanged)`, likewise.
   - `(per-pale or gules) (mullet (size 10) counterchanged)` at widths 399 and 401, though it gets
     two at 400 and 402.

2. **Stripes that are finer than a pixel can print as other arms, with no note.** Few users would
   ask for so many, but the count is within the limit.

       (shield a (paly (of 806) or gules))

   *Right:* a note, since no stripe can show its pattern (rule 5).

   *Seen:* a clean paly of six, gules and or, with no note and exit 0.

3. **A large catalog on one line takes minutes to read.** The input is 50,000 copies of the example
   roll's `marriage`, named s0 to s49999 and joined by spaces, as a script might export them
   (5.8 MB). A last `(bad)` stops the run before anything is drawn.

   *Right:* about half a second, which it takes with one shield on each line.

   *Seen:* 165 seconds. A like file of 10,000 shields took 5, and one of 20,000 took 21.

4. **A color named `rows` is refused in `checky`.** This is minor. The key is
   `(rows horizontal (every 8)) (or blank)`, and the arms are `(shield s0 (checky rows or))`.

   *Right:* checks of those two colors. NOTES.md says "that word with no number is the color".

   *Seen:* exit 2, with `1:20: rows takes a whole number from 1 to 32768`.

### For the owner to decide
These follow README.md or NOTES.md, but could hurt a user. Each was tried.
- **An escutcheon of pretence in the field's color vanishes.** Add
  `(escutcheon (size 30) argent (crescent sable))` to `marriage`, and it prints as a crescent in a
  gap of the ruled line, with no note. Any figure on its own color is lost in the same way.
- **A ruled line can be invisible, with no note.** `(per-pale ruled gules gules)` gives the same
  picture as unruled if gules is `solid`, or at `-w 402 --line 2`, where the line is on a stroke.
- **A line that's too fine is drawn straight, with no note.** `(per-fess wavy (repeats 401) or gules)`
  gives the same picture as a straight one.
- **A key can give two colors one pattern,** with no warning, so a slip there affects every plate.
- **One figure near an edge shrinks its whole group to specks.** At `-w 1000`,
  `argent (fess indented or (roundel (rows 2 1) gules))` has roundels 4 pixels wide. They're flagged.
- **A short file can take gigabytes.** A group inside `(barry wavy (of 20) (repeats 30000) ...)` took
  3 GB at `-w 100`. The last ticket accepts this.

## 2027-01-08, at 67418b5

A second look at the same code, where the review above didn't look. Its four bugs are still open.

Tried on the built program, with no fault found but the one below:
- Every mix of strokes and dots in a key, at spacings from 4 to 20 and weights up to 4.
- 6,000 generated groups in nested rooms. Each that was drawn stayed in its room, and was arranged
  alike at widths 401 and 1,000. Another 600 were alike on a small escutcheon and a whole shield.
- 1,200 groups against places and sizes that were worked out from the room's pixels. 61 differed in
  their places. Those that I followed up were ties or grazing edges, which pixels can't settle.
- 984 striped fields on figures and their parts, for missing stripes, and 384 notched bands, for
  loose pieces. The only losses were where the rim or a figure's edge cut them off.
- 3,000 arms and keys with a stray word, among tabs, comments and mixed line ends. Each was refused
  with a place, and nothing was written. Also a file cut short, and 10,000 and 10,001 parts.
- PNG against PBM at 79 widths, and four runs at once into one folder.
- The time for huge tiles, 1,000 colors, 9,997 counterchanges, 550,000 notes, and a group after
  thousands of figures. The slowest took 7 seconds.

### Bugs
1. **Dots vanish when they're mixed with slanting strokes, so two colors print alike.** The key is

       (vert  falling (every 14))
       (tenne falling dots (every 14))

   and the arms are `(shield a vert) (shield b tenne)`, at `-w 400`.

   *Right:* tenne shows both strokes and dots, since README.md allows "any mix" of them, or else the
   key is refused. `vertical dots` does show both.

   *Seen:* the two pictures are the same, pixel for pixel, with no note and exit 0. So every tenne
   in the catalog reads as vert, though the key asks for different patterns. At the default weight,
   that happens at every spacing tried, and with `rising dots` at every even one.
   `falling rising dots` loses its dots at `(weight 2)` as well. At `(every 14) (weight 3)`, the dots
   of `falling dots` and `rising dots` are just bumps on the strokes.

### For the owner to decide
These follow README.md or NOTES.md, but could hurt a user. Each was tried, and the pictures use
examples/petra-sancta.key and `-w 400`.
- **A thin band gets no note if it touches its own color.** That's the gap behind the first review's
  bug 1, and it needs no counterchange. In `(per-pale gules (field argent (fess (size 1) gules)))`,
  the fess prints as a nearly black line, with no note. Beside azure, it gets one.
- **A chief can hide whole stripes, with no note.** `(barry (of 8) argent azure) (chief gules)` prints
  as a barry of six under a chief.
- **A counterchanged figure seems to lie beneath a third color.** In
  `(per-pale or gules) (fess azure) (roundel counterchanged)`, the fess looks to be on top. No note.
- **A figure in a slanting part is centered on the line, and loses half of itself,** with no note, as
  in `(per-bend (field or (mullet gules)) azure)`.
- **A place that's given twice erases a counterchanged figure.**
  `(per-pale or gules) (roundel (at 30 30) (at 30 30) (at 50 70) counterchanged)` prints one roundel,
  with no note.
- **The straight stretch near a junction can take up the whole line.**
  `or (chevron notched (repeats 1) gules)` gives the same picture as a plain chevron, with no note.
  So do `cross`, `saltire`, `per-chevron` and `quarterly`, notched or indented.
- **A heavy mix can be solid ink,** as `horizontal vertical dots (every 8) (weight 4)` is. It's
  accepted, though one stroke that heavy, `horizontal (every 8) (weight 8)`, is refused.
- **A name can't have a combining mark.** So `सिंह` is refused for not being letters, and so is `müller`
  if its ü is stored as two characters. A color `tenné` that's stored one way in the key and the other
  way in the arms gets "the key has no color named tenné".
