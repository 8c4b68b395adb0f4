# hatch

hatch draws coats of arms in black and white for a printed catalog, with lines and dots in place of
colors. You give it a file that describes the arms, and a key that gives each color its pattern. It
saves a picture of each shield, and tells you which parts are too small to read.

To build it and draw the example shields, run these commands in this folder:

    stet build -o tmp/hatch
    tmp/hatch examples/roll.arms --key examples/petra-sancta.key -w 400 -w 1200 --out tmp/plates

That saves each shield at each width, as in tmp/plates/chaucer-400.png. Every size is drawn afresh,
so the patterns and outlines are the same number of pixels in all of them. It also prints a line
for each thing that needs a written note, with its size and top left corner in pixels:

    clifford-400.png: azure in dexter base is too small to show its pattern (15x15 at 65,400)
    clifford-400.png: azure in sinister base is too small to show its pattern (15x15 at 320,400)

| Option | |
|-|-|
| `-k`, `--key FILE` | This file has the pattern for each color. |
| `-o`, `--out FOLDER` | The pictures are saved in this folder, which is made if it's missing. |
| `-w`, `--width PIXELS` | The width can be from 1 to 32,768, and the height is 6/5 of it. Repeat it for more sizes. |
| `--line PIXELS` | Outlines are 3 pixels thick by default. Give 0 for none. |
| `--format png` or `pbm` | PNG is the default. Neither is compressed. |
| `--dpi N` | A PNG records this resolution, which is 600 by default. It changes no pixel. |

It exits with 0 even if there are notes, with 2 for a mistake in the input, and with 1 if it can't
write its output.

## Arms

A file has any number of shields, and `;` begins a comment.

    (shield chaucer (per-pale argent gules) (bend counterchanged))

    (shield st-john argent
      (chief gules (mullet (rows 2) or)))

A shield is `(shield NAME FIELD CHARGE...)`. Each charge lies on top of those before it.

| A FIELD is | |
|-|-|
| a color from the key | |
| `(per-pale FIELD FIELD)` | Also `per-fess`, `per-bend`, `per-bend-sinister` and `per-chevron`. The first is on top, or else on the reader's left. |
| `(quarterly FIELD...)` | Also `per-saltire`. Give four fields in reading order, or two that alternate. |
| `(barry (of 6) FIELD FIELD)` | Also `paly`, `bendy` and `bendy-sinister`. Six stripes is the default. |
| `(checky (columns 5) (rows 6) FIELD FIELD)` | Those are the defaults. |
| `(field FIELD CHARGE...)` | A field with charges of its own, such as one quarter. |

| A CHARGE is | |
|-|-|
| `(BAND FIELD CHARGE...)` | `chief`, `fess`, `pale`, `bend`, `bend-sinister`, `chevron`, `cross` or `saltire`. `(size 20)` sets its breadth. |
| `(FIGURE FIELD CHARGE...)` | `roundel`, `annulet`, `crescent`, `mullet`, `lozenge`, `billet`, `cross-couped` or `escutcheon`. `(size 30)` sets its size, and each `(at ACROSS DOWN)` places one. Or `(rows 3 2 1)` makes a group, which places itself. |

- **Lines.** A division or a band can be `straight`, `wavy`, `notched` (embattled) or `indented`, as
  in `(per-fess wavy (repeats 4) or azure)`. Five repeats is the default. Notches are 0.4 of a repeat
  deep, from crest to trough, or half the breadth of their band or stripe if that's less. `checky`
  can only be straight or wavy.
- **Ruling.** Neighbors of one color have no outline between them, so two coats can run together.
  `(per-pale ruled FIELD FIELD)` has an outline all along the edges between its parts, whatever
  colors meet there, on the same pixels as between different colors. Any division can be `ruled`,
  with any kind of line, except stripes and `checky`. Those inside its parts are ruled only if they
  say so. A charge that lies over the division hides the line, unless it's counterchanged.
- **An escutcheon's** own edge is a ruled line too, so it shows on a field of its own color. That
  holds at any depth and in groups, but not if it's counterchanged, and for no other figure.
- **Sizes and places** are percentages of the enclosing shield, quarter, chief, fess, pale, figure,
  or half per pale or per fess. A size is measured on that rectangle's shorter side, except that a
  chief or a fess goes by its height, and a pale by its width. The rectangle of an escutcheon, a
  billet or a lozenge is the smallest upright one around it, and any other figure's is the square
  that it's drawn in.
- **Stripes** of `paly`, `barry`, `bendy` and `bendy-sinister`, and the columns and rows of
  `checky`, are equally broad, and together span exactly the shape that they're on, measured square
  to the stripes. That's the same enclosing shape as for sizes and places. A shield or a figure
  counts by its own outline. A half, quarter, chief, fess or pale counts as far as it lies inside
  the shield or figure that holds it, with its own edges taken as straight. What lies on top makes
  no difference, and wavy, notched and indented stripes follow the lines that straight ones would.
  On a part that's seen only in its waves or teeth, they span its whole rectangle.
- **Counterchanging.** Write `counterchanged` in place of a charge's FIELD and CHARGEs to exchange
  the field's two colors inside it. A field of one color gets its second from the earlier charges.
  If there are more than two, name the pair, as in `(counterchanged or gules)`.
- **Parts.** A shield can have up to 10,000. Each color that stands as a field, and each
  counterchange, is one part for every place that it's in. So a figure with three places, or a group
  of three, counts all that's in it three times, and `quarterly` or `per-saltire` with two fields
  counts each twice. Stripes and checks count each field once.

## Groups

    (shield between azure (chevron argent) (mullet (rows 2 1) or))
    (shield upon argent (bend azure (mullet (rows 1 1 1) or)))

A figure can have `(rows N...)` in place of `at`, with the number in each level row, from the top.
Each is a whole number from 1 to 32,768. In every other way, it's a figure with that many places.

- **The room** that a group stands in is the shape that its field really has, inside the shield and
  every division, stripe, band and figure that holds it. The charges that are listed before it on
  that field are taken out, and so is any chief of that field, even a later one. Nothing else is, so
  a group may cross the divisions of the field beneath it.
- **Places.** The rows are spread down the heights at which there's any room, and each row's figures
  along the parts of its line that are in the room. One stretch is cut into equal shares, with an
  item in the middle of each. If there are several, as around a fess, the items are first dealt out,
  each to the stretch whose shares would then be longest. A tie goes to the lower stretch, or the
  one on the reader's left.
- **The size** is three quarters of the diameter of the largest equal circles, around those places,
  that lie in the room and don't overlap. So one figure that lands near an edge makes them all
  small. `(size 20)` is a ceiling, and moves no place.
- A group with no room isn't drawn, and gets the note for what's hidden.

## The key

    (argent blank)
    (or     dots (every 16) (weight 3))
    (sable  horizontal vertical (every 8) (weight 2))
    (tenne  (tile ###... ...... ...### ......))

A pattern is `blank`, `solid`, a `tile` that's drawn with a word for each row, or any mix of
`horizontal`, `vertical`, `falling`, `rising` and `dots`. `every` is how often it repeats, and
`weight` is how thick its strokes are, 1 by default. Both count pixels along a row or a column.

In a mix of dots and strokes, each repeat shows at least one whole dot that touches no stroke, even
at a corner. If neither of the usual two dots would, they move to where the strokes leave the most
room, and one that would still touch a stroke is left out. A mix with no room for such a dot is a
mistake in the key.

## What's flagged

- An area of one color is too small unless a square the size of its pattern's repeat fits in it,
  clear of the outlines and of any edge that ends an area. A blank or solid color needs room for the
  largest repeat in the key. One pixel that touches a larger area of its color at a corner counts as
  that area's tip. Where two edges graze each other, a speck may stand further off than that, and
  it's then flagged.
- A ruled line is an outline, and an area ends at it, so each side is judged by itself. With
  `--line 0`, ruling changes neither the picture nor the notes.
- An area also ends at a counterchanged charge's edge, wherever no later charge covers that edge, at
  any `--line`. A third color beneath the charge isn't cut.
- Elsewhere, a thin piece that joins a large area of its color counts as part of it, even where an
  outline covers the join. So the fess in `(per-pale gules (field argent (fess (size 1) gules)))`
  gets no note.
- A color or a counterchange that's left with four pixels or fewer is flagged by its line in the
  arms, since it may not be in the picture at all.
- So is a striped field or `checky` whose stripes, columns or rows are less than a pixel broad,
  measured square to them, whatever lies on top. It may print as fewer and broader stripes.
- A line that's too fine to see gets no note. Waves or teeth that are shorter than a pixel are drawn
  straight, and those of a few pixels are lost in the outline.

## Surprises

None of these gets a note or a warning, so look at the pictures before you print them:

- **A figure on its own color vanishes,** as in `gules (roundel gules)`, unless it's an escutcheon.
- **A ruled line can be lost** in solid ink, or on one of a pattern's strokes.
- **A chief can hide whole stripes.** `(barry (of 8) argent azure) (chief gules)` prints as six
  stripes under a chief.
- **A figure in a slanting part can lose half of itself.** The mullet in
  `(per-bend (field or (mullet gules)) azure)` is centered on the line. Place it by `at` or `rows`.
- **A place that's given twice erases a counterchanged figure** there, since the second exchange
  undoes the first.
- **`(repeats 1)` can leave a chevron or a cross straight,** as in
  `or (chevron notched (repeats 1) gules)`, since a line has no teeth near where it meets another.
- **Two colors can share a pattern,** so a slip in the key can affect every picture.

Also, **a shield's name can't have a combining mark.** So `सिंह` is refused, and so is `müller` if
its ü is stored as two characters.

## What's proved, and what's tested

The proofs start from a shield's *layout*: the layers of polygons that its arms come to at one
width. They end at the picture and the list of notes that `draw` in src/plate.stet returns, and hold
for every layout, key, width and outline on which it finishes.

- Before hatching, every pixel whose center is in the shield's outline has exactly one color, and no
  other has any.
- It's the color that you'd get by painting the layers in order, each on the pixels whose centers
  are in its shape. A counterchange exchanges its two colors there, and changes nothing else.
- Clear of the outlines, each pixel is the key's tile for its color, repeated pixel for pixel from
  the picture's top left corner. So a color's pattern is continuous, and is never stretched. The
  outlines are ink, and all that's outside the shield is paper.
- A ruled line is unbroken. All along each edge that the layout marks as ruled, each side has its
  half of an outline, unless a charge hides it. Ruling inks no other pixel. That those are the edges
  of ruled divisions and of escutcheons is only tested.
- An area ends at a ruled line, unless `--line` is 0. It ends at a counterchange's edge wherever
  that changes a pixel that no later charge covers. It's cut nowhere else.
- Every area that's too small, by the first three rules under "What's flagged", has a note with its
  color and the smallest rectangle around it. No other area is called too small.
- A color or a counterchange of the layout has a note if it's left with no pixel at all. One that's
  drawn in several places is proved to have a note only if it's lost in every one.
- A field whose stripes were found to be finer than a pixel has a note. Measuring them is only
  tested.

A piece can still be too small to read and get no note. In these proofs, an *area* is all the pixels
of one color that are joined side to side before hatching, with no ruled line or counterchange's
edge between them. So a small piece counts as part of any large area that it touches in that way.

Two things are proved of the command itself:

- No file or folder is made until the key and the arms have been read with no mistake found.
- A picture is saved only after all of its notes have been printed, each with the picture's name.

The rest is only tested:

- **From arms to a layout.** Generated arms with nested divisions, bands and figures are drawn, and
  compared with formulas at each pixel that's more than 0.12 of a pixel from an edge, apart from the
  few that are in line with the end of a tooth or far outside their field's rectangle. That takes in
  the shield's outline, and all four kinds of line. Stripes are counted in the picture, and their
  breadth and span are checked to within a pixel and a half on the shield and each figure, and on
  their halves, quarters, chiefs, fesses and pales. How far a shape reaches is tested on generated
  shapes made of rectangles. Lines that meet, other than those of `checky`, are checked for islands
  in fields of many proportions, and bands and divisions are compared at two widths. Notched bands
  and stripes are checked for their depth and for loose pieces. Arms on an escutcheon are compared
  with the same arms on a whole shield, pixel for pixel.
- **Groups.** Their places and sizes are compared with a plain version that counts pixels, on and
  around each band and figure, and in the parts of divisions, stripes and checks. Generated arms
  check that each figure lies whole in its room and overlaps no other, and that a group is the same
  at every width to within two pixels. Dealing is compared with exact arithmetic, ties included.
- **Which edges of the layout are ruled,** and that the word moves nothing. Generated ruled arms are
  compared, pixel for pixel, with the same arms unruled, and with different colors in each part.
  Generated escutcheons and counterchanges are compared with the same in colors of their own.
- **Parts that are nearly hidden.** Generated layouts check that a part is flagged exactly when it
  has four pixels or fewer. Examples check the count of places.
- **The notes' wording and order,** that none has a line break in it, and that none is given twice.
- **Reading arms and keys,** which includes making each tile, counting a shield's parts, and finding
  and placing mistakes. Each mix of dots and strokes is searched for a whole dot, at every weight
  and spacing up to 20, and at generated spacings up to 60.
- **The image files,** and that each shield is saved at each width, with the options that were given.
- **That the program ends, and never panics.** Indexes and arithmetic are checked at run time.

## Time and memory

A thousand shields at 1,200 pixels take a few seconds. One with seven colors at the largest width
takes about 8 seconds and 1.8 GB, and one with 6,000 parts at 8,000 pixels about half a minute.
At the largest width, one ruled division adds about 3 seconds and 0.5 GB, and five add about twice
as much time. Ruling also doubles the memory that deeply nested charges take. An escutcheon counts
as ruling, so 9,999 large ones on top of each other take half a minute at 2,000 pixels.

Thousands of stripes in many parts are slow, since stripes count each field once toward the limit.
`(paly (of 32768) ...)` inside eight nested `quarterly` takes 20 seconds and 2 GB, and each level
doubles that.

A group adds up to about a hundredth of a second to a picture, and one with 9,999 figures a few
tenths. An intricate room takes far longer, at any width: a minute or more for a group inside 32,768
upright or slanting stripes, or 1,000 wavy ones, and 45 seconds for 9,999 small groups on one field.

There's no limit on how intricate a room is, so one can also use up all of a machine's memory, even
for a small picture. A group inside `(barry wavy (of 20) (repeats 30000) ...)` takes 3 GB, and
another 150 MB for each further stripe.
