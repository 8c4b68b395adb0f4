// Makes the tile for a mix of strokes and dots.
import ./pattern { Pattern }

pub type Stroke = horizontal | vertical | falling | rising

// Both numbers count pixels along a row or a column. A pattern of dots alone has no kinds.
pub data Strokes { kinds: List<Stroke>, spacing: Size, weight: Size }

// A square as wide as the strokes' weight. It may run on into the next repeat.
pub type Dot { left: Int, top: Int }

pub fn Strokes.pattern(self, dots: [Dot]) -> Pattern {
  Pattern.new(@spacing, @spacing, (x, y) => {
    @kinds.any(stroke => @is_ink(stroke.distance(x, y)))
      or dots.any(dot => @is_ink(x - dot.left) and @is_ink(y - dot.top))
  })
}

fn Strokes.is_ink(self, distance: Int) -> Bool { distance.floor_mod(@spacing) < @weight }

// Returns how far a pixel is past the start of the stroke that begins at the tile's corner.
fn Stroke.distance(self, x: Int, y: Int) -> Int {
  match self {
    :horizontal => y
    :vertical => x
    :falling => x - y
    :rising => x + y
  }
}

// Returns the dots of one repeat, or none at all if there's no room for one between the strokes.
pub fn Strokes.place_dots(self) -> List<Dot> {
  usual = @staggered(Dot { left: 0, top: 0 })
  if usual.any(dot => @is_clear(dot)) { return usual }

  var best = usual[0], most_room = @clearance(best)
  for top in 0..@spacing {
    for left in 0..@spacing {
      room = @clearance(Dot { left, top })
      if room > most_room { (best, most_room) = (Dot { left, top }, room) }
    }
  }

  @staggered(best).filter(dot => @is_clear(dot))
}

// A second dot, half a repeat away, staggers the rows.
fn Strokes.staggered(self, first: Dot) -> List<Dot> {
  [first, Dot { left: first.left + @spacing / 2, top: first.top + @spacing / 2 }]
}

// Whether the dot touches no stroke, even at a corner.
fn Strokes.is_clear(self, dot: Dot) -> Bool { @clearance(dot) >= 1.0 }

// Returns how many pixels the dot could grow by, all around, and overlap no stroke. That's negative
// if it already does.
fn Strokes.clearance(self, dot: Dot) -> F64 {
  (right, bottom) = (dot.left + @weight - 1, dot.top + @weight - 1)
  var least = F64.infinity()
  for stroke in @kinds {
    (near, far) = if stroke is :falling {
      (stroke.distance(dot.left, bottom), stroke.distance(right, dot.top))
    } else {
      (stroke.distance(dot.left, dot.top), stroke.distance(right, bottom))
    }

    start = near - near.floor_mod(@spacing)
    gap = F64(min(near - (start + @weight), start + @spacing - (far + 1)))

    // A corner moves both across and down, and so nears a slanting stroke twice as fast.
    least = min(least, if stroke is :falling | :rising { gap / 2.0 } else { gap })
  }

  least
}
