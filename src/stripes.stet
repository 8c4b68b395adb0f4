// Equal stripes, such as those of a paly field or the rows of a checky one.
import ./extent { Extent }
import ./geometry { Frame }
import ./line { Course, Line }
import ./shape { Ring, Shape }

// The extent is that of them all, measured square to them.
pub type Stripes { course: Course, count: Int, frame: Frame, extent: Extent } where count > 0

// Together they span as much of the holder as is in the frame.
pub fn Stripes.new(course: Course, count: Int, frame: Frame, holder: Shape) -> Stripes {
  across = course.direction(frame).turned_left()

  // A frame can miss its holder, and its field still be seen in the waves of its edge.
  extent = Extent.of_shape(holder, frame, across) else Extent.of_frame(frame, across)
  Stripes { course, count, frame, extent }
}

// Whether each is less than a pixel broad. Pixels would then catch only some of them, and could
// show fewer and broader ones.
pub fn Stripes.are_too_fine(self) -> Bool { @extent.is_less_than(@count) }

// Returns the first side of each line between two stripes.
pub fn Stripes.sides(self, line: Line) -> List<Ring> {
  edge = line.as_edge(@extent.span / F64(@count))
  List.filled_by(@count - 1, at => {
    offset = @extent.middle + @extent.span * (F64(at + 1) / F64(@count) - 0.5)
    edge.first_side(@course, @frame, offset)
  })
}
