// The bands that run across a field from edge to edge, which heralds call ordinaries.
import ./geometry { Frame }
import ./line { Course, Line }
import ./shape { Shape }

// A band's size is its breadth. That's a fraction of the frame's height if the band is level, of
// its width if it's upright, and otherwise of its shorter side.
pub table Band  | usual_size: F64 {
  chief         | 0.28
  fess          | 0.26
  pale          | 0.3
  bend          | 0.26
  bend_sinister | 0.26
  chevron       | 0.2
  cross         | 0.24
  saltire       | 0.2
}

pub fn Band.shape(self, line: Line, size: F64, frame: Frame) -> Shape {
  breadth = @breadth(size, frame)
  edge = line.as_edge(breadth)
  match self {
    :chief => :rings([edge.first_side(:fess, frame, (0.5 - size) * frame.height)])
    :fess => stripe(:fess, edge, breadth, frame)
    :pale => stripe(:pale, edge, breadth, frame)
    :bend => stripe(:bend, edge, breadth, frame)
    :bend_sinister => stripe(:bend_sinister, edge, breadth, frame)
    :chevron => :difference(
      edge.above_chevron(frame, breadth / 2.0, inset: breadth),
      edge.above_chevron(frame, breadth / 2.0),
    )
    :cross => crossed(:fess, :pale, edge, breadth, frame)
    :saltire => crossed(:bend, :bend_sinister, edge, breadth, frame)
  }
}

fn Band.breadth(self, size: F64, frame: Frame) -> F64 {
  match self {
    :chief | :fess => size * frame.height
    :pale => size * frame.width
    :bend | :bend_sinister | :chevron | :cross | :saltire => size * frame.shorter_side()
  }
}

// Returns the frame for whatever is drawn on the band.
pub fn Band.inner_frame(self, size: F64, frame: Frame) -> Frame {
  match self {
    :chief => frame.part(0.5, size / 2.0, 1.0, size)
    :fess => frame.part(0.5, 0.5, 1.0, size)
    :pale => frame.part(0.5, 0.5, size, 1.0)
    :bend | :bend_sinister | :chevron | :cross | :saltire => frame
  }
}

fn stripe(course: Course, line: Line, breadth: F64, frame: Frame) -> Shape {
  :rings([
    line.first_side(course, frame, breadth / 2.0),
    line.first_side(course, frame, -breadth / 2.0),
  ])
}

fn crossed(first: Course, second: Course, line: Line, breadth: F64, frame: Frame) -> Shape {
  edge = line.with_junction(breadth / 2.0, first.angle_to(second, frame))
  :union(stripe(first, edge, breadth, frame), stripe(second, edge, breadth, frame))
}
