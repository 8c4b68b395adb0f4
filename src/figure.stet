// Simple figures. Each has a frame of its own, so it keeps its proportions in any field.
import math { tau }
import ./geometry { Frame, Vector, ring_through, segment_count, shield_outline }
import ./shape { Ring, Shape }

// `frame_width` is a fraction of the frame's height.
pub table Figure | frame_width: F64 {
  roundel        | 1.0
  annulet        | 1.0
  crescent       | 1.0
  mullet         | 1.0
  lozenge        | 0.7
  billet         | 0.5
  cross_couped   | 1.0
  escutcheon     | 5.0 / 6.0
}

// Returns the frame for both the figure's shape and whatever is drawn on it.
pub fn Figure.frame(self, center: Vector, height: F64) -> Frame {
  Frame { center, width: height * @frame_width, height }
}

pub fn Figure.shape(self, frame: Frame) -> Shape {
  match self {
    :roundel => :rings([circle(frame)])
    :annulet => :rings([circle(frame), circle(frame.part(0.5, 0.5, 0.6, 0.6))])
    :crescent =>
      :difference(:rings([circle(frame)]), :rings([circle(frame.part(0.5, 0.26, 0.7, 0.7))]))
    :mullet => :rings([around(frame, 10, corner => if corner % 2 == 0 { 0.5 } else { 0.21 })])
    :lozenge => :rings([around(frame, 4, _ => 0.5)])
    :billet => rectangle(frame)
    :cross_couped =>
      :union(rectangle(frame.part(0.5, 0.5, 0.3, 1.0)), rectangle(frame.part(0.5, 0.5, 1.0, 0.3)))
    :escutcheon => :rings([shield_outline(frame)])
  }
}

fn circle(frame: Frame) -> Ring { around(frame, segment_count(frame.width), _ => 0.5) }

// The corners are at equal angles, clockwise from the top. A radius of 0.5 touches the frame.
fn around(frame: Frame, corners: Size, radius: fn(Int) -> F64) -> Ring {
  ring_through(List.filled_by(corners, corner => {
    angle = tau * F64(corner) / F64(corners)
    frame.at(0.5 + radius(corner) * angle.sin(), 0.5 - radius(corner) * angle.cos())
  }))
}

fn rectangle(frame: Frame) -> Shape { :rings([frame.outline()]) }
