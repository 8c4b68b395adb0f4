// Simple figures. Each is drawn in a square frame, so it keeps its proportions.
import math { tau }
import ./geometry { Frame, ring_through, segment_count, shield_outline }
import ./shape { Ring, Shape }

pub type Figure =
  | roundel
  | annulet
  | crescent
  | mullet
  | lozenge
  | billet
  | cross_couped
  | escutcheon

pub fn Figure.shape(self, frame: Frame) -> Shape {
  match self {
    :roundel => :rings([circle(frame)])
    :annulet => :rings([circle(frame), circle(frame.part(0.5, 0.5, 0.6, 0.6))])
    :crescent =>
      :difference(:rings([circle(frame)]), :rings([circle(frame.part(0.5, 0.26, 0.7, 0.7))]))
    :mullet => :rings([around(frame, 10, corner => if corner % 2 == 0 { 0.5 } else { 0.21 })])
    :lozenge => :rings([around(frame.part(0.5, 0.5, 0.7, 1.0), 4, _ => 0.5)])
    :billet => rectangle(frame.part(0.5, 0.5, 0.5, 1.0))
    :cross_couped =>
      :union(rectangle(frame.part(0.5, 0.5, 0.3, 1.0)), rectangle(frame.part(0.5, 0.5, 1.0, 0.3)))
    :escutcheon => :rings([shield_outline(frame.part(0.5, 0.5, 5.0 / 6.0, 1.0))])
  }
}

fn circle(frame: Frame) -> Ring { around(frame, segment_count(frame.width), _ => 0.5) }

// The corners are at equal angles, clockwise from the top. A radius of 0.5 touches the frame.
fn around(frame: Frame, corners: Size, radius: fn(Int) -> F64) -> Ring {
  ring_through(List.filled_by(corners, corner => {
    angle = tau * F64(corner) / F64(corners)
    frame.at(0.5 + radius(corner) * angle.sin(), 0.5 - radius(corner) * angle.cos())
  }))
}

fn rectangle(frame: Frame) -> Shape { :rings([frame.outline()]) }
