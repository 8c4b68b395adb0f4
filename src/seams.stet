// Where ruled lines pass between neighboring pixels. An area doesn't carry on across a seam.
import ./mask { Mask }

// These have the pixels with a seam on their left, and those with one above them.
pub data Seams { left: Mask, above: Mask }

// It has room for seams in the rows above `bottom`.
pub fn Seams.empty(width: Size, bottom: Size = 0) -> Seams {
  Seams { left: Mask.empty(width, 0, bottom), above: Mask.empty(width, 0, bottom) }
}
