// What a plate can't show, and so has to be said in words beside it.
import ./area { Area }
import ./design { Source }

// A word of the arms is undrawn if it's a part that was lost, or a field whose stripes are too
// fine. `copies` is the number of places where that happened.
pub type Note = small_area(color: Text, area: Area) | undrawn(source: Source, copies: Int)

// Dexter is the bearer's right, which is the reader's left.
const points_of_the_shield: [[Str; 3]; 3] = [
  ["dexter chief", "middle chief", "sinister chief"],
  ["the dexter flank", "the center", "the sinister flank"],
  ["dexter base", "middle base", "sinister base"],
]

pub fn Note.describe(self, plate_width: Int, plate_height: Int) -> Text {
  match self {
    :small_area(color, area) => {
      row = 3 * (area.top + area.bottom) / (2 * plate_height)
      column = 3 * (area.left + area.right) / (2 * plate_width)
      box = "{area.right - area.left}x{area.bottom - area.top} at {area.left},{area.top}"
      "{color} in {points_of_the_shield[row][column]} is too small to show its pattern ({box})"
    }
    :undrawn(Source { word, position }, copies) => {
      places = if copies > 1 { " in {copies} places" } else { "" }
      "{word} from line {position.line}, column {position.column} is hidden or too small to draw{places}"
    }
  }
}
