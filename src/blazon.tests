// Checks the shapes of divisions, bands and figures in the finished picture. The plain version here
// goes from the arms to a pixel's color by formulas, and uses none of the program's geometry.
// stripes.tests has the striped fields.
import math { tau }
import random
import ./band { Band }
import ./figure { Figure }
import ./line { Style }
import ./samples { pixels_of }
import ./words { spelled }

// A curve is drawn to within a tenth of a pixel. Each optional below is none for a pixel whose
// center is this close to an edge, since it may then fall on either side.
const margin = 0.12

const color_names: [Str; 3] = ["a", "b", "c"]

type Parting =
  | per_pale
  | per_fess
  | per_bend
  | per_bend_sinister
  | per_chevron
  | quarterly
  | per_saltire

// `breadth` is that of the band that it's an edge of.
data Edge { style: Style, repeats: Int, breadth: F64 = F64.infinity() }

fn Edge.of_band(self, breadth: F64) -> Edge { Edge { ..self, breadth } }

// Sizes and places are percentages.
type Charge = band(Band, Edge, size: Int) | figure(Figure, across: Int, down: Int, size: Int)

type Blazon =
  | plain(color: Size)
  | parted(Parting, Edge, List<Blazon>)
  | charged(ground: Blazon, Charge, own: Blazon)
  | counterchanged(ground: Blazon, Charge)  // This exchanges a and b.

// A pixel's center, measured from the middle of the rectangle that encloses its field. `tallness`
// is the height over the width that this would have if the picture's height weren't rounded.
data Spot { x: F64, y: F64, width: F64, height: F64, tallness: F64 }

fn Spot.shorter_side(self) -> F64 { min(@width, @height) }

// The same spot in another rectangle, whose middle is given as fractions of this one.
fn Spot.seen_from(self, across: F64, down: F64, width: F64, height: F64) -> Spot {
  (x, y) = (@x - (across - 0.5) * @width, @y - (down - 0.5) * @height)
  Spot { x, y, width, height, tallness: @tallness * (height / @height) / (width / @width) }
}

fn Spot.mirrored(self) -> Spot { Spot { ..self, x: -@x } }

// Each of these returns how far the spot is along a line, and how far to its first side.
fn Spot.from_fess(self) -> (F64, F64) { (@x, -@y) }
fn Spot.from_pale(self) -> (F64, F64) { (@y, -@x) }

fn Spot.from_bend(self) -> (F64, F64) {
  diagonal = @width.hypot(@height)
  ((@x * @width + @y * @height) / diagonal, (@x * @height - @y * @width) / diagonal)
}

fn Spot.from_sinister(self) -> (F64, F64) { @mirrored().from_bend() }

// A chevron is a right angle, whose peak is 35% of the way down.
fn Spot.from_chevron(self) -> (F64, F64) {
  below_peak = @y + 0.15 * @height
  ((@x.abs() + below_peak) / (2.0).sqrt(), (@x.abs() - below_peak) / (2.0).sqrt())
}

fn is_positive(distance: F64) -> Bool? {
  if distance.abs() > margin { distance > 0.0 } else { none }
}

// Whether a place is on the first side of this edge. `junction` is where another line meets it, and
// `is_diagonal` says that those two follow the rectangle's diagonals.
fn Edge.is_first_side(
  self,
  spot: Spot,
  place: (F64, F64),
  junction: F64? = none,
  is_diagonal: Bool = false,
) -> Bool? {
  (along, height) = (place.0.abs(), place.1)
  if @style is :straight { return is_positive(height) }

  // Waves needn't carry on far outside their rectangle.
  if along > spot.width.hypot(spot.height) { return none }
  repeat = spot.shorter_side() / F64(@repeats)
  if not try is_positive(repeat - 1.0) { return is_positive(height) }
  if height.abs() > repeat / 4.0 + margin { return height > 0.0 }

  // Diagonals part slowly in a long rectangle. Waves are straight there if they're steeper than
  // that.
  length = if is_diagonal { max(spot.tallness, 1.0 / spot.tallness) } else { 1.0 }
  wave = height - 0.13 * repeat * (tau * along / repeat).cos()
  if @style is :wavy and 0.13 * tau * length <= 1.0 { return is_positive(wave) }

  // The teeth point up and down by turns, and each is half a repeat long.
  tooth = (2.0 * along / repeat).round()
  sign = (tau * tooth / 2.0).cos()
  to_its_end = repeat / 4.0 - (along - tooth * repeat / 2.0).abs()
  notch_depth = min(0.4 * repeat, @breadth / 2.0)
  if @style is :notched and max(to_its_end, height.abs() - notch_depth / 2.0) < margin {
    return none
  }

  if junction is some(meeting) {
    clear = max(meeting + 0.375 * repeat, (meeting + 0.26 * repeat) * length)
    if try is_positive(clear - (tooth / 2.0 - 0.25) * repeat) { return is_positive(height) }
  }

  if @style is :wavy { return is_positive(wave) }
  is_positive(height - sign * if @style is :notched { notch_depth / 2.0 } else { to_its_end })
}

fn Edge.is_on_band(
  self,
  spot: Spot,
  place: (F64, F64),
  breadth: F64,
  junction: F64? = none,
  is_diagonal: Bool = false,
) -> Bool? {
  (along, height) = place
  edge = @of_band(breadth)
  (try edge.is_first_side(spot, (along, height + breadth / 2.0), junction, is_diagonal))
    and not try edge.is_first_side(spot, (along, height - breadth / 2.0), junction, is_diagonal)
}

fn band_has(band: Band, edge: Edge, size: F64, spot: Spot) -> Bool? {
  breadth = size * spot.shorter_side()
  half = breadth / 2.0
  match band {
    :chief => edge.of_band(size * spot.height)
      .is_first_side(spot, (spot.x, (size - 0.5) * spot.height - spot.y))
    :fess => edge.is_on_band(spot, spot.from_fess(), size * spot.height)
    :pale => edge.is_on_band(spot, spot.from_pale(), size * spot.width)
    :bend => edge.is_on_band(spot, spot.from_bend(), breadth)
    :bend_sinister => edge.is_on_band(spot, spot.from_sinister(), breadth)
    :cross => (try edge.is_on_band(spot, spot.from_fess(), breadth, half))
      or try edge.is_on_band(spot, spot.from_pale(), breadth, half)
    :saltire => (try edge.is_on_band(spot, spot.from_bend(), breadth, half, is_diagonal: true))
      or try edge.is_on_band(spot, spot.from_sinister(), breadth, half, is_diagonal: true)
    :chevron => {
      // Both edges count their repeats from the upper one's peak.
      (along, height) = spot.from_chevron()
      (try edge.of_band(breadth).is_first_side(spot, (along + half, height + half), breadth))
        and not try edge.of_band(breadth).is_first_side(spot, (along + half, height - half), 0.0)
    }
  }
}

// Each depth is positive inside its shape, and close to the outline is the distance from it.
fn box_depth(x: F64, y: F64, width: F64, height: F64) -> F64 {
  min(width / 2.0 - x.abs(), height / 2.0 - y.abs())
}

// The sides are straight for 45% of the height, and then each is a parabola down to the point.
fn shield_depth(x: F64, y: F64, width: F64, height: F64) -> F64 {
  t = max(1.0 - 2.0 * x.abs() / width, 0.0).sqrt()
  bottom = (0.45 + 0.84 * t - 0.29 * t * t - 0.5) * height
  slope = ((0.84 - 0.58 * t) * height).atan2(t * width)
  above_curve = if y < -0.05 * height { F64.infinity() } else { (bottom - y) * slope.cos() }
  min(box_depth(x, y, width, height), above_curve)
}

// The figure is in a square of side 1.
fn figure_depth(figure: Figure, x: F64, y: F64) -> F64 {
  radius = x.hypot(y)
  match figure {
    :roundel => 0.5 - radius
    :annulet => min(0.5 - radius, radius - 0.3)
    :crescent => min(0.5 - radius, x.hypot(y + 0.24) - 0.35)
    :mullet => {
      // This is the angle from the nearest point. Its side runs to a corner at a radius of 0.21.
      angle = (5.0 * x.atan2(-y)).cos().acos() / 5.0
      (out, aside) = (0.5 - 0.21 * (tau / 10.0).cos(), 0.21 * (tau / 10.0).sin())
      ((0.5 - radius * angle.cos()) * aside - radius * angle.sin() * out) / out.hypot(aside)
    }
    :lozenge => (0.35 - x.abs() - 0.7 * y.abs()) / (0.7).hypot(1.0)
    :billet => box_depth(x, y, 0.5, 1.0)
    :cross_couped => max(box_depth(x, y, 0.3, 1.0), box_depth(x, y, 1.0, 0.3))
    :escutcheon => shield_depth(x, y, 5.0 / 6.0, 1.0)
  }
}

// The width of the rectangle that encloses a figure's own field, whose height is 1.
table enclosing_width(figure: Figure) -> F64 {
  :escutcheon => 1.0 / 1.2
  :billet     => 0.5
  :lozenge    => 0.7
  else        => 1.0
}

// Returns whether the charge has this spot, and where the spot is in the charge's own field.
fn Charge.locate(self, spot: Spot) -> (Bool, Spot)? {
  match self {
    :band(band, edge, percent) => {
      size = F64(percent) / 100.0
      (
        try band_has(band, edge, size, spot),
        match band {
          :chief => spot.seen_from(0.5, size / 2.0, spot.width, size * spot.height)
          :fess => spot.seen_from(0.5, 0.5, spot.width, size * spot.height)
          :pale => spot.seen_from(0.5, 0.5, size * spot.width, spot.height)
          else => spot
        },
      )
    }
    :figure(figure, across, down, percent) => {
      side = F64(percent) / 100.0 * spot.shorter_side()
      square = spot.seen_from(F64(across) / 100.0, F64(down) / 100.0, side, side)
      width = enclosing_width(figure)
      inner = Spot { ..square, width: width * side, tallness: 1.0 / width }
      (try is_positive(side * figure_depth(figure, inner.x / side, inner.y / side)), inner)
    }
  }
}

// Returns which part has this spot, and where the spot is in that part's field.
fn Parting.locate(self, edge: Edge, spot: Spot) -> (Int, Spot)? {
  places: List<(F64, F64)> = match self {
    :per_pale => [spot.from_pale()]
    :per_fess => [spot.from_fess()]
    :per_bend => [spot.from_bend()]
    :per_bend_sinister => [spot.from_sinister()]
    :per_chevron => [spot.from_chevron()]
    :quarterly => [spot.from_fess(), spot.from_pale()]
    :per_saltire => [spot.from_sinister(), spot.from_bend()]
  }

  junction: F64? = if self is :per_chevron | :quarterly | :per_saltire { 0.0 } else { none }
  var part = 0
  for place in places {
    is_first = try edge.is_first_side(spot, place, junction, is_diagonal: self is :per_saltire)
    part = 2 * part + if is_first { 0 } else { 1 }
  }

  (middles, width, height) = ([0.25, 0.75], spot.width, spot.height)
  (
    part,
    match self {
      :per_pale => spot.seen_from(middles[part], 0.5, width / 2.0, height)
      :per_fess => spot.seen_from(0.5, middles[part], width, height / 2.0)
      :quarterly => spot.seen_from(middles[part % 2], middles[part / 2], width / 2.0, height / 2.0)
      else => spot
    },
  )
}

fn Blazon.color_at(self, spot: Spot) -> Int? {
  match self {
    :plain(color) => color
    :parted(parting, edge, parts) => {
      (part, inner) = try parting.locate(edge, spot)
      parts[part].color_at(inner)
    }
    :charged(ground, charge, own) => {
      (is_inside, inner) = try charge.locate(spot)
      if is_inside { own.color_at(inner) } else { ground.color_at(spot) }
    }
    :counterchanged(ground, charge) => {
      (is_inside, _) = try charge.locate(spot)
      color = try ground.color_at(spot)
      if is_inside { [1, 0, 2][color] } else { color }
    }
  }
}

fn Edge.words(self) -> Text { "{@style.name} (repeats {@repeats})" }

fn Charge.words(self) -> Text {
  match self {
    :band(band, edge, size) => "{band.name} {edge.words()} (size {size})"
    :figure(figure, across, down, size) => "{figure.name} (at {across} {down}) (size {size})"
  }
}

fn Blazon.words(self) -> Text {
  match self {
    :plain(color) => color_names[color]
    :parted(parting, edge, parts) =>
      "({parting.name} {edge.words()} {parts.map(part => part.words()).join(" ")})"
    :charged(ground, charge, own) => "(field {ground.words()} ({charge.words()} {own.words()}))"
    :counterchanged(ground, charge) =>
      "(field {ground.words()} ({charge.words()} (counterchanged a b)))"
  }
}

fn expect_drawn_as_described(blazon: Blazon, width: Int) {
  description = spelled(blazon.words())
  planes = color_names.map(color => pixels_of(color, description, width))
  height = (6 * width).ceil_div(5)
  expect planes.all(plane => plane.width == width and plane.bottom == height)

  var unsure = 0
  for y in 0..height {
    for x in 0..width {
      spot = Spot {
        x: F64(2 * x + 1 - width) / 2.0,
        y: F64(2 * y + 1 - height) / 2.0,
        width: F64(width),
        height: F64(height),
        tallness: 1.2,
      }

      if colors_on_shield(blazon, spot) is some(expected) {
        drawn = [0, 1, 2].filter(color => planes[color].has(x, y))
        expect (description, x, y, drawn) == (description, x, y, expected)
      } else {
        unsure += 1
      }
    }
  }

  expect unsure < width * height / 5
}

// A pixel has one color in the shield, and none outside it.
fn colors_on_shield(blazon: Blazon, spot: Spot) -> List<Int>? {
  if not try is_positive(shield_depth(spot.x, spot.y, spot.width, spot.height)) { return [] }
  [try blazon.color_at(spot)]
}

fn Parting.part_count(self) -> Int {
  if self is :quarterly | :per_saltire { 4 } else { 2 }
}

fn each_edge() -> Edge { Edge { style: each(Style.all), repeats: each(2, 5) } }

test "each division, with each line" {
  parting = each(Parting.all)
  parts = List.filled_by(parting.part_count(), part => Blazon.plain(part % 3))
  expect_drawn_as_described(:parted(parting, each_edge(), parts), 151)
}

test "each band, with each line" {
  band: Charge = :band(each(Band.all), each_edge(), each(12, 30))
  expect_drawn_as_described(:charged(:plain(0), band, :plain(1)), 151)
}

test "each figure" {
  figure: Charge = :figure(each(Figure.all), 48, 40, 85)
  expect_drawn_as_described(:charged(:plain(0), figure, :plain(1)), each(64, 401))
}

test "each figure, with quarters, a band and another figure on it" {
  edge = Edge { style: :wavy, repeats: 3 }
  first: Blazon = :charged(:plain(1), :figure(:roundel, 60, 60, 50), :plain(0))
  quarters: Blazon = :parted(:quarterly, edge, [first, :plain(2), :plain(2), :plain(1)])
  own: Blazon = :charged(quarters, :band(each(Band.pale, :bend_sinister), edge, 20), :plain(0))
  expect_drawn_as_described(:charged(:plain(0), :figure(each(Figure.all), 48, 40, 85), own), 151)
}

fn random_edge(edit rng: random.Rng) -> Edge {
  Edge { style: Style.all[rng.below(4)], repeats: 1 + rng.below(8) }
}

fn random_charge(edit rng: random.Rng) -> Charge {
  size = 1 + rng.below(100)
  if rng.chance(0.5) {
    return :band(Band.all[rng.below(Band.all.size)], random_edge(edit rng), size)
  }

  :figure(Figure.all[rng.below(Figure.all.size)], rng.below(101), rng.below(101), size)
}

fn random_blazon(edit rng: random.Rng, depth: Int) -> Blazon {
  if depth == 0 { return :plain(rng.below(3)) }
  match rng.below(5) {
    0 => :counterchanged(random_blazon(edit rng, depth - 1), random_charge(edit rng))
    1 | 2 => {
      ground = random_blazon(edit rng, depth - 1)
      :charged(ground, random_charge(edit rng), random_blazon(edit rng, depth - 1))
    }
    else => {
      parting = Parting.all[rng.below(Parting.all.size)]
      parts = List.filled_by(parting.part_count(), _ => random_blazon(edit rng, depth - 1))
      :parted(parting, random_edge(edit rng), parts)
    }
  }
}

fn expect_random_arms_drawn(seed: u32) {
  var rng = random.new(seed)
  expect_drawn_as_described(random_blazon(edit rng, 3), 50 + rng.below(90))
}

test "divisions, bands and figures, nested in any way" (seed: u32) {
  expect_random_arms_drawn(seed)
}

test "a cross whose notches end on the centers of pixels" { expect_random_arms_drawn(655391) }
