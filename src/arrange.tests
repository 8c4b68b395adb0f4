// In these arms a group's field is a, what's taken out of its room is b, and the group is c. So its
// room is what's a in a picture without it, which owes nothing to the code that finds rooms.
import random
import ./band { Band }
import ./design { Design }
import ./drawings { count_shared, full_mask }
import ./figure { Figure }
import ./geometry { Vector }
import ./line { Style }
import ./mask { Mask }
import ./model
import ./plate { design_of }
import ./samples { pixels_of, sample_arms }
import ./shape { Point, fill_rings }
import ./words { all_divisions, divisions_in_four, divisions_in_two, random_line, spelled }

// Returns the shapes of the figures that are c, as they are before anything cuts them off.
fn figures_in(description: Str, width: Int) -> List<Shape> {
  shapes_in(design_of(sample_arms(description), width))
}

fn shapes_in(design: Design) -> List<Shape> {
  :layered(ground, layers) = design else return []
  var shapes = shapes_in(ground)
  for layer in layers {
    :cover(above) = layer.fill else continue
    if above is :layered(:plain(_, source), _) and source.word == "c" {
      shapes.push(layer.shape)
    } else {
      shapes.append(shapes_in(above))
    }
  }

  shapes
}

data Billet { center: Vector, size: F64 }

fn billets_in(description: Str, width: Int) -> List<Billet> {
  figures_in(description, width).map(shape => {
    :rings([[top_left, _, bottom_right, _]]) = shape else panic("it isn't a billet")
    (x, y) = (F64(top_left.x + bottom_right.x) / 512.0, F64(top_left.y + bottom_right.y) / 512.0)
    Billet { center: Vector(x, y), size: F64(bottom_right.y - top_left.y) / 256.0 }
  })
}

// Shows each billet's place and size, in hundredths of the shield's width.
fn shown(description: Str) -> Text {
  billets = billets_in(description, 100)
  billets
    .map(each => [each.center.x, each.center.y, each.size].map(n => n.to_fixed(1)).join(","))
    .join(" ")
}

test "three figures on a plain shield, with and without a ceiling" {
  expect shown("a (billet (rows 2 1) c)") == "25.0,30.0,37.5 75.0,30.0,37.5 50.0,90.0,37.5"
  expect shown("a (billet (rows 2 1) (size 90) c)") == shown("a (billet (rows 2 1) c)")
  expect shown("a (billet (rows 2 1) (size 10) c)")
    == "25.0,30.0,10.0 75.0,30.0,10.0 50.0,90.0,10.0"
  expect shown("a (chief (size 25) b (billet (rows 1) (size 10) c))") == "50.0,15.0,3.0"
}

test "nothing is taken out but a field's own earlier charges and its chiefs" {
  arms = each(
    "(per-saltire a b) G",
    "a G (fess b) (roundel b) (mullet (rows 3) b)",
    "(field a (fess b) (chief b)) G",
    "(field a G) (chief b)",
    "a (fess b) (chief b) (pale (size 100) a G)",
    "a (fess (size 0) b) (pale wavy (size 0) b) (chevron (size 0) b) (roundel (size 0) b) G",
  )
  expect shown(arms.replace("G", "(billet (rows 3 2 1) c)")) == shown("a (billet (rows 3 2 1) c)")
}

test "a counterchange takes out as much as a color, and a chief as much after a group as before" {
  group = "(billet (rows 2 1) c)"
  expect shown("(paly a b) (bend counterchanged) {group}") == shown("a (bend b) {group}")
  expect shown("(paly a b) {group} (chief counterchanged)") == shown("a (chief b) {group}")
}

test "a group avoids the figures of an earlier group" {
  expect shown("a (roundel (rows 2 1) b) (billet (rows 1 2) c)")
    == shown("a (roundel (size 37.5) (at 25 25) (at 75 25) (at 50 75) b) (billet (rows 1 2) c)")
}

test "each figure of a group has the groups that are in its field" {
  inner = "a (fess b) (billet (rows 2 1) c)"
  expect shown("b (escutcheon (rows 2 1) {inner})")
    == shown("b (escutcheon (size 37.5) (at 25 25) (at 75 25) (at 50 75) {inner})")
  expect figures_in("b (escutcheon (rows 2 1) {inner})", 100).size == 9
}

test "a group has room in the teeth of a chief with no height" {
  expect shown("b (chief indented (size 0) (repeats 2) a (billet (rows 2) c))")
    == "25.0,6.3,6.6 75.0,6.3,6.6"
}

test "a group has no size if its field is all covered, even by a charge that only just covers it" {
  line = each(Style.all).name
  arms = each(
    "b (bend {line} a (bend {line} b) G)",
    "b (chevron {line} a (chevron {line} b) G)",
    "b (crescent (at 41 37) a (crescent (size 100) b) G)",
    "(per-fess (field a (fess (size 100) b) G) b)",
    "b (roundel (size 0) a G)",
    "b (pale (size 0) a G)",
    "(paly (of 1) b (field a G))",
  )
  billets = billets_in(arms.replace("G", "(billet (rows 2 1) c)"), 1000)
  expect billets.map(billet => billet.size) == [0.0, 0.0, 0.0]
}

// The annulet's hole ends at 99, just where the room between its rim and the cross's edge begins.
test "the heights aren't broken where one part of the room ends as another begins" {
  arms =
    "(per-chevron b (field b (cross (size 40) a (annulet (at 50 70) b) (billet (rows 2 1) c))))"
  expect billets_in(arms, 100).map(billet => billet.center.y) == [61.5, 61.5, 100.5]
}

// The plain version, which counts pixels. It returns where each run of them begins and ends.
fn runs_of(size: Int, has: fn(Int) -> Bool) -> List<(F64, F64)> {
  var runs = List<(F64, F64)>(), start = 0
  for at in 0..=size {
    if at < size and has(at) { continue }
    if start < at { runs.push((F64(start), F64(at))) }
    start = at + 1
  }

  runs
}

// An item goes to a later run if its share would be longer by more than `lead` pixels.
fn spread_over(runs: [(F64, F64)], count: Int, lead: F64) -> List<F64> {
  var dealt = List.filled(runs.size, 0)
  for _ in 0..count {
    var best = 0
    for at, (from, to) in runs {
      best_share = (runs[best].1 - runs[best].0) / F64(dealt[best] + 1)
      if (to - from - lead) / F64(dealt[at] + 1) > best_share { best = at }
    }

    dealt[best] += 1
  }

  var places = List<F64>()
  for at, (from, to) in runs {
    for item in 0..dealt[at] {
      places.push(from + (to - from) * F64(2 * item + 1) / F64(2 * dealt[at]))
    }
  }

  places
}

fn expect_near(arms: Str, found: [F64], expected: [F64]) {
  expect (arms, found.size) == (arms, expected.size)
  misses = List
    .filled_by(found.size, at => (found[at], expected[at]))
    .filter(((ours, theirs)) => not ((ours - theirs).abs() < 2.0))
  expect (arms, misses) == (arms, [])
}

fn largest_radius(room: Mask, centers: [Vector]) -> F64 {
  var radius = F64(room.width)
  for at, center in centers {
    for other in centers[..at] {
      radius = min(radius, (other.x - center.x).hypot(other.y - center.y) / 2.0)
    }
  }

  for center in centers {
    (column, row) = (center.x.to_int() else panic("far"), center.y.to_int() else panic("far"))
    reach = radius.ceil().to_int() else panic("far")
    for y in row - reach..=row + reach {
      for x in column - reach..=column + reach {
        if room.has(x, y) { continue }
        radius = min(radius, (F64(x) + 0.5 - center.x).hypot(F64(y) + 0.5 - center.y))
      }
    }
  }

  radius
}

// Half a pixel's difference in a line's height can move its ends a long way, so this looks at one
// row of a picture that's 32 times as large.
fn runs_along(description: Str, y: F64) -> List<(F64, F64)> {
  (width, row) = (32_000, (32.0 * y).to_int() else panic("far"))
  frame = Frame { center: Vector(16_000.0, 19_200.0), width: 32_000.0, height: 38_400.0 }
  line = fill_rings([shield_outline(frame)], width, row, row + 1)
  room = pixels_of_a(design_of(sample_arms(description), width), line)
  runs_of(width, x => room.has(x, row)).map(((from, to)) => (from / 32.0, to / 32.0))
}

fn pixels_of_a(design: Design, take region: Mask) -> Mask {
  match design {
    :plain(_, source) => if source.word != "a" { region.remove(copy region) }
    :layered(ground, layers) => {
      whole = copy region
      region = pixels_of_a(ground, region)
      for layer in layers {
        :cover(above) = layer.fill else panic("these arms have no counterchange")
        covered = layer.shape.mask(whole)
        region.remove(covered)
        region.add(pixels_of_a(above, covered))
      }
    }
  }

  region
}

// G stands for the group. Each step starts from the program's answer to the one before.
fn expect_arranged_by_the_rules(setting: Str, rows: [Int]) {
  width = 1000
  arms = setting.replace("G", "(billet (rows {rows.map(count => "{count}").join(" ")}) c)")
  room = pixels_of("a", setting.replace("G", ""), width)
  billets = billets_in(arms, width)
  found_rows = billets.chunks_by(billet => billet.center.y.bits()).map(row => row.list())
  expect (arms, found_rows.map(row => Int(row.size))) == (arms, rows.list())

  heights = runs_of(room.bottom, y => room.row(y).any(word => word != 0))
  expect_near(arms, found_rows.map(row => row[0].center.y), spread_over(heights, rows.size, -2.5))
  for row in found_rows {
    parts = runs_along(setting.replace("G", ""), row[0].center.y)
    expect_near(arms, row.map(billet => billet.center.x), spread_over(parts, row.size, 0.5))
  }

  radius = largest_radius(room, billets.map(billet => billet.center))
  expect_near(arms, billets.map(billet => billet.size), List.filled(billets.size, 1.5 * radius))
}

fn each_rows() -> List<Int> { each<List<Int>>([2, 1], [3, 2, 3]) }

test "a group on each band, and around it, with each line" {
  band = "{spelled(each(Band.all).name)} {each(Style.all).name}"
  expect_arranged_by_the_rules(each("b ({band} a G)", "a ({band} b) G"), each_rows())
}

test "a group on each figure, and around it" {
  figure = "{spelled(each(Figure.all).name)} (at 45 41) (size 71)"
  expect_arranged_by_the_rules(each("b ({figure} a G)", "a ({figure} b) G"), each_rows())
}

test "a group in each part of each division, with each line" {
  division = each(divisions_in_two)
  parts = each("(field a G) b", "b (field a G)")
  expect_arranged_by_the_rules("({division} {each(Style.all).name} {parts})", each_rows())
}

test "a group in each of four parts, with each line" {
  var parts = List.filled(4, "b")
  parts[each(0..4)] = "(field a G)"
  division = "{each(divisions_in_four)} {each(Style.all).name}"
  expect_arranged_by_the_rules("({division} {parts.join(" ")})", each_rows())
}

test "a group in stripes or checks, on a shield or a figure" {
  division = each("paly (of 5)", "barry wavy (of 4)", "bendy (of 3)", "checky (rows 5)")
  field = "({division} {each("(field a G) b", "b (field a G)")})"
  expect_arranged_by_the_rules(each(field, "b (lozenge (size 90) {field})"), each_rows())
}

test "a group that several shapes hold" {
  expect_arranged_by_the_rules(
    each(
      "(quarterly b b b (field a (bend wavy b) G (chief indented b)))",
      "b (fess (size 50) b (roundel (at 10 40) (size 100) (per-bend (field a G) b)))",
      "(per-chevron b (field b (cross (size 40) a (annulet (at 50 70) (size 44) b) G)))",
    ),
    each_rows(),
  )
}

const few_repeats: List<Int> = [1, 2, 3, 4, 5, 6, 7, 8]

// Sizes and places are often round numbers, which make for ties and for edges that coincide.
fn random_percentage(edit rng: random.Rng) -> Int {
  if rng.chance(0.5) { 10 * rng.below(11) } else { rng.below(101) }
}

fn random_outline(edit rng: random.Rng) -> Text {
  (size, figure) =
    (random_percentage(edit rng), spelled(Figure.all[rng.below(Figure.all.size)].name))
  (across, down) = (random_percentage(edit rng), random_percentage(edit rng))
  match rng.below(5) {
    0 => "{figure} (rows {1 + rng.below(2)})"
    1 => "{figure} (size {size}) (at {across} {down})"
    else => {
      band = spelled(Band.all[rng.below(Band.all.size)].name)
      "{band} {random_line(edit rng, band, few_repeats)} (size {size})"
    }
  }
}

// Returns a field with a G in it, at this depth.
fn random_setting(edit rng: random.Rng, depth: Int) -> Text {
  if depth == 0 {
    earlier = List.filled_by(rng.below(3), _ => "({random_outline(edit rng)} b)").join(" ")
    later = if rng.chance(0.2) {
      "(chief {random_line(edit rng, "chief", few_repeats)} b)"
    } else {
      ""
    }

    return "(field a {earlier} G {later})"
  }

  inner = random_setting(edit rng, depth - 1)
  if rng.chance(0.5) { return "(field b ({random_outline(edit rng)} {inner}))" }

  division = all_divisions[rng.below(all_divisions.size)]
  line = random_line(edit rng, division, few_repeats)
  "({division} {line} {if rng.chance(0.5) { "{inner} b" } else { "b {inner}" }})"
}

fn random_rows(edit rng: random.Rng) -> Text {
  "(rows {List.filled_by(1 + rng.below(4), _ => "{1 + rng.below(5)}").join(" ")})"
}

// The figures are taken as they are before anything cuts them off.
fn expect_whole_and_apart(setting: Str, group: Str, width: Int) {
  arms = setting.replace("G", group)
  var free = pixels_of("a", setting.replace("G", ""), width)
  picture = full_mask(width, free.bottom)
  for figure in figures_in(arms, width) {
    pixels = figure.mask(picture)
    expect (arms, width, count_shared(pixels, free)) == (arms, width, pixels.count())
    free.remove(pixels)
  }
}

// An escutcheon's corners come nearest to the edge of its circle.
test "every figure lies whole in its room, and overlaps no other, at any width" (seed: u32) {
  var rng = random.new(seed)
  setting = random_setting(edit rng, rng.below(3))
  figure = if rng.chance(0.5) { Figure.escutcheon } else { Figure.all[rng.below(Figure.all.size)] }
  group = "({spelled(figure.name)} {random_rows(edit rng)} c)"
  for widest in [30, 100, 400] {
    expect_whole_and_apart(setting, group, 1 + rng.below(widest))
  }
}

test "a group is arranged the same way at every width" (seed: u32) {
  var rng = random.new(seed)
  setting = random_setting(edit rng, rng.below(3))
  arms = setting.replace("G", "(billet {random_rows(edit rng)} c)")
  wide = billets_in(arms, 32_768)
  for widest in [100, 1000, 32_768] {
    width = 1 + rng.below(widest)
    billets = billets_in(arms, width)
    scale = F64(width) / 32_768.0
    for (found, expected) in [
      (billets.map(each => each.center.x), wide.map(each => scale * each.center.x)),
      (billets.map(each => each.center.y), wide.map(each => scale * each.center.y)),
      (billets.map(each => each.size), wide.map(each => scale * each.size)),
    ] {
      expect_near("{arms} at {width}", found, expected)
    }
  }
}

test "a group stays in its room where the picture's height is rounded" {
  for width in 1..=40 {
    expect_whole_and_apart(
      "b (bend indented (repeats 2) (size 40) a G)",
      "(escutcheon (rows 2 1 2) c)",
      width,
    )
  }
}

fn color_at_point(design: Design, point: Point) -> Text {
  match design {
    :plain(_, source) => source.word
    :layered(ground, layers) => {
      top = layers.last_where(layer => model.has_point(layer.shape, point))
        else return color_at_point(ground, point)
      :cover(above) = top.fill else panic("these arms have no counterchange")
      color_at_point(above, point)
    }
  }
}

// A corner that sticks out by a fraction of a pixel seldom covers one, but it could.
test "an escutcheon's top corners are in its room, however the height is rounded" (seed: u32) {
  var rng = random.new(seed)
  setting = random_setting(edit rng, rng.below(3))
  arms = setting.replace("G", "(escutcheon {random_rows(edit rng)} c)")
  width = 1 + rng.below(100)
  empty = design_of(sample_arms(setting.replace("G", "")), width)
  for figure in figures_in(arms, width) {
    :rings([[left, right, ..]]) = figure else panic("an escutcheon is one ring")
    if left == right { continue }
    expect (arms, color_at_point(empty, left), color_at_point(empty, right)) == (arms, "a", "a")
  }
}
