// Reads a row of a mask as runs of pixels, which end at a gap or a seam.
import ./mask { Mask, row_covers }
import ./pixel { Pixel }
import ./seams { Seams }

// `end` is just past the run.
pub data Run { start: Int, end: Int }

pub spec fn Run.first(self, y: Int) -> Pixel { Pixel { x: @start, y } }

pub spec fn Run.has(self, y: Int, pixel: Pixel) -> Bool {
  pixel.y == y and @start <= pixel.x < @end
}

pub spec fn Run.overlaps(self, other: Run) -> Bool { other.start < @end and @start < other.end }

// Whether these pixels are all in the mask, with no seam among them.
pub spec fn Run.is_unbroken(self, mask: Mask, seams: Seams, y: Int) -> Bool {
  (every x in @start..@end { mask.covers(x, y) })
    and every x in @start + 1..@end { not seams.left.covers(x, y) }
}

// Whether this run, in row y, shares a column that has no seam with a run of the row above.
pub spec fn Run.is_open_to(self, above: Run, seams: Seams, y: Int) -> Bool {
  any x in max(@start, above.start)..min(@end, above.end) { not seams.above.covers(x, y) }
}

pub fn Run.touches(self, above: Run, seams: Seams, y: Int) -> Bool {
  claim result == @is_open_to(above, seams, y)

  for x in max(@start, above.start)..min(@end, above.end) {
    if not seams.above.has(x, y) { return true }
  }

  false
}

// Whether these are all the runs in one row of the mask, in order.
pub spec fn are_runs_of(runs: [Run], mask: Mask, seams: Seams, y: Int) -> Bool {
  are_in_order(runs)
    and (every run in runs {
      run.is_unbroken(mask, seams, y)
        and (seams.left.covers(run.end, y) or not mask.covers(run.end, y))
    })
    and every pixel: Pixel {
      if pixel.y == y and pixel.is_in(mask) {
        any run in runs { run.has(y, pixel) }
      }
    }
}

pub spec fn are_in_order(runs: [Run]) -> Bool {
  (every run in runs { run.start < run.end })
    and every later in 0..runs.size, earlier in 0..later { runs[earlier].end <= runs[later].start }
}

// Replaces the list's runs with those in one row of the mask.
pub fn read_runs(mask: Mask, seams: Seams, y: Int, edit runs: List<Run>) {
  claim are_runs_of(runs, mask, seams, y)

  row = mask.row(y)
  if seams.left.top <= y < seams.left.bottom {
    find_runs(row, seams.left.row(y), edit runs)
  } else {
    find_runs(row, [], edit runs)
  }
}

// Returns where those that share a column with this run start and end, looking from `from` on.
pub fn Run.overlapping(self, others: [Run], from: Size) -> (Size, Size) {
  proved require are_in_order(others), @start < @end, from <= others.size
  proved require every passed in 0..from { others[passed].end <= @start }
  claim result.0 <= result.1 <= others.size
  claim every passed in 0..result.0 { others[passed].end <= @start }
  claim every at, other in others { @overlaps(other) == (result.0 <= at < result.1) }

  var start = from
  while start < others.size and others[start].end <= @start { start += 1 }
  var end = start
  while end < others.size and others[end].start < @end { end += 1 }
  (start, end)
}

// Whether these are all of the row's runs that come before `limit`, in order.
spec fn are_runs_before(runs: [Run], row: [u64], cuts: [u64], limit: Int) -> Bool {
  (every run in runs { is_run(run, row, cuts) and run.end <= limit })
    and are_in_order(runs)
    and every x in 0..limit {
      if row_covers(row, x) {
        any run in runs { run.start <= x < run.end }
      }
    }
}

spec fn is_run(run: Run, row: [u64], cuts: [u64]) -> Bool {
  0 <= run.start < run.end and is_break(row, cuts, run.end) and every x in run.start..run.end {
    row_covers(row, x) and is_break(row, cuts, x) == (x == run.start)
  }
}

// Whether a run starts or ends at this pixel's left side.
spec fn is_break(row: [u64], cuts: [u64], x: Int) -> Bool {
  row_covers(row, x) != row_covers(row, x - 1) or row_covers(row, x) and row_covers(cuts, x)
}

// `cuts` has the pixels with a seam on their left. It's inline so that having none costs nothing.
inline fn find_runs(row: [u64], cuts: [u64], edit runs: List<Run>) {
  claim are_runs_before(runs, row, cuts, 64 * row.size)

  runs.clear()
  var start: Int? = none
  for at, word in row {
    var changes = changes_in(word, start is not none) | (word & (cuts.get(at) else 0))
    spec var bit = 0
    while changes != 0 {
      invariant 0 <= bit <= 64 and has_scanned(row, cuts, 64 * at + bit, runs, start)
      invariant every each in 0..64 {
        has_bit(changes, each) == (each >= bit and is_break(row, cuts, 64 * at + each))
      }

      lowest = take_lowest_bit(edit changes)
      x = 64 * at + lowest
      prove every each in 64 * at + bit..x {
        row_covers(row, each) == (start is not none) and not is_break(row, cuts, each)
      }

      if start.take() is some(from) { runs.push(Run { start: from, end: x }) }
      if (word >> lowest) & 1 == 1 { start = x }
      spec bit = x - 64 * at + 1
    }

    prove every each in 64 * at + bit..64 * at + 64 {
      row_covers(row, each) == (start is not none) and not is_break(row, cuts, each)
    }
  }

  if start is some(from) { runs.push(Run { start: from, end: 64 * row.size }) }
}

// `start` is where the run began that hasn't ended before `limit`, if there is one.
spec fn has_scanned(row: [u64], cuts: [u64], limit: Int, runs: [Run], start: Int?) -> Bool {
  from =
    start else return are_runs_before(runs, row, cuts, limit) and not row_covers(row, limit - 1)
  0 <= from < limit
    and are_runs_before(runs, row, cuts, from)
    and every x in from..limit { row_covers(row, x) and is_break(row, cuts, x) == (x == from) }
}

// Returns a bit for each pixel that differs from the one on its left.
inline fn changes_in(word: u64, starts_inside: Bool) -> u64 {
  claim every bit in 0..64 {
    has_bit(result, bit)
      == (has_bit(word, bit) != if bit == 0 { starts_inside } else { has_bit(word, bit - 1) })
  } by bits

  word ^ ((word <<% 1) | (if starts_inside { 1 } else { 0 }))
}

inline fn take_lowest_bit(edit word: u64) -> Int {
  require word != 0
  claim has_bit(old word, result) by bits
  claim every bit in 0..64 {
    if bit < result { not has_bit(old word, bit) }
  } by bits

  claim every bit in 0..64 {
    has_bit(word, bit) == (bit > result and has_bit(old word, bit))
  } by bits

  lowest = word.trailing_zeros()
  word &= word - 1
  lowest
}
