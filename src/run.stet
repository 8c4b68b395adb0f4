// Reads a row of a mask as runs of pixels.
import ./mask { row_covers }

// `end` is just past the run.
pub data Run { start: Int, end: Int }

// Whether these are all of the row's runs that come before `limit`, in order.
pub spec fn are_runs_before(runs: [Run], row: [u64], limit: Int) -> Bool {
  (every run in runs { is_run(run, row) and run.end <= limit })
    and (every later in 0..runs.size, earlier in 0..later { runs[earlier].end < runs[later].start })
    and every x in 0..limit {
      if row_covers(row, x) {
        any run in runs { run.start <= x < run.end }
      }
    }
}

pub spec fn is_run(run: Run, row: [u64]) -> Bool {
  0 <= run.start < run.end
    and not row_covers(row, run.start - 1)
    and not row_covers(row, run.end)
    and every x in run.start..run.end { row_covers(row, x) }
}

// Replaces the list's runs with this row's.
pub fn find_runs(row: [u64], edit runs: List<Run>) {
  claim are_runs_before(runs, row, 64 * row.size)

  runs.clear()
  var start: Int? = none
  for at, word in row {
    invariant has_scanned(row, 64 * at, runs, start)

    var changes = changes_in(word, start is not none)
    spec var bit = 0
    while changes != 0 {
      invariant 0 <= bit <= 64 and has_scanned(row, 64 * at + bit, runs, start)
      invariant every each in 0..64 {
        has_bit(changes, each)
          == (each >= bit
            and row_covers(row, 64 * at + each) != row_covers(row, 64 * at + each - 1))
      }

      x = 64 * at + take_lowest_bit(edit changes)
      prove every each in 64 * at + bit..x { row_covers(row, each) == (start is not none) }
      prove row_covers(row, x) == (start is none)
      if start.take() is some(from) { runs.push(Run { start: from, end: x }) } else { start = x }
      spec bit = x - 64 * at + 1
    }

    prove every each in 64 * at + bit..64 * at + 64 { row_covers(row, each) == (start is not none) }
  }

  if start is some(from) { runs.push(Run { start: from, end: 64 * row.size }) }
}

// `start` is where the run began that hasn't ended before `limit`, if there is one.
spec fn has_scanned(row: [u64], limit: Int, runs: [Run], start: Int?) -> Bool {
  from = start else return are_runs_before(runs, row, limit) and not row_covers(row, limit - 1)
  0 <= from < limit
    and are_runs_before(runs, row, from)
    and not row_covers(row, from - 1)
    and every x in from..limit { row_covers(row, x) }
}

// Returns a bit for each pixel that differs from the one on its left.
inline fn changes_in(word: u64, starts_inside: Bool) -> u64 {
  claim every bit in 0..64 {
    has_bit(result, bit)
      == (has_bit(word, bit) != if bit == 0 { starts_inside } else { has_bit(word, bit - 1) })
  } by bits

  word ^ ((word <<% 1) | (if starts_inside { 1 } else { 0 }))
}

inline fn take_lowest_bit(edit word: u64) -> Int {
  require word != 0
  claim has_bit(old word, result) by bits
  claim every bit in 0..64 {
    if bit < result { not has_bit(old word, bit) }
  } by bits

  claim every bit in 0..64 {
    has_bit(word, bit) == (bit > result and has_bit(old word, bit))
  } by bits

  lowest = word.trailing_zeros()
  word &= word - 1
  lowest
}
