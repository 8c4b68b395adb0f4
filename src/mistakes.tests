// A helper for tests of input that's refused.
import ./form { Mistake }

pub fn mistake_in(attempt: fn() fails Mistake) -> Text {
  attempt() catch e { return "{e.position.line}:{e.position.column}: {e.message}" }
  "no mistake"
}
