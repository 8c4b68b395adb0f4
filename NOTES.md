# Notes

## Open questions
- **How small is "too small to show its pattern"?** The spec doesn't say. Here an area shows its
  pattern if one whole repeat of it fits inside, as a square that's clear of the outlines.
- **Should a line part two neighbors of the same color?** Here it doesn't, since the spec has them
  "share one continuous pattern". So a red figure on a red field can't be seen, as in a painting.

## Rules that must always hold
1. Every pixel inside the shield has exactly one color before hatching, and none outside has any.
2. Areas of the same color share one continuous pattern.
3. A pattern is never stretched. At every size it's the key's pattern, pixel for pixel.
4. A counterchanged figure exchanges two colors of the field beneath it, and changes nothing else.
5. An area that's too small to show its pattern is flagged for a written note.
6. A mistake in the arms or the key is reported with its place, and nothing is drawn from it.
