# Notes

## Open questions
- SPEC.md doesn't define the kernel language, so this project does, in README.md. If the developers
  already have a syntax, the parser has to follow it.
- Are several requests alternatives, or all to be applied? A swap and a parallel loop can each be
  safe alone and unsafe together. We take the safer reading: each request is judged together with
  those approved before it.

## Rules that must always hold
1. A request is approved only when every possible dependence keeps its order or belongs to a
   declared sum.
2. The approved requests are safe together: with all of them applied, my kernel computes what it did
   before, apart from the order in which a declared sum is added up.
3. Two reads never conflict.
4. Any colliding iterations that I'm shown lie within the loop bounds and address exactly the same
   element.
5. Only additions to a sum that I declared may change their order. Any other use of that array keeps
   its place.
6. When the analyzer can't decide, it says so and refuses. It never guesses.
