# Notes

## Rules that must always hold
1. A request is approved only when every possible dependence keeps its order, apart from additions to
   a sum that I declared with `sum`, and updates by a search that I declared with `peak`. Those may
   change their order only with their own kind: an addition with an addition, a `max` with a `max`,
   and a `min` with a `min`. Any other use of that array keeps its place.
2. The approved requests are safe together: with all of them applied, my kernel computes what it did
   before, apart from the order in which a declared sum is added up.
3. Two reads never conflict.
4. Any colliding iterations that I'm shown lie within the loop bounds and address exactly the same
   element.
5. When the analyzer can't decide, it says so, and refuses the request or rejects the kernel. It never
   guesses.
6. If my kernel gets verdicts, every array or scalar that's named in a value was counted, even where
   a parenthesis follows its name.
7. If my kernel gets verdicts, they cover every value that I declared for each parameter. No later
   parameter takes any of them away.
8. Every verdict is about the iterations that my kernel really runs and the elements that it really
   touches, with negative operands too. Nothing is approved on an approximation of `/`, `%`, `min` or
   `max`.
9. Once its range is accepted, a parameter that nothing uses changes no verdict or listed dependence,
   and gets no kernel rejected, at any `--effort`. Colliding iterations still show an allowed value
   for it.

## Other rules that a user would notice
- Outermost loops run one after another, so dependences between two of them aren't listed. Nor are
  those within one run of one statement.
- A dependence is listed once for each loop that carries it.
- A name is declared before it's used, and can't hide another. A request that could mean two loops
  is a mistake, with exit code 2.
- No word is reserved, so a variable may be called `sum`, `peak` or `step`.
- A scalar that's called anywhere in a value, even in a subscript, gets `g is a scalar, not a
  function`. One that's declared later, or whose loop has ended, doesn't count. In a target's
  subscript, a range or a size, such a call only gets `expected a linear integer expression`.
- A line, and so a comment, ends at LF, CR LF, CR, or Unicode's next-line, line or paragraph separator.
- In an integer expression, a divisor that uses a counter or a parameter gets `this has to be a
  constant`, and one of 0 gets `this divides by 0`. One that isn't an integer expression at all, such
  as a scalar or `0.5`, gets the message that it would as a `step`. In a value, any divisor will do.
- In an integer expression, `min` with other than two arguments gets `min takes two integers`, and
  likewise `max`. If a scalar or an array of that name is in scope, the call gets the message that it
  would in a value. A constant, a parameter or a counter of that name doesn't get in the way.
- Two subscripts are the same, as a sum or a search needs, if they apply the same operations to the
  same operands once terms are gathered. `min(a, b)` is the same as `min(b, a)`, but `f / 1` isn't the
  same as `f`.
- A dependence between a `max` search and a `min` search has the kind `peak`. No declaration would
  help, so in place of the hint its refusal says `a max and a min have to keep their order, even in a
  declared peak`.
- A dependence between an addition and a search has the kind `flow`, whichever comes first, and its
  refusal has no hint.
- An array may be declared both a `sum` and a `peak`. An approval has a line for each declaration
  that it relies on, in the order of the dependences.
- A counter or a parameter inside `/`, `%`, `min` or `max` counts as used, even in `i % 1`, unless it
  cancels out when terms are gathered, as in `(i - i) / 2` or `i / 2 - i / 2`.
- An array or scalar that's declared between two loops keeps them from changing places.
- A statement that never runs gets a warning, which doesn't change the exit code.
- A parameter whose range is empty and uses no other gets `n has no values`. One that cancels out,
  as in `n - n`, isn't used. Otherwise the message gives a value for every parameter above.
- `couldn't show that k always has a value` can come from too little `--effort`, or from 64-bit
  overflow, as in `n..=9223372036854775807`. A constant range is always decided.
- Parameters and loops that have nothing to do with each other get `--effort` separately, and a hard
  question can use up to 10% more than that.
- A parameter that has no part in a collision or a mistake, such as an unused one, is shown with its
  allowed value that's nearest to 0, or with its first value if its step is neither 1 nor -1.
- Only the first mistake in a kernel is reported, with no verdicts. Its syntax is checked first, then
  its names and ranges, including a parameter with no values, and last its arrays' sizes.
