# Reviews

## 2027-01-08, at de40025

I found one bug, which refuses safe requests and can take minutes to do it. I found no unsafe
approval, no wrong colliding iterations and no panic.

### What I tried
- 9,800 small random kernels against a separate model that runs every iteration. They had sums,
  searches and near misses, private variables, parameters, steps, `/`, `%`, `min` and `max`. Every
  list, verdict, pair of iterations and "relies on" line agreed.
- About 150,000 kernels of real sizes, such as flat buffers, tiles, transposes and bit reversals, some
  with numbers up to 2^40. For those I looked for panics, slow runs and `undecided`.
- By hand: a search against a sum, a read or the opposite search, a `peak` halfway down a body,
  keywords as names, Finnish names, bad bytes in comments, files cut short, 64-bit limits, `--effort`
  from 0 up, deep nesting, long bodies, a full disk, and piping the program into itself.

### Bug: a plain loop over a flat buffer is refused as undecided, and a longer body takes minutes
This clears 273 resource blocks, for 64 antennas and 14 symbols:
```
array x[64 * 14 * 4096]
parallel p
for p in 0..273 { for a in 0..64 { for s in 0..14 { for k in 0..12 {
  x[(14 * a + s) * 4096 + 12 * p + k] = 0
} } } }
```
**The right answer** is 0 dependences and `APPROVED parallel p`. `12 * p + k` stays below 4096, and
listing the 2,935,296 iterations gives as many different elements. README.md allows `undecided` for
many large coefficients, many uses of `/`, `%`, `min` and `max`, or overflow. This has two large
coefficients and none of the rest, and it's the kind of loop that SPEC.md is about.

**The program** lists an undecided output dependence, prints `REFUSED parallel p` with `the tests
couldn't show that loop p keeps its order`, and exits with 1. It approves the kernel if `a` is in
`0..16`, if `k` is written `k / 1` in the subscript, or with `--effort 10000000`.

**The time:** replace the statement with 8 copies of `x[(14 * a + s) * 4096 + 12 * p + k] *= 2`. The
program takes 194 s, lists 276 dependences, of which 192 are undecided and can't happen, and refuses.
With `--effort 10000000` it takes 2.5 s, lists the 84 real ones, and approves.

These safe requests are refused in the same way. The first is tiled, and the second has no coefficient
above 16:
```
array x[64 * 14 * 3276]
parallel b
for b in 0..3264 step 64 { for a in 0..64 { for s in 0..14 { for f in b..b + 64 {
  x[(14 * a + s) * 3276 + f] = 0
} } } }
```
```
param n in 12..=3276 step 12
array x[60000]
parallel a
for a in 0..4 { for b in a..64 step 12 { for c in a..n step 12 {
  x[a + 12 * c] = x[4 * a + 3 * b + 16 * c + 12]
} } }
```
Of 70,000 random linear kernels over such a buffer, 503 had something undecided, and in 151 a refusal
gave that as a reason.

### Known gaps that could hurt, for the owner to decide
- **Any unknown name before a parenthesis is taken for a harmless function.** `parallel i` is approved
  with no warning for `y[i] = next_sample()`, and for `x[i] = X(i + 1)`, a slip for `x[i + 1]`.
  Should functions be declared, or should the report name those that it trusted?
- **An FFT's bit reversal is undecided from 64 points up.** `parallel f` is safe but refused for
  `for f in 0..64 { x[f % 2 * 32 + f / 2 % 2 * 16 + f / 4 % 2 * 8 + f / 8 % 2 * 4 + f / 16 % 2 * 2 + f / 32] = 0 }`.
  More effort settles 64 and 256 points. With 4096, `--effort 100000000` still refuses, after 90 s.
  README.md warns of many uses of `/` and `%`, but base stations use this one.
- **That a search's order doesn't matter is proved only for integers.** Under `peak t`,
  `t = max(t, x[i] / x[i])` is approved, though it may meet a NaN, and some `max` functions then give
  a result that depends on the order. README.md warns about a sum's rounding, and not about this.

The open question in NOTES.md errs on the safe side: a `max` and a `min` of one element are refused,
with the reason.
