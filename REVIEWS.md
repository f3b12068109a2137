# Reviews

## 2027-01-08, at de40025

I found one bug, which refuses safe requests and can take minutes to do it. I found no unsafe
approval, no wrong colliding iterations and no panic.

### What I tried
- 9,800 small random kernels against a separate model that runs every iteration. They had sums,
  searches and near misses, private variables, parameters, steps, `/`, `%`, `min` and `max`. Every
  list, verdict, pair of iterations and "relies on" line agreed.
- About 150,000 kernels of real sizes, such as flat buffers, tiles, transposes and bit reversals, some
  with numbers up to 2^40. For those I looked for panics, slow runs and `undecided`.
- By hand: a search against a sum, a read or the opposite search, a `peak` halfway down a body,
  keywords as names, Finnish names, bad bytes in comments, files cut short, 64-bit limits, `--effort`
  from 0 up, deep nesting, long bodies, a full disk, and piping the program into itself.

### Bug: a plain loop over a flat buffer is refused as undecided, and a longer body takes minutes
This clears 273 resource blocks, for 64 antennas and 14 symbols:
```
array x[64 * 14 * 4096]
parallel p
for p in 0..273 { for a in 0..64 { for s in 0..14 { for k in 0..12 {
  x[(14 * a + s) * 4096 + 12 * p + k] = 0
} } } }
```
**The right answer** is 0 dependences and `APPROVED parallel p`. `12 * p + k` stays below 4096, and
listing the 2,935,296 iterations gives as many different elements. README.md allows `undecided` for
many large coefficients, many uses of `/`, `%`, `min` and `max`, or overflow. This has two large
coefficients and none of the rest, and it's the kind of loop that SPEC.md is about.

**The program** lists an undecided output dependence, prints `REFUSED parallel p` with `the tests
couldn't show that loop p keeps its order`, and exits with 1. It approves the kernel if `a` is in
`0..16`, if `k` is written `k / 1` in the subscript, or with `--effort 10000000`.

**The time:** replace the statement with 8 copies of `x[(14 * a + s) * 4096 + 12 * p + k] *= 2`. The
program takes 194 s, lists 276 dependences, of which 192 are undecided and can't happen, and refuses.
With `--effort 10000000` it takes 2.5 s, lists the 84 real ones, and approves.

These safe requests are refused in the same way. The first is tiled, and the second has no coefficient
above 16:
```
array x[64 * 14 * 3276]
parallel b
for b in 0..3264 step 64 { for a in 0..64 { for s in 0..14 { for f in b..b + 64 {
  x[(14 * a + s) * 3276 + f] = 0
} } } }
```
```
param n in 12..=3276 step 12
array x[60000]
parallel a
for a in 0..4 { for b in a..64 step 12 { for c in a..n step 12 {
  x[a + 12 * c] = x[4 * a + 3 * b + 16 * c + 12]
} } }
```
Of 70,000 random linear kernels over such a buffer, 503 had something undecided, and in 151 a refusal
gave that as a reason.

### Known gaps that could hurt, for the owner to decide
- **Any unknown name before a parenthesis is taken for a harmless function.** `parallel i` is approved
  with no warning for `y[i] = next_sample()`, and for `x[i] = X(i + 1)`, a slip for `x[i + 1]`.
  Should functions be declared, or should the report name those that it trusted?
- **An FFT's bit reversal is undecided from 64 points up.** `parallel f` is safe but refused for
  `for f in 0..64 { x[f % 2 * 32 + f / 2 % 2 * 16 + f / 4 % 2 * 8 + f / 8 % 2 * 4 + f / 16 % 2 * 2 + f / 32] = 0 }`.
  More effort settles 64 and 256 points. With 4096, `--effort 100000000` still refuses, after 90 s.
  README.md warns of many uses of `/` and `%`, but base stations use this one.
- **That a search's order doesn't matter is proved only for integers.** Under `peak t`,
  `t = max(t, x[i] / x[i])` is approved, though it may meet a NaN, and some `max` functions then give
  a result that depends on the order. README.md warns about a sum's rounding, and not about this.

The open question in NOTES.md errs on the safe side: a `max` and a `min` of one element are refused,
with the reason.

## 2027-01-08, a second review, at e96c9bf

I found three bugs, all in short linear kernels whose loops have a `step`. Each turns away a safe
kernel, and they may share a cause with each other or with the bug above. I found no unsafe approval
and no panic.

### What I tried
- About 390,000 kernels with stepped loops that start from another counter, parameters that depend on
  each other, and arrays with no room to spare. Also 60,000 with numbers up to the 64-bit limit. I looked
  for panics, slow runs, `undecided` and `couldn't show`, and didn't compare their verdicts with a model.
- 22,000 kernels with up to three of `/`, `%`, `min` and `max` in an access. Four had something
  undecided, and those had several large coefficients, as README.md allows.
- 20,000 kernels with a few tokens changed, against builds of 1acdcf6 and 382050d. All 8,335 that an
  older build accepted get the same report today, as rules 10 and 12 ask.
- By hand: an FFT, Cholesky, LDPC layers, tiled products and stencils, 240 requests in one nest, 1,000
  parameters, the same kernel twice, UTF-16, a link, a folder, and closed input and output.

### Bug 1: a valid kernel is rejected, whatever the effort
Four workers each clear 3 samples in every 32:
```
param n in 16..=61440 step 16
array x[n]
parallel p
for p in 0..12 step 3 { for f in p..n step 32 { for k in 0..3 { x[f + k] = 0 } } }
```
**The right answer** is 0 dependences and `APPROVED parallel p`. `f + k` is at most 11 past a multiple
of 32 that's below n, and n is a multiple of 16. I listed the iterations for every n, and all are
inside the array and different. README.md says that the tests don't step through the iterations, and
that they give up on many large coefficients, many operations or overflow. This has none of those.

**The program** exits with 2 and no verdicts: `4:65: couldn't show that x[f + k] stays inside its
array`. It gives up after 0.02 s, even with `--effort 1000000000000`, which should let it work longer.
It approves the kernel if n only goes up to 4096, or if the subscript is written `f / 1 + k`.

### Bug 2: interleaved workers are refused as undecided, and a longer body takes minutes
```
param n in 64..=61440 step 64
array x[n]
parallel p
for p in 0..9 step 3 { for f in p..n step 16 { for k in 0..3 { x[f + k] = 0 } } }
```
**The right answer** is 0 dependences and `APPROVED parallel p`. The workers take places 0 to 2, 3 to 5
and 6 to 8 of every 16. Listing the iterations for every n agrees.

**The program** lists an undecided output dependence, prints `REFUSED parallel p`, and exits with 1. It
approves with `const n = 61440`, or with `--effort 10000000`.

**The time:** with 6 copies of `x[f + k] *= 2` as the body, it takes over two minutes, lists 153
dependences, and refuses. With `x[f / 1 + k] *= 2` it takes 0.1 s, lists the 45 real ones, and approves.

This is the first review's symptom, with no flat buffer and no coefficient in the subscript, and here
it's common. Of 1,752 random loops of this shape, 218 had a refusal that said `undecided`. In all of
those, p's step was 3, 5, 6 or 7, and n went up to 61440 or more.

### Bug 3: a parameter that nothing uses gets a valid kernel rejected
```
param n in 16..=1228800 step 16
param m in 0..n step 12
array x[n]
parallel p
for p in 0..6 step 3 { for f in p..n step 24 { x[f + 2] = 0 } }
```
**The right answer** is `APPROVED parallel p`, which the program gives in 0.01 s without line 2. m can
always be 0, and NOTES.md says that unused parameters don't make a question harder.

**The program** exits with 2: `5:48: couldn't show that x[f + 2] stays inside its array`. It approves
with `--effort 10000000`.

A lesser case: after an unused `param seed in -1..=9223372036854775807`, the refusal of
`array x[9] parallel i for i in 0..8 { x[i] = x[i + 1] }` says `undecided` and shows no iterations.

### Known gaps that could hurt, for the owner to decide
- **Python's `//` silently drops a division.** After `const n = 8`, the line `const half = n // 2` makes
  half 8. So `array x[16] parallel i for i in 0..8 { x[i] = x[i + half] }` is approved, though it
  collides with the 4 that was meant. Should such a comment get a warning?
- **README.md offers partial sums where they'd change the result.** Under `sum p`, `parallel i` is
  approved for `for i in 1..8 { p[0] += x[i]; p[i] += x[i]; y[i] = p[i] }`. That's right with atomic
  additions. But if each worker adds into its own copy of p, `y[i]` gets only part of the total. The
  report doesn't say that the loop also reads the sum.
- **A swap may need a new step, and the report only speaks of bounds.** After `swap p, f` on
  `for p in 0..2 { for f in p..12 step 2 { … } }`, f has to go by 1. Someone who rewrites only the
  bounds loses half of the iterations.
- **A private variable may be read before it's set.** `parallel i` is approved with no warning for
  `for i in 0..8 { scalar prev; y[i] = x[i] - prev; prev = x[i] }`, where `prev` belongs above the loop.
