# loopsafe

loopsafe tells you whether a loop can run in parallel, or nested loops can change places, without
changing what they compute. It's for developers of base stations, and anyone else who speeds up loops
over arrays by hand. Code that goes through antennas, symbols and frequencies has tight deadlines, and
a loop that's wrongly made parallel may pass its tests, since only a few of its iterations collide.

You write your loops in a small [kernel language](#the-kernel-language), with a request for each change
that you have in mind. loopsafe approves or refuses each request. It lists the *dependences*, which are
pairs of accesses that have to keep their order, and names two colliding iterations for each one that
stands in the way. It doesn't run or rewrite your code. Read its [limits](#limits) before you act on an
approval.

## Running it

`stet build` writes the program to tmp/main. Give that a file, as in `tmp/main examples/uplink.kernel`,
or a kernel on standard input. This kernel adds up four antennas. It declares that the additions to y
may come in any order, and asks for a new order and two parallel loops.

```sh
stet build
tmp/main <<'END'
array x[4][14][12] array y[14][12]
sum y
reorder f, s, a
parallel f
parallel a
for a in 0..4 { for s in 0..14 { for f in 0..12 {
  y[s][f] += x[a][s][f]
} } }
END
```
```
Loop a at line 6 has 1 dependence
  sum  y[s][f] (line 7) -> y[s][f] (line 7)  (a <, s =, f =)

APPROVED reorder f, s, a (line 3)
  the order is now f, s, a

APPROVED parallel f (line 4), on top of 1 approved request

APPROVED parallel a (line 5), on top of 2 approved requests
  relies on the declared sum y, whose additions may be reordered or overlap

3 requests: 3 approved, 0 refused
```

In the next kernel, each symbol uses the one before it. Swapping the loops would read `h[1][1]` before
it's written, so that request is refused.

```sh
tmp/main <<'END'
array h[14][3301]
swap s, f
parallel f
for s in 1..14 {
  for f in 0..3300 {
    h[s][f] = 0.5 * h[s - 1][f + 1]
  }
}
END
```
```
Loop s at line 4 has 1 dependence
  flow  h[s][f] (line 6) -> h[s - 1][f + 1] (line 6)  (s <, f >)

REFUSED swap s, f (line 2)
  flow dependence h[s][f] (line 6) -> h[s - 1][f + 1] (line 6), direction (s <, f >)
    first  s=1 f=1  writes h[1][1]
    then   s=2 f=0  reads h[1][1]
    loop f could run these in the opposite order

APPROVED parallel f (line 3)

2 requests: 1 approved, 1 refused
```

A dependence is `flow` (a write, then a read), `anti` (a read, then a write), `output` (two writes),
`sum` (two additions) or `peak` (two updates by a search). For each loop, `<` says that the first
access is in an earlier iteration than the second, `=` in the same and `>` in a later one. `<=`, `>=`,
`<>` and `*` combine those.

The program exits with 0 if every request is approved, 1 if any is refused, 2 if the kernel or the
command line is wrong, and 3 if the output was lost.

## The kernel language

| Write | For |
|-|-|
| `const symbols = 14` | a named integer |
| `param n in 12..=3276 step 12` | a size that's known at run time. A request has to be safe for all its values |
| `array x[symbols][n]`, `scalar t` | storage, indexed from 0. Inside a loop, it's *private*: each iteration gets its own |
| `sum x` | letting additions to x come in any order, from here to the end of the enclosing loop or file |
| `peak x` | letting [searches](#searches) in x come in any order, as far as `sum x` would reach |
| `for f in 0..n { … }` | a loop. `..` leaves out the end, `..=` includes it, and a constant `step` may be negative |
| `x[s][f] = conj(w[f]) * t` | an assignment, also with `+=`, `-=`, `*=` or `/=` |
| `parallel f` | a request to run f's iterations at the same time |
| `swap s, f` | a request to exchange two loops |
| `reorder f, s, a` | a request to put these loops in this order, the outermost first |

- Subscripts, bounds and sizes are made of the counters and parameters, as in `2 * f + n - 1`, and
  may use [`/`, `%`, `min` and `max`](#blocks-rings-and-edges).
- `//` begins a comment, and `;` is optional.
- A request stands just before a loop, and names that loop or those inside it.
- Each request is judged on top of those approved before it, so the approved ones are safe together.
- `t += e`, `t -= e` and `t = … + t + …` are recognized as sums. If you haven't declared one, the
  refusal says so.

## Searches

A search is `t = max(t, e)` or `t = min(t, e)`, with the arguments in either order, and nothing but
parentheses around the call. t is a scalar, or an element with the same subscripts on both sides. A
search counts as one access, and may change its order only if you declare `peak t`.

```
array x[839]
scalar best
peak best
parallel k
for k in 0..839 { best = max(best, abs(x[k])) }
```
```
Loop k at line 5 has 1 dependence
  peak  best (line 5) -> best (line 5)  (k <)

APPROVED parallel k (line 4)
  relies on the declared peak best, whose updates may be reordered or overlap

1 request: 1 approved, 0 refused
```

- Any further mention of t is an ordinary read. `t = 2 * max(t, e)` and `t = max(t, a, b)` are a read
  and a write. `sum t` doesn't declare a search, and `peak t` doesn't declare a sum.
- A `max` and a `min` of the same element keep their order, whatever is declared, since it changes the
  result. So do a search and an addition. Different elements of one array don't get in each other's
  way.

## Blocks, rings and edges

Subscripts, loop bounds, array sizes and parameter ranges may use `a / c`, `a % c`, `min(a, b)` and
`max(a, b)`. Here a and b are any integer expressions, and c is a constant other than 0. On constants
they give a constant, so they also work in a `const` or a `step`.

```
param n in 12..=3276 step 12
array x[n] array w[n / 12] array power[n / 12] array bins[4096]
parallel b
for b in 0..n step 64 {
  for f in b..min(b + 64, n) {
    bins[(f + 2458) % 4096] = w[f / 12] * x[f]
    power[f / 12] += abs(x[f])
  }
}
```
```
Loop b at line 4 has 2 dependences
  sum  power[f / 12] (line 7) -> power[f / 12] (line 7)  (b <, f <)
  sum  power[f / 12] (line 7) -> power[f / 12] (line 7)  (b =, f <)

REFUSED parallel b (line 3)
  sum dependence power[f / 12] (line 7) -> power[f / 12] (line 7), direction (b <, f <)
    first  n=72 b=0 f=60   adds to power[5]
    then   n=72 b=64 f=64  adds to power[5]
    loop b could run these at the same time
    if these additions may come in any order, declare above them: sum power

1 request: 0 approved, 1 refused
```

- **Division rounds toward 0,** and `a % c` is `a - c * (a / c)`. So `-7 / 2` is -3, `-7 % 2` is -1
  and `7 % -2` is 1, also where a counter or a parameter has that value. `ring[(f - 1) % 8]` is
  `ring[-1]` when f=0, and is rejected. Write `ring[(f + 7) % 8]`.
- `%` binds like `*` and `/`, from left to right. It can be used in a value too.
- `p[f / 12] = p[f / 12] + e` is a sum. `p[f / 2] = p[f / 3] + e` is a read and a write.

## Limits

### What an approval takes on trust
- **Any unknown name before a parenthesis is trusted as a harmless function,** which only computes a
  value from its arguments. So `parallel i` is approved, with no warning, for `y[i] = next_sample()`,
  and for `x[i] = X(i + 1)` where `x[i + 1]` was meant.
- **`n // 2` is n and a comment.** After `const half = n // 2`, half is n, and the verdicts are about
  that value. Write `n / 2` to divide.
- **A private variable that's read before it's set gets no warning.** `parallel i` is approved for
  `for i in 0..8 { scalar prev; y[i] = x[i] - prev; prev = x[i] }`, since each iteration has its own
  `prev`. To carry a value from one iteration to the next, declare it above the loop.
- Different arrays are taken not to overlap.
- `max` and `min` in a value are taken to mean the larger and the smaller of two values.

### What an approval leaves to you
- **A parallel sum or search needs atomic updates. It may use partial results instead only if nothing
  else in the loop touches those elements,** and an approval doesn't say whether anything does. Under
  `sum p`, `parallel i` is approved for `for i in 1..8 { p[0] += x[i]; p[i] += x[i]; y[i] = p[i] }`.
  That's right with atomic additions. But if each worker adds into its own copy of p, `y[i]` gets only
  part of the total.
- **A NaN can make a search's result depend on its order,** as it does with some `max` and `min`
  functions. Under `peak t`, a parallel `t = max(t, x[i] / x[i])` is approved, though it may meet one.
- A sum's rounding may change with its order.
- The report doesn't work out the new bounds or steps of loops that have changed places.
- When the report says that the bounds need rewriting, that includes the loops that they used.
  After `swap i, j`, the loops `i in 0..9` and `j in 0..=i` become `j in 0..9` and `i in j..9`.
- If a loop's start uses a loop that's now inside it, and its step is neither 1 nor -1, the report adds
  that the step may need rewriting too. After `swap p, f`, the loops
  `for p in 0..2 { for f in p..12 step 2 { … } }` become
  `for f in 0..12 { for p in f % 2..=f % 2 { … } }`, where f goes by 1.

### What you can't write or ask for
- A subscript, a bound or a size can't multiply two variables, use stored data, or call a function
  other than `min` and `max`.
- There's no `%=`.
- Only perfectly nested loops change places.
- A kernel with a subscript that can leave its array is rejected, since it would hide collisions.
- A parameter needs a value for every allowed combination of those above it, even if nothing uses
  it. After `param n in 4..=8`, `param k in 4..n` is rejected with `k has no values when n=4`. A loop
  may be empty. Once it's accepted, a parameter that nothing uses changes no answer.
- A function can't have the name of an array or a scalar that's in scope, since `x(i)` may be meant
  as `x[i]`, and `g (i + 1)` as `g * (i + 1)`. For `max = max(max, x[i])`, rename the scalar.
- Integers have 64 bits, though an element or an unused parameter is shown exactly even if it's larger.
- Loops, parentheses, and `/`, `%`, `min` and `max` of variables each nest less than 500 deep, to
  protect the stack. `f / 2 / 2` nests as `(f / 2) / 2` does.

### What may stay undecided
The divisibility and bounds tests are exact when they finish, and don't try the iterations one by
one. They settle plain loops at the default effort, whether those collide or not. That includes flat
buffers, tiles, interleaved workers, and loops that step from another counter. These are known to be
too hard at times:
- A subscript with four or more counters whose coefficients are large and unrelated, as in a hash.
  The strides of a flat buffer aren't like that.
- A subscript with a dozen counters or so, even with small coefficients.
- A loop that depends on a chain of a hundred or so parameters, each bounded by the one before.
- Many uses of `/`, `%`, `min` and `max`, as in the bit reversal for an FFT of 64 points or more.
- Numbers so large that working with them overflows 64 bits.

A dependence that isn't settled, or one of whose directions isn't, is marked `undecided`, and a request
that might break it is refused. A kernel is rejected with `couldn't show` if the question is whether a
subscript stays inside its array, or a parameter has a value. `--effort N` lets the tests work longer,
which seldom helps with overflow.

### How long it takes
Every pair of accesses to an array is compared, so the list and the time can grow with the square of
the number of accesses to one array, as in a long unrolled body. Eight statements in three or four
plain loops take up to about a second, and deeper nests take longer.

## What's proved, and what's tested

The proofs cover the analysis. Reading your kernel and printing the report are only tested, apart
from the rules below about statements. The proofs hold for every iteration and every value of the
parameters. They go by the real values of `/`, `%`, `min` and `max`, with negative operands too.

**Proved about a statement,** given what its names mean and what its subscripts come to:
- If it's accepted, every array and scalar that its value names is counted as a read, wherever it
  stands, and even if a parenthesis follows. One inside a subscript is rejected, but that's only
  tested.
- Its target is counted as a write, a sum or a search, and `*=` and `/=` read it too.
- It's taken for a sum only if all that it does is add to its target or take from it, and for a search
  only if its whole value is `max` or `min` of its target and one other value. In both, any further
  mention of the target is an ordinary read.
- A sum counts as declared only if a `sum` is in force for its array, and a search only if a `peak` is.

**Proved about the parameters,** given what their ranges come to:
- A later parameter never rules out a value of an earlier one. Whatever allowed values the first few
  have, every later one has a value too.

**Proved about a nest,** given its loops, accesses and requests as the analyzer has read them:
- A request is approved only when every possible dependence in its nest keeps its order or belongs
  to a declared sum or a declared search, under that request together with those approved before it.
  That includes the divisibility and bounds tests: what they call impossible has no solution.
- Two accesses that depend on each other may change their order only if both are declared, and both
  add, both take a `max` or both take a `min`. On exact integers, either order then leaves the same
  value in their element. That isn't proved for numbers that round, saturate or can be NaN.
- If nothing in a kernel is refused, those two rules hold for each nest with all of its requests
  applied. A refused request changes nothing for the later ones.
- A kernel gets verdicts only if every subscript, of a read, a write, a sum or a search, stays inside
  its array.
- `swap` exchanges its two loops. `reorder` puts its loops in the order that was asked for, in the
  places that they held between them. No request moves a loop that it doesn't name.
- An approval names every sum and every peak whose order may change.
- A refusal that shows iterations blames the outermost loop, in the new order, in which they differ.
- After a move, a loop's bounds are found to need rewriting exactly when its start or end uses a loop
  that's now inside it, even within a `/`, `%`, `min` or `max`. Its step is found to be in doubt
  exactly when its start does, and the step is neither 1 nor -1. That the report asks this about the
  right loops is only tested.
- A nest's list has every dependence from one run of a statement to a later run of it or of another,
  and none between two reads.
- A listed dependence has every direction that can happen. Unless it's undecided, it really happens,
  and so does each loop's direction, taken by itself. `(j *, k *)` doesn't say that every combination
  of the two happens.

**Checked on every call,** with a proof that the check is right and can't be skipped. If one of these
checks ever failed, the program would stop.
- Colliding iterations lie within the loop bounds, address exactly the same element, and would really
  lose their order.
- In a message such as `k has no values when n=4`, the values are allowed, and really leave k with
  none.
- The harder questions go to the simplex method. A case that it rules out really has no solution.

**Only tested:**
- Reading the kernel: parsing it, working out subscripts, bounds and sizes, and gathering its
  statements, loops and requests into nests.
- How far a name, a `sum` or a `peak` reaches, private variables, and which loops are perfectly nested.
- That a whole kernel computes the same values with its approved requests applied. The proofs are
  about the order of its accesses.
- That safe requests do get approved, and that valid kernels, parameters, real sums and real
  searches are accepted.
- That an unused parameter never leaves a question undecided, and that a value is found to show for it.
- That ordinary questions get decided, and how fast. The proofs would allow `undecided` for any of
  them.
- The printed report, the kinds of its dependences, its warnings, the messages for mistakes and the
  exit code.

Besides examples, the tests make small random kernels with every kind of statement, declaration,
range and request. Half of them may use `/`, `%`, `min` and `max`, often with negative operands. The
tests compare the list, the warnings, the size check and every line of each verdict with trying every
iteration, and check that too little effort never leads to a wrong approval. They also run those
kernels with the approved requests applied, to see that they compute the same values, and check that
comments, line ends and unused parameters don't change a report. Random lists of parameters are
compared with listing all of their values. Random flat buffers, interleaved workers and stepped loops
of real sizes have to get the right verdict, with nothing undecided.

## Finding your way in the code

| Job | Modules in src/ |
|-|-|
| Running the command | main, analysis, report |
| Reading a kernel | syntax, resolve, scope, integers, assignment |
| Holding what was read | kernel, formula, reduction |
| Checking ranges and sizes | parameters, extent |
| Judging requests | planner, schedule, dependence, collision |
| Putting a question to the solver | question, inequalities, answer |
| Choosing how to solve it | solver, grouping, strategy |
| Solving it | elimination, bisection, slicing, equations, branching |
| Doing the solver's arithmetic | constraints, linear, region, simplex, lattice, whole, budget |

A module's tests are beside it, and its longer proofs are in src/proofs/. src/command/ tests the whole
command, with a file for each subject. analysis.tests compares its reports on the random kernels of
sample_kernels.tests with slow_model.tests, and test/run.sh gives large kernels to the built program.
`stet prove --thorough` checks the proofs, and `stet test --thorough --scripts` runs all of the tests.
