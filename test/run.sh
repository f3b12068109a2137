#!/bin/sh
# Tests the output and exit codes of the built program, $PROGRAM. It runs in an empty folder.
set -eu

# Runs a command, saves what it prints in the files out and err, and checks its exit code.
expect_exit() {
  expected_code=$1
  shift
  code=0
  "$@" > out 2> err || code=$?
  if [ "$code" != "$expected_code" ]; then
    echo "$*: expected exit code $expected_code, but got $code: $(cat err)"
    exit 1
  fi
}

expect_text() {
  grep -qF -- "$2" "$1" || { echo "expected '$2' in $1, but got: $(cat "$1")"; exit 1; }
}

expect_exit 1 "$PROGRAM" "$(dirname "$0")/../examples/uplink.kernel"
expect_text out 'REFUSED swap s, f (line 26)'
expect_text out '7 requests: 6 approved, 1 refused'

# The loops' sizes cost nothing: this one has a single collision in a trillion iterations.
echo 'array x[2000000000000] parallel i for i in 0..1000000000000 { x[i] = x[i + 999999999999] }' > in
expect_exit 1 "$PROGRAM" in
expect_text out 'then   i=999999999999  writes x[999999999999]'

# A long kernel.
{
  echo 'param n in 1..=3300 array x[64][14][3301]'
  for _ in $(seq 2000); do
    echo 'swap a, f parallel s'
    echo 'for a in 1..64 { for s in 0..14 { for f in 0..n { x[a][s][f] = x[a - 1][s][f + 1] } } }'
  done
} > in
expect_exit 1 "$PROGRAM" in
expect_text out '4,000 requests: 2,000 approved, 2,000 refused'

# An unrolled body, where every two statements have to be compared.
{
  echo 'array x[900000] parallel a swap a, s for a in 0..64 { for s in 0..14 {'
  for k in $(seq 300); do echo "x[14000 * a + 1000 * s + $k] *= 2"; done
  echo '} }'
} > in
expect_exit 0 "$PROGRAM" < in
expect_text out 'has 0 dependences'

# Unrolled searches through a trillion values, where every two statements meet in one element.
{
  echo 'array x[1000000000200] scalar best peak best parallel k for k in 0..1000000000000 step 200 {'
  for k in $(seq 200); do echo "best = max(best, abs(x[k + $k]))"; done
  echo '}'
} > in
expect_exit 0 "$PROGRAM" in
expect_text out 'relies on the declared peak best'

# A long header of parameters, of which the nest uses one.
{
  for k in $(seq 60); do echo "param p$k in 12..=96 step 12"; done
  echo 'array x[14][99] parallel f for s in 1..14 { for f in 0..p1 { x[s][f] = x[s - 1][f] } }'
} > in
expect_exit 0 "$PROGRAM" in

# A long chain of parameters with a billion values, of which only the last can be left with none.
{
  echo 'param p0 in 12..=1000000000 step 12'
  for k in $(seq 60); do echo "param p$k in p$((k - 1))..=1000000000"; done
  echo 'param k in p60..1000000000'
} > in
expect_exit 2 "$PROGRAM" in
expect_text err 'in:62:7: k has no values when p0='
expect_text err ' p60=1000000000'

# Long bodies over a flat buffer and in interleaved workers. Each takes well under a second.
{
  echo 'array x[64 * 14 * 4096] parallel p'
  echo 'for p in 0..273 { for a in 0..64 { for s in 0..14 { for k in 0..12 {'
  for _ in $(seq 8); do echo 'x[(14 * a + s) * 4096 + 12 * p + k] *= 2'; done
  echo '} } } }'
} > in
expect_exit 0 timeout 10 "$PROGRAM" in
expect_text out 'has 84 dependences'
[ "$(grep -c '(p =, a =, s =, k =)$' out)" = 84 ]

{
  echo 'param n in 64..=61440 step 64 array x[n] parallel p'
  echo 'for p in 0..9 step 3 { for f in p..n step 16 { for k in 0..3 {'
  for _ in $(seq 6); do echo 'x[f + k] *= 2'; done
  echo '} } }'
} > in
expect_exit 0 timeout 10 "$PROGRAM" in
expect_text out 'has 45 dependences'
[ "$(grep -c '(p =, f =, k =)$' out)" = 45 ]

# Blocks, rings and edges, with three operations in an access. Each has to be decided.
for carriers in 3276 999999996; do
  for subscript in \
    '(f + 2458) % 4096 / 12 % 273' \
    'f % 32 * 103 + f / 32 + s % 2' \
    '(3276 * s + f) / 12 % 273 + min(a, 31)' \
    'min(f, 5 * f) / 4 + (f - s) % 7 + 7' \
    '(2 * ((1000000000 * s + f) % 6) + f) / 2 % 500000000' \
    '(1000003 * f + 7 * a) % 999999937 + f / 1000000000'
  do
    {
      echo "param n in 12..=$carriers step 12 array x[2000000000] swap a, s parallel f parallel s"
      echo 'for a in 0..64 { for s in 0..14 { for b in 0..n step 64 { for f in b..min(b + 64, n) {'
      echo "x[$subscript] = 2 * x[$subscript + 1] } } } }"
    } > in
    expect_exit 1 "$PROGRAM" in
    if grep -q undecided out; then echo "x[$subscript] is undecided"; exit 1; fi
  done
done

# Hundreds of operations in an access make wide rows, which use up the effort sooner.
{
  printf 'array x[2000000000] parallel f for f in 0..1000000000 { x[f'
  for k in $(seq 498); do printf ' %% %d' $((100000 - 7 * k)); done
  echo '] = 1 }'
} > in
expect_exit 2 "$PROGRAM" in
expect_text err "couldn't show that"

expect_exit 2 "$PROGRAM" missing
expect_text err 'no such file or folder'

expect_exit 0 "$PROGRAM" --help
expect_text out usage
