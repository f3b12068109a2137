import ./resolve
import ./solver

fn problem_in(source: Str, effort: Size = solver.default_effort) -> Text {
  for nest in resolve.read_kernel(source) {
    for access in nest.accesses {
      check(access, effort) catch e { return e.message }
    }
  }

  "none"
}

test "a subscript may reach both ends of its array, and no further" {
  expect problem_in(`array x[9] for i in 0..9 { x[i] = x[8 - i] }`) == "none"
  expect problem_in(`array x[9] for i in 0..9 { x[i] = x[i - 1] }`)
    == "x[-1] is outside the array x[9] when i=0"
  expect problem_in(`array x[9] x[9] = 0`) == "x[9] is outside the array x[9]"
}

test "an element is shown even if it's beyond 64 bits" {
  expect problem_in(`array x[2][9] for i in 2..3 { x[i][4611686018427387904 * i] = 0 }`)
    == "x[2][9223372036854775808] is outside the array x[2][9] when i=2"
}

test "a row can't run over into the next" {
  expect problem_in(`array x[2][9] for i in 0..9 { x[0][i + 1] = 0 }`)
    == "x[0][9] is outside the array x[2][9] when i=8"
}

test "a size may depend on a parameter, or on the loop that owns the array" {
  expect problem_in(`param n in 1..9 array x[n] for i in 0..n { x[i] = x[0] }`) == "none"
  expect problem_in(`param n in 1..9 array x[n] x[1] = 0`)
    == "x[1] is outside the array x[1] when n=1"
  expect problem_in(`for i in 5..9 { array x[i] x[i - 1] = x[i] }`)
    == "x[5] is outside the array x[5] when i=5"
}

test "only values that a counter takes matter" {
  expect problem_in(`array x[9] for i in 0..12 step 4 { x[i] = 0 }`) == "none"
}

expect problem_in(`array x[9] for i in 0..9 { x[i] = 0 }`, effort: 0)
  == "couldn't show that x[i] stays inside its array"
