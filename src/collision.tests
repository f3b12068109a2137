import ./helpers { in_loops }
import ./resolve
import ./solver

// Searches from a statement's write to its one read, with a direction for each of the outer loops.
fn search(loops: [Text], statement: Str, directions: [Direction]) -> Text {
  source = "array x[1000] array y[99][99] {in_loops(loops, statement)}"
  [nest] = resolve.read_kernel(source) else panic("expected one nest")
  conditions = List.filled_by(directions.size, depth => Condition {
    counter: nest.loops[depth],
    direction: directions[depth],
  })

  match find_collision(nest.accesses[1], nest.accesses[0], conditions, solver.default_effort) {
    :impossible => "impossible"
    :undecided => "undecided"
    :found(collision) => {
      first = nest.loops.map(counter => collision.first[counter.variable])
      second = nest.loops.map(counter => collision.second[counter.variable])
      "{first} and {second} at {collision.element}"
    }
  }
}

test "a collision has one direction" {
  expect search(["i in 1..10"], "x[i] = x[i - 1]", [:later]) == "[1] and [2] at [1]"
  expect search(["i in 1..10"], "x[i] = x[i - 1]", [each(:same, :earlier)]) == "impossible"
}

test "in a loop that counts down, a smaller value is later" {
  expect search(["i in 9..0 step -1"], "x[i] = x[i + 1]", [:later]) == "[2] and [1] at [2]"
  expect search(["i in 9..0 step -1"], "x[i] = x[i + 1]", [:earlier]) == "impossible"
}

test "even and odd elements never meet" {
  expect search(["i in 0..100"], "x[2 * i] = x[2 * i + 1]", []) == "impossible"
  expect search(["i in 0..100 step 2"], "x[i] = x[i + 1]", []) == "impossible"
}

test "the last iteration decides whether the halves overlap" {
  expect search(["i in 0..100"], "x[i] = x[i + 100]", []) == "impossible"
  expect search(["i in 0..=100"], "x[i] = x[i + 100]", []) == "[100] and [0] at [100]"
}

test "a triangle only meets its mirror image on the diagonal" {
  expect search(["i in 0..9", "j in 0..i"], "y[i][j] = y[j][i]", []) == "impossible"
  expect search(["i in 0..9", "j in 0..=i"], "y[i][j] = y[j][i]", [])
    == "[0, 0] and [0, 0] at [0, 0]"
}

test "flattened rows overlap only if they're longer than the stride" {
  statement = "x[12 * s + f] = x[12 * s + f]"
  expect search(["s in 0..14", "f in 0..12"], statement, [:later]) == "impossible"
  expect search(["s in 0..14", "f in 0..13"], statement, [:later]) == "[0, 12] and [1, 0] at [12]"
}

expect search(["i in 0..9"], "x[i] = y[0][i]", []) == "impossible"
expect search(["i in 0..9"], "x[i + 9223372036854775807] = x[i - 9]", []) == "undecided"
