// What the solver works on. A *row* is an expression that has to be at least 0, and an equation is
// two opposite rows. A *fork* chooses between two rows, as a quotient or a minimum needs.
import ./linear { Linear, Number, Point }

pub spec fn satisfies(point: Point, rows: [Linear]) -> Bool {
  every row in rows { row.value(point) >= 0 }
}

pub spec fn has_no_solution(rows: [Linear]) -> Bool {
  every point: Point { not satisfies(point, rows) }
}

pub spec fn implies(rows: [Linear], others: [Linear]) -> Bool {
  every point: Point {
    if satisfies(point, rows) { satisfies(point, others) }
  }
}

// Where `test` is at least 0, `then` has to be too. Everywhere else, `otherwise` has to be.
pub data Fork { test: Linear, then: Linear, otherwise: Linear }

pub spec fn Fork.holds_at(self, point: Point) -> Bool {
  if @test.value(point) >= 0 { @then.value(point) >= 0 } else { @otherwise.value(point) >= 0 }
}

pub spec fn solves(point: Point, rows: [Linear], forks: [Fork]) -> Bool {
  satisfies(point, rows) and every fork in forks { fork.holds_at(point) }
}

pub spec fn is_unsolvable(rows: [Linear], forks: [Fork]) -> Bool {
  every point: Point { not solves(point, rows, forks) }
}

pub fn Fork.width(self) -> Size { max(@test.width(), max(@then.width(), @otherwise.width())) }

// Returns the rows for each way that the fork can go.
pub fn Fork.sides(self) -> (List<Linear>, List<Linear>) {
  claim if succeeds {
    every point: Point {
      @holds_at(point) == (satisfies(point, result.0) or satisfies(point, result.1))
    }
  }

  ([@test, @then], [@test.times(-1).plus_constant(-1), @otherwise])
}

pub fn Fork.is_broken_by(self, values: [Int]) -> Bool {
  if @test.evaluate(values) >= 0 {
    @then.evaluate(values) < 0
  } else {
    @otherwise.evaluate(values) < 0
  }
}

// Reduces the rows, and drops those that say nothing or say less than a parallel one. Returns none
// if a row is a negative constant.
pub fn simplify(rows: [Linear]) -> List<Linear>? {
  claim if result is some(simpler) { implies(rows, simpler) } else { has_no_solution(rows) }

  var tightest = Map<List<Number>, Linear>()
  for given in rows {
    row = given.reduced()
    if row.is_constant() {
      if row.constant < 0 { return none }
    } else if not (tightest.get(row.coefficients) is some(kept) and kept.constant <= row.constant) {
      tightest[row.coefficients] = row
    }
  }

  tightest.values()
}
