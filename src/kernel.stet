// What the analysis knows about a kernel: its loops, and the elements that they read and write.
//
// An *iteration* is a value for each variable in scope. The variables are numbered from the outside
// in, so two accesses agree on the numbers of the loops that they share.
import ./linear { Linear, Number }

// A loop's counter goes from `first` by `step`, and doesn't pass `last`. If it skips values, the
// variable after its own holds the number of steps taken. `at`, its place in the source, is its id.
pub data Counter {
  name: Text,
  at: Size,
  line: Int,
  variable: Size,
  first: Linear,
  last: Linear,
  step: Number,
} where step != 0

pub fn Counter.skips_values(self) -> Bool { @step.abs() > 1 }

pub fn Counter.variable_count(self) -> Size {
  if @skips_values() { 2 } else { 1 }
}

pub table Mode | verb: Str | writes: Bool {
  read         | "reads"   | false
  write        | "writes"  | true
}

// One mention of an array or a scalar. `array` and `statement` are places in the source, which
// serve as ids. `loops` are those around it, the outermost first, and `width` counts their
// variables.
pub data Access {
  array: Size,
  name: Text,
  subscripts: List<Linear>,
  mode: Mode,
  text: Text,
  line: Int,
  statement: Size,
  loops: List<Counter>,
  width: Size,
}

// An outermost loop and all that's in it, or a statement outside any loop. Nests always run one
// after another, so each is analyzed alone.
pub data Nest { loops: List<Counter> = [], accesses: List<Frozen<Access>> = [] }
