// The way that a nest's loops are run, after some requests have been applied.
import ./collision { direction_in }
import ./kernel { Change, Counter }
import ./linear { Point }

// Loops are named by their ids. An empty schedule runs them as they're written.
pub type Schedule { parallel: Set<Size> = Set() }

pub fn Schedule.new() -> Schedule { Schedule {} }

pub fn Schedule.is_parallel(self, counter: Counter) -> Bool { @parallel.has(counter.at) }

pub fn Schedule.after(self, change: Change) -> Schedule {
  claim every counter: Counter {
    result.is_parallel(counter)
      == (@is_parallel(counter) or (change is :parallel(named) and named.at == counter.at))
  }

  var changed = copy self
  match change {
    :parallel(counter) => _ = changed.parallel.add(counter.at)
  }

  changed
}

// `first` is sure to run before `second`: the outermost of `loops` in which they differ runs one
// iteration at a time, and reaches `first` first.
pub spec fn Schedule.keeps_order(self, loops: [Counter], first: Point, second: Point) -> Bool {
  every depth in 0..loops.size {
    if agree_outside(loops, depth, first, second) { @keeps_order_in(loops[depth], first, second) }
  }
}

pub spec fn agree_outside(loops: [Counter], depth: Int, first: Point, second: Point) -> Bool {
  every outer in 0..min(depth, loops.size) { direction_in(loops[outer], first, second) is :same }
}

pub spec fn Schedule.keeps_order_in(self, counter: Counter, first: Point, second: Point) -> Bool {
  match direction_in(counter, first, second) {
    :same => true
    :later => not @is_parallel(counter)
    :earlier => false
  }
}
