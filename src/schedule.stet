// The way that a nest's loops are run, after some requests have been applied.
import ./collision { direction_in }
import ./kernel { Change, Counter }
import ./linear { Point }

// Loops are named by their ids. An empty schedule runs them as they're written.
pub type Schedule { parallel: Set<Size> = Set(), places: Map<Size, Size> = Map() }

pub fn Schedule.new() -> Schedule { Schedule {} }

pub fn Schedule.is_parallel(self, counter: Counter) -> Bool { @parallel.has(counter.at) }

// A loop with a lower place is further out. As written, that's the order of their variables.
pub fn Schedule.place(self, counter: Counter) -> Size {
  @places.get(counter.at) else counter.variable
}

// Returns some nested loops in the order that they now have, the outermost first.
pub fn Schedule.order(self, loops: [Counter]) -> List<Counter> {
  claim is_permutation(result, loops)
  claim every depth in 1..result.size { @place(result[depth - 1]) <= @place(result[depth]) }

  loops.sorted_by(counter => @place(counter))
}

// No two of the loops have the same id or the same place, as is so for those around a statement.
pub spec fn Schedule.tells_apart(self, loops: [Counter]) -> Bool {
  loops.all_distinct(counter => counter.at) and loops.all_distinct(counter => @place(counter))
}

pub fn Schedule.after(self, change: Change) -> Schedule {
  claim every counter: Counter {
    result.is_parallel(counter)
      == (@is_parallel(counter) or (change is :parallel(named) and named.at == counter.at))
  }

  claim if change is :swap(one, other) and one.at != other.at {
    result.place(one) == @place(other) and result.place(other) == @place(one)
  }

  // A loop that the change doesn't move stays in its place.
  claim every counter: Counter {
    if every moved in change.moved_loops() { moved.at != counter.at } {
      result.place(counter) == @place(counter)
    }
  }

  // Reordered loops come in the order that was asked for, in the places that they held before.
  claim if change is :reorder(loops) and @tells_apart(loops) {
    every inner in 0..loops.size {
      every outer in 0..inner { result.place(loops[outer]) < result.place(loops[inner]) }
    }
  }

  claim if change is :reorder(loops) and @tells_apart(loops) {
    every counter in loops {
      any holder in loops { result.place(counter) == @place(holder) }
    }
  }

  // Sorting them leaves no ties.
  prove if change is :reorder(loops) and @tells_apart(loops) {
    holders = @order(loops)
    every inner in 0..holders.size {
      every outer in 0..inner { @place(holders[outer]) < @place(holders[inner]) }
    }
  }

  var changed = copy self
  match change {
    :parallel(counter) => _ = changed.parallel.add(counter.at)
    :swap(one, other) => {
      changed.places[one.at] = @place(other)
      changed.places[other.at] = @place(one)
    }
    :reorder(loops) => for index, holder in @order(loops) {
      invariant if @tells_apart(loops) {
        every done in 0..index { changed.place(loops[done]) == @place(@order(loops)[done]) }
      }

      changed.places[loops[index].at] = @place(holder)
    }
  }

  changed
}

// So `after`'s claims apply to every later request too.
pub proof fn loops_stay_apart(schedule: Schedule, change: Change, loops: [Counter]) {
  require schedule.tells_apart(loops)
  require every moved in change.moved_loops() { loops.has(moved) }
  require change.moved_loops().all_distinct(counter => counter.at)
  claim schedule.after(change).tells_apart(loops)
}

// Returns the loops of a band whose bounds mention a loop that's now inside them.
pub fn Schedule.needing_new_bounds(self, band: [Counter]) -> List<Counter> {
  claim every counter in band {
    result.has(counter) == any inner in band {
      @place(inner) > @place(counter)
        and (counter.first.mentions(inner.variable) or counter.last.mentions(inner.variable))
    }
  }

  // Any other loop's bounds are the same whatever the loops inside it do. They may still have to
  // change, to take over a limit from a loop that has moved outside it.
  claim every counter in band {
    every inner in band {
      if not result.has(counter) and @place(inner) > @place(counter) { counter.ignores(inner) }
    }
  }

  band.filter(
    counter => band.any(inner => @place(inner) > @place(counter) and counter.has_bound_with(inner))
  )
}

// Whether a loop of the band skips values, from a start that mentions a loop that's now inside it.
pub fn Schedule.may_need_new_step(self, counter: Counter, band: [Counter]) -> Bool {
  claim result
    == (counter.step != 1 and counter.step != -1 and any inner in band {
      @place(inner) > @place(counter) and counter.first.mentions(inner.variable)
    })

  // The warning goes under the one about bounds, so it mustn't be due without that.
  claim if result and band.has(counter) { @needing_new_bounds(band).has(counter) }

  counter.skips_values()
    and band.any(inner => @place(inner) > @place(counter) and counter.first.uses(inner.variable))
}

// `first` is sure to run before `second`: the outermost of `loops` in which they differ runs one
// iteration at a time, and reaches `first` first.
pub spec fn Schedule.keeps_order(self, loops: [Counter], first: Point, second: Point) -> Bool {
  every depth in 0..loops.size {
    if agree_outside(loops, depth, first, second) { @keeps_order_in(loops[depth], first, second) }
  }
}

pub spec fn agree_outside(loops: [Counter], depth: Int, first: Point, second: Point) -> Bool {
  every outer in 0..min(depth, loops.size) { direction_in(loops[outer], first, second) is :same }
}

pub spec fn Schedule.keeps_order_in(self, counter: Counter, first: Point, second: Point) -> Bool {
  match direction_in(counter, first, second) {
    :same => true
    :later => not @is_parallel(counter)
    :earlier => false
  }
}
