// A kernel's parameters. Every question is about the runs that all of them allow together, so one
// whose range could be empty would hide the collisions for some values of those above it.
import ./kernel { Counter }
import ./linear { Point }

spec fn allow(counters: [Counter], run: Point) -> Bool {
  every counter in counters { counter.allows(run) }
}

spec fn agree_on(counters: [Counter], one: Point, other: Point) -> Bool {
  every counter in counters { one.at(counter.variable) == other.at(counter.variable) }
}

// Whatever values are declared for the first few parameters, there's a run of all that has them.
spec fn keep_every_value(counters: [Counter]) -> Bool {
  every count in 0..=counters.size, declared: Point {
    if allow(counters[..count], declared) {
      any run: Point {
        allow(counters, run) and agree_on(counters[..count], run, declared)
      }
    }
  }
}

pub type Parameters { pub readonly counters: List<Counter> }
  claim keep_every_value(@counters)

pub fn Parameters.new() -> Parameters { Parameters { counters: [] } }

pub fn Parameters.add(edit self, parameter: Counter) {
  claim if succeeds { @counters == old @counters + [parameter] }

  @counters.push(parameter)
}
