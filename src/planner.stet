// Approves or refuses a nest's requests, each on top of those that were approved before it.
import ./answer { Answer }
import ./collision { Collision, Condition, Direction, direction_in, find_collision, meet }
import ./dependence { Dependence, carried_by, depends, lists_all_between, shared_loops }
import ./extent { stays_inside }
import ./kernel { Access, Change, Counter }
import ./linear { Point, point_of }
import ./question { collide }
import ./reduction { Reduction }
import ./schedule { Schedule, agree_outside }

// A dependence whose order the loop `culprit` wouldn't keep. There are no iterations to show if
// the solver could neither find them nor rule them out.
pub data Violation { dependence: Dependence, culprit: Counter, collision: Collision? }

// An approval has the declarations that it relies on.
pub type Verdict =
  | approved(relied_on: Set<(Reduction, Text)>)
  | refused(List<Violation>)
  | not_nested(Counter, Counter)

pub type Planner {
  pub readonly accesses: List<Frozen<Access>>,
  pub readonly dependences: List<Dependence>,
  pub readonly schedule: Schedule,
  effort: Size,
}
  claim every source in @accesses {
    every sink in @accesses { lists_all_between(@dependences, source, sink) }
  }

pub fn Planner.new(accesses: [Frozen<Access>], effort: Size) -> Planner {
  // A subscript that left its array would hide collisions.
  proved require every access in accesses { stays_inside(access) }
  claim result.accesses == accesses and identical(result.schedule, Schedule())

  Planner {
    accesses,
    dependences: dependence.find_dependences(accesses, effort),
    schedule: Schedule(),
    effort,
  }
}

// Both are declared contributions to this reduction, and they combine in the same way.
spec fn are_declared(source: Access, sink: Access, reduction: Reduction) -> Bool {
  source.mode == sink.mode and match reduction {
    :sum => source.mode is :combine(:add, true)
    :peak => source.mode is :combine(:max, true) | :combine(:min, true)
  }
}

spec fn are_exempt(source: Access, sink: Access) -> Bool {
  are_declared(source, sink, :sum) or are_declared(source, sink, :peak)
}

// Two accesses that may change their order leave the same value in their element either way.
pub proof fn exempt_order_is_harmless(source: Access, sink: Access, start: Int, a: Int, b: Int) {
  require are_exempt(source, sink)
  claim source.mode is :combine(one, _)
    and sink.mode is :combine(other, _)
    and other.applied(one.applied(start, a), b) == one.applied(other.applied(start, b), a)
}

// Every possible dependence keeps its order or belongs to a declared sum or a declared search.
pub spec fn is_safe(accesses: [Frozen<Access>], schedule: Schedule) -> Bool {
  every source in accesses {
    every sink in accesses {
      are_exempt(source, sink) or every carrier: Size { is_kept(source, sink, carrier, schedule) }
    }
  }
}

pub spec fn is_kept(source: Access, sink: Access, carrier: Int, schedule: Schedule) -> Bool {
  every first: Point, second: Point {
    if depends(source, sink, carrier, first, second) {
      schedule.keeps_order(schedule.order(shared_loops(source, sink)), first, second)
    }
  }
}

// Its iterations, if it has any, really depend on each other, and the schedule doesn't order them.
pub spec fn Violation.is_real(self, schedule: Schedule) -> Bool {
  some(pair) = @collision else return true
  first = point_of(pair.first)
  second = point_of(pair.second)
  pair.source == @dependence.source
    and pair.sink == @dependence.sink
    and depends(pair.source, pair.sink, @dependence.carrier, first, second)
    and not schedule.keeps_order(
      schedule.order(shared_loops(pair.source, pair.sink)),
      first,
      second,
    )
}

// The culprit is the outermost loop, in the schedule's order, in which the two iterations differ.
// It either reaches the second one first, or is parallel.
pub spec fn Violation.blames_right_loop(self, schedule: Schedule) -> Bool {
  some(pair) = @collision else return true
  first = point_of(pair.first)
  second = point_of(pair.second)
  loops = schedule.order(shared_loops(pair.source, pair.sink))
  not schedule.keeps_order_in(@culprit, first, second) and any depth in 0..loops.size {
    loops[depth] == @culprit and agree_outside(loops, depth, first, second)
  }
}

// One of the declarations is the one that lets the two accesses change their order.
spec fn is_named(declarations: Set<(Reduction, Text)>, source: Access, sink: Access) -> Bool {
  any reduction: Reduction {
    are_declared(source, sink, reduction) and declarations.has((reduction, source.name))
  }
}

pub fn Planner.decide(edit self, change: Change) -> Verdict {
  claim @accesses == old @accesses
  claim identical(
    @schedule,
    if result is :approved(_) { (old @schedule).after(change) } else { old @schedule },
  )
  claim if result is :approved(_) { is_safe(@accesses, @schedule) }

  // An approval names the declaration of every reduction whose order it changes.
  claim if result is :approved(relied_on) {
    every source in @accesses {
      every sink in @accesses {
        is_named(relied_on, source, sink)
          or every carrier: Size { is_kept(source, sink, carrier, @schedule) }
      }
    }
  }

  claim (result is not :not_nested(_, _)) == every one in change.moved_loops() {
    every other in change.moved_loops() { one.band == other.band }
  }

  claim if result is :refused(violations) {
    not violations.is_empty() and every violation in violations {
      violation.is_real((old @schedule).after(change))
        and violation.blames_right_loop((old @schedule).after(change))
        and not are_exempt(violation.dependence.source, violation.dependence.sink)
    }
  }

  moved = change.moved_loops()
  if moved.first_where(counter => counter.band != moved[0].band) is some(stray) {
    return :not_nested(moved[0], stray)
  }

  proposed = @schedule.after(change)
  var violations = List<Violation>(), relied_on = Set<(Reduction, Text)>()
  for index, listed in @dependences {
    invariant every found in violations {
      found.is_real(proposed)
        and found.blames_right_loop(proposed)
        and not are_exempt(found.dependence.source, found.dependence.sink)
    }

    invariant if violations.is_empty() {
      every done in @dependences[..index] {
        is_named(relied_on, done.source, done.sink)
          or is_kept(done.source, done.sink, done.carrier, proposed)
      }
    }

    violation = find_violation(listed, proposed, @effort) else continue
    if listed.kind() is :reduction(reduction, is_declared) and is_declared {
      _ = relied_on.add((reduction, listed.source.name))
    } else {
      violations.push(violation)
    }
  }

  if not violations.is_empty() { return :refused(violations) }
  @schedule = proposed
  :approved(relied_on)
}

// Goes from the outermost loop in. At each, it looks for iterations that the loops outside it
// haven't told apart, and that this one would run in the wrong order or at the same time.
fn find_violation(dependence: Dependence, schedule: Schedule, effort: Size) -> Violation? {
  claim if result is none {
    is_kept(dependence.source, dependence.sink, dependence.carrier, schedule)
  }

  claim if result is some(violation) {
    violation.dependence == dependence
      and violation.is_real(schedule)
      and violation.blames_right_loop(schedule)
  }

  loops = schedule.order(dependence.loops())
  var conditions = carried_by(dependence.loops(), dependence.carrier), doubt: Violation? = none
  spec carried = conditions
  for depth, counter in loops {
    invariant every first: Point, second: Point {
      meet(conditions, first, second)
        == (meet(carried, first, second) and agree_outside(loops, depth, first, second))
    }

    invariant if doubt is some(violation) {
      violation.dependence == dependence and violation.collision is none
    }

    invariant doubt is not none or every first: Point, second: Point {
      if depends(dependence.source, dependence.sink, dependence.carrier, first, second) {
        every done in 0..depth {
          if agree_outside(loops, done, first, second) {
            schedule.keeps_order_in(loops[done], first, second)
          }
        }
      }
    }

    match find_disorder(dependence, conditions, counter, schedule, effort) {
      :impossible => {}
      :found(collision) => return Violation { dependence, culprit: counter, collision }
      :undecided => doubt = Violation { dependence, culprit: counter, collision: none }
    }

    conditions.push(Condition { counter, direction: :same })
  }

  doubt
}

fn find_disorder(
  dependence: Dependence,
  conditions: [Condition],
  counter: Counter,
  schedule: Schedule,
  effort: Size,
) -> Answer<Collision> {
  claim if result is :impossible {
    every first: Point, second: Point {
      if collide(dependence.source, dependence.sink, first, second)
          and meet(conditions, first, second) {
        schedule.keeps_order_in(counter, first, second)
      }
    }
  }

  claim if result is :found(pair) {
    first = point_of(pair.first)
    second = point_of(pair.second)
    pair.source == dependence.source
      and pair.sink == dependence.sink
      and meet(conditions, first, second)
      and not schedule.keeps_order_in(counter, first, second)
  }

  backward = find_collision(
    dependence.source,
    dependence.sink,
    conditions + [Condition { counter, direction: :earlier }],
    effort,
  )
  if backward is :found(_) or not schedule.is_parallel(counter) { return backward }

  forward = find_collision(
    dependence.source,
    dependence.sink,
    conditions + [Condition { counter, direction: :later }],
    effort,
  )
  if forward is :impossible { backward } else { forward }
}
