// Lists the ways in which one access has to wait for another.
import ./collision { Condition, Direction, direction_in, find_collision, meet }
import ./kernel { Access, Counter }
import ./linear { Point }
import ./question { collide }
import ./reduction { Reduction }

// The loops that are around both accesses, the outermost first.
pub fn shared_loops(source: Access, sink: Access) -> List<Counter> {
  claim result.is_prefix_of(source.loops) and result.is_prefix_of(sink.loops)
  claim result.size == min(source.loops.size, sink.loops.size)
    or source.loops[result.size] != sink.loops[result.size]

  var count = 0
  while count < min(source.loops.size, sink.loops.size)
      and source.loops[count] == sink.loops[count] {
    count += 1
  }

  copy source.loops[..count]
}

// The source's iteration `first` runs before the sink's `second`, they touch the same element, and
// at least one writes it. `carrier` is the depth of the outermost shared loop in which they differ.
// If there's none, it's the number of shared loops, and the statements' order decides.
pub spec fn depends(
  source: Access,
  sink: Access,
  carrier: Int,
  first: Point,
  second: Point,
) -> Bool {
  loops = shared_loops(source, sink)
  (source.mode is not :read or sink.mode is not :read)
    and collide(source, sink, first, second)
    and 0 <= carrier <= loops.size
    and every depth in 0..carrier { direction_in(loops[depth], first, second) is :same }
    and if carrier < loops.size {
      direction_in(loops[carrier], first, second) is :later
    } else {
      source.statement < sink.statement
    }
}

// Some two iterations that depend on each other have this direction in the shared loop at `depth`.
spec fn happens(
  source: Access,
  sink: Access,
  carrier: Int,
  depth: Int,
  direction: Direction,
) -> Bool {
  loops = shared_loops(source, sink)
  0 <= depth < loops.size and any first: Point, second: Point {
    depends(source, sink, carrier, first, second)
      and direction_in(loops[depth], first, second) == direction
  }
}

// The list has every direction that happens in the loop at `depth`, and if it's exact, no other.
spec fn describes(
  directions: [Direction],
  is_exact: Bool,
  source: Access,
  sink: Access,
  carrier: Int,
  depth: Int,
) -> Bool {
  every direction: Direction {
    if happens(source, sink, carrier, depth, direction) {
      directions.has(direction)
    } else {
      not (is_exact and directions.has(direction))
    }
  }
}

// Any collision that first differs at `carrier`, and goes forward there, would be a dependence.
spec fn may_depend(source: Access, sink: Access, carrier: Int) -> Bool {
  depth = shared_loops(source, sink).size
  (source.mode is not :read or sink.mode is not :read)
    and (carrier < depth or (carrier == depth and source.statement < sink.statement))
}

// Stands for all the iterations for which `depends` holds. `directions` has, for each shared loop,
// every direction that wasn't ruled out. If it isn't certain, the solver couldn't tell whether
// there are any such iterations, or any with one of those directions.
pub type Dependence {
  pub readonly source: Frozen<Access>,
  pub readonly sink: Frozen<Access>,
  pub readonly carrier: Size,
  pub readonly directions: List<List<Direction>>,
  pub readonly is_certain: Bool,
}
  // Two reads never conflict.
  claim @source.mode is not :read or @sink.mode is not :read
  claim @carrier < shared_loops(@source, @sink).size
    or (@carrier == shared_loops(@source, @sink).size and @source.statement < @sink.statement)

  // What's called certain isn't a guess.
  claim if @is_certain {
    any first: Point, second: Point { depends(@source, @sink, @carrier, first, second) }
  }

  claim @directions.size == shared_loops(@source, @sink).size
  claim every depth in 0..@directions.size {
    describes(@directions[depth], @is_certain, @source, @sink, @carrier, depth)
  }

pub fn Dependence.loops(self) -> List<Counter> { shared_loops(@source, @sink) }

pub type Kind =
  | flow
  | anti
  | output
  | reduction(Reduction, is_declared: Bool)  // Both add, both take a max, or both take a min.
  | opposite_searches                        // One takes a max, and the other a min.

pub fn Dependence.kind(self) -> Kind {
  match (@source.mode, @sink.mode) {
    (:read, _) => :anti
    (_, :write) => :output
    (:combine(one, source_is_declared), :combine(other, sink_is_declared)) if one == other =>
      :reduction(one.reduction, source_is_declared and sink_is_declared)
    (:combine(:max, _), :combine(:min, _)) | (:combine(:min, _), :combine(:max, _)) =>
      :opposite_searches
    else => :flow
  }
}

// Returns the conditions under which two iterations first differ in the loop at `carrier`.
pub fn carried_by(loops: [Counter], carrier: Size) -> List<Condition> {
  require carrier <= loops.size
  claim every first: Point, second: Point {
    meet(result, first, second)
      == (every depth in 0..carrier { direction_in(loops[depth], first, second) is :same }
        and (carrier == loops.size or direction_in(loops[carrier], first, second) is :later))
  }

  List.filled_by(min(carrier + 1, loops.size), depth => Condition {
    counter: loops[depth],
    direction: if depth < carrier { :same } else { :later },
  })
}

pub spec fn lists(dependences: [Dependence], source: Access, sink: Access, carrier: Int) -> Bool {
  any listed in dependences {
    listed.source == source and listed.sink == sink and listed.carrier == carrier
  }
}

pub spec fn lists_all_between(dependences: [Dependence], source: Access, sink: Access) -> Bool {
  every carrier: Size, first: Point, second: Point {
    if depends(source, sink, carrier, first, second) { lists(dependences, source, sink, carrier) }
  }
}

pub fn find_dependences(accesses: [Frozen<Access>], effort: Size) -> List<Dependence> {
  // No dependence is missed.
  claim every source in accesses {
    every sink in accesses { lists_all_between(result, source, sink) }
  }

  var all = List<Dependence>()
  for row, source in accesses {
    for column, sink in accesses {
      invariant every done in 0..row {
        every other in accesses { lists_all_between(all, accesses[done], other) }
      }

      invariant every done in 0..column { lists_all_between(all, source, accesses[done]) }

      found = dependences_between(source, sink, effort)
      all.append(found)
    }
  }

  all
}

fn dependences_between(
  source: Frozen<Access>,
  sink: Frozen<Access>,
  effort: Size,
) -> List<Dependence> {
  claim lists_all_between(result, source, sink)

  if source.mode is :read and sink.mode is :read { return [] }
  if find_collision(source, sink, [], effort) is :impossible { return [] }

  loops = shared_loops(source, sink)
  var dependences = List<Dependence>()
  for carrier in 0..loops.size + 1 {
    invariant every done in 0..carrier {
      every first: Point, second: Point {
        if depends(source, sink, done, first, second) { lists(dependences, source, sink, done) }
      }
    }

    if carrier == loops.size and source.statement >= sink.statement { continue }
    dependence = dependence_at(source, sink, carrier, effort) else continue
    dependences.push(dependence)
  }

  dependences
}

// Returns none if it's ruled out.
fn dependence_at(
  source: Frozen<Access>,
  sink: Frozen<Access>,
  carrier: Size,
  effort: Size,
) -> Dependence? {
  proved require may_depend(source, sink, carrier)
  claim if result is some(found) {
    found.source == source and found.sink == sink and found.carrier == carrier
  } else {
    every first: Point, second: Point { not depends(source, sink, carrier, first, second) }
  }

  loops = shared_loops(source, sink)
  conditions = carried_by(loops, carrier)
  answer = find_collision(source, sink, conditions, effort)
  if answer is :impossible { return none }

  var directions = List<List<Direction>>(), is_certain = answer is :found(_)
  for depth in 0..loops.size {
    invariant directions.size == depth
    invariant if is_certain { answer is :found(_) }
    invariant every done in 0..depth {
      describes(directions[done], is_certain, source, sink, carrier, done)
    }

    if depth < conditions.size {
      directions.push([conditions[depth].direction])
    } else {
      known: Direction? = if answer is :found(pair) { pair.direction(loops[depth]) } else { none }
      (possible, is_exact) = inner_directions(source, sink, carrier, depth, known, effort)
      directions.push(possible)
      is_certain = is_certain and is_exact
    }
  }

  Dependence { source, sink, carrier, directions, is_certain }
}

// Returns the directions that aren't ruled out for one loop, and whether each of them was found.
// One that's `known` to happen needs no search.
fn inner_directions(
  source: Frozen<Access>,
  sink: Frozen<Access>,
  carrier: Size,
  depth: Size,
  known: Direction?,
  effort: Size,
) -> (List<Direction>, Bool) {
  proved require if known is some(seen) { happens(source, sink, carrier, depth, seen) }
  proved require may_depend(source, sink, carrier) and depth < shared_loops(source, sink).size
  claim describes(result.0, result.1, source, sink, carrier, depth)

  loops = shared_loops(source, sink)
  var possible = List<Direction>(), is_exact = true
  for index, direction in Direction.all {
    invariant every done in Direction.all[..index] {
      if happens(source, sink, carrier, depth, done) { possible.has(done) }
    }

    invariant if is_exact {
      every listed in possible { happens(source, sink, carrier, depth, listed) }
    }

    if known == direction {
      possible.push(direction)
      continue
    }

    conditions = carried_by(loops, carrier) + [Condition { counter: loops[depth], direction }]
    match find_collision(source, sink, conditions, effort) {
      :impossible => continue
      :found(_) => {}
      :undecided => is_exact = false
    }

    possible.push(direction)
  }

  (possible, is_exact)
}
