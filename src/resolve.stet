// Turns a kernel's syntax into nests. It goes through the statements in order, keeping the scope up
// to date, and gathers each nest's loops, accesses and requests.
import ./assignment { accesses_in, is_here }
import ./formula { Formula }
import ./integers { integer }
import ./kernel { Access, Change, Counter, Mode, Nest, Request }
import ./scope { Scope }
import ./solver
import ./syntax { Assignment, Mistake, Name, Statement, about }

// `effort` is for showing that each parameter always has a value.
pub fn read_kernel(source: Str, effort: Size = solver.default_effort) -> List<Nest> {
  var resolver = Resolver { scope: Scope(source), effort }, nests = List<Nest>()
  for statement in syntax.parse(source) {
    resolver.statement(statement, none)
    var nest = replace(edit resolver.nest, Nest {})
    nest.requests.sort_by(request => request.at)
    if not nest.loops.is_empty() or not nest.accesses.is_empty() { nests.push(nest) }
  }

  nests
}

// `scope` is for the place that has been reached, and `nest` is the one that's being read.
type Resolver { scope: Scope, effort: Size, nest: Nest = Nest {} }

// `band` is that of the loop around the statement, if a loop here would be perfectly nested in it.
fn Resolver.statement(edit self, statement: Statement, band: Size?) {
  match statement {
    :constant(name, value) => @scope.declare_constant(name, integers.constant(value, @scope))
    :parameter(name, range) => {
      if not @scope.loops.is_empty() {
        fail about(name, "is a parameter, so it belongs outside the loops")
      }

      @scope.declare_parameter(@counter(name, range, name.at), @effort)
    }
    :storage(name, sizes) => @scope.declare_storage(name, sizes.map(size => integer(size, @scope)))
    :reduction(reduction, name) => @scope.declare_reduction(reduction, name)
    :for_loop(for_loop) => @for_loop(for_loop, band else for_loop.name.at)
    :assignment(assignment) => @assignment(assignment)
  }
}

fn Resolver.for_loop(edit self, for_loop: syntax.Loop, band: Size) {
  earlier_loops = @nest.loops.size
  counter = @counter(for_loop.name, for_loop.range, band)
  @nest.loops.push(counter)
  @scope.enter_loop(counter)
  inner_band = if for_loop.body.count(takes_a_place) == 1 { band } else { none }
  for statement in for_loop.body { @statement(statement, inner_band) }
  @scope.leave_loop()

  for request in for_loop.requests {
    @nest.requests.push(@request(request, @nest.loops[earlier_loops..]))
  }
}

// Whether the statement would be in the way of swapping the loops around it with one beside it.
fn takes_a_place(statement: Statement) -> Bool {
  match statement {
    :constant(_, _) | :parameter(_, _) | :reduction(_, _) => false
    :storage(_, _) | :for_loop(_) | :assignment(_) => true
  }
}

fn Resolver.request(self, request: syntax.Request, loops: [Counter]) -> Request {
  var named = List<Counter>()
  for name in request.loops {
    counter = loop_called(name, loops)
    if named.has(counter) { fail about(name, "is named twice") }
    named.push(counter)
  }

  Request {
    change: change_for(request, named),
    text: "{request.action.name} {request.loops.map(name => name.text).join(", ")}",
    at: request.at,
    line: @scope.lines.line_at(request.at),
  }
}

fn change_for(request: syntax.Request, loops: [Counter]) -> Change {
  needed = match request.action {
    :parallel => if loops is [only] { return :parallel(only) } else { "one loop" }
    :swap => if loops is [one, other] { return :swap(one, other) } else { "two loops, as in i, j" }
    :reorder => if loops.size >= 2 {
      return :reorder(loops)
    } else {
      "two or more loops, as in k, i, j"
    }
  }

  fail Mistake { at: request.at, message: "{request.action.name} takes {needed}" }
}

fn loop_called(name: Name, loops: [Counter]) -> Counter {
  match loops.filter(counter => counter.name == name.text)[..] {
    [] => fail about(name, "isn't the loop after this request, or one inside it")
    [only] => only
    else => fail about(name, "names several loops, so put the request just before the one you mean")
  }
}

fn Resolver.counter(self, name: Name, range: syntax.Range, band: Size) -> Counter {
  step = if range.step is some(given) { integers.constant(given, @scope) } else { 1 }
  if step == 0 { fail about(name, "has a step of 0") }

  Counter {
    name: name.text,
    at: name.at,
    line: @scope.lines.line_at(name.at),
    band,
    variable: @scope.width,
    first: integer(range.start, @scope),
    last: integers.last_in(range, step, @scope),
    step,
  }
}

spec fn is_same_use(one: Access, other: Access) -> Bool {
  one.array == other.array and one.subscripts == other.subscripts and one.mode == other.mode
}

fn Resolver.assignment(edit self, assignment: Assignment) {
  claim (old @nest.accesses).is_prefix_of(@nest.accesses)
  claim if succeeds and accesses_in(assignment, old @scope) returns accesses {
    every access in accesses {
      any listed in @nest.accesses {
        is_same_use(listed, access) and is_here(listed, assignment.target.name.at, old @scope)
      }
    }
  }

  // A statement that reads an element twice has the same dependences as if it read it once.
  var seen = Set<(Size, List<Formula>, Mode)>()
  for access in take accesses_in(assignment, @scope) {
    if seen.add((access.array, access.subscripts, access.mode)) {
      @nest.accesses.push(Frozen.of(access))
    }
  }
}
