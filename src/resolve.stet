// Turns a kernel's syntax into nests: looks up its names, works out its subscripts and bounds as
// formulas, and lists what each statement reads and writes.
import ./formula { Formula }
import ./integers { integer, subscript_in_value }
import ./kernel { Access, Change, Counter, Mode, Nest, Request }
import ./reduction { Combiner }
import ./scope { Scope }
import ./solver
import ./syntax { Assignment, Expression, Mistake, Name, Reference, Statement, Term, about }

// `effort` is for showing that each parameter always has a value.
pub fn read_kernel(source: Str, effort: Size = solver.default_effort) -> List<Nest> {
  var resolver = Resolver { scope: Scope(source), effort }, nests = List<Nest>()
  for statement in syntax.parse(source) {
    resolver.statement(statement, none)
    var nest = replace(edit resolver.nest, Nest {})
    nest.requests.sort_by(request => request.at)
    if not nest.loops.is_empty() or not nest.accesses.is_empty() { nests.push(nest) }
  }

  nests
}

// `scope` is that of the place that it has reached, and `nest` has what it has read of the nest
// there.
type Resolver { scope: Scope, effort: Size, nest: Nest = Nest {} }

// `band` is that of the loop around the statement, if a loop here would be perfectly nested in it.
fn Resolver.statement(edit self, statement: Statement, band: Size?) {
  match statement {
    :constant(name, value) => @scope.declare_constant(name, integers.constant(value, @scope))
    :parameter(name, range) => {
      if not @scope.loops.is_empty() {
        fail about(name, "is a parameter, so it belongs outside the loops")
      }

      @scope.declare_parameter(@counter(name, range, name.at), @effort)
    }
    :storage(name, sizes) => @scope.declare_storage(name, sizes.map(size => integer(size, @scope)))
    :reduction(reduction, name) => @scope.declare_reduction(reduction, name)
    :for_loop(for_loop) => @for_loop(for_loop, band else for_loop.name.at)
    :assignment(assignment) => @assignment(assignment)
  }
}

fn Resolver.for_loop(edit self, for_loop: syntax.Loop, band: Size) {
  earlier_loops = @nest.loops.size
  counter = @counter(for_loop.name, for_loop.range, band)
  @nest.loops.push(counter)
  @scope.enter_loop(counter)
  inner_band = if for_loop.body.count(takes_a_place) == 1 { band } else { none }
  for statement in for_loop.body { @statement(statement, inner_band) }
  @scope.leave_loop()

  for request in for_loop.requests {
    @nest.requests.push(@request(request, @nest.loops[earlier_loops..]))
  }
}

// Whether the statement would be in the way of swapping the loops around it with one beside it.
fn takes_a_place(statement: Statement) -> Bool {
  match statement {
    :constant(_, _) | :parameter(_, _) | :reduction(_, _) => false
    :storage(_, _) | :for_loop(_) | :assignment(_) => true
  }
}

fn Resolver.request(self, request: syntax.Request, loops: [Counter]) -> Request {
  var named = List<Counter>()
  for name in request.loops {
    counter = loop_called(name, loops)
    if named.has(counter) { fail about(name, "is named twice") }
    named.push(counter)
  }

  Request {
    change: change_for(request, named),
    text: "{request.action.name} {request.loops.map(name => name.text).join(", ")}",
    at: request.at,
    line: @scope.lines.line_at(request.at),
  }
}

fn change_for(request: syntax.Request, loops: [Counter]) -> Change {
  needed = match request.action {
    :parallel => if loops is [only] { return :parallel(only) } else { "one loop" }
    :swap => if loops is [one, other] { return :swap(one, other) } else { "two loops, as in i, j" }
    :reorder => if loops.size >= 2 {
      return :reorder(loops)
    } else {
      "two or more loops, as in k, i, j"
    }
  }

  fail Mistake { at: request.at, message: "{request.action.name} takes {needed}" }
}

fn loop_called(name: Name, loops: [Counter]) -> Counter {
  match loops.filter(counter => counter.name == name.text)[..] {
    [] => fail about(name, "isn't the loop after this request, or one inside it")
    [only] => only
    else => fail about(name, "names several loops, so put the request just before the one you mean")
  }
}

fn Resolver.counter(self, name: Name, range: syntax.Range, band: Size) -> Counter {
  step = if range.step is some(given) { integers.constant(given, @scope) } else { 1 }
  if step == 0 { fail about(name, "has a step of 0") }

  Counter {
    name: name.text,
    at: name.at,
    line: @scope.lines.line_at(name.at),
    band,
    variable: @scope.width,
    first: integer(range.start, @scope),
    last: integers.last_in(range, step, @scope),
    step,
  }
}

spec fn is_same_use(one: Access, other: Access) -> Bool {
  one.array == other.array and one.subscripts == other.subscripts and one.mode == other.mode
}

// The access is by this statement, in the loops that the resolver has reached.
spec fn Resolver.is_here(self, access: Access, statement: Size) -> Bool {
  access.statement == statement
    and access.loops == @scope.loops
    and access.parameters == @scope.parameters.counters
}

fn Resolver.assignment(edit self, assignment: Assignment) {
  claim (old @nest.accesses).is_prefix_of(@nest.accesses)
  claim if succeeds and (old self).accesses_in(assignment) returns accesses {
    every access in accesses {
      any listed in @nest.accesses {
        is_same_use(listed, access) and (old self).is_here(listed, assignment.target.name.at)
      }
    }
  }

  // A statement that reads an element twice has the same dependences as if it read it once.
  var seen = Set<(Size, List<Formula>, Mode)>()
  for access in take @accesses_in(assignment) {
    if seen.add((access.array, access.subscripts, access.mode)) {
      @nest.accesses.push(Frozen.of(access))
    }
  }
}

// The accesses have the target as a write, and all that the assignment reads.
spec fn Resolver.lists_write(
  self,
  assignment: Assignment,
  target: Access,
  accesses: [Access],
) -> Bool {
  accesses.has(target)
    and @lists_reads(assignment.value, target.statement, accesses)
    and (assignment.operator is :set or accesses.has(Access { ..target, mode: :read }))
}

// The accesses have the target as a sum, which is declared only if a `sum` for it is in force, and
// all that the added terms read.
spec fn Resolver.lists_sum(self, terms: [Term], target: Access, accesses: [Access]) -> Bool {
  mode: Mode = :combine(:add, @scope.reductions.has((:sum, target.array)))
  accesses.has(Access { ..target, mode })
    and every term in terms { @lists_reads(term.value, target.statement, accesses) }
}

// The accesses have the target as a search, which is declared only if a `peak` for it is in force,
// and all that the candidate reads.
spec fn Resolver.lists_search(self, search: Search, target: Access, accesses: [Access]) -> Bool {
  mode: Mode = :combine(search.combiner, @scope.reductions.has((:peak, target.array)))
  accesses.has(Access { ..target, mode })
    and @lists_reads(search.candidate, target.statement, accesses)
}

fn Resolver.accesses_in(self, assignment: Assignment) -> List<Access> {
  claim if succeeds
      and @access(assignment.target, :write, assignment.target.name.at) returns target {
    if @added_terms(assignment, target) is some(terms) {
      @lists_sum(terms, target, result)
    } else if @search_in(assignment, target) is some(search) {
      @lists_search(search, target, result)
    } else {
      @lists_write(assignment, target, result)
    }
  }

  claim if succeeds {
    every access in result { @is_here(access, assignment.target.name.at) }
  }

  statement = assignment.target.name.at
  target = @access(assignment.target, :write, statement)
  var accesses = List<Access>()
  if @added_terms(assignment, target) is some(terms) {
    for index, term in terms {
      invariant every done in 0..index { @lists_reads(terms[done].value, statement, accesses) }

      @add_reads(term.value, statement, edit accesses)
    }

    accesses.push(@as_step(target, :add))
  } else {
    if assignment.operator is not :set { accesses.push(Access { ..target, mode: :read }) }

    // A search is read whole first too, so that its mistakes are found as any other value's are.
    @add_reads(assignment.value, statement, edit accesses)
    if @search_in(assignment, target) is some(search) {
      accesses.clear()
      @add_reads(search.candidate, statement, edit accesses)
      accesses.push(@as_step(target, search.combiner))
    } else {
      accesses.push(target)
    }
  }

  accesses
}

fn Resolver.as_step(self, take target: Access, combiner: Combiner) -> Access {
  is_declared = @scope.reductions.has((combiner.reduction, target.array))
  Access { ..target, mode: :combine(combiner, is_declared) }
}

// Whatever their values, the assignment does nothing but add these terms to its target, or take
// them from it.
spec fn Resolver.only_adds(self, assignment: Assignment, target: Access, terms: [Term]) -> Bool {
  match assignment.operator {
    :add | :subtract => assignment.value.consists_of(terms, false)
    :multiply | :divide => false
    :set => any own: Term {
      not own.is_negated
        and @is_old_value(own.value, target)
        and assignment.value.consists_of([own] + terms, false)
    }
  }
}

spec fn Resolver.is_old_value(self, value: Expression, target: Access) -> Bool {
  value.shape is :reference(reference)
    and reference.name.text == target.name
    and @access(reference, :read, target.statement) returns read
    and read.subscripts == target.subscripts
}

// Recognizes a sum: `t += e`, `t -= e`, or `t = …` where t's own element is one of the terms that
// are added. Returns the other terms. They may mention t again, and that's then an ordinary read.
fn Resolver.added_terms(self, assignment: Assignment, target: Access) -> List<Term>? {
  claim if succeeds and result is some(terms) { @only_adds(assignment, target, terms) }

  var terms = assignment.value.terms()
  match assignment.operator {
    :add | :subtract => terms
    :multiply | :divide => none
    :set => {
      own = try terms.find_where(term => not term.is_negated and @is_element(term.value, target))
      spec old_value = terms[own]
      _ = terms.remove(own)

      // The term that was taken out is the one that `only_adds` asks for.
      prove assignment.value.consists_of([old_value] + terms, false)
      if terms.is_empty() { none } else { terms }
    }
  }
}

// The target keeps the larger or the smaller of its old value and the candidate.
data Search { combiner: Combiner, candidate: Expression }

// The assignment's whole value is the search's call, on the old value and the candidate.
spec fn Resolver.only_searches(
  self,
  assignment: Assignment,
  target: Access,
  search: Search,
) -> Bool {
  assignment.operator is :set
    and assignment.value.shape is :call(name, arguments)
    and ((name.text == "max" and search.combiner is :max)
      or (name.text == "min" and search.combiner is :min))
    and arguments.size == 2
    and any own in 0..2 {
      @is_old_value(arguments[own], target) and identical(arguments[1 - own], search.candidate)
    }
}

// Recognizes `t = max(t, e)` or `t = min(t, e)`, with the arguments in either order. If e mentions
// t again, that's an ordinary read.
fn Resolver.search_in(self, assignment: Assignment, target: Access) -> Search? {
  claim if succeeds and result is some(search) { @only_searches(assignment, target, search) }

  (:set, :call(name, arguments)) = (assignment.operator, assignment.value.shape) else return none
  combiner: Combiner = match name.text {
    "max" => :max
    "min" => :min
    else => return none
  }

  [first, second] = arguments else return none
  if @is_element(first, target) { return Search { combiner, candidate: second } }
  if @is_element(second, target) { Search { combiner, candidate: first } } else { none }
}

fn Resolver.is_element(self, value: Expression, target: Access) -> Bool {
  value.shape is :reference(reference)
    and reference.name.text == target.name
    and @access(reference, :read, target.statement).subscripts == target.subscripts
}

// Each array or scalar that the value mentions is among the accesses, as a read by this statement.
spec fn Resolver.lists_reads(self, value: Expression, statement: Size, accesses: [Access]) -> Bool {
  every reference: Reference {
    if value.mentions(reference) and @scope.names.get(reference.name.text) is some(:storage(_)) {
      @access(reference, :read, statement) returns read and accesses.has(read)
    }
  }
}

fn Resolver.add_reads(self, value: Expression, statement: Size, edit accesses: List<Access>) {
  claim (old accesses).is_prefix_of(accesses)
  claim every access in accesses[(old accesses).size..] { @is_here(access, statement) }
  claim if succeeds { @lists_reads(value, statement, accesses) }

  match value.shape {
    :number(_) => {}
    :reference(reference) => {
      is_integer = @scope.meaning(reference.name) is :integer(_) and reference.subscripts.is_empty()
      if not is_integer { accesses.push(@access(reference, :read, statement)) }
    }
    :call(name, arguments) => {
      @scope.reject_called_storage(name)
      for argument in arguments { @add_reads(argument, statement, edit accesses) }
    }
    :sum(terms) => for term in terms { @add_reads(term.value, statement, edit accesses) }
    :product(factors) => for factor in factors {
      @add_reads(factor.value, statement, edit accesses)
    }
  }
}

fn Resolver.access(self, reference: Reference, mode: Mode, statement: Size) -> Access {
  // The claims above call this function, so they rely on these.
  claim if succeeds { result.mode == mode and @is_here(result, statement) }
  claim if succeeds {
    @scope.names.get(reference.name.text) is some(:storage(named))
      and result.array == named.id
      and result.sizes == named.sizes
  }

  name = reference.name
  storage = @scope.storage(name)
  if reference.subscripts.size != storage.sizes.size {
    fail about(name, "needs {storage.sizes.size.with_noun("subscript", "subscripts")}")
  }

  written = reference.subscripts.map(subscript => {
    if mode is :read { subscript_in_value(subscript, @scope) } else { integer(subscript, @scope) }
  })

  Access {
    array: storage.id,
    name: name.text,
    subscripts: storage.owners + written,
    sizes: storage.sizes,
    mode,
    text: reference.text,
    at: name.at,
    line: @scope.lines.line_at(name.at),
    statement,
    parameters: @scope.parameters.counters,
    loops: @scope.loops,
    width: @scope.width,
  }
}
