// Lists what an assignment reads and writes, and recognizes those that are sums or searches.
import ./integers { integer, subscript_in_value }
import ./kernel { Access, Mode }
import ./reduction { Combiner }
import ./scope { Scope }
import ./syntax { Assignment, Expression, Mistake, Reference, Term, about }

// The access is by this statement, in the scope's loops.
pub spec fn is_here(access: Access, statement: Size, scope: Scope) -> Bool {
  access.statement == statement
    and access.loops == scope.loops
    and access.parameters == scope.parameters.counters
}

// The accesses have the target as a write, and all that the assignment reads.
spec fn lists_write(
  assignment: Assignment,
  target: Access,
  accesses: [Access],
  scope: Scope,
) -> Bool {
  accesses.has(target)
    and lists_reads(assignment.value, target.statement, accesses, scope)
    and (assignment.operator is :set or accesses.has(Access { ..target, mode: :read }))
}

// The accesses have the target as a sum, which is declared only if a `sum` for it is in force, and
// all that the added terms read.
spec fn lists_sum(terms: [Term], target: Access, accesses: [Access], scope: Scope) -> Bool {
  mode: Mode = :combine(:add, scope.reductions.has((:sum, target.array)))
  accesses.has(Access { ..target, mode })
    and every term in terms { lists_reads(term.value, target.statement, accesses, scope) }
}

// The accesses have the target as a search, which is declared only if a `peak` for it is in force,
// and all that the candidate reads.
spec fn lists_search(search: Search, target: Access, accesses: [Access], scope: Scope) -> Bool {
  mode: Mode = :combine(search.combiner, scope.reductions.has((:peak, target.array)))
  accesses.has(Access { ..target, mode })
    and lists_reads(search.candidate, target.statement, accesses, scope)
}

pub fn accesses_in(assignment: Assignment, scope: Scope) -> List<Access> {
  claim if succeeds
      and access_to(assignment.target, :write, assignment.target.name.at, scope) returns target {
    if added_terms(assignment, target, scope) is some(terms) {
      lists_sum(terms, target, result, scope)
    } else if search_in(assignment, target, scope) is some(search) {
      lists_search(search, target, result, scope)
    } else {
      lists_write(assignment, target, result, scope)
    }
  }

  claim if succeeds {
    every access in result { is_here(access, assignment.target.name.at, scope) }
  }

  statement = assignment.target.name.at
  target = access_to(assignment.target, :write, statement, scope)
  var accesses = List<Access>()
  if added_terms(assignment, target, scope) is some(terms) {
    for index, term in terms {
      invariant every done in 0..index {
        lists_reads(terms[done].value, statement, accesses, scope)
      }

      add_reads(term.value, statement, edit accesses, scope)
    }

    accesses.push(as_contribution(target, :add, scope))
  } else if search_in(assignment, target, scope) is some(search) {
    add_reads(search.candidate, statement, edit accesses, scope)
    accesses.push(as_contribution(target, search.combiner, scope))
  } else {
    if assignment.operator is not :set { accesses.push(Access { ..target, mode: :read }) }
    add_reads(assignment.value, statement, edit accesses, scope)
    accesses.push(target)
  }

  accesses
}

fn as_contribution(take target: Access, combiner: Combiner, scope: Scope) -> Access {
  is_declared = scope.reductions.has((combiner.reduction, target.array))
  Access { ..target, mode: :combine(combiner, is_declared) }
}

// Whatever their values, the assignment does nothing but add these terms to its target, or take
// them from it.
spec fn only_adds(assignment: Assignment, target: Access, terms: [Term], scope: Scope) -> Bool {
  match assignment.operator {
    :add | :subtract => assignment.value.consists_of(terms, false)
    :multiply | :divide => false
    :set => any own: Term {
      not own.is_negated
        and is_old_value(own.value, target, scope)
        and assignment.value.consists_of([own] + terms, false)
    }
  }
}

spec fn is_old_value(value: Expression, target: Access, scope: Scope) -> Bool {
  value.shape is :reference(reference)
    and reference.name.text == target.name
    and access_to(reference, :read, target.statement, scope) returns read
    and read.subscripts == target.subscripts
}

// Recognizes a sum: `t += e`, `t -= e`, or `t = …` where t's own element is one of the terms that
// are added. Returns the other terms. They may mention t again, and that's then an ordinary read.
fn added_terms(assignment: Assignment, target: Access, scope: Scope) -> List<Term>? {
  claim if succeeds and result is some(terms) { only_adds(assignment, target, terms, scope) }

  var terms = assignment.value.terms()
  match assignment.operator {
    :add | :subtract => terms
    :multiply | :divide => none
    :set => {
      own = try terms.find_where(
        term => not term.is_negated and is_element(term.value, target, scope)
      )
      spec old_value = terms[own]
      _ = terms.remove(own)

      // The term that was taken out is the one that `only_adds` asks for.
      prove assignment.value.consists_of([old_value] + terms, false)
      if terms.is_empty() { none } else { terms }
    }
  }
}

// The target keeps the larger or the smaller of its old value and the candidate.
data Search { combiner: Combiner, candidate: Expression }

// The assignment's whole value is the search's call, on the old value and the candidate.
spec fn only_searches(
  assignment: Assignment,
  target: Access,
  search: Search,
  scope: Scope,
) -> Bool {
  assignment.operator is :set
    and assignment.value.shape is :call(name, arguments)
    and ((name.text == "max" and search.combiner is :max)
      or (name.text == "min" and search.combiner is :min))
    and scope.names.get(name.text) is not some(:storage(_))
    and arguments.size == 2
    and any own in 0..2 {
      is_old_value(arguments[own], target, scope)
        and identical(arguments[1 - own], search.candidate)
    }
}

// Recognizes `t = max(t, e)` or `t = min(t, e)`, with the arguments in either order. If e mentions
// t again, that's an ordinary read.
fn search_in(assignment: Assignment, target: Access, scope: Scope) -> Search? {
  claim if succeeds and result is some(search) { only_searches(assignment, target, search, scope) }

  (:set, :call(name, arguments)) = (assignment.operator, assignment.value.shape) else return none
  combiner: Combiner = match name.text {
    "max" => :max
    "min" => :min
    else => return none
  }

  scope.reject_called_storage(name)
  [first, second] = arguments else return none
  if is_element(first, target, scope) { return Search { combiner, candidate: second } }

  // A mistake in the second argument has to wait for any in the first. Reading the call as an
  // ordinary value reports them in that order.
  is_second = is_element(second, target, scope) catch Mistake(_) { return none }
  if is_second { Search { combiner, candidate: first } } else { none }
}

fn is_element(value: Expression, target: Access, scope: Scope) -> Bool {
  value.shape is :reference(reference)
    and reference.name.text == target.name
    and access_to(reference, :read, target.statement, scope).subscripts == target.subscripts
}

// Each array or scalar that the value mentions is among the accesses, as a read by this statement.
spec fn lists_reads(value: Expression, statement: Size, accesses: [Access], scope: Scope) -> Bool {
  every reference: Reference {
    if value.mentions(reference) and scope.names.get(reference.name.text) is some(:storage(_)) {
      access_to(reference, :read, statement, scope) returns read and accesses.has(read)
    }
  }
}

fn add_reads(value: Expression, statement: Size, edit accesses: List<Access>, scope: Scope) {
  claim (old accesses).is_prefix_of(accesses)
  claim every access in accesses[(old accesses).size..] { is_here(access, statement, scope) }
  claim if succeeds { lists_reads(value, statement, accesses, scope) }

  match value.shape {
    :number(_) => {}
    :reference(reference) => {
      is_integer = scope.meaning(reference.name) is :integer(_) and reference.subscripts.is_empty()
      if not is_integer { accesses.push(access_to(reference, :read, statement, scope)) }
    }
    :call(name, arguments) => {
      scope.reject_called_storage(name)
      for argument in arguments { add_reads(argument, statement, edit accesses, scope) }
    }
    :sum(terms) => for term in terms { add_reads(term.value, statement, edit accesses, scope) }
    :product(factors) => for factor in factors {
      add_reads(factor.value, statement, edit accesses, scope)
    }
  }
}

fn access_to(reference: Reference, mode: Mode, statement: Size, scope: Scope) -> Access {
  // The claims above call this function, so they rely on these.
  claim if succeeds { result.mode == mode and is_here(result, statement, scope) }
  claim if succeeds {
    scope.names.get(reference.name.text) is some(:storage(named))
      and result.array == named.id
      and result.sizes == named.sizes
  }

  name = reference.name
  storage = scope.storage(name)
  if reference.subscripts.size != storage.sizes.size {
    fail about(name, "needs {storage.sizes.size.with_noun("subscript", "subscripts")}")
  }

  written = reference.subscripts.map(subscript => {
    if mode is :read { subscript_in_value(subscript, scope) } else { integer(subscript, scope) }
  })

  Access {
    array: storage.id,
    name: name.text,
    subscripts: storage.owners + written,
    sizes: storage.sizes,
    mode,
    text: reference.text,
    at: name.at,
    line: scope.lines.line_at(name.at),
    statement,
    parameters: scope.parameters.counters,
    loops: scope.loops,
    width: scope.width,
  }
}
