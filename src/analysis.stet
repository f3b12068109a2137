// Takes a kernel from its source to the finished report.
import ./extent { stays_inside }
import ./kernel { Nest }
import ./planner { Planner, is_safe }
import ./question
import ./report
import ./resolve
import ./schedule { Schedule }

pub type Analysis { sections: List<Text> = [], approved: Int = 0, refused: Int = 0 }

// The way that a nest runs when all of these requests are applied, one after another.
spec fn schedule_with(requests: [kernel.Request]) -> Schedule {
  last = requests.last() else return Schedule()
  schedule_with(requests[..requests.size - 1]).after(last.change)
}

spec fn is_safe_as_requested(nest: Nest) -> Bool {
  nest.requests.is_empty() or is_safe(nest.accesses, schedule_with(nest.requests))
}

spec fn stays_inside_arrays(nest: Nest) -> Bool {
  every access in nest.accesses { stays_inside(access) }
}

// Fails with a Mistake if the kernel isn't valid.
pub fn analyze(source: Str, effort: Size) -> Analysis {
  // Every access passes the size check. If nothing is refused, the requests are safe together.
  claim if succeeds and resolve.read_kernel(source, effort) returns nests {
    every nest in nests {
      stays_inside_arrays(nest) and (result.has_refusal() or is_safe_as_requested(nest))
    }
  }

  var analysis = Analysis {}
  for nest in resolve.read_kernel(source, effort) { analysis.add_nest(nest, effort) }
  analysis
}

pub fn Analysis.has_refusal(self) -> Bool { @refused > 0 }

pub fn Analysis.report(self) -> Text {
  (@sections + [report.totals(@approved, @refused)]).join("\n")
}

fn Analysis.add_nest(edit self, nest: Nest, effort: Size) {
  claim if succeeds { stays_inside_arrays(nest) }
  claim @refused >= old @refused
  claim if succeeds and @refused == old @refused { is_safe_as_requested(nest) }

  // Each verdict in the report is the planner's own, for that request.
  claim before report.decision(request, verdict, _) {
    last Planner.decide(_, change) returned decided
      and change == request.change
      and identical(decided, verdict)
  }

  for access in nest.accesses {
    extent.check(access, effort)

    // Any request is safe for a statement that never runs, but its bounds are likely to be a slip.
    if access.mode is not :read and question.never_runs(access, effort) {
      @sections.push(report.never_runs(access))
    }
  }

  outermost = nest.loops.first() else return
  var plan = Planner(nest.accesses, effort), applied = 0
  @sections.push(report.dependence_list(outermost, plan.dependences))
  for index, request in nest.requests {
    // Until a request is refused, the schedule is that of all the requests so far.
    invariant if applied == index {
      identical(plan.schedule, schedule_with(nest.requests[..index]))
        and (index == 0 or is_safe(nest.accesses, plan.schedule))
    }

    verdict = plan.decide(request.change)
    var section = report.decision(request, verdict, applied)
    if verdict is :approved(_) {
      applied += 1
      if request.change.moved_loops().first() is some(moved) {
        band = nest.loops.filter(counter => counter.band == moved.band)
        section.add(report.new_order(band, plan.schedule))
      }
    }

    @sections.push(section)
  }

  @approved += applied
  @refused += nest.requests.size - applied
}
