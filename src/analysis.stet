// Takes a kernel from its source to the finished report.
import ./extent
import ./kernel { Nest }
import ./planner { Planner }
import ./report
import ./resolve

pub type Analysis { sections: List<Text> = [], approved: Int = 0, refused: Int = 0 }

// Fails with a Mistake if the kernel isn't valid.
pub fn analyze(source: Str, effort: Size) -> Analysis {
  var analysis = Analysis {}
  for nest in resolve.read_kernel(source) { analysis.add_nest(nest, effort) }
  analysis
}

pub fn Analysis.has_refusal(self) -> Bool { @refused > 0 }

pub fn Analysis.report(self) -> Text {
  (@sections + [report.totals(@approved, @refused)]).join("\n")
}

fn Analysis.add_nest(edit self, nest: Nest, effort: Size) {
  for access in nest.accesses {
    extent.check(access, effort)
    if access.mode is not :read and extent.never_runs(access, effort) {
      @sections.push(report.never_runs(access))
    }
  }

  outermost = nest.loops.first() else return
  var plan = Planner(nest.accesses, effort), applied = 0
  @sections.push(report.dependence_list(outermost, plan.dependences))
  for request in nest.requests {
    verdict = plan.decide(request.change)
    var section = report.decision(request, verdict, applied)
    if verdict is :approved(_) {
      applied += 1
      if request.change.moved_loops().first() is some(moved) {
        band = nest.loops.filter(counter => counter.band == moved.band)
        section.add(report.new_order(band, plan.schedule))
      }
    }

    @sections.push(section)
  }

  @approved += applied
  @refused += nest.requests.size - applied
}
