// Writes the results for a person to read.
import unicode
import ./collision { Collision, Direction }
import ./dependence { Dependence, Kind }
import ./kernel { Access, Counter, Request }
import ./planner { Verdict, Violation }
import ./reduction { Reduction }
import ./schedule { Schedule }

pub fn dependence_list(outermost: Counter, dependences: [Dependence]) -> Text {
  count = dependences.size.with_noun("dependence", "dependences")
  rows = unicode.format_table(dependences.map(found => dependence_row(found)), [])
  "Loop {outermost.name} at line {outermost.line} has {count}\n{indented(rows)}"
}

pub fn never_runs(target: Access) -> Text {
  "WARNING the assignment to {located(target)} never runs, because a range is empty\n"
}

// `applied` counts the nest's requests that were approved before this one.
pub fn decision(request: Request, verdict: Verdict, applied: Int) -> Text {
  var heading = "{request.text} (line {request.line})"
  if applied > 0 {
    heading.add(", on top of {applied.with_noun("approved request", "approved requests")}")
  }

  match verdict {
    :approved(relied_on) => {
      notes = relied_on.map(((reduction, name)) => reliance(reduction, name))
      "APPROVED {heading}\n{indented(notes.join("\n"))}"
    }
    :refused(violations) => "REFUSED {heading}\n{indented(violations.map(explanation).join(""))}"
    :not_nested(one, other) => "REFUSED {heading}\n  loops {one.name} and {other.name} aren't perfectly nested, so they can't change places\n"
  }
}

fn reliance(reduction: Reduction, name: Str) -> Text {
  "relies on the declared {reduction.name} {name}, whose {reduction.plural} may be reordered or overlap"
}

// Describes the loops of a band, after a request has moved some of them.
pub fn new_order(band: [Counter], schedule: Schedule) -> Text {
  var text = "  the order is now {schedule.order(band).map(counter => counter.name).join(", ")}\n"
  for counter in schedule.needing_new_bounds(band) {
    text.add(
      "  the bounds need rewriting, since those of {counter.name} use a loop that's now inside it\n"
    )
    if schedule.may_need_new_step(counter, band) {
      text.add("  the step of {counter.name} may need rewriting too\n")
    }
  }

  text
}

pub fn totals(approved: Int, refused: Int) -> Text {
  outcomes = "{approved.with_commas()} approved, {refused.with_commas()} refused"
  "{(approved + refused).with_noun("request", "requests")}: {outcomes}\n"
}

fn explanation(violation: Violation) -> Text { evidence(violation) + advice(violation.dependence) }

fn advice(found: Dependence) -> Text {
  match found.kind() {
    :reduction(reduction, _) => {
      declaration = "{reduction.name} {found.source.name}"
      "  if these {reduction.plural} may come in any order, declare above them: {declaration}\n"
    }
    :opposite_searches => "  a max and a min have to keep their order, even in a declared peak\n"
    :flow | :anti | :output => ""
  }
}

pub fn word_for(kind: Kind) -> Text {
  match kind {
    :flow => "flow"
    :anti => "anti"
    :output => "output"
    :reduction(reduction, _) => reduction.name
    :opposite_searches => "peak"
  }
}

fn evidence(violation: Violation) -> Text {
  Violation { dependence: found, culprit, collision } = violation
  subject = "{word_for(found.kind())} dependence {located(found.source)} -> {located(found.sink)}"
  some(pair) = collision
    else return "{subject}\n  undecided: the tests couldn't show that loop {culprit.name} keeps its order\n"

  loops = found.loops()
  directions = List<List<Direction>>.filled_by(loops.size, depth => [pair.direction(loops[depth])])
  harm = if pair.direction(culprit) is :earlier {
    "in the opposite order"
  } else {
    "at the same time"
  }

  details = "{iterations(pair)}loop {culprit.name} could run these {harm}"
  "{subject}, direction {direction_vector(loops, directions)}\n{indented(details)}"
}

fn iterations(pair: Collision) -> Text {
  element = pair.source.element_text(pair.element)
  unicode.format_table(
    [
      ["first", pair.source.iteration_text(pair.first), "{pair.source.mode.verb()} {element}"],
      ["then", pair.sink.iteration_text(pair.second), "{pair.sink.mode.verb()} {element}"],
    ],
    [],
  )
}

fn indented(text: Str) -> Text { text.lines().map(line => "  {line}\n").join("") }

fn dependence_row(found: Dependence) -> List<Text> {
  var row: List<Text> = [
    word_for(found.kind()),
    "{located(found.source)} -> {located(found.sink)}",
    direction_vector(found.loops(), found.directions),
  ]

  if not found.is_certain { row.push("undecided") }
  row
}

fn located(access: Access) -> Text { "{access.text} (line {access.line})" }

fn direction_vector(loops: [Counter], directions: [List<Direction>]) -> Text {
  parts = List.filled_by(loops.size, depth => "{loops[depth].name} {symbol_for(directions[depth])}")
  "({parts.join(", ")})"
}

fn symbol_for(directions: [Direction]) -> Str {
  match directions {
    [only] => only.symbol
    [:later, :same] => "<="
    [:same, :earlier] => ">="
    [:later, :earlier] => "<>"
    else => "*"
  }
}
