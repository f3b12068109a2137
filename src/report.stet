// Writes the results for a person to read.
import unicode
import ./collision { Direction }
import ./dependence { Dependence }
import ./kernel { Access, Counter, Nest }

pub fn nest_report(nest: Nest, dependences: [Dependence]) -> Text {
  require not nest.loops.is_empty()

  outermost = nest.loops[0]
  count = dependences.size.with_noun("dependence", "dependences")
  rows = dependences.map(found => dependence_row(found))
  "Loop {outermost.name} at line {outermost.line} has {count}\n{indented(unicode.format_table(rows, []))}"
}

fn indented(text: Str) -> Text { text.lines().map(line => "  {line}\n").join("") }

fn dependence_row(found: Dependence) -> List<Text> {
  var row: List<Text> = [
    found.kind().name,
    "{located(found.source)} -> {located(found.sink)}",
    direction_vector(found.loops(), found.directions),
  ]

  if not found.is_certain { row.push("undecided") }
  row
}

fn located(access: Access) -> Text { "{access.text} (line {access.line})" }

fn direction_vector(loops: [Counter], directions: [List<Direction>]) -> Text {
  parts = List.filled_by(loops.size, depth => "{loops[depth].name} {symbol_for(directions[depth])}")
  "({parts.join(", ")})"
}

fn symbol_for(directions: [Direction]) -> Str {
  match directions {
    [only] => only.symbol
    [:later, :same] => "<="
    [:same, :earlier] => ">="
    [:later, :earlier] => "<>"
    else => "*"
  }
}
