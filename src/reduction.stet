// A reduction gathers many values into one element. Each access that brings it one is a
// *contribution*, and those may be declared to come in any order.

// Each is named by the word that declares it. The columns are the report's words for contributions.
pub table Reduction | verb: Str | plural: Str {
  sum               | "adds to" | "additions"
  peak              | "updates" | "updates"
}

// What one contribution does with the element and a value.
pub table Combiner | reduction: Reduction {
  add              | :sum
  max              | :peak
  min              | :peak
}

pub spec fn Combiner.applied(self, element: Int, value: Int) -> Int {
  match self {
    :add => element + value
    :max => max(element, value)
    :min => min(element, value)
  }
}
