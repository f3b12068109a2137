// Writes an expression with parentheses around every sum and product.
fn bracketed(expression: Expression) -> Text {
  match expression.shape {
    :number(text) => text
    :reference(reference) => reference.text
    :call(_, arguments) => "call({arguments.map(bracketed).join(", ")})"
    :sum(terms) => {
      parts = terms.map(term => "{if term.is_negated { "-" } else { "+" }}{bracketed(term.value)}")
      "({parts.join(" ")})"
    }
    :product(factors) => {
      parts = factors.map(part => "{["*", "/", "%"][Int(part.role)]}{bracketed(part.value)}")
      "({parts.join(" ")})"
    }
  }
}

fn value_of(source: Str) -> Text {
  [:assignment(assignment)] = parse(source) else panic("expected one assignment")
  bracketed(assignment.value)
}

fn mistake_in(source: Str) -> Text {
  _ = parse(source) catch e { return "{e.at}: {e.message}" }
  "none"
}

expect value_of("y = a - b * c / 2 + -d") == "(+a -(*b *c /2) +(-d))"
expect value_of("y = a + -b * c % d / e % 2") == "(+a +(*(-b) *c %d /e %2))"

expect value_of("y = (a + b) * conj(x[i][j + 1], 0.5, 1e-3)")
  == "(*(+a +b) *call(x[i][j + 1], 0.5, 1e-3))"

expect value_of("y = x[i +  // the next one\n  1]  // done") == "x[i + 1]"
expect value_of("array += for * häiriö;") == "(*for *häiriö)"

test "a loop has a range, a step and a body" {
  [:for_loop(outer)] = parse("for i in 9..=0 step -3 \{ for j in 0..i \{ a = 1 b = 2 } }")
    else panic("expected one loop")
  expect outer.name == Name { text: "i", at: 4 } and outer.range.includes_end
  expect outer.range.step?.shape is some(:sum(_))
  expect outer.body is [:for_loop(inner)] and inner.body.size == 2 and not inner.range.includes_end
}

expect mistake_in("") == "none"
expect mistake_in("for i in 0..4 \{ x[i] = 1") == "24: expected }"
expect mistake_in("for i 0..4 \{}") == "6: expected in"
expect mistake_in("x = 1 }") == "6: this } closes nothing"
expect mistake_in("x[i, j] = 1") == "3: expected ]"
expect mistake_in("x[2i] = 1") == "3: expected an operator after the number"
expect mistake_in("x = f(1 2)") == "8: expected , or )"
expect mistake_in("x + 1") == "2: expected =, +=, -=, *= or /="
expect mistake_in("x %= 2") == "2: expected =, +=, -=, *= or /="
expect mistake_in("array x") == "7: expected the array's size, such as [64]"
expect mistake_in("while x \{}") == "0: no statement begins with while"
expect mistake_in("x = " + "(".repeat(100_000)) == "504: this is nested too deeply"
expect mistake_in("parallel i x = 1") == "11: expected a loop after the request"

test "a variable called step can be assigned just after a parameter" {
  expect parse("param n in 1..9\nstep = 2") is [:parameter(_, range), :assignment(_)]
    and range.step is none
}

const keywords: List<Text> = [
  "const", "param", "array", "scalar", "sum", "peak", "for", "in", "step", "parallel", "swap",
  "reorder",
]

// Every kind of statement, with N wherever a name can stand.
const patterns: List<Text> = [
  "const N = N",
  "param N in N..N",
  "param N in N..=N step N",
  "param N in 9..0 step -N",
  "param N in 0..9 step (N)",
  "array N[N]",
  "scalar N",
  "sum N",
  "peak N",
  `for N in N..N { N = N }`,
  `for N in N..N step N {}`,
  `parallel N swap N, N reorder N, N for N in 0..9 {}`,
  "N = N",
  "N += N(N)",
  "N -= N[N]",
  "N *= 2",
  "N /= 2",
  "N[N] = -N",
]

test "a keyword can be any name, and doesn't change where a statement ends" {
  name = each(keywords)
  for first in patterns {
    for second in patterns {
      together = parse("{first}\n{second}".replace("N", name))
      expect together.size == 2
      expect together == parse("{first};{second}".replace("N", name))
    }
  }
}
