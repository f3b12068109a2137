// Parses the kernel language into a tree. Each `at` is a byte offset in the source.
//
// No word is reserved. One that begins a statement is a keyword only if a name follows it, so a
// kernel may have a variable called `sum` or `step`.
import scan { Scanner }
import unicode
import ./reduction { Reduction }

// Something that's wrong with a kernel.
pub data Mistake { at: Size, message: Text }

pub data Name { text: Text, at: Size }

pub fn about(name: Name, problem: Str) -> Mistake {
  Mistake { at: name.at, message: "{name.text} {problem}" }
}

pub type Statement =
  | constant(Name, Expression)
  | parameter(Name, Range)
  | storage(Name, sizes: List<Expression>)  // An array, or with no sizes a scalar.
  | reduction(Reduction, Name)
  | for_loop(Loop)
  | assignment(Assignment)

// `requests` stand just before the loop, and are about it and the loops inside it.
pub data Loop { requests: List<Request>, name: Name, range: Range, body: List<Statement> }
pub data Request { action: Action, loops: List<Name>, at: Size }
pub type Action = parallel | swap | reorder

pub data Range { start: Expression, end: Expression, includes_end: Bool, step: Expression? }
pub data Assignment { target: Reference, operator: Operator, value: Expression }

pub table Operator | symbol: Str {
  set              | "="
  add              | "+="
  subtract         | "-="
  multiply         | "*="
  divide           | "/="
}

pub data Expression { at: Size, shape: Shape }

pub type Shape =
  | number(Text)
  | reference(Reference)
  | call(Name, arguments: List<Expression>)
  | sum(List<Term>)
  | product(List<Factor>)

// `text` is how the reference was written, on one line.
pub data Reference { name: Name, subscripts: List<Expression>, text: Text }
pub data Term { is_negated: Bool, value: Expression }
pub data Factor { role: Role, value: Expression }

// What a factor does to the product of those before it.
pub type Role = multiplier | divisor | modulus

// The reference is somewhere in the expression, other than in a subscript. A name counts even if
// it's called, since the parenthesis after it may be a slip.
pub spec fn Expression.mentions(self, reference: Reference) -> Bool {
  match @shape {
    :number(_) => false
    :reference(own) => identical(own, reference)
    :call(name, arguments) => identical(reference, Reference {
      name,
      subscripts: [],
      text: name.text,
    }) or any argument in arguments { argument.mentions(reference) }
    :sum(terms) => any term in terms { term.value.mentions(reference) }
    :product(factors) => any factor in factors { factor.value.mentions(reference) }
  }
}

// The expression's value, where `operands` gives a value to each part of it that isn't a sum.
pub spec fn Expression.total(self, operands: Map<Size, Int>) -> Int {
  :sum(terms) = @shape else return operands.get(@at) else 0
  terms.sum(term => signed(term.is_negated, term.value.total(operands)))
}

pub spec fn total_of(terms: [Term], operands: Map<Size, Int>) -> Int {
  terms.sum(term => signed(term.is_negated, term.value.total(operands)))
}

pub spec fn signed(is_negated: Bool, value: Int) -> Int {
  if is_negated { -value } else { value }
}

// The terms always add up to the expression, or to its negative, and mention all that it does.
pub spec fn Expression.consists_of(self, terms: [Term], is_negated: Bool) -> Bool {
  every operands: Map<Size, Int> {
    total_of(terms, operands) == signed(is_negated, @total(operands))
  }
    and every reference: Reference {
      if @mentions(reference) {
        any term in terms { term.value.mentions(reference) }
      }
    }
}

// Returns what's added up and taken away, looking inside parentheses.
pub fn Expression.terms(self, is_negated: Bool = false) -> List<Term> {
  claim @consists_of(result, is_negated)

  :sum(terms) = @shape else return [Term { is_negated, value: self }]
  var all = List<Term>()
  for index, term in terms {
    invariant every operands: Map<Size, Int> {
      total_of(all, operands) == signed(is_negated, total_of(terms[..index], operands))
    }

    all.append(term.value.terms(term.is_negated != is_negated))
  }

  all
}

const digits = ascii_set("0123456789")

pub fn parse(source: Str) -> List<Statement> {
  var input = scan.new(source, scan.Comments { line: "//" })
  statements = parse_statements(edit input) catch TooDeep(_) {
    fail mistake(edit input, "this is nested too deeply")
  }

  if not input.is_at_end() { fail mistake(edit input, "this } closes nothing") }
  statements
}

// Returns the offset of the next token.
fn position(edit input: Scanner) -> Size {
  _ = input.skip_to_token()
  input.offset()
}

fn mistake(edit input: Scanner, message: Str) -> Mistake {
  Mistake { at: position(edit input), message }
}

fn expect_symbol(edit input: Scanner, symbol: Str) {
  if not input.eat_token(symbol) { fail mistake(edit input, "expected {symbol}") }
}

fn begins_name(character: Char) -> Bool { character == '_' or unicode.is_letter(character) }

fn is_at_name(edit input: Scanner) -> Bool {
  _ = input.skip_to_token()
  input.peek() is some(next) and begins_name(next)
}

fn parse_name(edit input: Scanner, expected: Str = "a name") -> Name {
  if not is_at_name(edit input) { fail mistake(edit input, "expected {expected}") }
  at = input.offset()
  Name { text: input.eat_chars_while(next => begins_name(next) or next.is_digit()), at }
}

fn eat_keyword(edit input: Scanner, keyword: Str) -> Bool {
  var ahead = input
  if not is_at_name(edit ahead) or parse_name(edit ahead).text != keyword { return false }
  input = ahead
  true
}

// Stops at a closing brace or at the end.
fn parse_statements(edit input: Scanner) -> List<Statement> {
  max_depth 500

  var statements = List<Statement>()
  while input.skip_to_token() is some(next) and next != '}' {
    if not input.eat(";") { statements.push(parse_statement(edit input)) }
  }

  statements
}

fn parse_statement(edit input: Scanner) -> Statement {
  word = parse_name(edit input, "a statement")
  if not is_at_name(edit input) { return :assignment(parse_assignment(edit input, word)) }

  if word.text == "for" or Action.from_name(word.text) is not none {
    return :for_loop(parse_loop(edit input, word))
  }

  if Reduction.from_name(word.text) is some(reduction) {
    return :reduction(reduction, parse_name(edit input))
  }

  match word.text {
    "const" => {
      name = parse_name(edit input)
      expect_symbol(edit input, "=")
      :constant(name, parse_expression(edit input))
    }
    "param" => {
      name = parse_name(edit input)
      :parameter(name, parse_range(edit input))
    }
    "scalar" => :storage(parse_name(edit input), [])
    "array" => {
      name = parse_name(edit input)
      sizes = parse_subscripts(edit input)
      if sizes.is_empty() {
        fail mistake(edit input, "expected the array's size, such as [64]")
      }

      :storage(name, sizes)
    }
    else => fail Mistake { at: word.at, message: "no statement begins with {word.text}" }
  }
}

// `first_word` is `for`, or begins a request.
fn parse_loop(edit input: Scanner, first_word: Name) -> Loop {
  var requests = List<Request>(), word = first_word
  while Action.from_name(word.text) is some(action) {
    var loops: List<Name> = [parse_name(edit input)]
    while input.eat_token(",") { loops.push(parse_name(edit input, "a loop's name")) }
    requests.push(Request { action, loops, at: word.at })
    _ = input.eat_token(";")
    word = parse_name(edit input, "a loop after the request")
  }

  if word.text != "for" {
    fail Mistake { at: word.at, message: "expected a loop after the request" }
  }

  name = parse_name(edit input)
  range = parse_range(edit input)
  expect_symbol(edit input, "\{")
  body = parse_statements(edit input)
  expect_symbol(edit input, "}")
  Loop { requests, name, range, body }
}

fn parse_range(edit input: Scanner) -> Range {
  if not eat_keyword(edit input, "in") { fail mistake(edit input, "expected in") }
  start = parse_expression(edit input)
  expect_symbol(edit input, "..")
  includes_end = input.eat("=")
  end = parse_expression(edit input)
  step = if eat_step(edit input) { parse_expression(edit input) } else { none }
  Range { start, end, includes_end, step }
}

// Nothing closes a parameter's range, so `step` may instead be the next statement's target.
fn eat_step(edit input: Scanner) -> Bool {
  var ahead = input
  if not eat_keyword(edit ahead, "step") { return false }

  _ = ahead.skip_to_token()
  is_target = ahead.rest.starts_with("[")
    or Operator.all.any(operator => ahead.rest.starts_with(operator.symbol))
  if not is_target { input = ahead }
  not is_target
}

fn parse_assignment(edit input: Scanner, name: Name) -> Assignment {
  target = parse_reference(edit input, name)
  for operator in Operator.all {
    if input.eat_token(operator.symbol) {
      return Assignment { target, operator, value: parse_expression(edit input) }
    }
  }

  fail mistake(edit input, "expected =, +=, -=, *= or /=")
}

fn parse_reference(edit input: Scanner, name: Name) -> Reference {
  subscripts = parse_subscripts(edit input)
  lines = input.text_since(name.at).lines()
  text = lines.flat_map(line => line.cut_text("//").0.words().list()).join(" ")
  Reference { name, subscripts, text }
}

fn parse_subscripts(edit input: Scanner) -> List<Expression> {
  var subscripts = List<Expression>()
  while input.eat_token("[") {
    subscripts.push(parse_expression(edit input))
    expect_symbol(edit input, "]")
  }

  subscripts
}

fn parse_expression(edit input: Scanner) -> Expression {
  first = parse_product(edit input)
  var terms: List<Term> = [Term { is_negated: false, value: first }]
  while input.skip_to_token() is some(sign) and sign is '+' | '-' {
    _ = input.next()
    terms.push(Term { is_negated: sign == '-', value: parse_product(edit input) })
  }

  if terms.size == 1 { first } else { Expression { at: first.at, shape: :sum(terms) } }
}

table role_after(sign: u8) -> Role? {
  '*'  => :multiplier
  '/'  => :divisor
  '%'  => :modulus
  else => none
}

fn parse_product(edit input: Scanner) -> Expression {
  first = parse_operand(edit input)
  var factors: List<Factor> = [Factor { role: :multiplier, value: first }]
  while input.skip_to_token() is some(sign) and role_after(sign) is some(role) {
    _ = input.next()
    factors.push(Factor { role, value: parse_operand(edit input) })
  }

  if factors.size == 1 { first } else { Expression { at: first.at, shape: :product(factors) } }
}

fn parse_operand(edit input: Scanner) -> Expression {
  max_depth 500

  at = position(edit input)
  if input.eat("-") {
    negated = Term { is_negated: true, value: parse_operand(edit input) }
    return Expression { at, shape: :sum([negated]) }
  }

  if input.eat("(") {
    inner = parse_expression(edit input)
    expect_symbol(edit input, ")")
    return inner
  }

  if input.peek_byte() is some(next) and next.is_digit() {
    return Expression { at, shape: :number(parse_number(edit input)) }
  }

  name = parse_name(edit input, "a value")
  if input.eat_token("(") {
    return Expression { at, shape: :call(name, parse_arguments(edit input)) }
  }

  Expression { at, shape: :reference(parse_reference(edit input, name)) }
}

fn parse_arguments(edit input: Scanner) -> List<Expression> {
  var arguments = List<Expression>()
  while not input.eat_token(")") {
    if not arguments.is_empty() and not input.eat(",") {
      fail mistake(edit input, "expected , or )")
    }

    arguments.push(parse_expression(edit input))
  }

  arguments
}

// Reads a number such as 12, 0.5 or 1e-3, and leaves the dots in 0..n alone.
fn parse_number(edit input: Scanner) -> Text {
  start = input.offset()
  input.skip_while(digits)
  for marker in [".", "e", "e-", "e+"] {
    var ahead = input
    if ahead.eat(marker) and not ahead.eat_while(digits).is_empty() { input = ahead }
  }

  if input.peek() is some(next) and begins_name(next) {
    fail mistake(edit input, "expected an operator after the number")
  }

  input.text_since(start)
}
