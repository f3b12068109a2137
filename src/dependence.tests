import ./report { word_for }
import ./resolve
import ./solver

fn dependences_in(source: Str, effort: Size = solver.default_effort) -> List<Text> {
  [nest] = resolve.read_kernel("array x[99] array y[99][99] scalar t {source}")
    else panic("expected one nest")
  find_dependences(nest.accesses, effort).map(found => {
    directions = found.directions.map(each_loop => each_loop.map(way => way.symbol).join(""))
    doubt = if found.is_certain { "" } else { "?" }
    "{word_for(found.kind())}{doubt} {found.source.text} {found.sink.text} {directions.join(" ")}"
  })
}

expect dependences_in("for i in 1..9 \{ x[i] = x[i - 1] }") == ["flow x[i] x[i - 1] <"]
expect dependences_in("for i in 1..9 \{ x[i] = x[i + 1] }") == ["anti x[i + 1] x[i] <"]
expect dependences_in("for i in 1..9 \{ x[i] *= x[i] }") == []

test "two reads never conflict" {
  expect dependences_in("for i in 1..9 \{ x[i] = t + y[0][0] + y[0][i - 1] }") == []
}

test "a write conflicts with itself in another iteration" {
  expect dependences_in("for i in 0..9 \{ for j in 0..9 \{ x[i] = 0 } }")
    == ["output x[i] x[i] = <"]
  expect dependences_in("for i in 0..9 \{ for j in 0..9 \{ t = 0 } }")
    == ["output t t < <=>", "output t t = <"]
  expect dependences_in("for i in 0..1 \{ t = 0 }") == []
}

test "only the loops around both accesses have directions" {
  source = "for i in 0..9 \{ for j in 0..9 \{ y[i][j] = 0 } for j in 0..9 \{ t = y[i][8 - j] } }"
  expect dependences_in(source).first() == "flow y[i][j] y[i][8 - j] ="
}

test "a dependence that can't be ruled out is listed" {
  expect dependences_in("for i in 1..9 \{ x[i] = 0 }", effort: 0) == ["output? x[i] x[i] <"]
}

test "private variables in two loops are different, even with the same name" {
  inner = `for j in 0..9 { scalar u u = 1 }`
  expect dependences_in("for i in 0..9 \{ {inner} {inner} }") == []
}
