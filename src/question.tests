import ./resolve

test "a statement isn't said to never run just because the tests gave up" {
  write = resolve.read_kernel(`scalar t for i in 0..9 { t = i }`)[0].accesses[0]
  expect not never_runs(write, 0)
}

test "an unused parameter takes no effort, and gets an allowed value" {
  write = resolve.read_kernel("param n in 3..9 param k in -9..n scalar t t = 0")[0].accesses[0]
  answer = find_iteration(write.parameters, [], formula.constant(0), write.width, 0)
  expect answer is :found(values) and write.iteration_text(values) == "n=3 k=0"
}
