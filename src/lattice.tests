test "two quotients of one number are thinnest across their difference" {
  // 0 <= f <= 1,000,000,000, 0 <= f - 12p <= 11 and 0 <= f - 12q <= 11
  slabs = [
    Slab { form: Linear([1], 0), thickness: 1e9 },
    Slab { form: Linear([1, -12], 0), thickness: 11.0 },
    Slab { form: Linear([1, 0, -12], 0), thickness: 11.0 },
  ]

  var budget = Budget { rows_left: 1000 }
  directions = thin_directions(slabs, [0, 1, 2], edit budget)
  expect directions.size == 3
  expect directions[0] == Linear([0, 1, -1], 0) or directions[0] == Linear([0, -1, 1], 0)
}
