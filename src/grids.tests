import ./samples

test "a reader skips every layer that its tolerance allows" {
  grid = samples.grid(1, [(400, 8), (300, 128), (50, 700)])
  tolerances: List<u64> = [0, 7, 8, 127, 128, 699, 700, u64.max_value()]
  expect tolerances.map(tolerance => grid.layers_to_skip(tolerance)) == [0, 0, 1, 1, 2, 2, 3, 3]
}

test "even an exact reader skips a layer that adds nothing" {
  expect samples.grid(1, [(20, 0), (300, 128)]).layers_to_skip(0) == 1
}

test "dropping a layer frees its bytes, and rules out finer tolerances" {
  var grid = samples.grid(1, [(400, 8), (300, 128)])
  expect grid.bytes() == 710 and grid.error() == 0
  grid.drop_finest()
  expect grid.bytes() == 310 and grid.error() == 8
  expect grid.layers_to_skip(7) is none
  expect grid.layers_to_skip(8) == 1
}
