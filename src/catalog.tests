import ./samples

fn wing_with_one_grid(accuracy: u64) -> Catalog {
  var catalog = Catalog.new(1000)
  catalog.set_accuracy("wing", accuracy)
  catalog.add_grid("wing", "a", samples.grid(1, [(400, 8), (300, 128)]))
  catalog
}

test "layers go until the next would break the study's accuracy" {
  (accuracy, expected) = each((u64(7), 0), (u64(8), 1), (u64(127), 1), (u64(128), 2))
  var catalog = wing_with_one_grid(accuracy)
  for attempt in 0..3 {
    expect catalog.drop_finest("wing", "a") == (attempt < expected)
  }

  expect catalog.grid("wing", "a").dropped == expected
  expect catalog.used() == [710, 310, 10][expected]
}

test "a study can ask for more accuracy, but not for what's gone" {
  var catalog = wing_with_one_grid(500)
  expect catalog.drop_finest("wing", "a")
  expect catalog.set_accuracy("wing", 7) fails :already_lost("wing", "a", 8)
  expect catalog.study("wing").accuracy == 500
  catalog.set_accuracy("wing", 8)
  expect not catalog.drop_finest("wing", "a")
}

test "a grid needs a study, and a name that's free in it" {
  var catalog = wing_with_one_grid(0)
  expect catalog.add_grid("tail", "a", samples.grid(2, [])) fails :no_study("tail")
  expect catalog.add_grid("wing", "a", samples.grid(2, [])) fails :grid_exists("wing", "a")
  catalog.set_accuracy("tail", 0)
  catalog.add_grid("tail", "a", samples.grid(2, []))
  expect catalog.used() == 720 and catalog.next_id == 3
}

test "a catalog reads back as it was saved" {
  var catalog = wing_with_one_grid(u64.max_value())
  expect catalog.drop_finest("wing", "a")
  expect bytes.try_decode<Catalog>(bytes.encode(catalog)) == catalog
}
