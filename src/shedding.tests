import ./samples

// Makes a study for each (accuracy, layers), with the name s1, s2 and so on, and one grid in it.
fn catalog_of(studies: [(u64, List<(Positive, u64)>)]) -> Catalog {
  var catalog = Catalog.new(0)
  for (accuracy, layers) in studies {
    id = catalog.next_id
    catalog.set_accuracy("s{id}", accuracy)
    catalog.add_grid("s{id}", "g", samples.grid(id, layers))
  }

  catalog
}

// Returns the (id, level) of each layer that goes to free this many bytes.
fn losses(take catalog: Catalog, needed: Int) -> List<(Int, Int)> {
  shrink_to(edit catalog, catalog.used() - needed).map(drop => (Int(drop.id), Int(drop.level)))
}

test "the most bytes for the least error go first" {
  catalog = catalog_of([(999, [(100, 8), (100, 128)]), (999, [(400, 8), (400, 128)])])
  expect losses(catalog, 0).is_empty()
  expect losses(catalog, 400) == [(2, 0)]
  expect losses(catalog, 500) == [(2, 0), (1, 0)]
  expect losses(catalog, 1000) == [(2, 0), (1, 0), (2, 1), (1, 1)]
  expect losses(catalog, 1001) fails NoRoom { needed: 1001, possible: 1000 }
}

test "a layer that adds no error goes before any other" {
  expect losses(catalog_of([(9, [(5000, 1)]), (0, [(1, 0)])]), 1) == [(2, 0)]
}

test "a tie goes to the smaller error, and then to the older grid" {
  expect losses(catalog_of([(9, [(80, 8)]), (9, [(40, 4)]), (9, [(40, 4)])]), 1) == [(2, 0)]
}

test "a tempting layer waits for the finer one, and a strict study keeps its own" {
  catalog = catalog_of([(7, [(9000, 8)]), (99, [(1, 8), (9000, 9)])])
  expect losses(catalog, 2) == [(2, 0), (2, 1)]
  expect losses(catalog, 9002) fails NoRoom { possible: 9001, .. }
}

// The second grid's values are nearly all multiples of 16, so its finest layer holds very little.
test "a nearly empty layer doesn't shield the large ones behind it" {
  noisy: List<(Positive, u64)> = [(131072, 8), (131072, 128), (131072, 2048)]
  stepped: List<(Positive, u64)> = [(36, 8), (131072, 120), (131072, 2040)]
  expect losses(catalog_of([(5000, noisy), (5000, stepped)]), 390000).sorted()
    == [(1, 0), (1, 1), (2, 0), (2, 1)]
}

test "a small need doesn't reach for the large layers behind a nearly empty one" {
  catalog = catalog_of([(5000, [(36, 8), (131072, 120)]), (5000, [(450, 8)])])
  expect losses(catalog, 100) == [(2, 0)]
}

test "a small layer is spared when a large one has to go anyway" {
  expect losses(catalog_of([(999, [(50, 1)]), (999, [(1000, 128)])]), 100) == [(2, 0)]
}

test "when only one of two layers can be spared, it's the costlier" {
  catalog = catalog_of([(999, [(50, 1)]), (999, [(50, 2)]), (999, [(1000, 128)])])
  expect losses(catalog, 1050) == [(1, 0), (3, 0)]
}

test "grids of one study, or of one name, are spared separately" {
  var catalog = catalog_of([(999, [(50, 1)]), (999, [(50, 2)])])
  catalog.add_grid("s1", "h", samples.grid(3, [(1000, 128)]))
  expect losses(catalog, 1000) == [(3, 0)]
  expect losses(catalog, 1050) == [(1, 0), (3, 0)]
}

test "the largest sizes and errors compare exactly" {
  most = u64.max_value()
  catalog = catalog_of([(most, [(1 << 56, most)]), (most, [(1 << 56, most - 1)])])
  expect losses(catalog, 1) == [(2, 0)]
}

// Small numbers make ties common.
type Small = Int where 0 <= it <= 6
data Case { accuracy: Small, steps: List<(Small, Small)> }

fn catalog_for(cases: [Case]) -> Catalog {
  catalog_of(cases.map(case => {
    layers: List<(Positive, u64)> = List.filled_by(case.steps.size, level => {
      (case.steps[level].0 + 1, u64(case.steps[..level + 1].sum(step => step.1)))
    })

    (u64(3 * case.accuracy), layers)
  }))
}

fn error_without(case: Case, count: Size) -> Int { case.steps[..count].sum(step => step.1) }
fn bytes_in(case: Case, count: Size) -> Int { case.steps[..count].sum(step => step.0 + 1) }

// The spec's rule, done slowly: look at every run of a grid's finest layers that's allowed, and
// take the first layer of the best.
fn model_order(cases: [Case], reach: Int) -> List<(Int, Int)> {
  var dropped = List.filled(cases.size, 0), order = List<(Int, Int)>()
  loop {
    var runs = List<(F64, Int, Int)>()
    for i, case in cases {
      for end in dropped[i] + 1..=min(dropped[i] + reach, case.steps.size) {
        if error_without(case, end) > 3 * case.accuracy { continue }
        added = error_without(case, end) - error_without(case, dropped[i])
        bytes = bytes_in(case, end) - bytes_in(case, dropped[i])
        runs.push((F64(added) / F64(bytes), added, i))
      }
    }

    (_, _, best) = runs.min_by(run => run) else return order
    order.push((best + 1, dropped[best]))
    dropped[best] += 1
  }
}

test "drops are proposed in a plain model's order" (cases: List<Case>) {
  reach: Positive = each(1, tiles.max_layers)
  order = model_order(cases, reach)
  possible = bytes_of(cases, order)
  drops = cheapest_first(catalog_for(cases), possible, reach)
  expect drops.map(drop => (Int(drop.id), Int(drop.level))) == order
  expect cheapest_first(catalog_for(cases), possible + 1, reach) fails NoRoom { .. }
}

// The rule for sparing, done slowly. Of the cheapest drops that would free enough, it tries every
// subset, in an order that does without a costlier drop before any number of cheaper ones.
fn model_plan(cases: [Case], order: [(Int, Int)], needed: Int) -> List<(Int, Int)>? {
  count = try List
    .filled_by(order.size + 1, n => n)
    .first_where(n => { bytes_of(cases, order[..n]) >= needed })

  for subset in 0..1 << count {
    var chosen = List<(Int, Int)>()
    for at in 0..count {
      if (subset >> at) % 2 == 1 { chosen.push(order[at]) }
    }

    has_no_gap = chosen.all(((id, level)) => level == 0 or chosen.has((id, level - 1)))
    if has_no_gap and bytes_of(cases, chosen) >= needed { return chosen }
  }

  none
}

// Looking ahead is only of use if it ends with less error than going a layer at a time.
fn model_losses(cases: [Case], needed: Int) -> List<(Int, Int)>? {
  singly = try model_plan(cases, model_order(cases, 1), needed)
  in_runs = try model_plan(cases, model_order(cases, 99), needed)
  if error_of(cases, in_runs) < error_of(cases, singly) { in_runs } else { singly }
}

fn error_of(cases: [Case], drops: [(Int, Int)]) -> Int {
  drops.sum(((id, level)) => cases[id - 1].steps[level].1)
}

fn bytes_of(cases: [Case], drops: [(Int, Int)]) -> Int {
  drops.sum(((id, level)) => cases[id - 1].steps[level].0 + 1)
}

type FewCases = List<Case> where it.size <= 4 and it.all(case => case.steps.size <= 3)

test "the layers that go are a plain model's, for every amount that's needed" (cases: FewCases) {
  for needed in 0..=bytes_of(cases, model_order(cases, 1)) + 1 {
    if model_losses(cases, needed) is some(expected) {
      expect losses(catalog_for(cases), needed) == expected
    } else {
      expect losses(catalog_for(cases), needed) fails NoRoom { .. }
    }
  }
}

// This knows nothing of an order. Given what a byte gains and what a unit of error costs, each grid
// has a best number of layers to lose, and no choice frees as much as those do for less error.
test "whatever error is worth in bytes, the best choice is matched" (
  cases: List<Case>,
  gain: Small,
  cost: Small,
) {
  var needed = 0, least_error = 0
  for case in cases {
    counts = List.filled_by(case.steps.size + 1, count => count)
    best = counts
        .filter(count => error_without(case, count) <= 3 * case.accuracy)
        .max_by(count => (gain * bytes_in(case, count) - cost * error_without(case, count), -count))
      else panic("a grid can always lose nothing")
    needed += bytes_in(case, best)
    least_error += error_without(case, best)
  }

  var catalog = catalog_for(cases)
  _ = shrink_to(edit catalog, catalog.used() - needed)
  expect catalog.studies.values().sum(study => Int(study.grids["g"].error())) == least_error
}

test "enough is freed, and no layer that went could have stayed" (cases: List<Case>, needed: u8) {
  before = catalog_for(cases)
  limit = before.used() - needed
  var after = copy before
  drops = shrink_to(edit after, limit) catch _ {
    expect after == before
    return
  }

  expect after.used() <= limit
  expect before.used() - after.used() == drops.sum(drop => drop.bytes)
  for name, study in after.studies {
    grid = study.grids["g"]
    expect drops.filter(drop => drop.study == name).map(drop => drop.level)
      == List.filled_by(grid.dropped, level => level)
    expect grid.error() <= study.accuracy
    if grid.dropped > 0 {
      expect after.used() + grid.layers[grid.dropped - 1].bytes > limit
    }
  }
}
