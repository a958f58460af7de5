// The terms in which shedding's claims are made.
part of shedding

spec fn freed_by(drops: [Drop]) -> Int { drops.sum(drop => drop.bytes) }

spec fn drops_of(drops: [Drop], study: Str, name: Str) -> [Drop] {
  drops.filter(drop => drop.study == study and drop.grid == name)
}

spec fn count_for(drops: [Drop], study: Str, name: Str) -> Int {
  drops.count(drop => drop.study == study and drop.grid == name)
}

// Each grid's drops are of its finest remaining layers, in order.
spec fn is_plan(catalog: Catalog, drops: [Drop]) -> Bool {
  every study: Text {
    every name: Text {
      every at, drop in drops_of(drops, study, name) { is_next(catalog, drop, at) }
    }
  }
}

// The drop describes the layer that its grid would lose after `earlier` others.
spec fn is_next(catalog: Catalog, drop: Drop, earlier: Int) -> Bool {
  catalog.find(drop.study, drop.grid) is some(grid)
    and drop.level == grid.dropped + earlier
    and drop.level < grid.layers.size
    and drop.bytes == grid.layers[drop.level].bytes
    and drop.error_before == grid.error_skipping(drop.level)
    and drop.error_after == grid.layers[drop.level].error_without
}

// Any of the candidates could follow these drops, and no two are of the same grid.
spec fn are_next(catalog: Catalog, drops: [Drop], candidates: [Drop]) -> Bool {
  (every study: Text {
    every name: Text { count_for(candidates, study, name) <= 1 }
  })
    and every drop in candidates {
      is_next(catalog, drop, drops_of(drops, drop.study, drop.grid).size)
    }
}

// Each grid has lost as many layers as it has drops, and none has changed in any other way.
spec fn has_made(catalog: Catalog, before: Catalog, drops: [Drop]) -> Bool {
  catalog.room() == before.room() - freed_by(drops) and every study: Text {
    every name: Text {
      if before.find(study, name) is some(was) {
        catalog.find(study, name) is some(grid)
          and grid.is_after_losing(was, drops_of(drops, study, name).size)
      } else {
        catalog.find(study, name) is none
      }
    }
  }
}

// One grid keeps the first of its proposed drops, and the surplus can't pay for the last of those.
spec fn keeps_needed(kept: [Drop], proposed: [Drop], surplus: Int) -> Bool {
  kept.is_prefix_of(proposed) and (kept.size == 0 or kept[kept.size - 1].bytes > surplus)
}

proof fn is_next_in_plan(catalog: Catalog, drops: [Drop], at: Int) {
  require is_plan(catalog, drops), 0 <= at < drops.size

  spec drop = drops[at]
  claim is_next(catalog, drop, drops_of(drops[..at], drop.study, drop.grid).size)

  prove drops == drops[..at] + [drop] + drops[at + 1..]
}

proof fn takes_candidate(
  catalog: Catalog,
  drops: [Drop],
  before: [Drop],
  drop: Drop,
  after: [Drop],
) {
  require are_next(catalog, drops, before), is_permutation(after + [drop], before)
  claim count_for(after, drop.study, drop.grid) == 0
  claim are_next(catalog, drops + [drop], after)

  prove count_for(before, drop.study, drop.grid) <= 1
  prove every other in after { other.study != drop.study or other.grid != drop.grid }
}

proof fn adds_candidate(
  catalog: Catalog,
  drops: [Drop],
  before: [Drop],
  drop: Drop,
  after: [Drop],
) {
  require are_next(catalog, drops, before), is_permutation(after, before + [drop])
  require count_for(before, drop.study, drop.grid) == 0
  require is_next(catalog, drop, drops_of(drops, drop.study, drop.grid).size)
  claim are_next(catalog, drops, after)
}
