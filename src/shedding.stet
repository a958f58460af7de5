// Chooses the layers to drop when space is needed.
//
// This module only proposes. The catalog makes each drop, and refuses any that breaks a study's
// accuracy.
import ./catalog { Catalog }
import ./grids { Grid, Positive }
import ./tiles

part shedding_proofs

// The loss of one layer, which takes its grid's error from `error_before` to `error_after`.
pub data Drop {
  study: Text,
  grid: Text,
  id: Size,
  level: Size,
  bytes: Positive,
  error_before: u64,
  error_after: u64,
  trade: Trade,  // the best that begins with this loss
} where error_before <= error_after

// What's freed and what's lost if one or more of a grid's layers go together.
pub data Trade { bytes: Int, added_error: u64 }

pub data NoRoom { needed: Int, possible: Int }

pub NoRoom is Shown {
  fn text(self) -> LogLine {
    "the studies' accuracy allows freeing {@possible} bytes, of the {@needed} needed"
  }
}

// Drops layers until the grids take no more than `limit` bytes. If they can't, it drops none.
pub fn shrink_to(edit catalog: Catalog, limit: Int) -> List<Drop> {
  claim if fails { identical(catalog, old catalog) }
  claim if succeeds { catalog.room() <= limit }
  claim if (old catalog).room() <= limit { succeeds and identical(catalog, old catalog) }

  // It reports just the layers that went.
  claim if succeeds {
    is_plan(old catalog, result) and has_made(catalog, old catalog, result)
  }

  // No grid could have kept the last layer that it lost.
  claim every study: Text {
    every name: Text {
      if succeeds
          and (old catalog).find(study, name) is some(before)
          and catalog.find(study, name) is some(after)
          and after.dropped > before.dropped {
        catalog.room() + after.layers[after.dropped - 1].bytes > limit
      }
    }
  }

  needed = catalog.used() - limit

  // Looking ahead finds large layers behind small ones, but may reach for more than is needed.
  singly = without_needless(cheapest_first(catalog, needed, 1), needed)
  in_runs = without_needless(cheapest_first(catalog, needed, tiles.max_layers), needed)
  drops = if added_error(in_runs) < added_error(singly) { in_runs } else { singly }
  prove is_plan(catalog, drops)
  for at, drop in drops {
    invariant has_made(catalog, old catalog, drops[..at])
    invariant if at == 0 { identical(catalog, old catalog) }

    proof is_next_in_plan(old catalog, drops, at)
    if not catalog.drop_finest(drop.study, drop.grid) { panic("only allowed drops are proposed") }
  }

  drops
}

fn added_error(drops: [Drop]) -> i128 {
  drops.sum(drop => i128(drop.error_after - drop.error_before))
}

// Takes the best drop that's allowed, again and again, until they free the `needed` bytes. Each is
// judged by the best run of up to `reach` layers that it begins.
fn cheapest_first(catalog: Catalog, needed: Int, reach: Positive) -> List<Drop> {
  claim if succeeds { is_plan(catalog, result) and freed_by(result) >= needed }
  claim if needed <= 0 { succeeds and result.is_empty() }

  var candidates = finest_drops(catalog, reach), drops = List<Drop>(), freed = 0
  while freed < needed {
    invariant freed == freed_by(drops) and is_plan(catalog, drops)
    invariant are_next(catalog, drops, candidates.items())
    invariant needed > 0 or drops.is_empty()

    spec before = candidates.items()
    drop = candidates.pop(is_better) else fail NoRoom { needed, possible: freed }
    proof takes_candidate(catalog, drops, before, drop, candidates.items())
    study = catalog.studies[drop.study]
    next = allowed_drop(
      drop.study,
      drop.grid,
      study.grids[drop.grid],
      drop.level + 1,
      study.accuracy,
      reach,
    )
    if next is some(coarser) {
      spec others = candidates.items()
      candidates.push(coarser, is_better)
      proof adds_candidate(catalog, drops + [drop], others, coarser, candidates.items())
    }

    freed += drop.bytes
    drops.push(drop)
  }

  drops
}

fn finest_drops(catalog: Catalog, reach: Positive) -> Heap<Drop> {
  claim are_next(catalog, [], result.items())

  var candidates = Heap<Drop>()
  for study_name, study in catalog.studies {
    invariant are_next(catalog, [], candidates.items())
    invariant every drop in candidates.items() { not _rest.has(drop.study) }

    spec earlier = candidates.items()
    for name, grid in study.grids {
      invariant are_next(catalog, [], candidates.items())
      invariant every drop in candidates.items() {
        if drop.study == study_name {
          not _rest.has(drop.grid)
        } else {
          any other in earlier { other.study == drop.study }
        }
      }

      prove count_for(candidates.items(), study_name, name) == 0
      if allowed_drop(study_name, name, grid, grid.dropped, study.accuracy, reach) is some(drop) {
        candidates.push(drop, is_better)
      }
    }
  }

  candidates
}

fn allowed_drop(
  study: Str,
  name: Str,
  grid: Grid,
  level: Size,
  accuracy: u64,
  reach: Positive,
) -> Drop? {
  layer = try grid.layers.get(level)
  if layer.error_without > accuracy { return none }
  Drop {
    study,
    grid: name,
    id: grid.id,
    level,
    bytes: layer.bytes,
    error_before: grid.error_skipping(level),
    error_after: layer.error_without,
    trade: best_trade(grid, level, accuracy, reach),
  }
}

// A small layer may be worth dropping only for the large ones behind it. So this tries the layer at
// `level` alone, and with each number of coarser ones that the accuracy and `reach` allow.
fn best_trade(grid: Grid, level: Size, accuracy: u64, reach: Positive) -> Trade {
  error_before = grid.error_skipping(level)
  var best: Trade? = none, freed = 0
  for layer in grid.layers[level..].first_items(reach) {
    if layer.error_without > accuracy { break }
    freed += layer.bytes
    trade = Trade { bytes: freed, added_error: layer.error_without - error_before }
    if best is not some(so_far) or trade.beats(so_far) { best = trade }
  }

  best else panic("the first layer is allowed to go")
}

// Compares bytes for each unit of added error, by cross-multiplying, so a trade that adds none
// beats any that does. A tie goes to the one that adds less error.
fn Trade.beats(self, other: Trade) -> Bool {
  ours = i128(@bytes) * i128(other.added_error)
  theirs = i128(other.bytes) * i128(@added_error)
  if ours != theirs { ours > theirs } else { @added_error < other.added_error }
}

// If neither trade beats the other, the older grid's goes first.
fn is_better(a: Drop, b: Drop) -> Bool {
  a.trade.beats(b.trade) or (not b.trade.beats(a.trade) and a.id < b.id)
}

// A large drop late in the list can make earlier ones needless, and no drop can be undone. So this
// spares each that it can, starting with the costliest.
fn without_needless(drops: [Drop], needed: Int) -> List<Drop> {
  proved require freed_by(drops) >= needed
  claim freed_by(result) >= needed and result.size <= drops.size
  claim every study: Text {
    every name: Text {
      keeps_needed(
        drops_of(result, study, name),
        drops_of(drops, study, name),
        freed_by(result) - needed,
      )
    }
  }

  var surplus = drops.sum(drop => drop.bytes) - needed
  var kept = List<Drop>(), losing_coarser = Set<(Text, Text)>()
  for at, drop in reverse drops {
    invariant 0 <= surplus == freed_by(drops[..at]) + freed_by(kept) - needed
    invariant kept.size <= drops.size - at
    invariant every study: Text {
      every name: Text {
        losing_coarser.has((study, name)) == (drops_of(kept.reversed(), study, name).size > 0)
      }
    }

    invariant every study: Text {
      every name: Text {
        if losing_coarser.has((study, name)) {
          keeps_needed(
            drops_of(drops[..at] + kept.reversed(), study, name),
            drops_of(drops, study, name),
            surplus,
          )
        }
      }
    }

    grid = (drop.study, drop.grid)
    if drop.bytes <= surplus and not losing_coarser.has(grid) {
      surplus -= drop.bytes
    } else {
      losing_coarser.add(grid)
      kept.push(drop)
    }
  }

  kept.reverse()
  kept
}
