// Chooses the layers to drop when space is needed.
//
// This module only proposes. The catalog makes each drop, and refuses any that breaks a study's
// accuracy.
import ./catalog { Catalog }
import ./grids { Grid, Positive }

// The loss of one layer, which takes its grid's error from `error_before` to `error_after`.
pub data Drop {
  study: Text,
  grid: Text,
  id: Size,
  level: Size,
  bytes: Positive,
  error_before: u64,
  error_after: u64,
} where error_before <= error_after

pub data NoRoom { needed: Int, possible: Int }

pub NoRoom is Shown {
  fn text(self) -> LogLine {
    "the studies' accuracy allows freeing {@possible} bytes, of the {@needed} needed"
  }
}

// Drops layers until the grids take no more than `limit` bytes. If they can't, it drops none.
pub fn shrink_to(edit catalog: Catalog, limit: Int) -> List<Drop> {
  claim if fails { identical(catalog, old catalog) }

  needed = catalog.used() - limit
  drops = without_needless(cheapest_first(catalog, needed), needed)
  for drop in drops {
    if not catalog.drop_finest(drop.study, drop.grid) { panic("only allowed drops are proposed") }
  }

  drops
}

// Takes the best drop that's allowed, again and again, until they free the `needed` bytes.
fn cheapest_first(catalog: Catalog, needed: Int) -> List<Drop> {
  var candidates = Heap<Drop>()
  for study_name, study in catalog.studies {
    for name, grid in study.grids {
      if allowed_drop(study_name, name, grid, grid.dropped, study.accuracy) is some(drop) {
        candidates.push(drop, is_better)
      }
    }
  }

  var drops = List<Drop>(), freed = 0
  while freed < needed {
    drop = candidates.pop(is_better) else fail NoRoom { needed, possible: freed }
    study = catalog.studies[drop.study]
    next =
      allowed_drop(drop.study, drop.grid, study.grids[drop.grid], drop.level + 1, study.accuracy)
    if next is some(coarser) { candidates.push(coarser, is_better) }
    freed += drop.bytes
    drops.push(drop)
  }

  drops
}

fn allowed_drop(study: Str, name: Str, grid: Grid, level: Size, accuracy: u64) -> Drop? {
  layer = try grid.layers.get(level)
  if layer.error_without > accuracy { return none }
  Drop {
    study,
    grid: name,
    id: grid.id,
    level,
    bytes: layer.bytes,
    error_before: grid.error_skipping(level),
    error_after: layer.error_without,
  }
}

fn Drop.added_error(self) -> u64 { @error_after - @error_before }

// Compares bytes for each unit of added error, by cross-multiplying, so a drop that adds none beats
// any that does. A tie goes to the one that adds less error, and then to the older grid.
fn is_better(a: Drop, b: Drop) -> Bool {
  ours = i128(a.bytes) * i128(b.added_error())
  theirs = i128(b.bytes) * i128(a.added_error())
  if ours != theirs { ours > theirs } else { (a.added_error(), a.id) < (b.added_error(), b.id) }
}

// A large drop late in the list can make earlier ones needless, and no drop can be undone. So this
// spares each that it can, starting with the costliest.
fn without_needless(drops: [Drop], needed: Int) -> List<Drop> {
  var surplus = drops.sum(drop => drop.bytes) - needed
  var kept = List<Drop>(), losing_coarser = Set<Size>()
  for drop in reverse drops {
    if drop.bytes <= surplus and not losing_coarser.has(drop.id) {
      surplus -= drop.bytes
    } else {
      losing_coarser.add(drop.id)
      kept.push(drop)
    }
  }

  kept.reverse()
  kept
}
