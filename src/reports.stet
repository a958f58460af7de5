// What the commands print.
import ./catalog { Catalog }
import ./grid_files { Reader }
import ./grids { Grid }
import ./shedding { Drop }

pub fn listing(catalog: Catalog) -> Text {
  var text = "{usage(catalog)}\n"
  for study_name, study in catalog.studies {
    text.add("{study_name}: requires ±{study.accuracy}\n")
    for name, grid in study.grids { text.add("  {name}: {summary(grid)}\n") }
  }

  text
}

pub fn layer_listing(catalog: Catalog, study: Str, name: Str) -> Text {
  grid = catalog.grid(study, name)
  var text = "{study}/{name}: {summary(grid)}\n  index: {grid.index.bytes} bytes, always kept\n"
  if grid.blanks is some(blanks) { text.add("  blanks: {blanks.bytes} bytes, always kept\n") }
  for level, layer in reverse grid.layers {
    status = if level < grid.dropped {
      "dropped"
    } else if layer.error_without > catalog.study(study).accuracy {
      "required"
    } else {
      "may be dropped"
    }

    text.add(
      "  layer {level}: {layer.bytes} bytes, {bound(layer.error_without)} without it, {status}\n"
    )
  }

  text
}

pub fn stored(catalog: Catalog, study: Str, name: Str) -> Text {
  "stored {study}/{name}: {summary(catalog.grid(study, name))}\n"
}

pub fn moved(catalog: Catalog, study: Str, name: Str, new_study: Str, new_name: Str) -> Text {
  grid = catalog.grid(new_study, new_name)
  "moved {study}/{name} to {new_study}/{new_name}: {summary(grid)}\n"
}

pub fn shed(catalog: Catalog, drops: [Drop]) -> Text { "{losses(drops)}{usage(catalog)}\n" }

pub fn precision(reader: Reader) -> Text {
  "read {layer_count(reader.grid, reader.skipped)}: {bound(reader.error())}"
}

pub fn losses(drops: [Drop]) -> Text {
  var text = ""
  for drop in drops {
    text.add("dropped layer {drop.level} of {drop.study}/{drop.grid}: {drop.bytes} bytes, ")
    text.add("{bound(drop.error_before)} -> {bound(drop.error_after)}\n")
  }

  text
}

fn usage(catalog: Catalog) -> Text { "{catalog.used()} of {catalog.capacity} bytes used" }

fn summary(grid: Grid) -> Text {
  layers = layer_count(grid, grid.dropped)
  var text = "{grid.shape}, {layers}, {grid.bytes()} bytes, {bound(grid.error())}"
  if grid.blanks is some(blanks) { text.add(", {blanks.count} blank as {blanks.fill}") }
  text
}

fn layer_count(grid: Grid, skipped: Size) -> Text {
  "{grid.layers.size - skipped} of {grid.layers.size.with_noun("layer", "layers")}"
}

fn bound(error: u64) -> Text {
  if error == 0 { "exact" } else { "±{error}" }
}
