// What the commands print.
import ./catalog { Catalog }
import ./grids { Grid }

pub fn listing(catalog: Catalog) -> Text {
  var text = "{usage(catalog)}\n"
  for study_name, study in catalog.studies {
    text.add("{study_name}: requires ±{study.accuracy}\n")
    for name, grid in study.grids { text.add("  {name}: {summary(grid)}\n") }
  }

  text
}

fn usage(catalog: Catalog) -> Text { "{catalog.used()} of {catalog.capacity} bytes used" }

fn summary(grid: Grid) -> Text {
  layers = layer_count(grid, grid.dropped)
  "{grid.shape.rows}x{grid.shape.columns}, {layers}, {grid.bytes()} bytes, {bound(grid.error())}"
}

fn layer_count(grid: Grid, skipped: Size) -> Text {
  "{grid.layers.size - skipped} of {grid.layers.size.with_noun("layer", "layers")}"
}

fn bound(error: u64) -> Text {
  if error == 0 { "exact" } else { "±{error}" }
}
