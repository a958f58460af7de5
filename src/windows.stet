// The part of a grid that a reader asks for.
import ./grids { Shape }

// The positions from `start` up to but not including `end`.
pub data Span { start: Size, end: Size } where start < end

pub Span is Shown {
  fn text(self) -> Text { "{@start}:{@end}" }
}

pub Span is FromText {
  misfit = "must be START:END, where START is less than END"

  fn read(text: Str) -> Span? {
    (before, after) = text.cut(':')
    start = try Size.of(try before.to_int())
    end = try Size.of(try (try after).to_int())
    if start < end { Span { start, end } } else { none }
  }
}

pub fn Span.size(self) -> Size { @end - @start }

pub fn Span.is_inside(self, start: Size, size: Size) -> Bool {
  start <= @start and @end <= start + size
}

pub data Window { rows: Span, columns: Span }

pub fn Window.whole(shape: Shape) -> Window {
  Window {
    rows: Span { start: 0, end: shape.rows },
    columns: Span { start: 0, end: shape.columns },
  }
}

pub fn Window.fits(self, shape: Shape) -> Bool {
  @rows.end <= shape.rows and @columns.end <= shape.columns
}
