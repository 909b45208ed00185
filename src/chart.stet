// Draws a bar chart over time, as text.
import ./span

// A column is solid up to `value`, and shaded from there up to `peak`.
pub data Bar { value: F64, peak: F64 = 0.0 }

// A letter under a column.
pub data Mark { column: Size, letter: Str }

pub data Chart {
  bars: List<Bar>,
  column_seconds: Int,
  rows: Size,
  top: Int,            // The value at the top of the highest row.
  limit: Int? = none,  // Where to rule a line, if it's within the chart.
  marks: List<Mark> = [],
}

const least_label_width = 9
const eighths: [Str; 9] = [" ", "▁", "▂", "▃", "▄", "▅", "▆", "▇", "█"]
const columns_per_tick = 12

// Returns the least top for `largest` that gives each row a round height.
pub fn round_top(largest: Int, rows: Size) -> Int {
  var power = 1
  loop {
    for factor in [1, 2, 3, 4, 5, 6, 8] {
      if factor * power * rows >= largest { return factor * power * rows }
    }

    power *= 10
  }
}

pub fn Chart.draw(self) -> Text {
  var lines = List<Text>()
  for row in reverse 0..@rows { lines.push(@draw_row(row)) }

  var axis = "0".pad_start(@label_width()) + " └", times = " ".repeat(@label_width() + 2)
  for column in 0..@bars.size {
    is_tick = column % columns_per_tick == 0
    axis.add(if is_tick { "┬" } else { "─" })
    if is_tick {
      times.add(span.format(column * @column_seconds).pad_end(columns_per_tick))
    }
  }

  lines.push(axis)
  lines.push(times)
  if not @marks.is_empty() { lines.push(@draw_marks()) }
  lines.map(line => "{line.trim_end()}\n").join("")
}

fn Chart.label_width(self) -> Size { max(@top.with_commas().size, least_label_width) }

fn Chart.draw_row(self, row: Size) -> Text {
  step = @top / @rows
  (low, high) = (row * step, (row + 1) * step)
  is_ruled = @limit is some(limit) and low < limit <= high
  var line = high.with_commas().pad_start(@label_width()) + " ┤"
  for bar in @bars {
    // Rounding up keeps even one failure in sight beside thousands.
    filled = ((bar.value - F64(low)) / F64(step) * 8.0).ceil().to_int_clamped(0, 8)
    line.add(
      if filled > 0 {
        eighths[filled]
      } else if bar.peak > F64(low) {
        "░"
      } else if is_ruled {
        "╌"
      } else {
        " "
      }
    )
  }

  line
}

// A column with different marks gets a star.
fn Chart.draw_marks(self) -> Text {
  var line = " ".repeat(@label_width() + 2)
  for column in 0..@bars.size {
    letters = @marks.filter(mark => mark.column == column).map(mark => mark.letter)
    line.add(match letters {
      [] => " "
      [first, ..] => if letters.all(letter => letter == first) { first } else { "*" }
    })
  }

  line
}
