test "a chart has bars, peaks, a ruled limit, a time axis and marks" {
  var bars = List.filled(14, Bar { value: 0.0 })
  bars[1] = Bar { value: 0.001 }
  bars[2] = Bar { value: 1000.0, peak: 2500.0 }
  bars[3] = Bar { value: 1500.0 }
  bars[13] = Bar { value: 3000.0 }
  marks =
    [(1, "S"), (1, "S"), (3, "M"), (3, "R")].map(((column, letter)) => Mark { column, letter })
  chart = Chart { bars, column_seconds: 7200, rows: 3, top: 3000, limit: 2500, marks }
  expect chart.draw().lines() == [
    "    3,000 ┤╌╌░╌╌╌╌╌╌╌╌╌╌█",
    "    2,000 ┤  ░▄         █",
    "    1,000 ┤ ▁██         █",
    "        0 └┬───────────┬─",
    "           0s          1d",
    "            S *",
  ]
}

test "a label of ten million doesn't push its row out of line" {
  bars = [0.0, 12e6].map(value => Bar { value })
  marks = [Mark { column: 1, letter: "R" }]
  expect Chart { bars, column_seconds: 1, rows: 2, top: 12_000_000, marks }.draw().lines() == [
    "12,000,000 ┤ █",
    " 6,000,000 ┤ █",
    "         0 └┬─",
    "            0s",
    "             R",
  ]
}

type Digits = Int where 0 <= it <= 17

test "a bar stands over its own tick and its own mark, on any scale" (digits: Digits, factor: u8) {
  top = round_top(10.pow(digits) / 255 * factor, 4)
  marks = [Mark { column: 0, letter: "R" }]
  lines = Chart { bars: [Bar { value: F64(top) }], column_seconds: 1, rows: 4, top, marks }.draw()
    .lines()
    .map(line => line.trim_suffix("s").char_count())
  expect lines.size == 7 and lines.all(width => width == lines[0])
}

expect round_top(0, 8) == 8
expect round_top(57, 8) == 64

test "the top is high enough, in whole rows, and wastes at most half of the chart" (largest: u32) {
  top = round_top(largest, 8)
  expect top >= largest and top % 8 == 0 and top <= max(2 * Int(largest), 8)
}
