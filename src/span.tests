expect format(0) == "0s"
expect format(300) == "5m"
expect format(2 * 86_400 + 3600 + 1) == "2d1h1s"

test "a span is a number of seconds, or has units" {
  expect Span.read("300") == Span { seconds: 300 }
  expect Span.read("2d12h") == Span { seconds: 216_000 }
  expect Span.read("2147483647") == Span { seconds: 2_147_483_647 }
}

test "a span is whole, and in range" {
  expect Span.read(each("", "soon", "-1", "-5m", "1.5", "1500ms", "2147483648", "100y")) is none
}

test "a span reads back exactly" (seconds: Seconds) {
  expect Span.read(format(seconds)) == Span { seconds }
}
