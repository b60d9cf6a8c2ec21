fn Offsets.list(self) -> List<Int> {
  var list = List<Int>()
  for span in @spans {
    for offset in span.from..span.to { list.push(offset) }
  }

  list
}

fn expect_gaps(offsets: Offsets) {
  for i in 1..offsets.spans.size { expect offsets.spans[i - 1].to < offsets.spans[i].from }
}

// Long runs of a few different bytes, so that whole words match.
fn runs_of(runs: [(Bool, u8)]) -> List<u8> {
  runs.flat_map(((is_set, size)) => List.filled(size % 20, if is_set { u8(0xff) } else { 0 }))
}

test "holding keeps just the offsets that have the byte" (
  first: List<(Bool, u8)>,
  second: List<(Bool, u8)>,
  end: u8,
) {
  a = runs_of(first)
  b = runs_of(second)
  kept = Offsets.below(end).holding(a, 0).holding(b, 0xff)
  expected = List.filled_by(end, at => at).filter(at => a.get(at) == 0 and b.get(at) == 0xff)
  expect kept.list() == expected and kept.count() == expected.size
  expect_gaps(kept)
}

test "comparing and starts_covering keep just the offsets that they should" (
  first: List<(Bool, u8)>,
  second: List<(Bool, u8)>,
  end: u8,
  are_same: Bool,
) {
  (a, b) = (runs_of(first), runs_of(second))
  all = List.filled_by(end, at => at)
  kept = Offsets.below(end).comparing(a, b, are_same)
  expected = all.filter(at => (a.get(at) == b.get(at)) == are_same)
  expect kept.list() == expected
  expect kept.starts_covering(3).list()
    == all.filter(start => expected.any(at => start <= at < start + 3))
}

test "neighbors share a span" {
  kept = Offsets.below(5).holding([7, 7, 0, 7, 7, 7], 7)
  expect kept.spans == [Span { from: 0, to: 2 }, Span { from: 3, to: 5 }]
  expect Offsets.below(0).is_empty()
}

test "extract splits a set into what's in a range and what isn't" (
  runs: List<(Bool, u8)>,
  from: i8,
  to: i8,
) {
  bytes = runs_of(runs)
  whole = Offsets.below(bytes.size).holding(bytes, 0)
  var rest = copy whole
  extracted = rest.extract(from, to)
  expect extracted.list() == whole.list().filter(at => from <= at < to)
  expect rest.list() == whole.list().filter(at => not (from <= at < to))
  expect_gaps(rest)
  expect_gaps(extracted)
}
