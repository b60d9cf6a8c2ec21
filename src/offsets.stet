// A set of offsets, kept as ranges. A setting that has always been 0 fits everywhere in a file's
// blank space, so a list of single offsets could be many times the size of the file.

// The offsets from `from` up to but not including `to`.
pub data Span { from: Size, to: Size } where from < to

pub type Offsets { pub readonly spans: List<Span> = [] }
  claim are_apart(@spans)

// Whether the spans are in order, with a gap between each and the next.
spec fn are_apart(spans: [Span]) -> Bool {
  every j in 0..spans.size {
    every i in 0..j { spans[i].to < spans[j].from }
  }
}

pub fn Offsets.empty() -> Offsets { Offsets {} }

pub fn Offsets.below(end: Size) -> Offsets {
  claim every offset: Int { result.has(offset) == (0 <= offset < end) }

  if end == 0 { Offsets {} } else { Offsets { spans: [Span { from: 0, to: end }] } }
}

pub fn Offsets.is_empty(self) -> Bool {
  claim result == every offset: Int { not @has(offset) }

  prove @spans.is_empty() or @has(@spans[0].from)
  @spans.is_empty()
}

pub fn Offsets.count(self) -> Int { @spans.sum(span => span.to - span.from) }

pub spec fn Offsets.has(self, offset: Int) -> Bool { covers(@spans, offset) }

spec fn covers(spans: [Span], offset: Int) -> Bool {
  any span in spans { span.from <= offset < span.to }
}

// Returns the offsets in this set at which `bytes` has `wanted`.
pub fn Offsets.holding(self, bytes: [u8], wanted: u8) -> Offsets {
  claim every offset: Int {
    result.has(offset) == (@has(offset) and bytes.get(offset) == wanted)
  }

  var spans = List<Span>()
  for done, span in @spans {
    invariant are_apart(spans)

    // The answer is complete for the spans that are done.
    invariant every offset: Int {
      covers(spans, offset) == (covers(@spans[..done], offset) and bytes.get(offset) == wanted)
    }

    within = bytes[..min(span.to, bytes.size)]
    var at = span.from
    while at < within.size {
      invariant span.from <= at <= span.to
      invariant every kept in spans { kept.to < at or kept.to == at and within.get(at) != wanted }
      invariant every offset: Int {
        covers(spans, offset)
          == ((covers(@spans[..done], offset) or span.from <= offset < at)
            and bytes.get(offset) == wanted)
      }

      from = at + (within[at..].find(wanted) else break)
      at = end_of_run(within, from + 1, wanted)
      spans.push(Span { from, to: at })
    }
  }

  Offsets { spans }
}

// Returns the position of the first byte from `from` on that isn't `repeated`, or else the size.
fn end_of_run(bytes: [u8], from: Size, repeated: u8) -> Size {
  require from <= bytes.size
  claim from <= result <= bytes.size
  claim every at in from..result { bytes[at] == repeated }
  claim result == bytes.size or bytes[result] != repeated

  var at = from
  while at + 8 <= bytes.size and repeats_8_times(bytes, at, repeated) { at += 8 }
  while at < bytes.size and bytes[at] == repeated { at += 1 }
  at
}

inline fn repeats_8_times(bytes: [u8], from: Size, repeated: u8) -> Bool {
  require from + 8 <= bytes.size
  claim if result {
    every k in 0..8 { bytes[from + k] == repeated }
  } by bits

  bytes.load_le64(from) == u64(repeated) * 0x0101_0101_0101_0101
}

// Returns the offsets in this set at which the files have the same byte, or else those at which
// they don't.
pub fn Offsets.comparing(self, a: [u8], b: [u8], are_same: Bool) -> Offsets {
  claim every offset: Int {
    result.has(offset) == (@has(offset) and (a.get(offset) == b.get(offset)) == are_same)
  }

  // This is common, and much quicker than going a byte at a time.
  if are_same and a == b { return self }

  var spans = List<Span>()
  for done, span in @spans {
    for at in span.from..span.to {
      invariant are_apart(spans) and every kept in spans { kept.to <= at }
      invariant every offset: Int {
        covers(spans, offset)
          == ((covers(@spans[..done], offset) or span.from <= offset < at)
            and (a.get(offset) == b.get(offset)) == are_same)
      }

      if (a.get(at) == b.get(at)) == are_same {
        add_last(edit spans, Span { from: at, to: at + 1 })
      }
    }
  }

  Offsets { spans }
}

// Returns the offsets at which so many bytes could start, and include one that's in this set.
pub fn Offsets.starts_covering(self, size: Size) -> Offsets {
  require size > 0
  claim every offset: Size {
    every covered in offset..offset + size {
      if @has(covered) { result.has(offset) }
    }
  }

  var spans = List<Span>()
  for done, span in @spans {
    invariant every offset: Size {
      every earlier in @spans[..done] {
        if earlier.from - size < offset < earlier.to { covers(spans, offset) }
      }
    }

    add_last(edit spans, Span { from: max(span.from - size + 1, 0), to: span.to })
  }

  Offsets { spans }
}

// Adds a span that neither starts nor ends before any other, joining it to the last if they touch.
fn add_last(edit spans: List<Span>, span: Span) {
  proved require are_apart(spans)
  proved require every other in spans { other.from <= span.from and other.to <= span.to }
  claim are_apart(spans)
    and every other in spans { other.from <= span.from and other.to <= span.to }
  claim every offset: Int {
    covers(spans, offset) == (covers(old spans, offset) or span.from <= offset < span.to)
  }

  if spans.last() is some(last) and span.from <= last.to {
    spans[spans.size - 1] = Span { from: last.from, to: span.to }
  } else {
    spans.push(span)
  }
}

// Removes the offsets from `from` up to but not including `to`, and returns those that were there.
pub fn Offsets.extract(edit self, from: Int, to: Int) -> Offsets {
  claim every offset: Int {
    result.has(offset) == ((old self).has(offset) and from <= offset < to)
  }

  claim every offset: Int {
    @has(offset) == ((old self).has(offset) and not (from <= offset < to))
  }

  first = @spans.partition_point(span => span.to <= from)
  end = @spans.partition_point(span => span.from < to)
  if from >= to or first >= end { return Offsets {} }

  extracted =
    @spans[first..end].map(span => Span { from: max(span.from, from), to: min(span.to, to) })
  (low, high) = (@spans[first].from, @spans[end - 1].to)
  @spans.remove_range(first, end)

  if to < high { insert_span(edit @spans, first, Span { from: to, to: high }) }
  if low < from {
    insert_span(edit @spans, first, Span { from: low, to: from })
  }

  Offsets { spans: extracted }
}

// This is here for its claim. With plain calls of `insert`, the proof of `extract` isn't found.
fn insert_span(edit spans: List<Span>, at: Size, span: Span) {
  require at <= spans.size
  claim every offset: Int {
    covers(spans, offset) == (covers(old spans, offset) or span.from <= offset < span.to)
  }

  spans.insert(at, span)
}
