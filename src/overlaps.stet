// Removes the interpretations that can't coexist with the other settings.
//
// One is removed if it overlaps every interpretation that another setting has left. That covers a
// settled field, and also one whose place is known though its sign or width isn't. Each removal may
// lead to more, and the result doesn't depend on their order.
import ./encodings
import ./offsets { Offsets }
import ./search { Family }

// The latest start and the earliest end among a setting's interpretations. If the start is before
// the end, every interpretation includes the bytes between them.
pub data Footprint { last_start: Int, first_end: Int }

pub fn footprint(families: [Family]) -> Footprint {
  require not families.is_empty(), families.all(family => not family.offsets.is_empty())

  // A field crosses the footprint exactly when it overlaps every interpretation.
  claim every from: Int, to: Int {
    result.is_crossed_by(from, to) == overlaps_all(from, to, families)
  }

  var last_start = 0, first_end = Int.max_value()
  for done, family in families {
    invariant done > 0 or last_start == 0 and first_end == Int.max_value()
    invariant done == 0 or every from: Int, to: Int {
      (from < first_end and last_start < to) == overlaps_all(from, to, families[..done])
    }

    spans = family.offsets.spans[..]
    prove family.offsets.has(spans[0].from) and family.offsets.has(spans[spans.size - 1].to - 1)
    last_start = max(last_start, spans[spans.size - 1].to - 1)
    first_end = min(first_end, spans[0].from + family.encoding.size)
  }

  Footprint { last_start, first_end }
}

spec fn Footprint.is_crossed_by(self, from: Int, to: Int) -> Bool {
  from < @first_end and @last_start < to
}

spec fn overlaps_all(from: Int, to: Int, families: [Family]) -> Bool {
  every family in families {
    every offset: Int {
      if family.offsets.has(offset) { from < offset + family.encoding.size and offset < to }
    }
  }
}

// Whether the interpretations are too far apart for any field to overlap them all.
fn Footprint.is_scattered(self) -> Bool {
  claim if result {
    every at: Int { not @is_crossed_by(at, at + encodings.max_size) }
  }

  @last_start - @first_end >= encodings.max_size - 1
}

// Interpretations that fit the examples, but leave no room for the setting at position `by`.
pub data Removal { by: Size, family: Family }

pub data Candidates { kept: List<Family>, removed: List<Removal> = [] }

// Every interpretation of this setting overlaps one of those others, so no layout has them all.
pub data Clash { setting: Size, others: List<Size> }

// `fits` has each setting's interpretations. A setting that has none is left out of the layout.
pub fn remove_overlaps(fits: [List<Family>]) -> List<Candidates> fails Clash {
  var settings = fits.map(families => Candidates { kept: families })
  var pending = Set.of(List.filled_by(fits.size, at => at).filter(at => not fits[at].is_empty()))
  while not pending.is_empty() {
    for by in replace(edit pending, Set()) {
      needed = footprint(settings[by].kept)
      if needed.is_scattered() { continue }
      for at in 0..settings.size {
        if at == by or not settings[at].make_room(needed, by) { continue }
        if settings[at].kept.is_empty() {
          fail Clash { setting: at, others: settings[at].crowded_by() }
        }

        pending.add(at)
      }
    }
  }

  settings
}

// Removes what overlaps all of another setting's interpretations, and returns whether there was
// any.
fn Candidates.make_room(edit self, needed: Footprint, by: Size) -> Bool {
  before = @removed.size
  for edit family in @kept {
    offsets = extract_crossing(edit family.offsets, family.encoding.size, needed)
    if not offsets.is_empty() {
      @removed.push(Removal {
        by,
        family: Family { encoding: family.encoding, scales: family.scales, offsets },
      })
    }
  }

  @kept.retain(family => not family.offsets.is_empty())
  @removed.size > before
}

// Removes and returns the offsets at which a field of this size would cross the footprint.
fn extract_crossing(edit offsets: Offsets, size: encodings.Width, needed: Footprint) -> Offsets {
  claim every at: Int {
    offsets.has(at) == ((old offsets).has(at) and not needed.is_crossed_by(at, at + size))
  }

  offsets.extract(needed.last_start - size + 1, needed.first_end)
}

// Returns the positions of the settings that interpretations were removed for.
pub fn Candidates.crowded_by(self) -> List<Size> {
  var others = @removed.map(removal => removal.by).sorted()
  others.dedup()
  others
}
