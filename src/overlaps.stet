// Removes the interpretations that can't coexist with the other settings.
//
// One is removed if it overlaps every interpretation that another setting has left. That covers a
// settled field, and also one whose place is known though its sign or width isn't. Each removal may
// lead to more, and the result doesn't depend on their order.
part proofs/overlaps

import ./encodings
import ./offsets { Offsets }
import ./search { Family, Field, are_filled, lists }

// The latest start and the earliest end among a setting's interpretations. If the start is before
// the end, every interpretation includes the bytes between them.
pub data Footprint { last_start: Int, first_end: Int }

pub fn footprint(families: [Family]) -> Footprint {
  require not families.is_empty(), families.all(family => not family.offsets.is_empty())

  // A field crosses the footprint exactly when it overlaps every interpretation.
  claim every from: Int, to: Int {
    result.is_crossed_by(from, to) == overlaps_all(from, to, families)
  }

  var last_start = 0, first_end = Int.max_value()
  for done, family in families {
    invariant done > 0 or last_start == 0 and first_end == Int.max_value()
    invariant done == 0 or every from: Int, to: Int {
      (from < first_end and last_start < to) == overlaps_all(from, to, families[..done])
    }

    spans = family.offsets.spans[..]
    prove family.offsets.has(spans[0].from) and family.offsets.has(spans[spans.size - 1].to - 1)
    last_start = max(last_start, spans[spans.size - 1].to - 1)
    first_end = min(first_end, spans[0].from + family.encoding.size)
  }

  Footprint { last_start, first_end }
}

spec fn Footprint.is_crossed_by(self, from: Int, to: Int) -> Bool {
  from < @first_end and @last_start < to
}

spec fn overlaps_all(from: Int, to: Int, families: [Family]) -> Bool {
  every family in families {
    every offset: Int {
      if family.offsets.has(offset) { from < offset + family.encoding.size and offset < to }
    }
  }
}

// Whether the interpretations are too far apart for any field to overlap them all.
fn Footprint.is_scattered(self) -> Bool {
  claim if result {
    every at: Int { not @is_crossed_by(at, at + encodings.max_size) }
  }

  @last_start - @first_end >= encodings.max_size - 1
}

// Interpretations that fit the examples, but leave no room for the setting at position `by`.
pub data Removal { by: Size, family: Family }

pub data Candidates { kept: List<Family>, removed: List<Removal> = [] }

// Every interpretation of this setting overlaps one of those others, so no layout has them all.
pub data Clash { setting: Size, others: List<Size> }

// Whether this picks one of each setting's fits, with no two overlapping. What it has for a setting
// with no fits is ignored.
pub spec fn is_layout(layout: [Field], fits: [List<Family>]) -> Bool {
  layout.size == fits.size and every a in 0..fits.size {
    fits[a].is_empty()
      or lists(fits[a], layout[a]) and every b in 0..fits.size {
        a == b or fits[b].is_empty() or not layout[a].overlaps(layout[b])
      }
  }
}

// Whether each setting has kept some of its fits, if it had any, and nothing else.
pub spec fn are_narrowed(settings: [Candidates], fits: [List<Family>]) -> Bool {
  settings.size == fits.size and every at in 0..fits.size {
    are_filled(settings[at].kept)
      and settings[at].kept.is_empty() == fits[at].is_empty()
      and every field: Field {
        if lists(settings[at].kept, field) { lists(fits[at], field) }
      }
  }
}

// Whether all of the layout's fields have been kept.
pub spec fn keeps(settings: [Candidates], layout: [Field]) -> Bool {
  layout.size == settings.size and every at in 0..settings.size {
    settings[at].kept.is_empty() or lists(settings[at].kept, layout[at])
  }
}

// Whether the field overlaps every one of these interpretations.
pub spec fn crowds_out(field: Field, families: [Family]) -> Bool {
  every other: Field {
    if lists(families, other) { field.overlaps(other) }
  }
}

// Whether each fit has been kept, unless it crowds out another setting.
pub spec fn are_losses_needed(settings: [Candidates], fits: [List<Family>]) -> Bool {
  settings.size == fits.size and every at in 0..fits.size {
    every field: Field {
      if lists(fits[at], field) and not lists(settings[at].kept, field) {
        any by in 0..fits.size {
          by != at and not settings[by].kept.is_empty() and crowds_out(field, settings[by].kept)
        }
      }
    }
  }
}

// Whether nothing that the other settings have kept crowds out the one at position `by`.
pub spec fn has_room(settings: [Candidates], by: Int) -> Bool {
  require 0 <= by < settings.size

  settings[by].kept.is_empty() or every at in 0..settings.size {
    every field: Field {
      if at != by and lists(settings[at].kept, field) { not crowds_out(field, settings[by].kept) }
    }
  }
}

// `fits` has each setting's interpretations. A setting that has none is left out of the layout.
pub fn remove_overlaps(fits: [List<Family>]) -> List<Candidates> fails Clash {
  proved require every families in fits { are_filled(families) }
  claim if succeeds {
    are_narrowed(result, fits) and are_losses_needed(result, fits)
  }

  // Nothing is lost that any layout could use, and a clash means that there's no layout.
  claim every layout: List<Field> {
    if is_layout(layout, fits) { succeeds and keeps(result, layout) }
  }

  // There's nothing more to remove.
  claim if succeeds {
    every by in 0..result.size { has_room(result, by) }
  }

  var settings = fits.map(families => Candidates { kept: families })
  var pending = Set.of(List.filled_by(fits.size, at => at).filter(at => not fits[at].is_empty()))
  while not pending.is_empty() {
    invariant is_sound(settings, fits) and are_listed(pending, fits)
    invariant every at in 0..fits.size { pending.has(at) or has_room(settings, at) }

    round = replace(edit pending, Set())
    for by in round {
      invariant is_sound(settings, fits) and are_listed(pending, fits)
      invariant every at in 0..fits.size {
        pending.has(at) or _rest.has(at) or has_room(settings, at)
      }

      spec before = settings
      proof no_layout_is_crowded(settings, fits, by)
      make_room_for(by, edit settings, edit pending)
      proof stays_sound(before, settings, fits, by)
      proof room_is_kept(before, settings, by)
    }
  }

  settings
}

// Has the other settings make room for the one at position `by`, and adds those that lose an
// interpretation to `changed`.
fn make_room_for(by: Size, edit settings: List<Candidates>, edit changed: Set<Int>) {
  proved require by < settings.size and not settings[by].kept.is_empty()
  proved require every setting in settings { are_filled(setting.kept) }
  claim if fails {
    any at in 0..(old settings).size { is_crowded(old settings, at, by) }
  }

  claim if succeeds { made_room(old settings, settings, by, settings.size) }
  claim if succeeds { marks_changes(old settings, settings, old changed, changed) }

  needed = footprint(settings[by].kept)
  prove every field: Field {
    needed.is_crossed(field) == crowds_out(field, settings[by].kept)
  } by {
    crowding_by_offsets(field, settings[by].kept)
  }

  if needed.is_scattered() { return }
  for at in 0..settings.size {
    invariant made_room(old settings, settings, by, at)
    invariant every later in at..settings.size { identical(settings[later], (old settings)[later]) }
    invariant marks_changes(old settings, settings, old changed, changed)

    if at == by or not settings[at].make_room(needed, by) { continue }
    if settings[at].kept.is_empty() {
      fail Clash { setting: at, others: settings[at].crowded_by() }
    }

    changed.add(at)
  }
}

// Removes what overlaps all of another setting's interpretations, and returns whether there was
// any.
fn Candidates.make_room(edit self, needed: Footprint, by: Size) -> Bool {
  proved require are_filled(@kept)
  claim are_filled(@kept)
  claim every field: Field {
    lists(@kept, field) == (lists(old @kept, field) and not needed.is_crossed(field))
  }

  claim if (old @kept).is_empty() { not result and @kept.is_empty() }
  claim result or are_alike(@kept, old @kept)

  before = @removed.size
  for done, edit family in @kept {
    invariant every at in 0..done {
      not @kept[at].scales.is_empty() and every field: Field {
        @kept[at].has(field) == ((old @kept)[at].has(field) and not needed.is_crossed(field))
          and (@removed.size > before or @kept[at].has(field) == (old @kept)[at].has(field))
      }
    }

    offsets = extract_crossing(edit family.offsets, family.encoding.size, needed)
    if not offsets.is_empty() {
      @removed.push(Removal {
        by,
        family: Family { encoding: family.encoding, scales: family.scales, offsets },
      })
    }
  }

  @kept.retain(family => not family.offsets.is_empty())
  proof search.lists_something(old @kept)
  @removed.size > before
}

// Removes and returns the offsets at which a field of this size would cross the footprint.
fn extract_crossing(edit offsets: Offsets, size: encodings.Width, needed: Footprint) -> Offsets {
  claim every at: Int {
    offsets.has(at) == ((old offsets).has(at) and not needed.is_crossed_by(at, at + size))
  }

  claim every at: Int {
    result.has(at) == ((old offsets).has(at) and needed.is_crossed_by(at, at + size))
  }

  offsets.extract(needed.last_start - size + 1, needed.first_end)
}

// Returns the positions of the settings that interpretations were removed for.
pub fn Candidates.crowded_by(self) -> List<Size> {
  var others = @removed.map(removal => removal.by).sorted()
  others.dedup()
  others
}
