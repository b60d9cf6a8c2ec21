// Shows that no step in removing overlaps loses a layout, and that none leaves work unnoticed.
part of overlaps

spec fn Footprint.is_crossed(self, field: Field) -> Bool {
  @is_crossed_by(field.offset, field.offset + field.encoding.size)
}

proof fn crowding_by_offsets(field: Field, families: [Family]) {
  require are_filled(families)
  claim crowds_out(field, families)
    == overlaps_all(field.offset, field.offset + field.encoding.size, families)

  prove every family in families {
    every offset: Int {
      if family.offsets.has(offset) {
        lists(families, Field { offset, encoding: family.encoding, scale: family.scales[0] })
      }
    }
  }
}

// Whether the settings have kept only fits, and all that any layout uses.
spec fn is_sound(settings: [Candidates], fits: [List<Family>]) -> Bool {
  are_narrowed(settings, fits) and are_losses_needed(settings, fits) and every layout: List<Field> {
    if is_layout(layout, fits) { keeps(settings, layout) }
  }
}

// Whether these are all positions of settings that have a fit.
spec fn are_listed(positions: Set<Int>, fits: [List<Family>]) -> Bool {
  every at in positions { 0 <= at < fits.size and not fits[at].is_empty() }
}

spec fn are_alike(a: [Family], b: [Family]) -> Bool {
  a.is_empty() == b.is_empty() and every field: Field { lists(a, field) == lists(b, field) }
}

// Whether the settings before position `end` have lost just what crowds out the one at `by`, and
// none of them has lost everything.
spec fn made_room(before: [Candidates], after: [Candidates], by: Size, end: Int) -> Bool {
  by < before.size and after.size == before.size and end <= after.size and every at in 0..end {
    are_filled(after[at].kept)
      and after[at].kept.is_empty() == before[at].kept.is_empty()
      and every field: Field {
        lists(after[at].kept, field)
          == (lists(before[at].kept, field)
            and (at == by or not crowds_out(field, before[by].kept)))
      }
  }
}

// Whether `marked` has gained each setting that lost an interpretation, and no empty one.
spec fn marks_changes(
  before: [Candidates],
  after: [Candidates],
  was: Set<Int>,
  marked: Set<Int>,
) -> Bool {
  before.size == after.size
    and (every at in was { marked.has(at) })
    and (every at in marked {
      was.has(at) or 0 <= at < before.size and not before[at].kept.is_empty()
    })
    and every at in 0..after.size { marked.has(at) or are_alike(after[at].kept, before[at].kept) }
}

// Whether all that the setting at position `at` has left crowds out the one at `by`.
spec fn is_crowded(settings: [Candidates], at: Int, by: Int) -> Bool {
  require 0 <= at < settings.size, 0 <= by < settings.size

  at != by and not settings[at].kept.is_empty() and every field: Field {
    if lists(settings[at].kept, field) { crowds_out(field, settings[by].kept) }
  }
}

proof fn no_layout_is_crowded(settings: [Candidates], fits: [List<Family>], by: Size) {
  require is_sound(settings, fits), by < fits.size, not fits[by].is_empty()
  claim every layout: List<Field> {
    if is_layout(layout, fits) {
      every at in 0..fits.size {
        at == by
          or fits[at].is_empty()
          or not crowds_out(layout[at], settings[by].kept) and not is_crowded(settings, at, by)
      }
    }
  }
}

proof fn stays_sound(before: [Candidates], after: [Candidates], fits: [List<Family>], by: Size) {
  require is_sound(before, fits), made_room(before, after, by, after.size), not fits[by].is_empty()
  claim is_sound(after, fits)

  no_layout_is_crowded(before, fits, by)
}

// A setting can only be crowded out anew if it has lost an interpretation itself.
proof fn room_is_kept(before: [Candidates], after: [Candidates], by: Size) {
  require made_room(before, after, by, after.size)
  claim has_room(after, by)
  claim every at in 0..after.size {
    if has_room(before, at) and are_alike(after[at].kept, before[at].kept) { has_room(after, at) }
  }
}
