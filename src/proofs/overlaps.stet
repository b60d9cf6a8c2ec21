// Shows that settling a setting loses no layout.
part of overlaps

// Whether the settings have kept only fits, and all that any layout uses.
spec fn is_sound(settings: [Candidates], fits: [List<Family>]) -> Bool {
  are_narrowed(settings, fits) and every layout: List<Field> {
    if is_layout(layout, fits) { keeps(settings, layout) }
  }
}

// Whether the setting at position `by` isn't settled yet, and has just this field left.
spec fn can_settle(settings: [Candidates], by: Size, only: Field) -> Bool {
  by < settings.size
    and settings[by].settled is none
    and every field: Field { lists(settings[by].kept, field) == (field == only) }
}

// Whether, before position `end`, the setting at `by` has been given the field `taken`, and the
// others have lost just what overlaps it, and not everything.
spec fn made_room(
  before: [Candidates],
  after: [Candidates],
  by: Size,
  taken: Field,
  end: Int,
) -> Bool {
  after.size == before.size and end <= after.size and every at in 0..end {
    are_filled(after[at].kept)
      and after[at].kept.is_empty() == before[at].kept.is_empty()
      and after[at].settled == (if at == by { some(taken) } else { before[at].settled })
      and every field: Field {
        lists(after[at].kept, field)
          == (lists(before[at].kept, field) and (at == by or not field.overlaps(taken)))
      }
  }
}

// Whether there are some interpretations, and they all overlap `taken`.
spec fn is_crowded(families: [Family], taken: Field) -> Bool {
  not families.is_empty() and every field: Field {
    if lists(families, field) { field.overlaps(taken) }
  }
}

proof fn no_layout_is_crowded(
  settings: [Candidates],
  fits: [List<Family>],
  by: Size,
  taken: Field,
) {
  require is_sound(settings, fits), can_settle(settings, by, taken)
  claim every layout: List<Field> {
    if is_layout(layout, fits) {
      every at in 0..fits.size {
        at == by
          or fits[at].is_empty()
          or not layout[at].overlaps(taken) and not is_crowded(settings[at].kept, taken)
      }
    }
  }
}

proof fn stays_sound(
  before: [Candidates],
  after: [Candidates],
  fits: [List<Family>],
  by: Size,
  taken: Field,
) {
  require is_sound(before, fits), can_settle(before, by, taken)
  require made_room(before, after, by, taken, after.size)
  claim is_sound(after, fits)

  no_layout_is_crowded(before, fits, by, taken)
}
