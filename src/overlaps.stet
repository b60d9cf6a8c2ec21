// Settles each setting that has one interpretation left, and removes those of the others that
// overlap its field. That may settle more, and the result doesn't depend on their order.
//
// A setting that isn't settled takes nothing, even if all its interpretations share a byte. They
// may all fit by chance, as they often do for one that's really stored as a single bit.
part proofs/overlaps

import ./interpretations { Family, Field, are_filled, lists }

// Interpretations that fit the examples, but overlap the field of the setting at position `by`.
pub data Removal { by: Size, family: Family }

pub data Candidates { kept: List<Family>, removed: List<Removal> = [], settled: Field? = none }

// Every interpretation of this setting overlaps one of those others, once they've made room for the
// settings `behind` them. So no layout has them all.
pub data Clash { setting: Size, others: List<Size>, behind: List<Size> }

// Whether this picks one of each setting's fits, with no two overlapping. What it has for a setting
// with no fits is ignored.
pub spec fn is_layout(layout: [Field], fits: [List<Family>]) -> Bool {
  layout.size == fits.size and every a in 0..fits.size {
    fits[a].is_empty()
      or lists(fits[a], layout[a]) and every b in 0..fits.size {
        a == b or fits[b].is_empty() or not layout[a].overlaps(layout[b])
      }
  }
}

// Whether each setting has kept just those of its fits that no other has taken, and some if it had
// any. A settled one has just its field.
pub spec fn are_narrowed(settings: [Candidates], fits: [List<Family>]) -> Bool {
  settings.size == fits.size and every at in 0..fits.size {
    are_filled(settings[at].kept)
      and settings[at].kept.is_empty() == fits[at].is_empty()
      and every field: Field {
        lists(settings[at].kept, field)
            == (lists(fits[at], field) and not is_taken(field, at, settings))
          and if settings[at].settled is some(only) {
            lists(settings[at].kept, field) == (field == only)
          }
      }
  }
}

// Whether the field overlaps the settled field of some setting, other than the one at `at`.
spec fn is_taken(field: Field, at: Int, settings: [Candidates]) -> Bool {
  any by, other in settings {
    by != at and other.settled is some(settled) and field.overlaps(settled)
  }
}

// Whether all of the layout's fields have been kept.
pub spec fn keeps(settings: [Candidates], layout: [Field]) -> Bool {
  layout.size == settings.size and every at in 0..settings.size {
    settings[at].kept.is_empty() or lists(settings[at].kept, layout[at])
  }
}

// `fits` has each setting's interpretations. A setting that has none is left out of the layout.
pub fn remove_overlaps(fits: [List<Family>]) -> List<Candidates> fails Clash {
  proved require every families in fits { are_filled(families) }
  claim if succeeds { are_narrowed(result, fits) }

  // Nothing is lost that any layout could use, and a clash means that there's no layout.
  claim every layout: List<Field> {
    if is_layout(layout, fits) { succeeds and keeps(result, layout) }
  }

  // There's nothing more to settle.
  claim if succeeds {
    every setting in result {
      setting.settled is not none or interpretations.exact_count(setting.kept) != 1
    }
  }

  var settings = fits.map(families => Candidates { kept: families })
  loop {
    // Only what a settled field overlaps has gone, and no layout could use that.
    invariant is_sound(settings, fits)

    (by, field) = next_to_settle(settings) else return settings
    spec before = settings
    settle(by, field, edit settings)
    proof stays_sound(before, settings, fits, by, field)
  }
}

// Returns the position of an unsettled setting that has one interpretation left, and that one.
fn next_to_settle(settings: [Candidates]) -> (Size, Field)? {
  proved require every setting in settings { are_filled(setting.kept) }
  claim if result is some((by, field)) { can_settle(settings, by, field) }
  claim if result is none {
    every setting in settings {
      setting.settled is not none or interpretations.exact_count(setting.kept) != 1
    }
  }

  for at, setting in settings {
    if setting.settled is none and interpretations.only_field(setting.kept) is some(field) {
      return (at, field)
    }
  }

  none
}

// Gives the setting at position `by` this field, and has the others make room for it.
fn settle(by: Size, field: Field, edit settings: List<Candidates>) {
  proved require by < settings.size
  proved require every setting in settings { are_filled(setting.kept) }
  claim if fails {
    any at in 0..(old settings).size { at != by and is_crowded((old settings)[at].kept, field) }
  }

  claim if succeeds { made_room(old settings, settings, by, field, settings.size) }

  for at in 0..settings.size {
    if at == by {
      settings[at].settled = field
    } else if not settings[at].kept.is_empty() {
      settings[at].make_room(field, by)
      if settings[at].kept.is_empty() { fail explain_clash(settings, at) }
    }
  }
}

// Finds the settings that left nothing for the one at position `at`, directly or through others.
fn explain_clash(settings: [Candidates], at: Size) -> Clash {
  others = settings[at].crowded_by()
  var involved = copy others, done = 0
  while done < involved.size {
    for by in settings[involved[done]].crowded_by() { involved.push_unique(by) }
    done += 1
  }

  Clash { setting: at, others, behind: involved[others.size..].sorted() }
}

// Removes what overlaps `taken`, which is the field of the setting at position `by`.
fn Candidates.make_room(edit self, taken: Field, by: Size) {
  proved require are_filled(@kept)
  claim are_filled(@kept) and @settled == old @settled
  claim every field: Field {
    lists(@kept, field) == (lists(old @kept, field) and not field.overlaps(taken))
  }

  for edit family in @kept {
    first_overlapping = taken.offset - family.encoding.size + 1
    offsets = family.offsets.extract(first_overlapping, taken.offset + taken.encoding.size)
    if not offsets.is_empty() {
      @removed.push(Removal {
        by,
        family: Family { encoding: family.encoding, mappings: family.mappings, offsets },
      })
    }
  }

  @kept.retain(family => not family.offsets.is_empty())
}

// Returns the positions of the settings that interpretations were removed for.
pub fn Candidates.crowded_by(self) -> List<Size> {
  var others = @removed.map(removal => removal.by).sorted()
  others.dedup()
  others
}
