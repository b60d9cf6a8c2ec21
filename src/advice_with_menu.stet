// Judges a setting's interpretations by writing each choice of its menu into the latest file.
part proofs/advice_with_menu

import ./interpretations { Family, Field, Sample, lists }
import ./mappings { Reading }
import ./menus { Menu }
import ./patches {
  Survivors, are_inside, gives, is_change, leaves_at_most, patches_for, write_alike,
}
import ./suggestions { Suggestion, max_left_with_menu }

pub type MenuOutlook =
  | telling(Suggestion)
  | differing(Reading)  // None is telling. They first write different files for this.
  | alike(Field)        // They write the same files, and this is the one to use.

// Whether the file that's saved for this choice rules something out, whichever field is the true
// one.
pub spec fn is_sure(families: [Family], file: [u8], choice: Reading) -> Bool {
  every truth: Field {
    every saved: List<u8> {
      if lists(families, truth) and is_change(file, saved, truth, choice) {
        any field: Field { lists(families, field) and not gives(saved, field, choice) }
      }
    }
  }
}

// Whether all the interpretations write the same file for every choice, starting from this one.
pub spec fn are_interchangeable(families: [Family], file: [u8], menu: Menu) -> Bool {
  every choice in menu.choices {
    every a: Field {
      every b: Field {
        if lists(families, a) and lists(families, b) { patches.write_same_file(a, b, file, choice) }
      }
    }
  }
}

pub spec fn all_fit(families: [Family], sample: Sample) -> Bool {
  every field: Field {
    if lists(families, field) { gives(sample.bytes, field, sample.value) }
  }
}

// Whether a choice is suggested just when some choice is sure, and it's such a choice.
pub spec fn MenuOutlook.suggests_fairly(self, families: [Family], file: [u8], menu: Menu) -> Bool {
  if self is :telling(best) {
    menu.choices.has(best.value) and is_sure(families, file, best.value)
  } else {
    every choice in menu.choices { not is_sure(families, file, choice) }
  }
}

// The families have to be able to store every choice.
pub fn judge(families: [Family], latest: Sample, menu: Menu) -> MenuOutlook {
  proved require all_fit(families, latest)
  claim if result is :alike(_) { are_interchangeable(families, latest.bytes, menu) }
  claim if result is :alike(field) { interpretations.is_shortest(field, families) }
  claim if result is :differing(_) { not are_interchangeable(families, latest.bytes, menu) }

  // With more interpretations than this, the suggestion rests on the reasoning at
  // `max_left_with_menu`.
  claim if interpretations.exact_count(families) <= max_left_with_menu {
    result.suggests_fairly(families, latest.bytes, menu)
  }

  claim if interpretations.exact_count(families) <= max_left_with_menu
      and result is :telling(best) {
    is_best(best, interpretations.list_fields(families), latest.bytes, menu.choices)
  }

  if interpretations.count(families) > max_left_with_menu {
    choice = menu.choices.first_where(each => each != latest.value)
      else panic("a menu has two different choices")
    return :telling(Suggestion { value: choice, reach: :in_menu, leaves: max_left_with_menu })
  }

  fields = interpretations.list_fields(families)
  prove every choice: Reading {
    is_sure(families, latest.bytes, choice)
      == leaves_at_most(fields.size - 1, fields, latest.bytes, choice)
  } by {
    sure_means_fewer(families, fields, latest.bytes, choice)
  }

  if best_choice(fields, latest, menu.choices) is some(best) { return :telling(best) }

  for choice in menu.choices {
    if not are_written_alike(fields, latest.bytes, choice) { return :differing(choice) }
  }

  :alike(shortest(fields))
}

// Whether the promise is true, no choice could promise fewer, and no earlier one as few.
spec fn is_best(best: Suggestion, fields: [Field], file: [u8], choices: [Reading]) -> Bool {
  best.leaves < fields.size
    and leaves_at_most(best.leaves, fields, file, best.value)
    and may_all_leave(best.leaves, fields, file, choices)
    and any at, choice in choices {
      choice == best.value and may_all_leave(best.leaves + 1, fields, file, choices[..at])
    }
}

// Whether each of the choices leaves at least so many of the fields, at worst.
spec fn may_all_leave(count: Int, fields: [Field], file: [u8], choices: [Reading]) -> Bool {
  every choice in choices { not leaves_at_most(count - 1, fields, file, choice) }
}

// Of the choices that are sure to rule something out, returns the earliest that leaves fewest.
//
// Judging a choice on all the fields takes quadratic time. But the few that an earlier choice left
// together nearly always show that this one is no better, so they're tried first.
fn best_choice(fields: [Field], latest: Sample, choices: [Reading]) -> Suggestion? {
  require not fields.is_empty()
  proved require every field in fields { gives(latest.bytes, field, latest.value) }
  claim if result is some(best) {
    is_best(best, fields, latest.bytes, choices)
  } else {
    may_all_leave(fields.size, fields, latest.bytes, choices)
  }

  file = latest.bytes
  var best: Suggestion? = none, earlier = List<Survivors>()
  for at, choice in choices {
    invariant may_all_leave(best?.leaves else fields.size, fields, file, choices[..at])
    invariant if best is some(so_far) { is_best(so_far, fields, file, choices[..at]) }
    invariant every survivors in earlier { survivors.are_among(fields) }

    // The value that's there leaves every field, so its survivors would be slow to try again.
    if choice == latest.value { continue }

    to_beat = best?.leaves else fields.size
    if earlier.any(survivors => survivors.count_left_by(choice, file) >= to_beat) { continue }

    worst = patches.most_survivors(fields, file, choice)
    if worst.left.size < to_beat {
      best = Suggestion { value: choice, reach: :in_menu, leaves: worst.left.size }
    }

    earlier.insert(0, worst)
  }

  best
}

fn are_written_alike(fields: [Field], file: [u8], choice: Reading) -> Bool {
  proved require are_inside(fields, file)
  claim result == write_alike(fields, file, choice)

  written = patches_for(fields, choice)
  prove every at in 0..fields.size {
    patches.write_same_file(fields[0], fields[at], file, choice)
      == patches.show_each_other(written[0], written[at], file)
  } by {
    patches.same_effect_is_same_file(written[0], written[at], fields[0], fields[at], file, choice)
  }

  written.all(patch => patches.have_same_effect(written[0], patch, file))
}

// Returns the field with fewest bytes, and on a tie the one that the report lists first. The report
// goes by offset, and then in the order of the families.
fn shortest(fields: [Field]) -> Field {
  fields.min_by(field => (field.encoding.size, field.offset))
    else panic("an open setting has interpretations")
}
