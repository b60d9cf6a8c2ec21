// The terms in which the claims on `analyze` state the program's rules. None of this is ever run.
part of analysis

// Whether this is one of the interpretations that are tried, and it reproduces the setting's value
// in every file for which one was noted. There has to be such a file.
spec fn explains(field: Field, setting: Setting, files: [List<u8>], scales: [Scale]) -> Bool {
  field.is_tried(scales, setting.menu)
    and not is_blank(setting)
    and every at, noted in setting.values {
      if noted is some(value) {
        at < files.size
          and interpretations.reproduces(
            Sample { bytes: files[at], value },
            field.offset,
            field.encoding,
            field.mapping,
          )
      }
    }
}

// Whether this gives each setting a field that explains it, if any does, with no two overlapping.
spec fn is_possible(
  layout: [Field],
  settings: [Setting],
  files: [List<u8>],
  scales: [Scale],
) -> Bool {
  layout.size == settings.size and every a in 0..settings.size {
    not is_explained(settings[a], files, scales)
      or explains(layout[a], settings[a], files, scales) and every b in 0..settings.size {
        a == b or not is_explained(settings[b], files, scales) or not layout[a].overlaps(layout[b])
      }
  }
}

spec fn is_explained(setting: Setting, files: [List<u8>], scales: [Scale]) -> Bool {
  any field: Field { explains(field, setting, files, scales) }
}

spec fn is_blank(setting: Setting) -> Bool {
  every noted in setting.values { noted is none }
}

// Whether the families have just the fields that explain the setting.
spec fn are_fits(families: [Family], setting: Setting, files: [List<u8>], scales: [Scale]) -> Bool {
  interpretations.are_filled(families)
    and families.is_empty() != is_explained(setting, files, scales)
    and every field: Field {
      lists(families, field) == explains(field, setting, files, scales)
    }
}

// Whether each of the families' fields gives the noted value in every file.
spec fn fit_every_file(families: [Family], setting: Setting, files: [List<u8>]) -> Bool {
  every at, file in files {
    if setting.values.get(at) is some(some(value)) {
      all_fit(families, Sample { bytes: file, value })
    }
  }
}

spec fn Finding.proposes(self, field: Field) -> Bool { lists(@candidates.kept, field) }

// Whether the verdict is borne out by the interpretations that are proposed.
spec fn Finding.is_fair(self) -> Bool {
  match @verdict {
    :not_noted | :no_fit(_) => @candidates.kept.is_empty()
    :settled(only) => every field: Field { @proposes(field) == (field == only) }
    :open_without_menu(_) => not @candidates.kept.is_empty()
    :open_with_menu(advice) => not @candidates.kept.is_empty()
      and if advice.outlook is :alike(field) {
        interpretations.is_shortest(field, @candidates.kept)
      }
  }
}

// Whether what's said of the setting's menu is borne out by the interpretations that are proposed.
spec fn Finding.follows_menu(self, setting: Setting, files: [List<u8>]) -> Bool {
  match @verdict {
    :not_noted | :no_fit(_) | :settled(_) => true
    :open_without_menu(_) => setting.menu is none
    :open_with_menu(advice) => setting.menu == advice.menu
      and is_true_of(advice.outlook, @candidates.kept, advice.menu, setting, files)
  }
}

// Whether this is the verdict for a setting that has these candidates left.
spec fn Verdict.follows_from(
  self,
  candidates: Candidates,
  setting: Setting,
  files: [List<u8>],
) -> Bool {
  is_open = not candidates.kept.is_empty() and candidates.settled is none
  match self {
    :not_noted => true
    :no_fit(_) => candidates.kept.is_empty()
    :settled(field) => candidates.settled == field
    :open_without_menu(_) => is_open and setting.menu is none
    :open_with_menu(advice) => is_open
      and setting.menu == advice.menu
      and is_true_of(advice.outlook, candidates.kept, advice.menu, setting, files)
      and if advice.outlook is :alike(field) { interpretations.is_shortest(field, candidates.kept) }
  }
}

// Whether fields that are called alike write the same files from every example, and a choice is
// suggested just when one is sure, starting from the last example.
spec fn is_true_of(
  outlook: MenuOutlook,
  families: [Family],
  menu: Menu,
  setting: Setting,
  files: [List<u8>],
) -> Bool {
  every at, file in files {
    if setting.values.get(at) is some(some(value)) {
      (if outlook is :alike(_) and menu.choices.has(value) {
        are_interchangeable(families, file, menu)
      })
        and if is_last_noted(setting, at)
            and interpretations.exact_count(families) <= max_left_with_menu {
              outlook.suggests_fairly(families, file, menu)
            }
    }
  }
}

spec fn is_last_noted(setting: Setting, at: Int) -> Bool {
  setting.values.get(at) is some(some(_))
    and every later in at + 1..setting.values.size { setting.values[later] is none }
}

// Whether the field overlaps the settled field of some setting, other than the one at `at`.
spec fn Analysis.has_no_room_for(self, field: Field, at: Int) -> Bool {
  any by, other in @findings {
    by != at and other.verdict is :settled(settled) and field.overlaps(settled)
  }
}

pub spec fn Analysis.is_fair(self) -> Bool {
  @keeps_clear_of_settled() and every finding in @findings { finding.is_fair() }
}

spec fn Analysis.keeps_clear_of_settled(self) -> Bool {
  every at, finding in @findings {
    if finding.verdict is :settled(settled) {
      @clash is none and every position, other in @findings {
        every field: Field {
          position == at or not (other.proposes(field) and field.overlaps(settled))
        }
      }
    }
  }
}
