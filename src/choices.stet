// Judges a setting's interpretations by writing each choice of its menu into the latest file.
import ./mappings { Reading }
import ./menus { Menu }
import ./patches { patches_for, survivors }
import ./search { Family, Field, Sample }
import ./trials

// If the device takes this choice, at most `leaves` interpretations still fit, and that isn't all.
pub data Suggestion { choice: Reading, leaves: Int }

pub type Outlook =
  | telling(Suggestion)
  | differing(Reading)  // No choice is telling. This is the first that they write differently.
  // They write the same files, which change the bytes at these offsets.
  | alike(changed: List<Size>)

// An interpretation can only follow a change if it overlaps the bytes that changed, and then with
// at most one scale and one counting. So no change can leave more than this many.
pub const most_left: Int = 2 * trials.most_left

// The families have to fit the latest sample, and be able to store every choice.
pub fn judge(families: [Family], latest: Sample, menu: Menu) -> Outlook {
  if suggest(families, latest, menu) is some(suggestion) { return :telling(suggestion) }

  fields = search.list_fields(families)
  for choice in menu.choices {
    if not are_written_alike(fields, latest.bytes, choice) { return :differing(choice) }
  }

  :alike(changed_offsets(fields[0], latest.bytes, menu.choices))
}

// Returns a choice that's sure to rule something out, if there is one.
fn suggest(families: [Family], latest: Sample, menu: Menu) -> Suggestion? {
  if search.count(families) > most_left {
    choice = menu.choices.first_where(each => each != latest.value)
      else panic("a menu has two different choices")
    return Suggestion { choice, leaves: most_left }
  }

  best_choice(search.list_fields(families), latest.bytes, menu.choices)
}

// Of the choices that are sure to rule something out, returns the earliest that leaves fewest.
fn best_choice(fields: [Field], file: [u8], choices: [Reading]) -> Suggestion? {
  var best: Suggestion? = none

  // Trying every field as the true one takes quadratic time. But the few that were the worst case
  // for earlier choices nearly always show that a later one is no better.
  var suspects = List<Size>()
  for choice in choices {
    to_beat = best?.leaves else fields.size
    written = patches_for(fields, choice)
    if suspects.any(truth => survivors(written, file, truth) >= to_beat) { continue }

    var leaves = 0, worst: Size = 0
    for truth in 0..fields.size {
      left = survivors(written, file, truth)
      if left > leaves { (leaves, worst) = (left, truth) }
    }

    suspects.push_unique(worst)
    if leaves < to_beat { best = Suggestion { choice, leaves } }
  }

  best
}

fn are_written_alike(fields: [Field], file: [u8], choice: Reading) -> Bool {
  written = patches_for(fields, choice)
  written.all(patch => patches.have_same_effect(written[0], patch, file))
}

// Returns the offsets of the bytes that some choice would change.
fn changed_offsets(field: Field, file: [u8], choices: [Reading]) -> List<Size> {
  List
    .filled_by(field.encoding.size, at => Size(field.offset + at))
    .filter(
      offset => choices.any(
        choice => patches.patch_for_choice(field, choice).bytes[offset - field.offset]
          != file[offset]
      )
    )
}
