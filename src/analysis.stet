// Works out what the examples say about each setting.
part analysis_rules

import parallel
import ./advice_with_menu { MenuOutlook, all_fit, are_interchangeable }
import ./advice_without_menu
import ./interpretations { Family, Field, Sample, lists }
import ./menus { Menu }
import ./notes { Notes, Setting }
import ./numbers { Scale }
import ./overlaps { Candidates, Clash }
import ./search
import ./suggestions { Suggestion, max_left_with_menu }

pub type Verdict =
  | not_noted
  | no_fit(DeadEnd)
  | settled(Field)
  | open_without_menu(NoMenuAdvice)
  | open_with_menu(MenuAdvice)

// The first example that left no interpretation, and how many before it had a value.
pub data DeadEnd { file: Text, earlier: Size }

// Values to try, best first, starting from the settings that were saved in `file`.
pub data NoMenuAdvice { file: Text, suggestions: List<Suggestion> }

// What the menu's choices would show, starting from the settings that were saved in `file`.
pub data MenuAdvice { file: Text, menu: read Menu, outlook: MenuOutlook }

pub data Finding { name: Text, candidates: Candidates, verdict: Verdict, has_changed: Bool }

// After a clash there's no telling which setting is at fault, so nothing is removed or settled.
pub data Analysis { findings: List<Finding>, clash: Clash? }

// `files` has the contents of each file that the notes name.
pub fn analyze(noted: Notes, files: [List<u8>], scales: [Scale]) -> Analysis {
  claim result.findings.size == noted.settings.size
  claim every at, finding in result.findings { finding.name == noted.settings[at].name }

  // What's proposed is exactly what explains the values, apart from what overlaps a settled field.
  claim every at, finding in result.findings {
    every field: Field {
      finding.proposes(field)
        == (explains(field, noted.settings[at], files, scales)
          and (result.clash is not none or not result.has_no_room_for(field, at)))
    }
  }

  // A setting is only settled if one interpretation is left, and only given up on if none fits.
  claim every at, finding in result.findings {
    finding.is_fair()
      and finding.candidates.kept.is_empty() != is_explained(noted.settings[at], files, scales)
  }

  // A value that nothing fits is never passed off as one that wasn't noted, or the reverse.
  claim every at, finding in result.findings {
    (finding.verdict is :not_noted) == is_blank(noted.settings[at])
  }

  // A setting that has one interpretation left is settled, unless there's a clash.
  claim every finding in result.findings {
    if result.clash is none and interpretations.exact_count(finding.candidates.kept) == 1 {
      finding.verdict is :settled(_)
    }
  }

  // Nothing is settled after a clash, and nothing that's proposed overlaps a settled field.
  claim result.keeps_clear_of_settled()

  // Whichever layout the device really has, it's never ruled out or reported as a clash.
  claim every layout: List<Field> {
    if is_possible(layout, noted.settings, files, scales) {
      result.clash is none and every at, finding in result.findings {
        finding.candidates.kept.is_empty() or finding.proposes(layout[at])
      }
    }
  }

  // With a menu, a choice is suggested just when one is sure to rule something out, starting from
  // the last example. Interpretations that are called alike write the same files from every
  // example.
  claim every at, finding in result.findings { finding.follows_menu(noted.settings[at], files) }

  fits = parallel.map(noted.settings, setting => fits_of(setting, noted.files, files, scales))
  prove every at in 0..fits.size { are_fits(fits[at], noted.settings[at], files, scales) }
  prove every layout: List<Field> {
    if is_possible(layout, noted.settings, files, scales) { overlaps.is_layout(layout, fits) }
  }

  var clash: Clash? = none
  remaining = overlaps.remove_overlaps(fits) catch found {
    clash = found
    fits.map(families => Candidates { kept: families })
  }

  verdicts = parallel.filled_by(
    remaining.size,
    at => verdict_on(noted.settings[at], remaining[at], noted.files, files, scales),
  )

  spec left = remaining
  var findings = List<Finding>()
  for at, candidates in take remaining {
    invariant findings.size == at
    invariant every done, finding in findings { finding.follows_menu(noted.settings[done], files) }
    invariant every done, finding in findings {
      finding.name == noted.settings[done].name
        and identical(finding.candidates, left[done])
        and finding.is_fair()
        and (finding.verdict is :not_noted) == is_blank(noted.settings[done])
        and left[done].settled
          == (if finding.verdict is :settled(field) { some(field) } else { none })
    }

    setting = noted.settings[at]
    has_changed = setting.has_changed()
    findings.push(Finding { name: setting.name, candidates, verdict: verdicts[at], has_changed })
  }

  Analysis { findings, clash }
}

fn fits_of(setting: Setting, names: [Text], files: [List<u8>], scales: [Scale]) -> List<Family> {
  claim are_fits(result, setting, files, scales) by { interpretations.lists_something(result) }

  samples = samples_of(setting, names, files)
  if samples.is_empty() { [] } else { search.find_fits(samples, scales, setting.menu) }
}

fn verdict_on(
  setting: Setting,
  candidates: Candidates,
  names: [Text],
  files: [List<u8>],
  scales: [Scale],
) -> Verdict {
  from setting
  proved require fit_every_file(candidates.kept, setting, files)
  claim (result is :not_noted) == is_blank(setting)
  claim result.follows_from(candidates, setting, files)

  samples = samples_of(setting, names, files)
  latest = samples.last() else return :not_noted
  if candidates.kept.is_empty() {
    earlier = search.find_dead_end(samples, scales, setting.menu)
    :no_fit(DeadEnd { file: samples[earlier].name, earlier })
  } else if candidates.settled is some(field) {
    :settled(field)
  } else if setting.menu is some(menu) {
    outlook = advice_with_menu.judge(candidates.kept, latest, menu)
    prove is_true_of(outlook, candidates.kept, menu, setting, files) by {
      if outlook is :alike(_) {
        advice_with_menu.interchangeable_from_any_example(candidates.kept, latest, menu)
      }
    }

    :open_with_menu(MenuAdvice { file: latest.name, menu, outlook })
  } else {
    suggestions = advice_without_menu.suggest(candidates.kept, samples)
    :open_without_menu(NoMenuAdvice { file: latest.name, suggestions })
  }
}

// Returns the examples in which the setting's value was noted, in the order of the notes.
fn samples_of(setting: Setting, names: [Text], files: [List<u8>]) -> List<Sample> {
  claim result.is_empty() == every noted in setting.values { noted is none }
  claim every at, noted in setting.values {
    if noted is some(value) {
      at < files.size
        and at < names.size
        and result.has(Sample { bytes: files[at], value, name: names[at] })
    }
  }

  claim every sample in result {
    any at, noted in setting.values { noted == sample.value and files[at] == sample.bytes }
  }

  claim every at, file in files {
    if is_last_noted(setting, at) { result.last() is some(latest) and latest.bytes == file }
  }

  var samples = List<Sample>()
  for at, noted in setting.values {
    // Once the last noted example has been added, it stays last.
    invariant every earlier in 0..at {
      if is_last_noted(setting, earlier) {
        earlier < files.size and samples.last() is some(latest) and latest.bytes == files[earlier]
      }
    }

    if noted is some(value) {
      samples.push(Sample { bytes: files[at], value, name: names[at] })
    }
  }

  samples
}

// Whether some layout might explain all the values that were noted.
pub fn Analysis.is_consistent(self) -> Bool {
  @clash is none and not @findings.any(finding => finding.verdict is :no_fit(_))
}
