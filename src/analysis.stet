// Works out what the examples say about each setting.
import parallel
import ./notes { Notes, Setting }
import ./numbers { Scale }
import ./overlaps { Candidates, Clash }
import ./search { Family, Field, Sample }
import ./trials { Trial }

pub type Verdict = not_noted | no_fit(DeadEnd) | settled(Field) | open(Advice)

// The first example that left no interpretation, and how many before it had a value.
pub data DeadEnd { file: Text, earlier: Size }

// Values to try, best first, starting from the settings that were saved in `file`.
pub data Advice { file: Text, trials: List<Trial> }

pub data Finding { name: Text, candidates: Candidates, verdict: Verdict, has_changed: Bool }

// After a clash there's no telling which setting is at fault, so nothing is removed or settled.
pub data Analysis { findings: List<Finding>, clash: Clash? }

// `files` has the contents of each file that the notes name.
pub fn analyze(noted: Notes, files: [List<u8>], scales: [Scale]) -> Analysis {
  fits = parallel.map(noted.settings, setting => {
    samples = samples_of(setting, files)
    if samples.is_empty() { List<Family>() } else { search.find_fits(samples, scales) }
  })

  var clash: Clash? = none
  remaining = overlaps.remove_overlaps(fits) catch found {
    clash = found
    fits.map(families => Candidates { kept: families })
  }

  var findings = List<Finding>()
  for at, candidates in take remaining {
    setting = noted.settings[at]
    samples = samples_of(setting, files)
    names = names_with_values(setting, noted.files)
    verdict: Verdict = if samples.is_empty() {
      :not_noted
    } else if candidates.kept.is_empty() {
      earlier = search.find_dead_end(samples, scales)
      :no_fit(DeadEnd { file: names[earlier], earlier })
    } else if clash is none and search.only_field(candidates.kept) is some(field) {
      :settled(field)
    } else {
      :open(Advice {
        file: names[names.size - 1],
        trials: trials.suggest(candidates.kept, samples),
      })
    }

    has_changed = samples.any(sample => sample.value != samples[0].value)
    findings.push(Finding { name: setting.name, candidates, verdict, has_changed })
  }

  Analysis { findings, clash }
}

// Leaves out the files for which the setting's value wasn't noted.
fn samples_of(setting: Setting, files: [List<u8>]) -> List<Sample> {
  var samples = List<Sample>()
  for at, noted in setting.values {
    if noted is some(value) { samples.push(Sample { bytes: files[at], value }) }
  }

  samples
}

fn names_with_values(setting: Setting, names: [Text]) -> List<Str> {
  var kept = List<Str>()
  for at, noted in setting.values {
    if noted is not none { kept.push(names[at]) }
  }

  kept
}

// Returns the setting to try next, by position, and its advice: of those with a value that the
// device is likeliest to take, the one for which that value rules out the most.
pub fn Analysis.next_to_try(self) -> (Size, Advice)? {
  var choices = List<(Size, Advice)>()
  for at, finding in @findings {
    if finding.verdict is :open(advice) and not advice.trials.is_empty() {
      choices.push((at, advice))
    }
  }

  choices.min_by(((at, advice)) => {
    best = advice.trials[0]
    (best.reach.risk, best.leaves - search.count(@findings[at].candidates.kept))
  })
}

// Whether some layout might explain all the values that were noted.
pub fn Analysis.is_consistent(self) -> Bool {
  @clash is none and not @findings.any(finding => finding.verdict is :no_fit(_))
}
