// Works out what the examples say about each setting.
import parallel
import ./notes { Setting }
import ./numbers { Scale }
import ./overlaps { Candidates, Clash }
import ./search { Family, Field, Sample }

pub type Verdict = not_noted | no_fit | settled(Field) | open

pub data Finding { name: Text, candidates: Candidates, verdict: Verdict, has_changed: Bool }

// After a clash there's no telling which setting is at fault, so nothing is removed or settled.
pub data Analysis { findings: List<Finding>, clash: Clash? }

// `files` has the contents of each file that the notes name.
pub fn analyze(settings: [Setting], files: [List<u8>], scales: [Scale]) -> Analysis {
  fits = parallel.map(settings, setting => {
    samples = samples_of(setting, files)
    if samples.is_empty() { List<Family>() } else { search.find_fits(samples, scales) }
  })

  var clash: Clash? = none
  remaining = overlaps.remove_overlaps(fits) catch found {
    clash = found
    fits.map(families => Candidates { kept: families })
  }

  var findings = List<Finding>()
  for at, candidates in take remaining {
    samples = samples_of(settings[at], files)
    findings.push(Finding {
      name: settings[at].name,
      verdict: if samples.is_empty() {
        :not_noted
      } else {
        judge(candidates.kept, clash is not none)
      },
      has_changed: samples.any(sample => sample.value != samples[0].value),
      candidates,
    })
  }

  Analysis { findings, clash }
}

// Leaves out the files for which the setting's value wasn't noted.
fn samples_of(setting: Setting, files: [List<u8>]) -> List<Sample> {
  var samples = List<Sample>()
  for at, noted in setting.values {
    if noted is some(value) { samples.push(Sample { bytes: files[at], value }) }
  }

  samples
}

fn judge(families: [Family], has_clash: Bool) -> Verdict {
  if families.is_empty() { return :no_fit }
  if has_clash or search.count(families) != 1 { return :open }
  :settled(search.list_fields(families)[0])
}

// Whether some layout might explain all the values that were noted.
pub fn Analysis.is_consistent(self) -> Bool {
  @clash is none and not @findings.any(finding => finding.verdict is :no_fit)
}
