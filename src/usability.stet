// Decides which settings are usable: not settled, but safe to change by any interpretation.
import ./analysis { Analysis, Finding }
import ./interpretations { Field }

// Whether any of the interpretations of the setting at this position will do for changing it.
pub fn is_usable(analysis: Analysis, at: Size) -> Bool {
  claim if result {
    analysis.clash is none
      and analysis.findings[at].verdict is :open_with_menu(advice)
      and advice.outlook is :alike(_)
  }

  analysis.clash is none
    and field_to_use(analysis.findings[at]) is not none
    and sharing_bytes_with(analysis, at).is_empty()
}

// Returns the positions of the other settings whose fields to use overlap that of the one at `at`.
pub fn sharing_bytes_with(analysis: Analysis, at: Size) -> List<Size> {
  claim every other, finding in analysis.findings {
    result.has(other)
      == (other != at
        and field_to_use(analysis.findings[at]) is some(a)
        and field_to_use(finding) is some(b)
        and a.overlaps(b))
  }

  own = field_to_use(analysis.findings[at]) else return []
  var others = List<Size>()
  for other, finding in analysis.findings {
    theirs = field_to_use(finding) else continue
    if other != at and theirs.shares_byte_with(own) { others.push(other) }
  }

  others
}

// Returns the interpretation that stands for all the setting's, if they write the same files.
pub fn field_to_use(finding: Finding) -> Field? {
  :open_with_menu(advice) = finding.verdict else return none
  :alike(field) = advice.outlook else return none
  field
}
