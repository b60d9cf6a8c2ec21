// Picks the one suggestion that the report ends with, as "Next".
import ./analysis { Analysis, Finding }
import ./interpretations
import ./suggestions { Suggestion }

// The technician should start from `file`, and change the setting at this position to `label`.
pub data NextStep { setting: Size, file: Text, label: Text, suggestion: Suggestion }

// Of the suggestions that the device is likeliest to take, returns the one that rules out the most.
// So a choice from a menu comes before any other value.
pub fn pick(analysis: Analysis) -> NextStep? {
  var steps = List<NextStep>()
  for setting, finding in analysis.findings {
    if best_step(setting, finding) is some(step) { steps.push(step) }
  }

  steps.min_by(step => (step.suggestion.reach.risk, -step.rules_out(analysis)))
}

fn best_step(setting: Size, finding: Finding) -> NextStep? {
  match finding.verdict {
    :not_noted | :no_fit(_) | :settled(_) => none
    :open_without_menu(advice) => {
      suggestion = try advice.suggestions.first()
      NextStep { setting, file: advice.file, label: "{suggestion.value.as_number()}", suggestion }
    }
    :open_with_menu(advice) => {
      :telling(suggestion) = advice.outlook else return none
      NextStep {
        setting,
        file: advice.file,
        label: advice.menu.label(suggestion.value),
        suggestion,
      }
    }
  }
}

fn NextStep.rules_out(self, analysis: Analysis) -> Int {
  interpretations.count(analysis.findings[@setting].candidates.kept) - @suggestion.leaves
}
