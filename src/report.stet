// Words an analysis for the technician. The report is passed on a line at a time, since a setting
// that has always been 0 can fit in a great many places.
import printf
import ./analysis { Analysis, Finding, MenuAdvice }
import ./encodings { Encoding }
import ./interpretations { Family }
import ./mappings { Reading }
import ./next_step { NextStep }
import ./offsets { Span }
import ./overlaps { Clash }
import ./usability { is_usable, sharing_bytes_with }

pub fn write<E>(analysis: Analysis, lists_removed: Bool, print: fn(Str) fails E) {
  if analysis.clash is some(clash) {
    write_clash(analysis, clash, print)
  } else {
    write_layout(analysis, print)
  }

  for at in 0..analysis.findings.size { write_finding(analysis, at, print) }
  write_removed(analysis.findings, lists_removed, print)

  if next_step.pick(analysis) is some(step) {
    write_next(analysis.findings[step.setting], step, print)
  }
}

pub fn name_of(finding: Finding) -> Text { printf.replace_control_chars(finding.name) }

fn names_at(findings: [Finding], positions: [Size]) -> Text {
  positions.map(at => name_of(findings[at])).join(", ")
}

fn warning_for(finding: Finding) -> Str {
  if finding.has_changed { "" } else { " (never changed, so it may fit by chance)" }
}

fn write_clash<E>(analysis: Analysis, clash: Clash, print: fn(Str) fails E) {
  name = name_of(analysis.findings[clash.setting])
  others = names_at(analysis.findings, clash.others)
  behind = names_at(analysis.findings, clash.behind)
  cause = if behind.is_empty() { "" } else { ", once room is made for {behind}" }
  print("No layout: wherever {name} fits, it overlaps {others}{cause}.")
  print("Check their values. If two columns show the same stored number, delete one.")
  print("Until then nothing is settled, and nothing is removed for overlapping.")
}

fn write_layout<E>(analysis: Analysis, print: fn(Str) fails E) {
  var rows = List<(Size, Text)>(), usable = 0
  for at, finding in analysis.findings {
    if is_usable(analysis, at) { usable += 1 }
    :settled(field) = finding.verdict else continue
    name = name_of(finding) + warning_for(finding)
    encoding = field.encoding
    rows.push(
      (field.offset, row(hex(field.offset), encoding, encoding.kind.title, "{field.mapping}", name))
    )
  }

  total = analysis.findings.size.with_noun("setting", "settings")
  more = if usable == 0 { "" } else { ", {usable} more usable" }
  print("Layout: {rows.size} of {total} settled{more}")
  if not rows.is_empty() { print(header("setting")) }
  for (_, text) in rows.sorted_by(each => each.0) { print(text) }
}

fn write_finding<E>(analysis: Analysis, at: Size, print: fn(Str) fails E) {
  finding = analysis.findings[at]
  name = name_of(finding)
  match finding.verdict {
    :settled(_) => {}
    :not_noted => print("\n{name}: no value was noted")
    :no_fit(dead_end) => {
      file = printf.replace_control_chars(dead_end.file)
      print("\n{name}: nothing fits")
      if dead_end.earlier == 0 {
        print("  No encoding and scale that was tried gives its value in {file}.")
      } else {
        print(
          "  {file} rules out all that fit the {dead_end.earlier.with_noun("example", "examples")} before it."
        )
      }
    }
    :open_without_menu(advice) => {
      write_alternatives(finding, print)
      if not advice.suggestions.is_empty() {
        values =
          advice.suggestions.map(suggestion => "{suggestion.value.as_number()}").join(", or else ")
        print("  To tell them apart, try {values}.")
      }
    }
    :open_with_menu(advice) => {
      write_alternatives(finding, print)
      write_outlook(analysis, at, advice, print)
    }
  }
}

fn write_alternatives<E>(finding: Finding, print: fn(Str) fails E) {
  count = interpretations.count(finding.candidates.kept)
  fits = count.with_noun("interpretation fits", "interpretations fit")
  print("\n{name_of(finding)}: not settled, {fits}")
  write_families(finding.candidates.kept, print)
}

fn write_outlook<E>(analysis: Analysis, at: Size, advice: MenuAdvice, print: fn(Str) fails E) {
  match advice.outlook {
    :telling(best) => print("  To tell them apart, try {label_of(advice, best.value)}.")
    :differing(choice) => print(
      "  No choice is sure to tell them apart, but they differ on {label_of(advice, choice)}."
    )
    :alike(_) => if is_usable(analysis, at) {
      warning = warning_for(analysis.findings[at])
      print("  Usable: they all write the same file for every choice{warning}.")
    } else if analysis.clash is none {
      others = names_at(analysis.findings, sharing_bytes_with(analysis, at))
      print("  Not usable: it shares a byte with {others}.")
    }
  }
}

fn label_of(advice: MenuAdvice, choice: Reading) -> Text {
  printf.replace_control_chars(advice.menu.label(choice))
}

fn write_removed<E>(findings: [Finding], in_full: Bool, print: fn(Str) fails E) {
  if not in_full {
    count =
      findings.sum(finding => finding.candidates.removed.sum(removal => removal.family.count()))
    if count > 0 {
      print(
        "\nRemoved {count.with_noun("interpretation", "interpretations")} that would overlap another setting (see --removed)."
      )
    }

    return
  }

  for finding in findings {
    for other in finding.candidates.crowded_by() {
      print("\nRemoved from {name_of(finding)}, for overlapping {name_of(findings[other])}:")
      removals = finding.candidates.removed.filter(removal => removal.by == other)
      write_families(removals.map(removal => removal.family), print)
    }
  }
}

fn write_next<E>(finding: Finding, step: NextStep, print: fn(Str) fails E) {
  count = interpretations.count(finding.candidates.kept)
  file = printf.replace_control_chars(step.file)
  value = printf.replace_control_chars(step.label)
  print(
    "\nNext: start from {file}, change only {name_of(finding)}, to {value}, and save a new example."
  )
  print(
    "If the device takes that value and no other byte changes, at most {step.suggestion.leaves} of the {count.with_commas()} interpretations will be left."
  )
}

// Interpretations share a row if they differ only in their kind, or lie at consecutive offsets.
fn write_families<E>(families: [Family], print: fn(Str) fails E) {
  scales =
    families.map(family => if family.mappings.size > 1 { "any" } else { "{family.mappings[0]}" })
  var places = List<(Span, Size)>()
  for at, family in families {
    for span in family.offsets.spans { places.push((span, at)) }
  }

  // Families are listed by scale, size and byte order, so those that can share a row stay together.
  places.sort_by_int(((span, _)) => span.to)
  places.sort_by_int(((span, _)) => span.from)

  print(header(""))
  for same in places.chunks_by(
    ((span, at)) => (
      span,
      families[at].encoding.size,
      families[at].encoding.order,
      families[at].mappings[0],
    )
  ) {
    (span, first) = same[0]
    kinds = same.map(((_, at)) => families[at].encoding.kind.title).join(", ")
    print(row(span_text(span), families[first].encoding, kinds, scales[first], ""))
  }
}

pub fn hex(offset: Size) -> Text { "0x{offset.hex(4)}" }

fn span_text(span: Span) -> Text {
  if span.to - span.from == 1 { hex(span.from) } else { "{hex(span.from)}-{hex(span.to - 1)}" }
}

fn header(last: Str) -> Text {
  columns("offset", "size", "byte order", "scale", "encoding", last)
}

fn row(offset: Str, encoding: Encoding, kinds: Str, scale: Str, name: Str) -> Text {
  columns(offset, "{encoding.size}", encoding.order.title, scale, kinds, name)
}

fn columns(offset: Str, size: Str, order: Str, scale: Str, kinds: Str, name: Str) -> Text {
  end = if name.is_empty() { "{kinds}" } else { "{kinds.pad_end(17)}  {name}" }
  "  {offset.pad_end(13)}  {size.pad_end(4)}  {order.pad_end(13)}  {scale.pad_end(8)}  {end}"
}
