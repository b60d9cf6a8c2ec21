// The table that --layout saves, which has a field for each setting that's settled or usable.
import ./analysis { Analysis }
import ./interpretations { Field }
import ./report
import ./usability { field_to_use, is_usable }

type Status = settled | usable

// The field to use for the setting at this position.
data Row { setting: Size, status: Status, field: Field }

const header = "setting,status,offset,size,byte order,scale,encoding"
const byte_order_mark = "\u{feff}"

// Whether a file with these contents is empty, or is an earlier table. A spreadsheet may have saved
// that with a byte-order mark and CR LF.
pub spec fn is_replaceable(contents: [u8]) -> Bool {
  line = contents[..contents.find_where(byte => byte == '\n') else contents.size]
  contents.is_empty()
    or line == header.bytes
    or line == header.bytes + ['\r']
    or line == byte_order_mark.bytes + header.bytes
    or line == byte_order_mark.bytes + header.bytes + ['\r']
}

// So many bytes hold the longest first line that a table can have.
pub const start_size: Size = "{byte_order_mark}{header}\r\n".size

// Takes the start of a file, which is at least `start_size` bytes unless it's the whole file.
pub fn may_replace(start: [u8]) -> Bool {
  claim every contents: List<u8> {
    if start == contents or start.is_prefix_of(contents) and start.size >= start_size {
      result == is_replaceable(contents)
    }
  }

  if start.is_empty() { return true }
  unmarked = start.strip_prefix(byte_order_mark) else start
  rest = unmarked.strip_prefix(header) else return false
  rest is [] | ['\r'] | ['\n', ..] | ['\r', '\n', ..]
}

pub fn to_csv(analysis: Analysis) -> Text {
  proved require analysis.is_fair()

  var text = "{header}\n"
  for row in rows(analysis) {
    text.add(row.cells(analysis).map(cell => quote_if_needed(cell)).join(",") + "\n")
  }

  text
}

// No cell has a line break, since `name_of` replaces those. A csv.Writer won't do, because it would
// also quote a cell that starts with a byte-order mark.
fn quote_if_needed(cell: Str) -> Text {
  if not cell.bytes.any(byte => byte is ',' | '"') { return cell }
  `"` + cell.replace(`"`, `""`) + `"`
}

// Whether the row has its setting's status, and an interpretation that's proposed for it.
spec fn Row.is_true_of(self, analysis: Analysis) -> Bool {
  finding = analysis.findings.get(@setting) else return false
  match @status {
    :settled => finding.verdict is :settled(field) and field == @field
    :usable => is_usable(analysis, @setting)
      and field_to_use(finding) == @field
      and interpretations.is_shortest(@field, finding.candidates.kept)
  }
}

fn rows(analysis: Analysis) -> List<Row> {
  proved require analysis.is_fair()
  claim every row in result { row.is_true_of(analysis) }
  claim every at, finding in analysis.findings {
    if finding.verdict is :settled(_) or is_usable(analysis, at) {
      any row in result { row.setting == at }
    }
  }

  // No setting has two rows, and they go by offset.
  claim every at, later in result {
    every earlier in result[..at] {
      earlier.setting != later.setting and earlier.field.offset < later.field.offset
    }
  }

  // No two rows share a byte, so writing one setting never changes another in the table.
  claim every a in result {
    every b in result { a.setting == b.setting or not a.field.overlaps(b.field) }
  }

  var found = List<Row>()
  for setting, finding in analysis.findings {
    invariant every at, later in found {
      later.setting < setting and every earlier in found[..at] { earlier.setting < later.setting }
    }

    if finding.verdict is :settled(field) {
      found.push(Row { setting, status: :settled, field })
    } else if field_to_use(finding) is some(field) and is_usable(analysis, setting) {
      found.push(Row { setting, status: :usable, field })
    }
  }

  found.sorted_by(row => row.field.offset)
}

fn Row.cells(self, analysis: Analysis) -> List<Text> {
  finding = analysis.findings[@setting]
  warning = if finding.has_changed { "" } else { " (never changed)" }
  encoding = @field.encoding
  [
    report.name_of(finding),
    "{@status.name}{warning}",
    report.hex(@field.offset),
    "{encoding.size}",
    encoding.order.title,
    "{@field.mapping}",
    encoding.kind.title,
  ]
}
