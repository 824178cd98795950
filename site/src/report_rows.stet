// The report as rows, which the table and the downloaded file share.
import csv
import fields
import ./questions { answer_text, field_text, status_text }
import ./ring { Probe, all_probes, label }
import ./round { Report }

pub data Row {
  probe: Text,
  status: Text,
  methane: Text,
  repeat: Text,
  water: Text,
  building: Text,
  distance: Text,
  ground: Text,
  stretch: Text,
  is_high: Bool,
}

pub Row is fields.Fields

// Each case is named after a field of Row.
pub table Heading | text: Str   | is_numeric: Bool {
  probe           | "Probe"     | false
  status          | "Result"    | false
  methane         | "Methane %" | true
  repeat          | "Repeat %"  | true
  water           | "Water"     | false
  building        | "Building"  | false
  distance        | "Meters"    | true
  ground          | "Ground"    | false
  stretch         | "Stretch"   | false
}

pub fn report_rows(report: Report) -> List<Row> { all_probes.map(probe => row_for(report, probe)) }

fn row_for(report: Report, probe: Probe) -> Row {
  entry = report.entries[probe]
  reason = entry.answer(:obstacle).map(obstacle => ": {answer_text(obstacle).lower_ascii()}")
  Row {
    probe: label(probe),
    status: "{status_text(entry.status())}{reason else ""}",
    methane: field_text(entry.answer(:methane)),
    repeat: field_text(entry.answer(:repeat)),
    water: entry.answer(:water).map(answer_text) else "",
    building: entry.answer(:building).map(answer_text) else "",
    distance: field_text(entry.answer(:distance)),
    ground: entry.answer(:ground).map(answer_text) else "",
    stretch: part_in_stretch(report, probe),
    is_high: entry.status() == :high,
  }
}

fn part_in_stretch(report: Report, probe: Probe) -> Text {
  if report.stretches.first_where(it => it.has(probe)) is some(stretch) {
    return if report.is_bounded(stretch) { "Bounded" } else { "Not bounded" }
  }

  if not report.is_traced(probe) { return "" }
  if report.status(probe) == :sound_low { "Closed end" } else { "Open end" }
}

pub fn report_csv(report: Report) -> Text {
  var sheet = csv.Writer.for_people(',')
  sheet.write_row(Heading.all.map(heading => Text(heading.text)))
  for row in report_rows(report) {
    sheet.write_row([
      row.probe,
      row.status,
      row.methane,
      row.repeat,
      row.water,
      row.building,
      row.distance,
      row.ground,
      row.stretch,
    ])
  }

  sheet.take_text()
}
