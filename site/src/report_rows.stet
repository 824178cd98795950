// The report as rows, which the table and the downloaded file share.
import csv
import fields
import time
import ./calls { Call, action_text }
import ./entry { is_high, is_valid_low }
import ./questions { answer_text, field_text, status_text }
import ./ring { Probe, all_probes, label, probe_count }
import ./round { Report, Round }
import ./stretch { is_reached }
import ./verdict { is_closed_end, verdict }

pub data Row {
  probe: Text,
  status: Text,
  methane: Text,
  repeat: Text,
  water: Text,
  building: Text,
  distance: Text,
  ground: Text,
  stretch: Text,
  action: Text,
  is_high: Bool,
}

pub Row is fields.Fields

// Each case is named after a field of Row.
pub table Heading | text: Str   | is_numeric: Bool {
  probe           | "Probe"     | false
  status          | "Result"    | false
  methane         | "Methane %" | true
  repeat          | "Repeat %"  | true
  water           | "Water"     | false
  building        | "Building"  | false
  distance        | "Meters"    | true
  ground          | "Ground"    | false
  stretch         | "Stretch"   | false
  action          | "Action"    | false
}

pub fn report_rows(report: Report, calls: [Call]) -> List<Row> {
  claim result.size == probe_count
  claim every probe: Probe { result[probe] == row_for(report, calls, probe) }

  all_probes.map(probe => row_for(report, calls, probe))
}

fn row_for(report: Report, calls: [Call], probe: Probe) -> Row {
  spec shown = report.entries[probe]

  // The Stretch column gives the verdict inside a stretch, and the state of each end next to one.
  claim every stretch in report.stretches {
    if stretch.has(probe) {
      result.stretch == if report.closes_both_ends(stretch) { "Bounded" } else { "Not bounded" }
    }
  }

  claim if not report.stretches.any(stretch => stretch.has(probe)) {
    result.stretch
      == if not is_reached(probe, report.stretches) {
        ""
      } else if is_valid_low(shown) {
        "Closed end"
      } else {
        "Open end"
      }
  }

  claim result.action == action_text(report, calls, probe)

  // Each figure is in its own column, and a cell is blank only if it has no answer.
  claim result.probe == "GP{probe + 1}"
  claim result.methane == if shown.methane is some(percent) { "{percent}" } else { "" }
  claim result.repeat == if shown.repeat is some(percent) { "{percent}" } else { "" }
  claim result.distance == if shown.distance is some(meters) { "{meters}" } else { "" }
  claim result.water == match shown.water {
    none => ""
    some(:dry) => "Dry"
    some(:flooded) => "Flooded"
  }

  claim result.building.is_empty() == (shown.building is none)
  claim result.ground.is_empty() == (shown.ground is none)

  claim (result.status == "High") == (is_high(shown) and not shown.was_left)
  claim (result.status == "High: left unfinished") == (is_high(shown) and shown.was_left)
  claim (result.status == "Low and dry") == is_valid_low(shown)
  claim if shown.water == :flooded or shown.access == :skipped {
    not result.status.starts_with("Low") and result.stretch != "Closed end"
  }

  entry = report.entries[probe]
  reason = (entry.answer(:obstacle) else entry.answer(:leaving)).map(
    answer => ": {answer_text(answer).lower_ascii()}"
  )
  Row {
    probe: label(probe),
    status: "{status_text(entry.status())}{reason else ""}",
    methane: field_text(entry.answer(:methane)),
    repeat: field_text(entry.answer(:repeat)),
    water: entry.answer(:water).map(answer_text) else "",
    building: entry.answer(:building).map(answer_text) else "",
    distance: field_text(entry.answer(:distance)),
    ground: entry.answer(:ground).map(answer_text) else "",
    stretch: part_in_stretch(report, probe),
    action: action_text(report, calls, probe),
    is_high: entry.status() == :high,
  }
}

// This goes by what she typed. No search can call a probe dry, though a follow-up Dry needs one.
pub proof fn called_dry_only_on_her_word(round: Round, calls: [Call], probe: Probe) {
  spec (typed, row) = (round.typed[probe], row_for(round.report(), calls, probe))

  claim (row.status == "Low and dry")
    == (is_valid_low(typed)
      and (typed.is_dry_unprompted or is_reached(probe, round.report().stretches)))
  claim if row.water == "Dry" or row.stretch == "Closed end" { typed.water == :dry }
}

fn part_in_stretch(report: Report, probe: Probe) -> Text {
  if report.stretches.first_where(it => it.has(probe)) is some(stretch) {
    return verdict(report, stretch)
  }

  if is_closed_end(report, probe) { return "Closed end" }
  if report.is_reached(probe) { "Open end" } else { "" }
}

// The file's cells, with its headings first.
fn report_sheet(report: Report, calls: [Call]) -> List<List<Text>> {
  claim result.size == probe_count + 1 and every cells in result { cells.size == Heading.all.size }
  claim every heading: Heading { result[0][Int(heading)] == heading.text }
  claim every probe: Probe {
    every heading: Heading {
      result[probe + 1][Int(heading)] == row_for(report, calls, probe).under(heading)
    }
  }

  [Heading.all.map(heading => Text(heading.text))] + report_rows(report, calls).map(cells_of)
}

fn cells_of(row: Row) -> List<Text> {
  claim result.size == Heading.all.size
  claim every heading: Heading { result[Int(heading)] == row.under(heading) }

  [
    row.probe,
    row.status,
    row.methane,
    row.repeat,
    row.water,
    row.building,
    row.distance,
    row.ground,
    row.stretch,
    row.action,
  ]
}

spec fn Row.under(self, heading: Heading) -> Text {
  match heading {
    :probe => @probe
    :status => @status
    :methane => @methane
    :repeat => @repeat
    :water => @water
    :building => @building
    :distance => @distance
    :ground => @ground
    :stretch => @stretch
    :action => @action
  }
}

pub fn report_csv(report: Report, calls: [Call]) -> Text {
  // The file's text reads back as the sheet, cell for cell.
  claim csv.is_written_table(result, report_sheet(report, calls), ',', true)

  sheet = report_sheet(report, calls)
  var writer = csv.Writer.for_people(',')
  for done, cells in sheet {
    // What's been written reads back as the rows so far.
    invariant csv.is_written_table(writer.pending_text(), sheet[..done], ',', true)

    spec before = writer.pending_text()
    writer.write_row(cells)
    proof csv.written_table_grows(writer.pending_text(), before, sheet, done, writer)
  }

  writer.take_text()
}

// `dates` is the report's one day, or its earliest and latest, or empty before her first answer.
pub fn csv_name(dates: [time.Date], is_example: Bool) -> Text {
  match dates {
    _ if is_example => "probe-round-example.csv"
    [day] => "probe-round-{day}.csv"
    [earliest, latest] => "probe-round-{earliest}-to-{latest}.csv"
    else => "probe-round.csv"
  }
}
