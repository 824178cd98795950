// Every answer that applies, as a table to read, download or print.
import browser
import icons { Icon }
import extra/data_table
import ./calls { Call }
import ./report_rows { Heading, report_csv, report_rows }
import ./round { Report }

pub view ReportTable(report: Report, calls: [Call], file_name: Str) {
  // The rows stay in the order of the fence, so that each stretch stays together.
  live columns = Heading.all.map(
    heading => data_table.column(
      heading.name,
      heading.text,
      sortable: false,
      numeric: heading.is_numeric,
    )
  )
  live table = data_table.table(report_rows(report, calls), row => row.probe, @columns)

  // With in-pane, the rows become cards wherever the table is narrow, as it can be beside the form.
  <data_table.Table table={@table} label="Report" class="report in-pane">
    view cell(row, field) {
      // A card leaves out a cell that has nothing in it.
      text = @table.cell_text(row, field)
      if not text.is_empty() {
        <span class.high={row.is_high}>
          if field == Heading.action.name { <WholeWords text={text}/> } else { "{text}" }
        </span>
      }
    }
  </data_table.Table>
  <div class="row screen-only" data-records-nothing="">
    <button type="button" on.click={Files.download(File([report_csv(report, calls)], file_name))}>
      <Icon name={icons.download}/>"Download as CSV"
    </button>
    <button type="button" on.click={Window.print()}>
      <Icon name={icons.printer}/>"Print the report"
    </button>
  </div>
}

// Otherwise a narrow column would break a date at its hyphens.
view WholeWords(text: Str) {
  for i, word in text.split(' ').list() key i {
    if i > 0 { " " }
    <b class="word">{word}</b>
  }
}
