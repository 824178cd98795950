// The newspaper explainer that the answers draw.
import locale
import ./boundary_map { BoundaryMap }
import ./call_log { CallLog }
import ./captions { featured_probe }
import ./cross_section { CrossSection }
import ./fence_cutaway { FenceCutaway }
import ./field_form { open_probe }
import ./headline { headline, subhead }
import ./landfill { place }
import ./paragraphs { elsewhere_summary, quiet_summary, stretch_summary }
import ./progress { progress }
import ./report_rows { csv_name }
import ./report_table { ReportTable }
import ./ring { label }
import ./state
import ./urgency { has_urgent_probe }
import ./verdict { verdict }

pub view Explainer() {
  live report = state.report

  <article class="explainer">
    <header>
      <p class="kicker">{progress(@report, state.current_calls)}</p>
      <h1 aria-live="polite">{headline(@report)}</h1>
      if subhead(@report) is some(ordinary) {
        <p class="subhead" aria-live="polite">{ordinary}</p>
      }
      if state.dates is [earliest, latest] {
        <p class="dateline">
          "These answers were recorded on different days, from {locale.date(earliest)} to {locale.date(latest)}."
        </p>
      }
      if @report.stretches.is_empty() { <p class="summary">{quiet_summary(@report)}</p> }
      for stretch in @report.stretches key stretch.first {
        <p class="summary">
          if has_urgent_probe(@report, stretch) { <b class="urgent">"Urgent"</b> " " }
          <b class="verdict" class.bounded={@report.is_bounded(stretch)}>
            {verdict(@report, stretch)}
          </b>
          " {stretch_summary(@report, stretch)}"
        </p>
      }
      if elsewhere_summary(@report) is some(summary) { <p class="summary">{summary}</p> }
    </header>
    <BoundaryMap report={@report} at={state.at} on.choose={open_probe(value)}/>
    <section class="panel">
      <h2>"Under the fence"</h2>
      <p>
        "The whole boundary, unrolled clockwise. Hatching shows how far a high reading has been followed."
      </p>
      <FenceCutaway report={@report}/>
    </section>
    <section class="panel">
      featured = featured_probe(@report, state.at)
      <h2>"Across the fence at {label(featured)}"</h2>
      <p>"A cut through the ground {place(featured)}. It is not to scale."</p>
      <CrossSection probe={featured} entry={@report.entries[featured]}/>
    </section>
    <section class="panel">
      <h2>"The report"</h2>
      <p>"Every answer that applies. A correction drops the follow-ups that no longer do."</p>
      <ReportTable
        report={@report}
        calls={state.current_calls}
        file_name={csv_name(state.dates, state.is_example)}
      />
    </section>
    if not state.current_calls.is_empty() {
      <section class="panel">
        <h2>"Calls"</h2>
        <CallLog report={@report} calls={state.current_calls}/>
      </section>
    }
  </article>
}
