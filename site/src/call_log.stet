// The record of her calls, which goes under the report.
import ./calls { Call, call_text }
import ./round { Report }
import ./state

pub view CallLog(report: Report, calls: [Call]) {
  <ol class="calls">
    for i, call in calls key i { <li>{call_text(report, call)}</li> }
  </ol>
  <div class="row screen-only">
    <button type="button" on.click={state.take_back_call(calls)}>"Take back last call"</button>
  </div>
}
