// Asks whether to keep or drop the reports that ending a failure would cancel.
import calls { CallError }
import ../../src/failures { Ending, FailureId }
import ../../src/reports { ShownReport }
import ./layout { FormButtons }
import ./words

// The reports to ask about, if that's why `ending` was refused. Any other refusal is passed on.
pub fn reports_behind(refusal: CallError, id: FailureId, ending: Ending) -> List<ShownReport> {
  if refusal.code != "reports_in_question" { fail refusal }
  asked = await Server.failures.reports_in_question(id, ending)
  if asked.is_empty() { fail refusal }
  asked
}

// Ends a form. While there are reports to ask about, its buttons send a `choice`.
pub view ButtonsOrQuestion(label: Str, asked: List<ShownReport>, on.cancel) {
  live them: Text = if asked.size == 1 { "it" } else { "them" }

  if asked.is_empty() {
    <FormButtons label={label} on.cancel={on.cancel()}/>
  } else {
    <div class="alert warning question" role="alert" tabindex="-1" autofocus>
      <p>
        <b>"Nothing has been saved yet."</b>
        " This would cancel {asked.size.with_noun("report", "reports")} that it's still down:"
      </p>
      <ul>
        for i, report in asked key i {
          <li>"{report.reporter} reported it down since {words.short_time(report.since)}."</li>
        }
      </ul>
      <p>
        "Keeping {@them} opens a new failure from {words.short_time(asked[0].since)}. Dropping {@them} leaves the equipment running."
      </p>
    </div>
    <footer>
      <button type="button" on.click={on.cancel()}>"Cancel"</button>
      <button name="choice" value="keep">"Keep {@them}"</button>
      <button name="choice" value="drop">"Drop {@them}"</button>
    </footer>
  }
}
