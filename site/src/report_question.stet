// Asks whether to keep or drop the reports that ending a failure would cancel.
import calls { CallError }
import ../../src/failures { Ending, FailureId }
import ../../src/reports { Answer, Choice, ShownReport }
import ./layout { FormButtons }
import ./words

// One form's question. `asked` has the reports that it's showing, if any.
pub helper question_about(id: FailureId) {
  pub var asked = List<ShownReport>()

  // Calls `save` with the answer, if there is one. If that's refused for want of an answer, this
  // asks the question and returns false. Any other refusal is passed on.
  pub fn try_saving(ending: Ending, choice: Choice?, save: fn(Answer?) fails CallError) -> Bool {
    await save(choice.map(it => Answer { choice: it, shown: @asked })) catch refusal {
      forget()
      if refusal.code != "reports_in_question" { fail refusal }
      @asked = await Server.failures.reports_in_question(id, ending)
      if @asked.is_empty() { fail refusal }
      return false
    }

    true
  }

  // A question is about the times that were sent, so a form calls this when one is changed.
  pub fn forget() { @asked = [] }
}

// Ends a form. While there are reports to ask about, its buttons send a `choice`.
pub view ButtonsOrQuestion(label: Str, asked: List<ShownReport>, on.cancel) {
  live them: Text = if asked.size == 1 { "it" } else { "them" }

  if asked.is_empty() {
    <FormButtons label={label} on.cancel={on.cancel()}/>
  } else {
    <div class="alert warning question" role="alert" tabindex="-1" autofocus>
      <p>
        <b>"Nothing has been saved yet."</b>
        " This would cancel {asked.size.with_noun("report", "reports")} that it's still down:"
      </p>
      <ul>
        for i, report in asked key i {
          <li>"{report.reporter} reported it down since {words.short_time(report.since)}."</li>
        }
      </ul>
      <p>
        "Keeping {@them} opens a new failure from {words.short_time(asked[0].since)}. Dropping {@them} leaves the equipment running."
      </p>
    </div>
    <footer>
      <button type="button" on.click={on.cancel()}>"Cancel"</button>
      <button name="choice" value="keep">"Keep {@them}"</button>
      <button name="choice" value="drop">"Drop {@them}"</button>
    </footer>
  }
}
