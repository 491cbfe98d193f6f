// One failure: who did what about it, and the forms for putting it right.
import calls { Edit }
import editing { Draft }
import ../../src/failures { Reason, Times }
import ../../src/logbook { Entry, Step }
import ../../src/reports { Choice, ShownReport }
import ./failure_dialogs { RepairDialog }
import ./late_listing { LateListing }
import ./layout { Field, FormButtons, FormDialog }
import ./log_screen { StageBadge }
import ./report_question { ButtonsOrQuestion, question_about }
import ./shell { Shell }
import ./words

view FailureScreen(id: Text, position: Int) at "/log/{id}/{position}" in Shell {
  live story = await Server.logbook.story(id, position)
  live entry = @story.entry
  var is_repairing = false
  var is_correcting = false
  var is_withdrawing = false

  <title>"A failure of {@entry.name}"</title>
  <header>
    <h1 class="row">{@entry.name} <StageBadge stage={@entry.stage}/></h1>
    if @entry.stage != :withdrawn {
      <div class="row">
        <button on.click={@is_correcting = true}>"Correct the times"</button>
        <button on.click={@is_withdrawing = true}>"It was a false alarm"</button>
        if @entry.stage is :down {
          <button class="primary" on.click={@is_repairing = true}>"Mark repaired"</button>
        }
      </div>
    }
  </header>
  if @entry.stage != :withdrawn {
    <dl class="stats">
      <div><dt>"Failed"</dt><dd>{words.short_time(@entry.times.failed_at)}</dd></div>
      <div>
        <dt>"Repaired"</dt>
        <dd>{@entry.times.repaired_at.map(at => words.short_time(at)) else "Not yet"}</dd>
      </div>
      <div><dt>"Down for"</dt><dd>{words.length(@entry.minutes)}</dd></div>
    </dl>
  }
  if @story.is_before_listing { <LateListing name={@entry.name}/> }
  <section class="story">
    <h2>"What has happened"</h2>
    <ol>
      for i, step in @story.steps key i {
        <li>
          <small class="muted">{words.full_time(step.at)}</small>
          <p><b>{step.author}</b> " {describe(step)}"</p>
          for j, report in step.kept key j { <p>"{step.author} kept {describe_report(report)}"</p> }
          for j, report in step.dropped key j {
            <p>"{step.author} dropped {describe_report(report)}"</p>
          }
          if not step.note.is_blank() { <p class="note">{step.note}</p> }
        </li>
      }
    </ol>
    if @entry.stage != :withdrawn { <NoteForm entry={@entry}/> }
  </section>
  if @is_repairing {
    <RepairDialog id={@entry.id} name={@entry.name} on.close={@is_repairing = false}/>
  }
  if @is_correcting {
    <Correction entry={@entry} on.close={@is_correcting = false}/>
  }
  if @is_withdrawing {
    <Withdrawal entry={@entry} on.close={@is_withdrawing = false}/>
  }
}

fn describe(step: Step) -> Text {
  failed = words.short_time(step.times.failed_at)
  repaired = step.times.repaired_at.map(at => words.short_time(at))
  span: Text = if repaired is some(end) { "from {failed} to {end}" } else { "since {failed}" }
  match step.action {
    :reported => "reported it down {span}."
    :reported_again => "also reported it down {span}."
    :repaired => "marked it repaired, after it was down {span}."
    :corrected => "corrected it to down {span}."
    :withdrawn => "withdrew it as a false alarm."
    :noted => "added a note."
    :carried_over => "opened this on ending another failure, since it was still reported down."
  }
}

fn describe_report(report: ShownReport) -> Text {
  "{report.reporter}'s report that it was down since {words.short_time(report.since)}."
}

view NoteForm(entry: Entry) {
  <form
    class="row"
    on.submit={
      await Server.failures.add_note(entry.id, form)
      form.reset()
    }
  >
    <div>
      <input name="note" aria-label="A note for the crew" placeholder="A note for the crew"/>
    </div>
    <button>"Add note"</button>
  </form>
}

view Correction(entry: Entry, on.close) {
  var draft = Draft.of(entry.times)
  live question = question_about(entry.id)

  fn send(change: Edit<Times>, reason: Reason, choice: Choice?) {
    times = @draft.value() else panic("the form was only sent because it has times")
    is_saved = await @question.try_saving(:correction(times), choice, answer => {
      _ = await Server.failures.correct(entry.id, change, reason, answer)
    })

    if is_saved { await on.close() }
  }

  <FormDialog title="Correct the times" on.close={on.close()}>
    <form edits={edit @draft} key={entry.id.position} on.submit={await send(form)}>
      <div class="field-pair" on.input={@question.forget()}>
        <Field label="When it failed" type="datetime-local" value={edit @draft.failed_at} required/>
        <Field
          label="When it was repaired"
          hint="Clear this if it's still down."
          type="datetime-local"
          value={edit @draft.repaired_at}
        />
      </div>
      <Field
        label="Reason"
        hint="Tenants' credits will follow the new times."
        name="reason"
        required
      />
      <ButtonsOrQuestion label="Save" asked={@question.asked} on.cancel={on.close()}/>
    </form>
  </FormDialog>
}

view Withdrawal(entry: Entry, on.close) {
  live decision = calls.deciding_on(entry.times)
  live question = question_about(entry.id)

  fn send(reason: Reason, choice: Choice?) {
    is_saved = await @question.try_saving(:withdrawal, choice, answer => {
      await Server.failures.withdraw(entry.id, @decision.seen, reason, answer)
    })

    if is_saved { await on.close() }
  }

  <FormDialog title="Withdraw this failure?" on.close={on.close()}>
    // allow(unchecked-edit): The reason starts blank, and replaces nothing.
    <form on.submit={await send(form)}>
      <p>"It will stay in the log, but no home will earn a credit from it."</p>
      <Field label="Reason" name="reason" required/>
      <ButtonsOrQuestion label="Withdraw" asked={@question.asked} on.cancel={on.close()}/>
    </form>
  </FormDialog>
}
