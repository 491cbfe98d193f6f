// The forms for reporting a failure and for marking one repaired.
import calls { Seen }
import locale
import zone { LocalTime }
import widgets/toasts
import ../../src/board { Board }
import ../../src/failures { FailureId, Report }
import ../../src/reports { Choice }
import ../../src/state { Note }
import ./layout { Field, FormButtons, FormDialog }
import ./report_question { ButtonsOrQuestion, question_about }
import ./words

// `first_choice` is an equipment id, or "" if the person has yet to choose.
pub view ReportDialog(board: Board, first_choice: Text, on.close) {
  var chosen = first_choice

  // The repairs that the person knows of, by equipment id. calls.deciding_on won't do, since it
  // follows just one record, and the equipment may be chosen after its repair.
  var known = Map.of(board.pieces, piece => (piece.id, piece.repair_count))

  fn send(entered: Report) {
    piece = copy (board.pieces.first_where(it => it.id == @chosen) else panic("one is required"))

    // allow(unchecked-edit): A refresh doesn't change `known`.
    seen = Seen.of(@known.get(piece.id) else 0)
    outcome = await Server.failures.report(piece.id, seen, entered) catch error {
      if error.code == "changed_elsewhere" {
        latest = await Server.board.current()
        for it in latest.pieces {
          if it.id == piece.id { @known[it.id] = it.repair_count }
        }
      }

      fail error
    }

    match outcome {
      :opened => toasts.show("The failure of {piece.name} is logged.", kind: :success)
      :joined => toasts.show("{piece.name} was already down, so your report joined that failure.")
    }

    await on.close()
  }

  <FormDialog title="Report a failure" on.close={on.close()}>
    <form on.submit={await send(form)}>
      <label>
        "What has failed?"
        <select value={edit @chosen} required>
          <option value="">"Choose the equipment"</option>
          for piece in board.pieces.sorted_by(it => it.is_retired) {
            <option value={piece.id}>
              if piece.is_retired { "{piece.name} (retired)" } else { "{piece.name}" }
            </option>
          }
        </select>
      </label>
      if board.jobs.first_where(job => job.piece.id == @chosen) is some(job) {
        <p class="alert warning" role="status">
          "{locale.list(job.reporters)} reported this as down since {words.short_time(job.since)}. Your report will join that failure."
        </p>
      }
      <div class="field-pair">
        <Field
          label="When it failed"
          hint="Leave this blank for just now."
          name="failed_at"
          type="datetime-local"
        />
        <Field
          label="When it was repaired"
          hint="Only if it has already been repaired."
          name="repaired_at"
          type="datetime-local"
        />
      </div>
      <label>"What did you find?" <textarea name="note" rows="2"></textarea></label>
      <FormButtons label="Report" on.cancel={on.close()}/>
    </form>
  </FormDialog>
}

pub view RepairDialog(id: FailureId, name: Str, on.close) {
  live question = question_about(id)

  fn send(repaired_at: LocalTime?, note: Note, choice: Choice?) {
    is_saved = await @question.try_saving(:repair(repaired_at), choice, answer => {
      await Server.failures.repair(id, repaired_at, note, answer)
    })

    if not is_saved { return }
    toasts.show("The repair of {name} is logged.", kind: :success)
    await on.close()
  }

  <FormDialog title="{name} is repaired" on.close={on.close()}>
    // allow(unchecked-edit): The fields start blank, and a second repair is refused.
    <form on.submit={await send(form)}>
      <Field
        label="When it was repaired"
        hint="Leave this blank for just now."
        name="repaired_at"
        type="datetime-local"
        on.input={@question.forget()}
      />
      <label>"What did you do?" <textarea name="note" rows="2"></textarea></label>
      <ButtonsOrQuestion label="Log the repair" asked={@question.asked} on.cancel={on.close()}/>
    </form>
  </FormDialog>
}
